// Signing in, and what closes a connection.
import json
import server/scenarios {
  checkpoint, close, count_writes_containing, send_sigterm, set_disk_fault, start, wait,
  write_bytes,
}
import ../main { with_server }
import ./academies { ann_beats_bo, fit_small_academy }
import ./client { ask, ask_as_teacher, last_line, sign_in, token }

with scenarios

test "anyone may read a fit, but the rest takes a teacher's token" {
  with_server(() => {
    fit_small_academy()
    for request in ["RANKING", "CURVE ann", "SUGGEST ann bo", "PAIR ann bo"] {
      expect last_line(ask("student", request)).starts_with("OK fit=5 ")
    }

    for request in ["GAME g6 2020-05-01 di cy 0 6.5 black", "VOID g1", "FIT", "WITHOUT g1"] {
      expect ask("student", request) == "ERR teachers_only"
    }

    reply = write_bytes("student", "AUTH guess\nVOID g1\n", 10s)
    expect reply.bytes() == "ERR bad_token\n"
    expect reply.is_closed()
    expect ask_as_teacher("teacher", "FIT") == "OK fit=5 games=5 students=5"
  })
}

test "a line that isn't a command closes the connection, and the lines after it aren't run" {
  with_server(() => {
    reply = write_bytes("stranger", "HELLO\nAUTH {token}\n{ann_beats_bo}\n", 1s)
    expect reply.bytes() == "ERR unknown_command\n"
    expect reply.is_closed()
    expect ask_as_teacher("a", "x".repeat(300)) == "ERR too_long"
    expect ask_as_teacher("b", ann_beats_bo) == "OK recorded"
  })
}

test "a connection is closed after five idle minutes, and each request starts them again" {
  with_server(() => {
    for _ in 0..2 {
      expect ask("a", "RANKING") == "OK fit=0 games=0 students=0"
      wait(295s)
      expect not write_bytes("a", "", 1s).is_closed()
    }

    reply = write_bytes("a", "", 10s)
    expect reply.is_closed() and reply.bytes().is_empty()
  })
}

test "signing in lasts for one connection, and wrong tokens don't lock a teacher out" {
  with_server(() => {
    sign_in("a")
    close("a")
    expect ask("a", ann_beats_bo) == "ERR teachers_only"

    for i in 0..40 {
      expect ask("guesser-{i}", "AUTH guess-{i}") == "ERR bad_token"
    }

    expect ask("guesser-39", ann_beats_bo) == "ERR teachers_only"
    expect ask_as_teacher("teacher", ann_beats_bo) == "OK recorded"
  })
}

test "a teacher can sign in with a passphrase, or with a token that's longer than other requests" {
  secret = each(Text("my long pass phrase here"), "0123456789abcdef".repeat(16), "x".repeat(16_384))
  with_server(() => {
    start(["TEACHERS=ito:{secret}"])
    expect ask("a", "AUTH {secret}") == "OK teacher=ito"
  })
}

// Startup decides which tokens are allowed, so these include some that it refuses.
type Piece = text(Text) | space | letters(Length)
type Length = Int where 0 <= it <= 16_400

test "any token that the server starts with signs its teacher in" (pieces: List<Piece>) {
  secret = pieces
    .map(piece => match piece {
      :text(text) => text
      :space => " "
      :letters(length) => "x".repeat(length)
    })
    .join("")

  with_server(() => {
    since = checkpoint()
    start(["TEACHERS=\{{json.quote(secret).replace("}", `\u007d`)}:\"ito\"}"])
    if since.was_logged("error: TEACHERS") {
      expect since.exit_codes() == [0, 2]  // The first is from the server that was running.
      return
    }

    expect ask("a", "AUTH {secret}") == "OK teacher=ito"
    expect ask("a", "AUTH {secret}x").starts_with("ERR ")
  })
}

test "a token is never sent back, logged or saved" {
  with_server(() => {
    since = checkpoint()
    fit_small_academy()
    for i, line in [
      "AUTH {token}x",
      "AUTH {token} x",
      "auth {token}",
      "{token}",
      "AUTH {token.repeat(10)}",
    ] {
      expect not ask("slip-{i}", line).contains(token)
    }

    set_disk_fault(:full)
    expect ask_as_teacher("a", "VOID g1") == "ERR down"
    expect since.places_reached(token).is_empty() and count_writes_containing(token) == 0

    // The same searches do find what's there.
    expect since.places_reached("can't save") == [:log] and count_writes_containing("eve") > 0
  })
}

test "a shutdown doesn't wait for an idle client" {
  with_server(() => {
    expect ask_as_teacher("a", ann_beats_bo) == "OK recorded"
    since = checkpoint()
    send_sigterm()
    expect since.exit_codes() == [0]
    elapsed_ms = checkpoint().at - since.at
    expect elapsed_ms < 1000
  })
}
