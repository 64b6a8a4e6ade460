// Where a line ends, and how long it may be.
import server/scenarios { close, start, write_bytes, write_bytes_until }
import ../main { with_server }
import ./academies { ann_beats_bo, fay_beats_ann, fit_class }
import ./client { ask, ask_as_teacher, last_line, peek, record, refit, sign_in, token }

with scenarios

// ## Lines that are cut off

test "a request that's cut off isn't run" {
  does_leave = each(true, false)
  with_server(() => {
    sign_in("a")
    expect peek("a", ann_beats_bo, 1s) == ""
    if does_leave { close("a") } else { expect write_bytes("a", "", 31s).is_closed() }
    expect ask_as_teacher("b", ann_beats_bo) == "OK recorded"
  })
}

test "a line that isn't finished in 30 seconds is refused" {
  with_server(() => {
    expect peek("a", "RANKING", 29s) == ""
    reply = write_bytes("a", "", 2s)
    expect reply.bytes() == "ERR unfinished_line\n" and reply.is_closed()
  })
}

test "wherever a batch is cut off, its whole lines are answered, and then the rest is refused" (
  cut: u8,
  has_crlf: Bool,
) {
  calls: List<(Text, Text)> = [
    ("RANKING", "OK fit=0 games=0 students=0"),
    ("AUTH {token}", "OK teacher=sato"),
    ("GAME g1 2020-03-01 ann bo 0 6.5 black", "OK recorded"),
    ("ASSESS g12 2020-03-01 ann 5k", "OK recorded"),
    ("VOID g12", "OK voided"),
    ("SUGGEST ann bo", "ERR unrated"),
  ]

  batch = calls.map(call => call.0 + if has_crlf { "\r\n" } else { "\n" }).join("")
  sent = batch[..1 + cut % batch.size]
  whole = calls[..sent.count("\n")]
  refusal = if sent.ends_with("\n") { "" } else { "ERR unfinished_line\n" }
  with_server(() => {
    reply = write_bytes_until("a", sent, 6m, it => it.is_closed())
    expect reply.is_closed()
    expect reply.bytes().utf8_lossy() == whole.map(call => "{call.1}\n").join("") + refusal

    changes = whole.count(call => call.1 is "OK recorded" | "OK voided")
    expect last_line(ask_as_teacher("b", "FIT")).starts_with("OK fit={changes} ")
  })
}

// ## Lines that are too long

fn expect_too_long(connection: Str, bytes: Str) {
  reply = write_bytes(connection, bytes, 1s)
  expect reply.bytes() == "ERR too_long\n" and reply.is_closed()
}

test "a line may have 256 bytes, and an AUTH no more than the longest token needs" {
  with_server(() => {
    expect ask("a", "RANKING".pad_end(256)) == "OK fit=0 games=0 students=0"
    expect ask("a", "RANKING".pad_end(257)) == "ERR too_long"
    expect ask("b", "AUTH {"x".repeat(16_384)}") == "ERR bad_token"
    expect ask("c", "AUTH {"x".repeat(16_385)}") == "ERR too_long"
  })
}

test "a PAIR line may have 4,096 bytes, and a SUGGEST still only 256" {
  names = List.filled_by(124, i => "{Char(u8(97 + i / 26))}{Char(u8(97 + i % 26))}".repeat(16))
  longest = "PAIR {names.join(" ")}"
  expect longest.size == 4096
  with_server(() => {
    fit_class()
    record([fay_beats_ann])
    refit()
    expect ask("student", longest)
      == names.map(name => "UNRATED name={name}\n").join("") + "OK fit=6 matches=0"
    expect_too_long("student", "PAIR {names[0]}  {names[1..].join(" ")}\n")
    expect_too_long("other", "{"SUGGEST ann bo".pad_end(257)}\n")
  })
}

test "a long PAIR line is read however it's spaced, and wherever it's split" {
  line = each("PAIR\tann bo".pad_end(4096), "PAIR ann bo".pad_start(300))
  split = each(3, 257, 291, 293, 300)
  with_server(() => {
    expect peek("a", line[..split], 1s) == ""
    expect ask("a", line[split..]) == "UNRATED name=ann\nUNRATED name=bo\nOK fit=0 matches=0"
  })
}

test "no other line gets a PAIR's room" {
  with_server(() => {
    expect_too_long("a", "PAIRS ann bo".pad_end(300))  // It isn't waited for to its end.
    expect_too_long("b", "{" ".repeat(257)}\nPAIR ann bo\n")
    expect peek("c", "PAIR".pad_start(300), 1s) == ""
    expect_too_long("c", "S ann bo\n")
  })
}

test "a line only gets an AUTH's room if it begins with AUTH and a space" {
  secret = "x".repeat(300)
  with_server(() => {
    start(["TEACHERS=sato:{secret}"])
    expect ask("a", "AUTH {secret}") == "OK teacher=sato"
    expect ask("b", "AUTH   {secret}") == "OK teacher=sato"
    expect_too_long("c", " AUTH {secret}\n")
    expect_too_long("d", " AUTH   {secret}\n")
    expect_too_long("e", "AUTH\t{secret}\n")
  })
}
