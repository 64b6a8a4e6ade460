// WITHOUT: the ranking that it shows, and the turns that its callers take.
import tasks
import server/scenarios {
  checkpoint, close, send_sigterm, set_disk_fault, start, wait, write_bytes,
}
import ../main { with_server }
import ./academies { fit_small_academy, small_academy }
import ./client { ask, ask_as_teacher, last_line, outcome, peek, record, refit, sign_in }

with scenarios

// ## The ranking without an entry

// The lines of a ranking, without anything that only WITHOUT adds.
fn standings(reply: Str) -> List<Text> {
  lines = reply.lines().filter(line => line.starts_with("GROUP") or line.starts_with("RANK"))
  lines.map(line => Text(line.cut_text(" was_").0))
}

const small_assessments: List<Text> = [
  "ASSESS a1 2026-03-01 ann 5k",
  "ASSESS a2 2020-03-01 di 20k",
  "ASSESS a4 2026-09-01 ann 1k",
  "ASSESS a3 2026-09-01 ann 2k",
]

test "the ranking without an entry is that of a server that never had it, in any order of entry" {
  disputed = each("g1", "g2", "g3", "g4", "g5", "a1", "a2", "a3")
  is_game = disputed.starts_with("g")
  lines = if is_game { small_academy } else { small_academy + small_assessments }
  with_server(() => {
    record(lines)
    refit()
    before = ask("a", "RANKING")
    without = ask_as_teacher("a", "WITHOUT {disputed}")
    expect without.starts_with("PROGRESS fit={lines.size} round=0 percent=0\n")
    expect last_line(without)
      .starts_with("OK fit={lines.size} without={disputed} games={if is_game { 4 } else { 5 }} ")
    expect standings(without) != standings(before)
    expect ask("a", "FIT") == last_line(before) and ask("a", "RANKING") == before

    send_sigterm()
    start(["--listen", "127.0.0.1:8090", "--data", "other"])
    close("teacher")
    for line in reverse lines {
      if not line.contains(" {disputed} ") { record([line]) }
      refit()
    }

    expect standings(ask("b", "RANKING")) == standings(without)
  })
}

test "leaving out a game can split a group, or leave students unrated" {
  with_server(() => {
    fit_small_academy()
    expect ask_as_teacher("a", "WITHOUT g5").ends_with("""
      RANK place=3 name=cy rating=1251 uncertainty=224 date=2020-03-08 was_place=3 was_rating=1251
      UNRATED name=di
      UNRATED name=eve
      OK fit=5 without=g5 games=4 students=3
      """)

    before = ask_as_teacher("a", "RANKING")
    record(["GAME bridge 2020-05-01 di cy 0 6.5 black"])
    expect ask_as_teacher("a", "WITHOUT bridge") == "ERR not_in_fit"
    expect ask_as_teacher("a", "WITHOUT g9") == "ERR unknown_game"

    refit()
    expect ask_as_teacher("a", "RANKING").starts_with("GROUP number=1 students=5 incomparable=0\n")
    expect standings(ask_as_teacher("a", "WITHOUT bridge")) == standings(before)
  })
}

test "calls that run beside a fit each answer wholly from the old one or the new one" {
  with_server(() => {
    fit_small_academy()
    record(["GAME bridge 2020-05-01 di cy 0 6.5 black"])
    requests = [
      "RANKING",
      "CURVE cy",
      "SUGGEST ann di",
      "PAIR ann bo cy di eve",
      "WITHOUT g1",
      "WITHOUT g2",
      "WITHOUT g3",
    ]
    from_old = requests.map(request => ask_as_teacher("a", request))
    (_, beside) = simulate(
      only: [],
      () => tasks.all(
        () => ask_as_teacher("teacher", "FIT"),
        () => tasks.map_index(requests.size, i => ask_as_teacher("client-{i}", requests[i])),
      ),
    )

    from_new = requests.map(request => ask_as_teacher("a", request))
    for i, reply in beside {
      expect from_old[i] != from_new[i]
      expect reply == from_old[i] or reply == from_new[i]
    }
  })
}

test "voiding a disputed game gives the ranking that was shown without it" {
  with_server(() => {
    fit_small_academy()
    without = ask_as_teacher("a", "WITHOUT g3")
    expect ask_as_teacher("a", "VOID g3") == "OK voided"
    expect ask_as_teacher("a", "VOID g9") == "ERR unknown_game"
    expect ask_as_teacher("a", "WITHOUT g3") == without

    expect last_line(ask_as_teacher("a", "FIT")) == "OK fit=6 games=4 students=5"
    expect standings(ask_as_teacher("a", "RANKING")) == standings(without)
    expect ask_as_teacher("a", "WITHOUT g3") == "ERR not_in_fit"
  })
}

// ## Turns for disputes

// Their ranking is longer than the 64 KB that a connection holds unread.
fn enter_large_academy() {
  record(List.filled_by(300, i => {
    "GAME g{i} 2020-03-01 b{i.zero_pad(31)} w{i.zero_pad(31)} 0 6.5 black"
  }))
}

// Each of these callers takes a turn, and keeps it by not reading its ranking. A slow FIT goes
// first, so that the test has stopped reading before the WITHOUT begins.
fn take_turns(connections: [Text]) {
  enter_large_academy()
  for connection in connections { sign_in(connection) }

  set_disk_fault(:slow(2s))
  for connection in connections {
    expect last_line(peek(connection, "FIT\nWITHOUT g0\n", 1s)).starts_with("PROGRESS")
  }

  wait(3s)
  set_disk_fault(:ok)
}

fn wait_in_line(connection: Str) {
  sign_in(connection)
  expect peek(connection, "WITHOUT g1\n", 1s) == ""
}

const without_g1 = "OK fit=300 without=g1 games=299 students=598"

test "one dispute doesn't hold up a second" {
  with_server(() => {
    take_turns(["first"])
    expect last_line(ask_as_teacher("second", "WITHOUT g1")) == without_g1
  })
}

test "a third dispute waits until a caller leaves, or has read its answer" {
  does_leave = each(true, false)
  with_server(() => {
    take_turns(["first", "second"])
    wait_in_line("third")
    expect outcome("third", 10s) == ""
    if does_leave {
      close("first")
    } else {
      expect outcome("first", 1s) == "OK fit=300 without=g0 games=299 students=598"
    }

    expect outcome("third", 1s) == without_g1
  })
}

test "callers who leave the line don't keep the turns that they're given" {
  with_server(() => {
    take_turns(["first", "second"])
    for leaver in ["third", "fourth"] {
      wait_in_line(leaver)
      close(leaver)
    }

    wait_in_line("fifth")
    close("first")
    expect outcome("fifth", 1s) == without_g1
  })
}

test "a caller who stops reading loses its turn after a minute" {
  with_server(() => {
    take_turns(["first", "second"])
    wait(30s)
    wait_in_line("third")
    expect outcome("third", 25s) == ""
    expect outcome("third", 5s) == without_g1
    expect write_bytes("first", "", 1s).is_closed()
  })
}

test "a dispute that gets no turn in a minute is refused, and can be asked again" {
  with_server(() => {
    take_turns(["first", "second"])
    wait(10s)

    // These take over when the first two are cut off, and don't read either.
    wait_in_line("third")
    wait_in_line("fourth")
    wait_in_line("fifth")
    expect outcome("fifth", 58s) == ""
    expect outcome("fifth", 2s) == "ERR busy"

    close("third")
    expect last_line(ask("fifth", "WITHOUT g1")) == without_g1
  })
}

test "disputes hold up no other call, and one that waits keeps to the fit that it asked about" {
  with_server(() => {
    take_turns(["first", "second"])
    wait_in_line("third")
    record(["GAME late 2020-03-01 ann bo 0 6.5 black"])
    expect ask_as_teacher("teacher", "VOID g2") == "OK voided"
    expect last_line(ask_as_teacher("teacher", "FIT")) == "OK fit=302 games=300 students=600"
    expect ask("student", "SUGGEST ann bo").starts_with("OK fit=302 black=bo ")
    close("first")
    expect outcome("third", 1s) == without_g1
  })
}

test "a shutdown tells a caller who is waiting for a turn" {
  with_server(() => {
    take_turns(["first", "second"])
    wait_in_line("third")
    since = checkpoint()
    send_sigterm()
    expect peek("third", "", 1s) == "ERR stopping\n"
    expect since.exit_codes() == [0]
  })
}
