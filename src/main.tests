// These tests run the real main on a simulated network, disk and clock. Those here are about fits
// and their answers, and src/scenes/ has a file for each other subject.
import tasks
import server/scenarios {
  checkpoint, close, power_loss, send_sigterm, set_disk_fault, start, wait, write_bytes,
}
import ./scenes/academies { ann_beats_bo, fit_small_academy, small_academy }
import ./scenes/client { ask_as_teacher, last_line, peek, record, refit, sign_in, token }

with scenarios

pub fn with_server(scenario: fn()) {
  scenarios.run(main, settings: ["TEACHERS=sato:{token}", "--listen", "127.0.0.1:8090"], scenario)
}

// ## Fitting

test "a fit reports its progress, and then what it counted" {
  with_server(() => {
    expect ask_as_teacher("a", "FIT") == "OK fit=0 games=0 students=0"
    expect ask_as_teacher("a", ann_beats_bo) == "OK recorded"
    expect ask_as_teacher("a", ann_beats_bo) == "OK duplicate"

    lines = ask_as_teacher("a", "FIT").lines().map(line => Text(line))
    expect lines[0] == "PROGRESS fit=1 round=0 percent=0"
    expect lines[1].starts_with("PROGRESS fit=1 round=1 ")
    expect lines[lines.size - 2].ends_with(" percent=100")
    expect lines.last() == "OK fit=1 games=1 students=2"

    // Nothing has changed, so there's nothing to do.
    expect ask_as_teacher("a", "FIT") == "OK fit=1 games=1 students=2"
  })
}

test "when teachers ask at once, each gets a fit that has their own game" {
  with_server(() => simulate(only: [], () => tasks.each_index(3, i => {
    expect ask_as_teacher("teacher-{i}", "GAME g{i} 2020-03-01 ann s{i} 0 6.5 black")
      == "OK recorded"
    expect last_line(ask_as_teacher("teacher-{i}", "FIT")).starts_with("OK fit=")
    expect ask_as_teacher("teacher-{i}", "SUGGEST ann s{i}").contains(" black=s{i} white=ann ")
  })))
}

// ## Answers

test "a handicap is suggested only for students who can be compared" {
  with_server(() => {
    fit_small_academy()
    expect ask_as_teacher("a", "SUGGEST ann cy")
      == "OK fit=5 black=cy white=ann stones=6 komi=-1.5 gap=559 black_wins=0.50"
    expect ask_as_teacher("a", "SUGGEST ann di") == "OK fit=5 incomparable"
    expect ask_as_teacher("a", "SUGGEST ann ann") == "ERR same_student"
    expect ask_as_teacher("a", "SUGGEST ann zed") == "ERR unrated"
  })
}

test "a new game changes no answer until it's been fitted" {
  with_server(() => {
    fit_small_academy()
    record(["GAME g6 2020-05-01 di cy 0 6.5 black"])
    expect ask_as_teacher("a", "SUGGEST ann di") == "OK fit=5 incomparable"
    refit()
    expect ask_as_teacher("a", "SUGGEST ann di").starts_with("OK fit=6 black=di white=ann ")
  })
}

test "a curve has a point for each day that the student played" {
  with_server(() => {
    fit_small_academy()
    expect ask_as_teacher("a", "CURVE bo") == """
      POINT rating=1438 uncertainty=196 date=2020-03-01
      POINT rating=1442 uncertainty=196 date=2020-03-08
      POINT rating=1439 uncertainty=206 date=2020-04-01
      OK fit=5 points=3
      """
    expect ask_as_teacher("a", "CURVE zed") == "ERR unrated"
  })
}

test "the ranking keeps apart the students who can't be compared" {
  with_server(() => {
    expect ask_as_teacher("a", "RANKING") == "OK fit=0 games=0 students=0"
    fit_small_academy()
    expect ask_as_teacher("a", "RANKING") == """
      GROUP number=1 students=3 incomparable=2
      RANK place=1 name=ann rating=1810 uncertainty=317 date=2020-04-01
      RANK place=2 name=bo rating=1439 uncertainty=206 date=2020-04-01
      RANK place=3 name=cy rating=1251 uncertainty=224 date=2020-03-08
      GROUP number=2 students=2 incomparable=3
      RANK place=1 name=di rating=1502 uncertainty=285 date=2020-03-01
      RANK place=2 name=eve rating=1498 uncertainty=285 date=2020-03-01
      OK fit=5 games=5 students=5
      """
  })
}

// ## Fits that are slow, or cut short

test "after a power failure, answers come from the same fit as before" {
  with_server(() => {
    fit_small_academy()
    record(["GAME g6 2020-05-01 di cy 0 6.5 black"])
    before = ask_as_teacher("a", "RANKING")
    power_loss()
    start([])
    expect ask_as_teacher("b", "RANKING") == before
    expect last_line(ask_as_teacher("b", "FIT")) == "OK fit=6 games=6 students=5"
  })
}

test "whatever fails during a fit, a confirmed one is kept, and the next counts each game once" {
  with_server(() => {
    record(small_academy[..2])
    reply = simulate(() => last_line(ask_as_teacher("first", "FIT")))
    kept = last_line(ask_as_teacher("second", "RANKING"))
    fitted = "OK fit=2 games=2 students=2"
    expect kept == fitted or (kept == "OK fit=0 games=0 students=0" and reply != fitted)
    expect last_line(ask_as_teacher("second", "FIT")) == fitted
  })
}

test "a fit that can't be saved gives no answers, and can be asked for again" {
  with_server(() => {
    record(small_academy)
    set_disk_fault(:full)
    expect last_line(ask_as_teacher("a", "FIT")) == "ERR fit_failed"
    expect ask_as_teacher("a", "SUGGEST ann bo") == "ERR unrated"
    set_disk_fault(:ok)
    expect last_line(ask_as_teacher("a", "FIT")) == "OK fit=5 games=5 students=5"
  })
}

// Work takes no time in these tests, so a slow disk stands in for a long calculation.
fn begin_slow_fit(connection: Str) {
  fit_small_academy()
  record(["GAME g6 2020-05-01 di cy 0 6.5 black"])
  set_disk_fault(:slow(2s))
  sign_in(connection)
  expect last_line(peek(connection, "FIT\n", 1s)).starts_with("PROGRESS")
}

test "a suggestion or a pairing doesn't wait for a fit, and the fit goes on when its caller leaves" {
  with_server(() => {
    begin_slow_fit("leaver")
    expect write_bytes("a", "SUGGEST ann di\n", 200ms).bytes() == "OK fit=5 incomparable\n"
    expect write_bytes("a", "PAIR ann di\n", 200ms).bytes()
      == "MATCH incomparable first=ann second=di\nOK fit=5 matches=1\n"
    close("leaver")
    wait(10s)
    expect ask_as_teacher("a", "SUGGEST ann di").starts_with("OK fit=6 black=di ")
  })
}

test "a shutdown tells a caller who is waiting for a fit" {
  with_server(() => {
    begin_slow_fit("waiter")
    since = checkpoint()
    send_sigterm()
    expect write_bytes("waiter", "", 1s).bytes() == "ERR stopping\n"
    expect since.exit_codes() == [0]
  })
}
