// These tests run the real main on a simulated network, disk and clock. Those here are about its
// main job, and src/scenes/ has a file for each other subject.
import tasks
import server/scenarios {
  checkpoint, close, power_loss, send_sigterm, set_disk_fault, start, wait, write_bytes,
}
import ./scenes/academies {
  ann_beats_bo, fay_beats_ann, fit_assessed_academy, fit_class, fit_small_academy, small_academy,
}
import ./scenes/client {
  ask, ask_as_teacher, is_open_and_quiet, last_line, peek, record, refit, sign_in, token,
}

with scenarios

pub fn with_server(scenario: fn()) {
  scenarios.run(main, settings: ["TEACHERS=sato:{token}", "--listen", "127.0.0.1:8090"], scenario)
}

// ## Fitting

test "a fit reports its progress, and then what it counted" {
  with_server(() => {
    expect ask_as_teacher("a", "FIT") == "OK fit=0 games=0 students=0"
    expect ask_as_teacher("a", ann_beats_bo) == "OK recorded"
    expect ask_as_teacher("a", ann_beats_bo) == "OK duplicate"

    lines = ask_as_teacher("a", "FIT").lines().map(line => Text(line))
    expect lines[0] == "PROGRESS fit=1 round=0 percent=0"
    expect lines[1].starts_with("PROGRESS fit=1 round=1 ")
    expect lines[lines.size - 2].ends_with(" percent=100")
    expect lines.last() == "OK fit=1 games=1 students=2"

    // Nothing has changed, so there's nothing to do.
    expect ask_as_teacher("a", "FIT") == "OK fit=1 games=1 students=2"
  })
}

test "when teachers ask at once, each gets a fit that has their own game" {
  with_server(() => simulate(only: [], () => tasks.each_index(3, i => {
    expect ask_as_teacher("teacher-{i}", "GAME g{i} 2020-03-01 ann s{i} 0 6.5 black")
      == "OK recorded"
    expect last_line(ask_as_teacher("teacher-{i}", "FIT")).starts_with("OK fit=")
    expect ask_as_teacher("teacher-{i}", "SUGGEST ann s{i}").contains(" black=s{i} white=ann ")
  })))
}

// ## Answers

test "a handicap is suggested only for students who can be compared" {
  with_server(() => {
    fit_small_academy()
    expect ask_as_teacher("a", "SUGGEST ann cy")
      == "OK fit=5 black=cy white=ann stones=6 komi=-1.5 gap=559 black_wins=0.50"
    expect ask_as_teacher("a", "SUGGEST ann di") == "OK fit=5 incomparable"
    expect ask_as_teacher("a", "SUGGEST ann ann") == "ERR same_student"
    expect ask_as_teacher("a", "SUGGEST ann zed") == "ERR unrated"
  })
}

test "a new game changes no answer until it's been fitted" {
  with_server(() => {
    fit_small_academy()
    record(["GAME g6 2020-05-01 di cy 0 6.5 black"])
    expect ask_as_teacher("a", "SUGGEST ann di") == "OK fit=5 incomparable"
    refit()
    expect ask_as_teacher("a", "SUGGEST ann di").starts_with("OK fit=6 black=di white=ann ")
  })
}

test "a curve has a point for each day that the student played" {
  with_server(() => {
    fit_small_academy()
    expect ask_as_teacher("a", "CURVE bo") == """
      POINT rating=1438 uncertainty=196 date=2020-03-01
      POINT rating=1442 uncertainty=196 date=2020-03-08
      POINT rating=1439 uncertainty=206 date=2020-04-01
      OK fit=5 points=3
      """
    expect ask_as_teacher("a", "CURVE zed") == "ERR unrated"
  })
}

test "the ranking keeps apart the students who can't be compared" {
  with_server(() => {
    expect ask_as_teacher("a", "RANKING") == "OK fit=0 games=0 students=0"
    fit_small_academy()
    expect ask_as_teacher("a", "RANKING") == """
      GROUP number=1 students=3 incomparable=2
      RANK place=1 name=ann rating=1810 uncertainty=317 date=2020-04-01
      RANK place=2 name=bo rating=1439 uncertainty=206 date=2020-04-01
      RANK place=3 name=cy rating=1251 uncertainty=224 date=2020-03-08
      GROUP number=2 students=2 incomparable=3
      RANK place=1 name=di rating=1502 uncertainty=285 date=2020-03-01
      RANK place=2 name=eve rating=1498 uncertainty=285 date=2020-03-01
      OK fit=5 games=5 students=5
      """
  })
}

// ## Pairing a class

test "a class is paired from the strongest, in whatever order it's named" {
  with_server(() => {
    fit_class()
    for request in ["PAIR di cy bo ann", "PAIR ann bo cy di"] {
      expect ask("student", request) == """
        MATCH black=cy white=ann stones=0 komi=2.5 gap=33 black_wins=0.50
        MATCH black=di white=bo stones=2 komi=1.5 gap=139 black_wins=0.50
        OK fit=5 matches=2
        """
    }
  })
}

test "the weakest of an odd number gets a bye, and equals line up by name" {
  with_server(() => {
    fit_class()
    expect ask("student", "PAIR eve di cy bo ann") == """
      MATCH black=cy white=ann stones=0 komi=2.5 gap=33 black_wins=0.50
      MATCH black=di white=bo stones=2 komi=1.5 gap=139 black_wins=0.50
      BYE name=eve
      OK fit=5 matches=2
      """
    expect ask("student", "PAIR eve di") == """
      MATCH black=di white=eve stones=0 komi=6.5 gap=0 black_wins=0.50
      OK fit=5 matches=1
      """
    expect ask("student", "PAIR eve di cy") == """
      MATCH black=di white=cy stones=8 komi=2.5 gap=728 black_wins=0.50
      BYE name=eve
      OK fit=5 matches=1
      """
  })
}

test "names that the fit doesn't have are left out of the line-up" {
  with_server(() => {
    expect ask("student", "PAIR bo ann") == "UNRATED name=ann\nUNRATED name=bo\nOK fit=0 matches=0"

    fit_class()
    expect ask("student", "PAIR zed bo fay di") == """
      MATCH black=di white=bo stones=2 komi=1.5 gap=139 black_wins=0.50
      UNRATED name=fay
      UNRATED name=zed
      OK fit=5 matches=1
      """
    expect ask("student", "PAIR zed ann") == "BYE name=ann\nUNRATED name=zed\nOK fit=5 matches=0"
  })
}

test "a refusal is a PAIR's whole reply, and leaves the connection open" {
  with_server(() => {
    fit_class()
    for request in ["PAIR", "PAIR ann", "PAIR Ann"] {
      expect ask("student", request) == "ERR bad_arguments"
      expect is_open_and_quiet("student")
    }

    for request in ["PAIR ann bo ann", "PAIR zed zed", "PAIR Cy ann ann"] {
      expect ask("student", request) == "ERR same_student"
      expect is_open_and_quiet("student")
    }

    expect ask("student", "PAIR ann bo Cy") == "ERR bad_name"
    expect is_open_and_quiet("student")
  })
}

test "a newcomer is paired from the next fit on, and after a restart" {
  with_server(() => {
    fit_class()
    record([fay_beats_ann])
    expect ask("student", "PAIR ann bo fay") == """
      MATCH black=bo white=ann stones=7 komi=3.5 gap=622 black_wins=0.50
      UNRATED name=fay
      OK fit=5 matches=1
      """

    fitted = """
      MATCH black=ann white=fay stones=3 komi=1.5 gap=235 black_wins=0.50
      BYE name=bo
      OK fit=6 matches=1
      """
    refit()
    expect ask("student", "PAIR ann bo fay") == fitted
    send_sigterm()
    start([])
    expect ask("other", "PAIR ann bo fay") == fitted
  })
}

test "a pair that no chain joins is marked, and gets a handicap only if both are anchored" {
  with_server(() => {
    fit_assessed_academy()
    expect ask("student", "PAIR ann bo cy di") == """
      MATCH incomparable first=ann second=di
      MATCH incomparable provisional black=cy white=bo stones=9 komi=-15.5 gap=972 black_wins=0.50
      OK fit=5 matches=2
      """

    // Eve has the higher rating, but the line doesn't show that.
    expect ask("student", "PAIR eve cy bo") == """
      MATCH incomparable first=bo second=eve
      BYE name=cy
      OK fit=5 matches=1
      """
  })
}

// ## Stale ratings

// Cy was assessed 365 days before Bo, and Di 366.
fn fit_old_and_new() {
  record([
    "ASSESS a1 2016-03-01 ann 15k",
    "ASSESS a2 2026-03-01 bo 10k",
    "ASSESS a3 2025-03-01 cy 12k",
    "ASSESS a4 2025-02-28 di 18k",
    "GAME g1 2016-03-01 eve fay 0 6.5 black",
  ])
  refit()
}

const ann_takes_six =
  "incomparable provisional black=ann white=bo stones=6 komi=6.5 gap=500 black_wins=0.50"

test "a handicap names those whose last day is over 365 before the fit's latest" {
  with_server(() => {
    fit_old_and_new()
    expect ask("a", "PAIR ann bo") == "MATCH {ann_takes_six} stale=ann\nOK fit=5 matches=1"
    expect ask("a", "SUGGEST bo cy")
      == "OK fit=5 incomparable provisional black=cy white=bo stones=3 komi=6.5 gap=200"
        + " black_wins=0.50"
    expect ask("a", "SUGGEST di ann")
      == "OK fit=5 incomparable provisional black=di white=ann stones=4 komi=6.5 gap=300"
        + " black_wins=0.50 stale=ann,di"
    expect ask("a", "SUGGEST eve fay")
      == "OK fit=5 black=fay white=eve stones=4 komi=0.5 gap=346 black_wins=0.50 stale=eve,fay"
    expect ask("a", "SUGGEST ann eve") == "OK fit=5 incomparable"
    expect ask("a", "PAIR eve ann di") == """
      MATCH incomparable first=ann second=eve
      BYE name=di
      OK fit=5 matches=1
      """
  })
}

test "who is stale goes by just what the fit counts" {
  with_server(() => {
    fit_old_and_new()
    record(["ASSESS a5 2026-03-01 ann 15k"])
    expect ask("a", "SUGGEST ann bo") == "OK fit=5 {ann_takes_six} stale=ann"
    refit()
    expect ask("a", "SUGGEST ann bo") == "OK fit=6 {ann_takes_six}"

    for id in ["a2", "a5"] { expect ask_as_teacher("a", "VOID {id}") == "OK voided" }

    refit()
    expect ask("a", "SUGGEST cy di")
      == "OK fit=8 incomparable provisional black=di white=cy stones=7 komi=6.5 gap=600"
        + " black_wins=0.50"
  })
}

test "a new assessment with an old date leaves a student stale" {
  with_server(() => {
    record(["GAME g1 2024-03-01 ann bo 0 6.5 black", "GAME g2 2026-03-01 bo cy 0 6.5 draw"])
    refit()
    expect ask("a", "PAIR ann bo cy") == """
      MATCH black=cy white=ann stones=3 komi=-0.5 gap=254 black_wins=0.50 stale=ann
      BYE name=bo
      OK fit=2 matches=1
      """

    record(["ASSESS a1 2023-03-01 ann 10k"])
    refit()
    expect ask("a", "SUGGEST ann bo")
      == "OK fit=3 black=bo white=ann stones=5 komi=0.5 gap=446 black_wins=0.50 stale=ann"
    expect ask("a", "SUGGEST bo cy")
      == "OK fit=3 black=bo white=cy stones=0 komi=4.5 gap=14 black_wins=0.50"
  })
}

// ## Fits that are slow, or cut short

test "after a power failure, answers come from the same fit as before" {
  with_server(() => {
    fit_small_academy()
    record(["GAME g6 2020-05-01 di cy 0 6.5 black"])
    before = ask_as_teacher("a", "RANKING")
    power_loss()
    start([])
    expect ask_as_teacher("b", "RANKING") == before
    expect last_line(ask_as_teacher("b", "FIT")) == "OK fit=6 games=6 students=5"
  })
}

test "whatever fails during a fit, a confirmed one is kept, and the next counts each game once" {
  with_server(() => {
    record(small_academy[..2])
    reply = simulate(() => last_line(ask_as_teacher("first", "FIT")))
    kept = last_line(ask_as_teacher("second", "RANKING"))
    fitted = "OK fit=2 games=2 students=2"
    expect kept == fitted or (kept == "OK fit=0 games=0 students=0" and reply != fitted)
    expect last_line(ask_as_teacher("second", "FIT")) == fitted
  })
}

test "a fit that can't be saved gives no answers, and can be asked for again" {
  with_server(() => {
    record(small_academy)
    set_disk_fault(:full)
    expect last_line(ask_as_teacher("a", "FIT")) == "ERR fit_failed"
    expect ask_as_teacher("a", "SUGGEST ann bo") == "ERR unrated"
    set_disk_fault(:ok)
    expect last_line(ask_as_teacher("a", "FIT")) == "OK fit=5 games=5 students=5"
  })
}

// Work takes no time in these tests, so a slow disk stands in for a long calculation.
fn begin_slow_fit(connection: Str) {
  fit_small_academy()
  record(["GAME g6 2020-05-01 di cy 0 6.5 black"])
  set_disk_fault(:slow(2s))
  sign_in(connection)
  expect last_line(peek(connection, "FIT\n", 1s)).starts_with("PROGRESS")
}

test "a suggestion or a pairing doesn't wait for a fit, and the fit goes on when its caller leaves" {
  with_server(() => {
    begin_slow_fit("leaver")
    expect write_bytes("a", "SUGGEST ann di\n", 200ms).bytes() == "OK fit=5 incomparable\n"
    expect write_bytes("a", "PAIR ann di\n", 200ms).bytes()
      == "MATCH incomparable first=ann second=di\nOK fit=5 matches=1\n"
    close("leaver")
    wait(10s)
    expect ask_as_teacher("a", "SUGGEST ann di").starts_with("OK fit=6 black=di ")
  })
}

test "a shutdown tells a caller who is waiting for a fit" {
  with_server(() => {
    begin_slow_fit("waiter")
    since = checkpoint()
    send_sigterm()
    expect write_bytes("waiter", "", 1s).bytes() == "ERR stopping\n"
    expect since.exit_codes() == [0]
  })
}
