// Pairing a class, and marking the handicaps that rest on old ratings.
import server/scenarios { send_sigterm, start }
import ../main { with_server }
import ./academies { fay_beats_ann, fit_assessed_academy, fit_class }
import ./client { ask, ask_as_teacher, is_open_and_quiet, record, refit }

with scenarios

// ## Pairing a class

test "a class is paired from the strongest, in whatever order it's named" {
  with_server(() => {
    fit_class()
    for request in ["PAIR di cy bo ann", "PAIR ann bo cy di"] {
      expect ask("student", request) == """
        MATCH black=cy white=ann stones=0 komi=2.5 gap=33 black_wins=0.50
        MATCH black=di white=bo stones=2 komi=1.5 gap=139 black_wins=0.50
        OK fit=5 matches=2
        """
    }
  })
}

test "the weakest of an odd number gets a bye, and equals line up by name" {
  with_server(() => {
    fit_class()
    expect ask("student", "PAIR eve di cy bo ann") == """
      MATCH black=cy white=ann stones=0 komi=2.5 gap=33 black_wins=0.50
      MATCH black=di white=bo stones=2 komi=1.5 gap=139 black_wins=0.50
      BYE name=eve
      OK fit=5 matches=2
      """
    expect ask("student", "PAIR eve di") == """
      MATCH black=di white=eve stones=0 komi=6.5 gap=0 black_wins=0.50
      OK fit=5 matches=1
      """
    expect ask("student", "PAIR eve di cy") == """
      MATCH black=di white=cy stones=8 komi=2.5 gap=728 black_wins=0.50
      BYE name=eve
      OK fit=5 matches=1
      """
  })
}

test "names that the fit doesn't have are left out of the line-up" {
  with_server(() => {
    expect ask("student", "PAIR bo ann") == "UNRATED name=ann\nUNRATED name=bo\nOK fit=0 matches=0"

    fit_class()
    expect ask("student", "PAIR zed bo fay di") == """
      MATCH black=di white=bo stones=2 komi=1.5 gap=139 black_wins=0.50
      UNRATED name=fay
      UNRATED name=zed
      OK fit=5 matches=1
      """
    expect ask("student", "PAIR zed ann") == "BYE name=ann\nUNRATED name=zed\nOK fit=5 matches=0"
  })
}

test "a refusal is a PAIR's whole reply, and leaves the connection open" {
  with_server(() => {
    fit_class()
    for request in ["PAIR", "PAIR ann", "PAIR Ann"] {
      expect ask("student", request) == "ERR bad_arguments"
      expect is_open_and_quiet("student")
    }

    for request in ["PAIR ann bo ann", "PAIR zed zed", "PAIR Cy ann ann"] {
      expect ask("student", request) == "ERR same_student"
      expect is_open_and_quiet("student")
    }

    expect ask("student", "PAIR ann bo Cy") == "ERR bad_name"
    expect is_open_and_quiet("student")
  })
}

test "a newcomer is paired from the next fit on, and after a restart" {
  with_server(() => {
    fit_class()
    record([fay_beats_ann])
    expect ask("student", "PAIR ann bo fay") == """
      MATCH black=bo white=ann stones=7 komi=3.5 gap=622 black_wins=0.50
      UNRATED name=fay
      OK fit=5 matches=1
      """

    fitted = """
      MATCH black=ann white=fay stones=3 komi=1.5 gap=235 black_wins=0.50
      BYE name=bo
      OK fit=6 matches=1
      """
    refit()
    expect ask("student", "PAIR ann bo fay") == fitted
    send_sigterm()
    start([])
    expect ask("other", "PAIR ann bo fay") == fitted
  })
}

test "a pair that no chain joins is marked, and gets a handicap only if both are anchored" {
  with_server(() => {
    fit_assessed_academy()
    expect ask("student", "PAIR ann bo cy di") == """
      MATCH incomparable first=ann second=di
      MATCH incomparable provisional black=cy white=bo stones=9 komi=-15.5 gap=972 black_wins=0.50
      OK fit=5 matches=2
      """

    // Eve has the higher rating, but the line doesn't show that.
    expect ask("student", "PAIR eve cy bo") == """
      MATCH incomparable first=bo second=eve
      BYE name=cy
      OK fit=5 matches=1
      """
  })
}

// ## Stale ratings

// Cy was assessed 365 days before Bo, and Di 366.
fn fit_old_and_new() {
  record([
    "ASSESS a1 2016-03-01 ann 15k",
    "ASSESS a2 2026-03-01 bo 10k",
    "ASSESS a3 2025-03-01 cy 12k",
    "ASSESS a4 2025-02-28 di 18k",
    "GAME g1 2016-03-01 eve fay 0 6.5 black",
  ])
  refit()
}

const ann_takes_six =
  "incomparable provisional black=ann white=bo stones=6 komi=6.5 gap=500 black_wins=0.50"

test "a handicap names those whose last day is over 365 before the fit's latest" {
  with_server(() => {
    fit_old_and_new()
    expect ask("a", "PAIR ann bo") == "MATCH {ann_takes_six} stale=ann\nOK fit=5 matches=1"
    expect ask("a", "SUGGEST bo cy")
      == "OK fit=5 incomparable provisional black=cy white=bo stones=3 komi=6.5 gap=200"
        + " black_wins=0.50"
    expect ask("a", "SUGGEST di ann")
      == "OK fit=5 incomparable provisional black=di white=ann stones=4 komi=6.5 gap=300"
        + " black_wins=0.50 stale=ann,di"
    expect ask("a", "SUGGEST eve fay")
      == "OK fit=5 black=fay white=eve stones=4 komi=0.5 gap=346 black_wins=0.50 stale=eve,fay"
    expect ask("a", "SUGGEST ann eve") == "OK fit=5 incomparable"
    expect ask("a", "PAIR eve ann di") == """
      MATCH incomparable first=ann second=eve
      BYE name=di
      OK fit=5 matches=1
      """
  })
}

test "who is stale goes by just what the fit counts" {
  with_server(() => {
    fit_old_and_new()
    record(["ASSESS a5 2026-03-01 ann 15k"])
    expect ask("a", "SUGGEST ann bo") == "OK fit=5 {ann_takes_six} stale=ann"
    refit()
    expect ask("a", "SUGGEST ann bo") == "OK fit=6 {ann_takes_six}"

    for id in ["a2", "a5"] { expect ask_as_teacher("a", "VOID {id}") == "OK voided" }

    refit()
    expect ask("a", "SUGGEST cy di")
      == "OK fit=8 incomparable provisional black=di white=cy stones=7 komi=6.5 gap=600"
        + " black_wins=0.50"
  })
}

test "a new assessment with an old date leaves a student stale" {
  with_server(() => {
    record(["GAME g1 2024-03-01 ann bo 0 6.5 black", "GAME g2 2026-03-01 bo cy 0 6.5 draw"])
    refit()
    expect ask("a", "PAIR ann bo cy") == """
      MATCH black=cy white=ann stones=3 komi=-0.5 gap=254 black_wins=0.50 stale=ann
      BYE name=bo
      OK fit=2 matches=1
      """

    record(["ASSESS a1 2023-03-01 ann 10k"])
    refit()
    expect ask("a", "SUGGEST ann bo")
      == "OK fit=3 black=bo white=ann stones=5 komi=0.5 gap=446 black_wins=0.50 stale=ann"
    expect ask("a", "SUGGEST bo cy")
      == "OK fit=3 black=bo white=cy stones=0 komi=4.5 gap=14 black_wins=0.50"
  })
}
