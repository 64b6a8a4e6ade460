// These tests run the real main on a simulated network, disk and clock. Those here are about its
// main job, and src/scenes/ has a file for each other subject.
import tasks
import server/scenarios {
  checkpoint, close, power_loss, send_sigterm, set_disk_fault, start, wait, write_bytes,
}
import ./scenes/academies {
  ann_beats_bo, ann_is_5k, fay_beats_ann, fit_assessed_academy, fit_class, fit_small_academy,
  small_academy,
}
import ./scenes/client {
  ask, ask_as_teacher, is_open_and_quiet, last_line, peek, record, refit, sign_in, token,
  without_progress,
}

with scenarios

pub fn with_server(scenario: fn()) {
  scenarios.run(main, settings: ["TEACHERS=sato:{token}", "--listen", "127.0.0.1:8090"], scenario)
}

// ## Fitting

test "a fit reports its progress, and then what it counted" {
  with_server(() => {
    expect ask_as_teacher("a", "FIT") == "OK fit=0 games=0 students=0"
    expect ask_as_teacher("a", ann_beats_bo) == "OK recorded"
    expect ask_as_teacher("a", ann_beats_bo) == "OK duplicate"

    lines = ask_as_teacher("a", "FIT").lines().map(line => Text(line))
    expect lines[0] == "PROGRESS fit=1 round=0 percent=0"
    expect lines[1].starts_with("PROGRESS fit=1 round=1 ")
    expect lines[lines.size - 2].ends_with(" percent=100")
    expect lines.last() == "OK fit=1 games=1 students=2"

    // Nothing has changed, so there's nothing to do.
    expect ask_as_teacher("a", "FIT") == "OK fit=1 games=1 students=2"
  })
}

test "when teachers ask at once, each gets a fit that has their own game" {
  with_server(() => simulate(only: [], () => tasks.each_index(3, i => {
    expect ask_as_teacher("teacher-{i}", "GAME g{i} 2020-03-01 ann s{i} 0 6.5 black")
      == "OK recorded"
    expect last_line(ask_as_teacher("teacher-{i}", "FIT")).starts_with("OK fit=")
    expect ask_as_teacher("teacher-{i}", "SUGGEST ann s{i}").contains(" black=s{i} white=ann ")
  })))
}

// ## Answers

test "a handicap is suggested only for students who can be compared" {
  with_server(() => {
    fit_small_academy()
    expect ask_as_teacher("a", "SUGGEST ann cy")
      == "OK fit=5 black=cy white=ann stones=6 komi=-1.5 gap=559 black_wins=0.50"
    expect ask_as_teacher("a", "SUGGEST ann di") == "OK fit=5 incomparable"
    expect ask_as_teacher("a", "SUGGEST ann ann") == "ERR same_student"
    expect ask_as_teacher("a", "SUGGEST ann zed") == "ERR unrated"
  })
}

test "a new game changes no answer until it's been fitted" {
  with_server(() => {
    fit_small_academy()
    record(["GAME g6 2020-05-01 di cy 0 6.5 black"])
    expect ask_as_teacher("a", "SUGGEST ann di") == "OK fit=5 incomparable"
    refit()
    expect ask_as_teacher("a", "SUGGEST ann di").starts_with("OK fit=6 black=di white=ann ")
  })
}

test "a curve has a point for each day that the student played" {
  with_server(() => {
    fit_small_academy()
    expect ask_as_teacher("a", "CURVE bo") == """
      POINT rating=1438 uncertainty=196 date=2020-03-01
      POINT rating=1442 uncertainty=196 date=2020-03-08
      POINT rating=1439 uncertainty=206 date=2020-04-01
      OK fit=5 points=3
      """
    expect ask_as_teacher("a", "CURVE zed") == "ERR unrated"
  })
}

test "the ranking keeps apart the students who can't be compared" {
  with_server(() => {
    expect ask_as_teacher("a", "RANKING") == "OK fit=0 games=0 students=0"
    fit_small_academy()
    expect ask_as_teacher("a", "RANKING") == """
      GROUP number=1 students=3 incomparable=2
      RANK place=1 name=ann rating=1810 uncertainty=317 date=2020-04-01
      RANK place=2 name=bo rating=1439 uncertainty=206 date=2020-04-01
      RANK place=3 name=cy rating=1251 uncertainty=224 date=2020-03-08
      GROUP number=2 students=2 incomparable=3
      RANK place=1 name=di rating=1502 uncertainty=285 date=2020-03-01
      RANK place=2 name=eve rating=1498 uncertainty=285 date=2020-03-01
      OK fit=5 games=5 students=5
      """
  })
}

// ## Assessments

test "an assessment is entered as a game is, and shares the games' ids" {
  with_server(() => {
    expect ask_as_teacher("a", ann_is_5k) == "OK recorded"
    expect ask("a", ann_is_5k) == "OK duplicate"
    expect ask("a", "ASSESS a1 2026-03-01 ann 4k") == "ERR conflict"
    expect ask("a", "GAME a1 2026-03-01 ann bo 0 6.5 black") == "ERR conflict"
    expect ask("a", "CURVE ann") == "ERR unrated"
    expect ask("a", "WITHOUT a1") == "ERR not_in_fit"
    expect last_line(ask("a", "FIT")) == "OK fit=1 games=0 students=1 assessments=1"

    expect ask("a", ann_beats_bo) == "OK recorded"
    expect ask("a", "ASSESS g1 2020-03-01 ann 5k") == "ERR conflict"
    expect ask("a", "VOID a1") == "OK voided"
    expect ask("a", ann_is_5k) == "ERR voided"
    expect ask("a", "ASSESS a1 1026-03-01 ann 5k") == "ERR conflict"
    expect last_line(ask("a", "FIT")) == "OK fit=3 games=1 students=2"
  })
}

test "a refused assessment leaves its id free, and the connection open" {
  with_server(() => {
    sign_in("a")
    for rank in ["31k", "0k", "10d", "05k", "5K", "1p", "5"] {
      expect ask("a", "ASSESS a2 2026-04-01 cy {rank}") == "ERR bad_rank"
    }

    expect ask("a", "ASSESS a2 2026-04-01 cy") == "ERR bad_arguments"
    expect ask("a", "ASSESS a2 1949-12-31 cy 20k") == "ERR early_date"
    expect ask("a", "ASSESS a2 2999-04-01 cy 20k") == "ERR future_date"
    expect ask("student", "ASSESS a2 2026-04-01 cy 20k") == "ERR teachers_only"
    expect not write_bytes("student", "", 1s).is_closed()

    expect ask("a", "FIT") == "OK fit=0 games=0 students=0"
    expect ask("a", "ASSESS a2 1950-01-01 cy 20k") == "OK recorded"
  })
}

test "when teachers give one id to a game and an assessment at once, only one counts" {
  lines: List<Text> = [ann_is_5k, "GAME a1 2026-03-01 ann bo 0 6.5 black", ann_is_5k]
  with_server(() => {
    replies =
      simulate(only: [], () => tasks.map_index(3, i => ask_as_teacher("teacher-{i}", lines[i])))
    fit = last_line(ask_as_teacher("a", "FIT"))
    if replies[1] == "OK recorded" {
      expect replies == ["ERR conflict", "OK recorded", "ERR conflict"]
      expect fit == "OK fit=1 games=1 students=2"
    } else {
      expect replies[1] == "ERR conflict"
      expect replies.sorted() == ["ERR conflict", "OK duplicate", "OK recorded"]
      expect fit == "OK fit=1 games=0 students=1 assessments=1"
    }
  })
}

test "whatever fails, a confirmed assessment is kept, and one that's sent again counts once" {
  with_server(() => {
    reply = simulate(() => ask_as_teacher("first", ann_is_5k))
    power_loss()
    start([])
    retry = ask_as_teacher("second", ann_is_5k)
    expect retry == "OK duplicate" or (retry == "OK recorded" and reply != "OK recorded")
    expect last_line(ask_as_teacher("second", "FIT")) == "OK fit=1 games=0 students=1 assessments=1"
  })
}

test "a student who has only been assessed is rated, in a group of one" {
  with_server(() => {
    record([ann_is_5k])
    refit()
    expect ask("a", "RANKING") == """
      GROUP number=1 students=1 incomparable=0
      RANK place=1 name=ann rating=1600 uncertainty=100 date=2026-03-01 rank=5k
      OK fit=1 games=0 students=1 assessments=1
      """
  })
}

const ann_in_autumn: List<Text> = ["ASSESS a4 2026-09-01 ann 1k", "ASSESS a3 2026-09-01 ann 2k"]

test "ranks are shown just in the groups that have an assessment" {
  with_server(() => {
    fit_assessed_academy()
    expect ask("a", "RANKING") == """
      GROUP number=1 students=2 incomparable=3
      RANK place=1 name=ann rating=1602 uncertainty=128 date=2026-04-01 rank=5k
      RANK place=2 name=bo rating=1072 uncertainty=387 date=2026-04-01 rank=10k
      GROUP number=2 students=2 incomparable=3
      RANK place=1 name=di rating=1502 uncertainty=285 date=2026-03-01
      RANK place=2 name=eve rating=1498 uncertainty=285 date=2026-03-01
      GROUP number=3 students=1 incomparable=4
      RANK place=1 name=cy rating=100 uncertainty=100 date=2026-04-01 rank=20k
      OK fit=5 games=3 students=5 assessments=2
      """
  })
}

test "a curve lists the fit's assessments, and has a point for each assessed day" {
  does_restart = each(false, true)
  with_server(() => {
    fit_assessed_academy()
    record(ann_in_autumn)
    before = ask("a", "CURVE ann")
    expect before.starts_with("ASSESSED id=a1 date=2026-03-01 rank=5k\nPOINT ")
    expect last_line(before) == "OK fit=5 points=2"
    expect last_line(ask_as_teacher("a", "FIT")) == "OK fit=7 games=3 students=5 assessments=4"

    if does_restart {
      send_sigterm()
      start([])
    }

    expect ask("b", "CURVE ann") == """
      ASSESSED id=a1 date=2026-03-01 rank=5k
      ASSESSED id=a3 date=2026-09-01 rank=2k
      ASSESSED id=a4 date=2026-09-01 rank=1k
      POINT rating=1662 uncertainty=90 date=2026-03-01 rank=4k
      POINT rating=1706 uncertainty=108 date=2026-04-01 rank=4k
      POINT rating=1919 uncertainty=67 date=2026-09-01 rank=2k
      OK fit=7 points=3
      """
    expect ask("b", "CURVE bo") == """
      POINT rating=1150 uncertainty=383 date=2026-03-01 rank=9k
      POINT rating=1149 uncertainty=389 date=2026-04-01 rank=10k
      OK fit=7 points=2
      """
  })
}

test "leaving out an assessment can leave a student unrated, or a group without ranks" {
  with_server(() => {
    fit_assessed_academy()
    record(ann_in_autumn)
    refit()
    expect without_progress(ask_as_teacher("a", "WITHOUT a2")) == """
      GROUP number=1 students=2 incomparable=2
      RANK place=1 name=ann rating=1919 uncertainty=67 date=2026-09-01 rank=2k was_place=1 was_rating=1919
      RANK place=2 name=bo rating=1149 uncertainty=389 date=2026-04-01 rank=10k was_place=2 was_rating=1149
      GROUP number=2 students=2 incomparable=2
      RANK place=1 name=di rating=1502 uncertainty=285 date=2026-03-01 was_place=1 was_rating=1502
      RANK place=2 name=eve rating=1498 uncertainty=285 date=2026-03-01 was_place=2 was_rating=1498
      UNRATED name=cy
      OK fit=7 without=a2 games=3 students=4 assessments=3
      """

    for id in ["a1", "a3"] { expect ask_as_teacher("a", "VOID {id}") == "OK voided" }

    expect last_line(ask_as_teacher("a", "FIT")) == "OK fit=9 games=3 students=5 assessments=2"
    expect ask_as_teacher("a", ann_is_5k) == "ERR voided"
    expect ask_as_teacher("a", "WITHOUT a1") == "ERR not_in_fit"
    expect without_progress(ask_as_teacher("a", "WITHOUT a4")) == """
      GROUP number=1 students=2 incomparable=3
      RANK place=1 name=ann rating=1719 uncertainty=346 date=2026-04-01 was_place=1 was_rating=2000
      RANK place=2 name=bo rating=1281 uncertainty=346 date=2026-04-01 was_place=2 was_rating=1470
      GROUP number=2 students=2 incomparable=3
      RANK place=1 name=di rating=1502 uncertainty=285 date=2026-03-01 was_place=1 was_rating=1502
      RANK place=2 name=eve rating=1498 uncertainty=285 date=2026-03-01 was_place=2 was_rating=1498
      GROUP number=3 students=1 incomparable=4
      RANK place=1 name=cy rating=100 uncertainty=100 date=2026-04-01 rank=20k was_place=1 was_rating=100
      OK fit=9 without=a4 games=3 students=5 assessments=1
      """
  })
}

fn fit_extremes() {
  ranks = ["ann 1k", "ann 1d", "bo 30k", "bo 29k", "cy 9d", "di 9d", "eve 30k", "fay 30k"]
  record(List.filled_by(ranks.size, i => "ASSESS a{i} 2026-03-01 {ranks[i]}"))
  record(["GAME g1 2026-03-01 di cy 9 0.5 white", "GAME g2 2026-03-01 fay eve 9 0.5 white"])
  refit()
}

test "a rank that's shown stops at 30k and 9d, and is the stronger on a tie" {
  with_server(() => {
    fit_extremes()
    expect ask("a", "RANKING") == """
      GROUP number=1 students=2 incomparable=4
      RANK place=1 name=cy rating=2957 uncertainty=100 date=2026-03-01 rank=9d
      RANK place=2 name=di rating=2843 uncertainty=100 date=2026-03-01 rank=8d
      GROUP number=2 students=2 incomparable=4
      RANK place=1 name=eve rating=-843 uncertainty=100 date=2026-03-01 rank=29k
      RANK place=2 name=fay rating=-957 uncertainty=100 date=2026-03-01 rank=30k
      GROUP number=3 students=1 incomparable=5
      RANK place=1 name=ann rating=2050 uncertainty=71 date=2026-03-01 rank=1d
      GROUP number=4 students=1 incomparable=5
      RANK place=1 name=bo rating=-850 uncertainty=71 date=2026-03-01 rank=29k
      OK fit=10 games=2 students=6 assessments=8
      """
  })
}

test "a first game gets a provisional handicap, if both students' groups are anchored" {
  with_server(() => {
    fit_assessed_academy()
    expect ask("a", "SUGGEST ann bo")
      == "OK fit=5 black=bo white=ann stones=6 komi=2.5 gap=530 black_wins=0.50"
    expect ask("a", "SUGGEST bo cy")
      == "OK fit=5 incomparable provisional black=cy white=bo stones=9 komi=-15.5 gap=972"
        + " black_wins=0.50"
    expect ask("a", "SUGGEST ann di") == "OK fit=5 incomparable"
  })
}

test "a provisional gap that's too wide gets the largest handicap" {
  with_server(() => {
    fit_extremes()
    expect ask("a", "SUGGEST ann bo")
      == "OK fit=10 incomparable provisional black=bo white=ann stones=9 komi=-149.5 gap=2900"
        + " black_wins=0.01"
  })
}

// ## Students who haven't been assessed

test "one assessment sets the level of an evenly matched class" {
  names = List.filled_by(24, i => "s{(i + 1).zero_pad(2)}")
  games = names.flat_map(black => names.filter(it => it != black).map(white => {
    "GAME {black}-{white} 2026-03-01 {black} {white} 0 6.5 black"
  }))

  with_server(() => {
    record(games + ["ASSESS a1 2026-03-01 s01 25k", "ASSESS a2 2026-03-01 zoe 25k"])
    refit()
    expect ask("a", "CURVE s01") == """
      ASSESSED id=a1 date=2026-03-01 rank=25k
      POINT rating=-400 uncertainty=46 date=2026-03-01 rank=25k
      OK fit=554 points=1
      """
    expect ask("a", "CURVE s02") == """
      POINT rating=-400 uncertainty=51 date=2026-03-01 rank=25k
      OK fit=554 points=1
      """
    expect ask("a", "SUGGEST s01 zoe")
      == "OK fit=554 incomparable provisional black=s01 white=zoe stones=0 komi=6.5 gap=0"
        + " black_wins=0.50"
  })
}

test "a student who has beaten a beginner once is still a beginner" {
  does_restart = each(false, true)
  with_server(() => {
    record([
      "ASSESS a1 2026-03-01 ann 25k",
      "ASSESS a2 2026-03-01 cy 10k",
      "GAME g1 2026-03-01 bo ann 0 6.5 black",
    ])
    refit()
    if does_restart {
      send_sigterm()
      start([])
    }

    expect ask("b", "RANKING") == """
      GROUP number=1 students=2 incomparable=1
      RANK place=1 name=bo rating=35 uncertainty=398 date=2026-03-01 rank=21k
      RANK place=2 name=ann rating=-400 uncertainty=99 date=2026-03-01 rank=25k
      GROUP number=2 students=1 incomparable=2
      RANK place=1 name=cy rating=1100 uncertainty=100 date=2026-03-01 rank=10k
      OK fit=3 games=1 students=3 assessments=2
      """
    expect ask("b", "PAIR ann bo cy") == """
      MATCH incomparable provisional black=bo white=cy stones=9 komi=-27.5 gap=1065 black_wins=0.50
      BYE name=ann
      OK fit=3 matches=1
      """
    expect without_progress(ask_as_teacher("b", "WITHOUT a1")) == """
      GROUP number=1 students=2 incomparable=1
      RANK place=1 name=bo rating=1673 uncertainty=365 date=2026-03-01 was_place=1 was_rating=35
      RANK place=2 name=ann rating=1327 uncertainty=365 date=2026-03-01 was_place=2 was_rating=-400
      GROUP number=2 students=1 incomparable=2
      RANK place=1 name=cy rating=1100 uncertainty=100 date=2026-03-01 rank=10k was_place=1 was_rating=1100
      OK fit=3 without=a1 games=1 students=3 assessments=1
      """
  })
}

test "assessments that are ten ranks higher raise their group by as much, and no other" {
  up = each(0, 10)
  with_server(() => {
    record([
      "ASSESS a1 2026-01-10 ann {20 - up}k",
      "GAME g1 2026-01-10 bo ann 2 0.5 black",
      "GAME g2 2026-02-07 bo cy 4 0.5 black",
      "GAME g3 2026-03-07 di bo 3 0.5 white",
      "GAME g4 2026-03-07 ann cy 3 0.5 white",
      "ASSESS a2 2026-03-07 cy {15 - up}k",
      "GAME g5 2026-03-07 eve fay 0 6.5 black",
    ])
    refit()
    expect ask("a", "RANKING") == """
      GROUP number=1 students=4 incomparable=2
      RANK place=1 name=bo rating={788 + 100 * up} uncertainty=319 date=2026-03-07 rank={13 - up}k
      RANK place=2 name=cy rating={608 + 100 * up} uncertainty=97 date=2026-03-07 rank={15 - up}k
      RANK place=3 name=di rating={247 + 100 * up} uncertainty=346 date=2026-03-07 rank={19 - up}k
      RANK place=4 name=ann rating={80 + 100 * up} uncertainty=143 date=2026-03-07 rank={20 - up}k
      GROUP number=2 students=2 incomparable=4
      RANK place=1 name=eve rating=1673 uncertainty=365 date=2026-03-07
      RANK place=2 name=fay rating=1327 uncertainty=365 date=2026-03-07
      OK fit=7 games=5 students=6 assessments=2
      """
  })
}

test "leaving out a game can cut students off from their group's only assessment" {
  with_server(() => {
    record([
      "ASSESS a1 2026-03-01 ann 20k",
      "GAME g1 2026-03-01 bo ann 0 6.5 black",
      "GAME g2 2026-03-01 cy bo 0 6.5 black",
      "GAME g3 2026-03-01 di cy 0 6.5 black",
    ])
    refit()
    expect without_progress(ask_as_teacher("a", "WITHOUT g2")) == """
      GROUP number=1 students=2 incomparable=2
      RANK place=1 name=bo rating=535 uncertainty=398 date=2026-03-01 rank=16k was_place=3 was_rating=515
      RANK place=2 name=ann rating=100 uncertainty=99 date=2026-03-01 rank=20k was_place=4 was_rating=100
      GROUP number=2 students=2 incomparable=2
      RANK place=1 name=di rating=1673 uncertainty=365 date=2026-03-01 was_place=1 was_rating=985
      RANK place=2 name=cy rating=1327 uncertainty=365 date=2026-03-01 was_place=2 was_rating=738
      OK fit=4 without=g2 games=2 students=4 assessments=1
      """
  })
}

test "two anchored groups have one starting level once a game joins them" {
  with_server(() => {
    record([
      "ASSESS a1 2026-03-01 ann 30k",
      "ASSESS a2 2026-03-01 cy 9d",
      "GAME g1 2026-03-01 bo ann 0 6.5 black",
      "GAME g2 2026-03-01 cy di 0 6.5 black",
    ])
    refit()
    expect ask("a", "SUGGEST bo di")
      == "OK fit=4 incomparable provisional black=bo white=di stones=9 komi=-149.5 gap=2930"
        + " black_wins=0.00"

    record(["GAME g3 2026-03-01 di bo 0 6.5 black"])
    refit()
    expect ask("a", "RANKING") == """
      GROUP number=1 students=4 incomparable=0
      RANK place=1 name=cy rating=2900 uncertainty=100 date=2026-03-01 rank=9d
      RANK place=2 name=di rating=1173 uncertainty=365 date=2026-03-01 rank=9k
      RANK place=3 name=bo rating=827 uncertainty=365 date=2026-03-01 rank=13k
      RANK place=4 name=ann rating=-900 uncertainty=100 date=2026-03-01 rank=30k
      OK fit=5 games=3 students=4 assessments=2
      """
  })
}

// ## Pairing a class

test "a class is paired from the strongest, in whatever order it's named" {
  with_server(() => {
    fit_class()
    for request in ["PAIR di cy bo ann", "PAIR ann bo cy di"] {
      expect ask("student", request) == """
        MATCH black=cy white=ann stones=0 komi=2.5 gap=33 black_wins=0.50
        MATCH black=di white=bo stones=2 komi=1.5 gap=139 black_wins=0.50
        OK fit=5 matches=2
        """
    }
  })
}

test "the weakest of an odd number gets a bye, and equals line up by name" {
  with_server(() => {
    fit_class()
    expect ask("student", "PAIR eve di cy bo ann") == """
      MATCH black=cy white=ann stones=0 komi=2.5 gap=33 black_wins=0.50
      MATCH black=di white=bo stones=2 komi=1.5 gap=139 black_wins=0.50
      BYE name=eve
      OK fit=5 matches=2
      """
    expect ask("student", "PAIR eve di") == """
      MATCH black=di white=eve stones=0 komi=6.5 gap=0 black_wins=0.50
      OK fit=5 matches=1
      """
    expect ask("student", "PAIR eve di cy") == """
      MATCH black=di white=cy stones=8 komi=2.5 gap=728 black_wins=0.50
      BYE name=eve
      OK fit=5 matches=1
      """
  })
}

test "names that the fit doesn't have are left out of the line-up" {
  with_server(() => {
    expect ask("student", "PAIR bo ann") == "UNRATED name=ann\nUNRATED name=bo\nOK fit=0 matches=0"

    fit_class()
    expect ask("student", "PAIR zed bo fay di") == """
      MATCH black=di white=bo stones=2 komi=1.5 gap=139 black_wins=0.50
      UNRATED name=fay
      UNRATED name=zed
      OK fit=5 matches=1
      """
    expect ask("student", "PAIR zed ann") == "BYE name=ann\nUNRATED name=zed\nOK fit=5 matches=0"
  })
}

test "a refusal is a PAIR's whole reply, and leaves the connection open" {
  with_server(() => {
    fit_class()
    for request in ["PAIR", "PAIR ann", "PAIR Ann"] {
      expect ask("student", request) == "ERR bad_arguments"
      expect is_open_and_quiet("student")
    }

    for request in ["PAIR ann bo ann", "PAIR zed zed", "PAIR Cy ann ann"] {
      expect ask("student", request) == "ERR same_student"
      expect is_open_and_quiet("student")
    }

    expect ask("student", "PAIR ann bo Cy") == "ERR bad_name"
    expect is_open_and_quiet("student")
  })
}

test "a newcomer is paired from the next fit on, and after a restart" {
  with_server(() => {
    fit_class()
    record([fay_beats_ann])
    expect ask("student", "PAIR ann bo fay") == """
      MATCH black=bo white=ann stones=7 komi=3.5 gap=622 black_wins=0.50
      UNRATED name=fay
      OK fit=5 matches=1
      """

    fitted = """
      MATCH black=ann white=fay stones=3 komi=1.5 gap=235 black_wins=0.50
      BYE name=bo
      OK fit=6 matches=1
      """
    refit()
    expect ask("student", "PAIR ann bo fay") == fitted
    send_sigterm()
    start([])
    expect ask("other", "PAIR ann bo fay") == fitted
  })
}

test "a pair that no chain joins is marked, and gets a handicap only if both are anchored" {
  with_server(() => {
    fit_assessed_academy()
    expect ask("student", "PAIR ann bo cy di") == """
      MATCH incomparable first=ann second=di
      MATCH incomparable provisional black=cy white=bo stones=9 komi=-15.5 gap=972 black_wins=0.50
      OK fit=5 matches=2
      """

    // Eve has the higher rating, but the line doesn't show that.
    expect ask("student", "PAIR eve cy bo") == """
      MATCH incomparable first=bo second=eve
      BYE name=cy
      OK fit=5 matches=1
      """
  })
}

// ## Stale ratings

// Cy was assessed 365 days before Bo, and Di 366.
fn fit_old_and_new() {
  record([
    "ASSESS a1 2016-03-01 ann 15k",
    "ASSESS a2 2026-03-01 bo 10k",
    "ASSESS a3 2025-03-01 cy 12k",
    "ASSESS a4 2025-02-28 di 18k",
    "GAME g1 2016-03-01 eve fay 0 6.5 black",
  ])
  refit()
}

const ann_takes_six =
  "incomparable provisional black=ann white=bo stones=6 komi=6.5 gap=500 black_wins=0.50"

test "a handicap names those whose last day is over 365 before the fit's latest" {
  with_server(() => {
    fit_old_and_new()
    expect ask("a", "PAIR ann bo") == "MATCH {ann_takes_six} stale=ann\nOK fit=5 matches=1"
    expect ask("a", "SUGGEST bo cy")
      == "OK fit=5 incomparable provisional black=cy white=bo stones=3 komi=6.5 gap=200"
        + " black_wins=0.50"
    expect ask("a", "SUGGEST di ann")
      == "OK fit=5 incomparable provisional black=di white=ann stones=4 komi=6.5 gap=300"
        + " black_wins=0.50 stale=ann,di"
    expect ask("a", "SUGGEST eve fay")
      == "OK fit=5 black=fay white=eve stones=4 komi=0.5 gap=346 black_wins=0.50 stale=eve,fay"
    expect ask("a", "SUGGEST ann eve") == "OK fit=5 incomparable"
    expect ask("a", "PAIR eve ann di") == """
      MATCH incomparable first=ann second=eve
      BYE name=di
      OK fit=5 matches=1
      """
  })
}

test "who is stale goes by just what the fit counts" {
  with_server(() => {
    fit_old_and_new()
    record(["ASSESS a5 2026-03-01 ann 15k"])
    expect ask("a", "SUGGEST ann bo") == "OK fit=5 {ann_takes_six} stale=ann"
    refit()
    expect ask("a", "SUGGEST ann bo") == "OK fit=6 {ann_takes_six}"

    for id in ["a2", "a5"] { expect ask_as_teacher("a", "VOID {id}") == "OK voided" }

    refit()
    expect ask("a", "SUGGEST cy di")
      == "OK fit=8 incomparable provisional black=di white=cy stones=7 komi=6.5 gap=600"
        + " black_wins=0.50"
  })
}

test "a new assessment with an old date leaves a student stale" {
  with_server(() => {
    record(["GAME g1 2024-03-01 ann bo 0 6.5 black", "GAME g2 2026-03-01 bo cy 0 6.5 draw"])
    refit()
    expect ask("a", "PAIR ann bo cy") == """
      MATCH black=cy white=ann stones=3 komi=-0.5 gap=254 black_wins=0.50 stale=ann
      BYE name=bo
      OK fit=2 matches=1
      """

    record(["ASSESS a1 2023-03-01 ann 10k"])
    refit()
    expect ask("a", "SUGGEST ann bo")
      == "OK fit=3 black=bo white=ann stones=5 komi=0.5 gap=446 black_wins=0.50 stale=ann"
    expect ask("a", "SUGGEST bo cy")
      == "OK fit=3 black=bo white=cy stones=0 komi=4.5 gap=14 black_wins=0.50"
  })
}

// ## Fits that are slow, or cut short

test "after a power failure, answers come from the same fit as before" {
  with_server(() => {
    fit_small_academy()
    record(["GAME g6 2020-05-01 di cy 0 6.5 black"])
    before = ask_as_teacher("a", "RANKING")
    power_loss()
    start([])
    expect ask_as_teacher("b", "RANKING") == before
    expect last_line(ask_as_teacher("b", "FIT")) == "OK fit=6 games=6 students=5"
  })
}

test "whatever fails during a fit, a confirmed one is kept, and the next counts each game once" {
  with_server(() => {
    record(small_academy[..2])
    reply = simulate(() => last_line(ask_as_teacher("first", "FIT")))
    kept = last_line(ask_as_teacher("second", "RANKING"))
    fitted = "OK fit=2 games=2 students=2"
    expect kept == fitted or (kept == "OK fit=0 games=0 students=0" and reply != fitted)
    expect last_line(ask_as_teacher("second", "FIT")) == fitted
  })
}

test "a fit that can't be saved gives no answers, and can be asked for again" {
  with_server(() => {
    record(small_academy)
    set_disk_fault(:full)
    expect last_line(ask_as_teacher("a", "FIT")) == "ERR fit_failed"
    expect ask_as_teacher("a", "SUGGEST ann bo") == "ERR unrated"
    set_disk_fault(:ok)
    expect last_line(ask_as_teacher("a", "FIT")) == "OK fit=5 games=5 students=5"
  })
}

// Work takes no time in these tests, so a slow disk stands in for a long calculation.
fn begin_slow_fit(connection: Str) {
  fit_small_academy()
  record(["GAME g6 2020-05-01 di cy 0 6.5 black"])
  set_disk_fault(:slow(2s))
  sign_in(connection)
  expect last_line(peek(connection, "FIT\n", 1s)).starts_with("PROGRESS")
}

test "a suggestion or a pairing doesn't wait for a fit, and the fit goes on when its caller leaves" {
  with_server(() => {
    begin_slow_fit("leaver")
    expect write_bytes("a", "SUGGEST ann di\n", 200ms).bytes() == "OK fit=5 incomparable\n"
    expect write_bytes("a", "PAIR ann di\n", 200ms).bytes()
      == "MATCH incomparable first=ann second=di\nOK fit=5 matches=1\n"
    close("leaver")
    wait(10s)
    expect ask_as_teacher("a", "SUGGEST ann di").starts_with("OK fit=6 black=di ")
  })
}

test "a shutdown tells a caller who is waiting for a fit" {
  with_server(() => {
    begin_slow_fit("waiter")
    since = checkpoint()
    send_sigterm()
    expect write_bytes("waiter", "", 1s).bytes() == "ERR stopping\n"
    expect since.exit_codes() == [0]
  })
}
