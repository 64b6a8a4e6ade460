// Assessments, and the ranks and levels that they give.
import tasks
import server/scenarios { power_loss, send_sigterm, start, write_bytes }
import ../main { with_server }
import ./academies { ann_beats_bo, ann_is_5k, fit_assessed_academy }
import ./client { ask, ask_as_teacher, last_line, record, refit, sign_in, without_progress }

with scenarios

// ## Assessments

test "an assessment is entered as a game is, and shares the games' ids" {
  with_server(() => {
    expect ask_as_teacher("a", ann_is_5k) == "OK recorded"
    expect ask("a", ann_is_5k) == "OK duplicate"
    expect ask("a", "ASSESS a1 2026-03-01 ann 4k") == "ERR conflict"
    expect ask("a", "GAME a1 2026-03-01 ann bo 0 6.5 black") == "ERR conflict"
    expect ask("a", "CURVE ann") == "ERR unrated"
    expect ask("a", "WITHOUT a1") == "ERR not_in_fit"
    expect last_line(ask("a", "FIT")) == "OK fit=1 games=0 students=1 assessments=1"

    expect ask("a", ann_beats_bo) == "OK recorded"
    expect ask("a", "ASSESS g1 2020-03-01 ann 5k") == "ERR conflict"
    expect ask("a", "VOID a1") == "OK voided"
    expect ask("a", ann_is_5k) == "ERR voided"
    expect ask("a", "ASSESS a1 1026-03-01 ann 5k") == "ERR conflict"
    expect last_line(ask("a", "FIT")) == "OK fit=3 games=1 students=2"
  })
}

test "a refused assessment leaves its id free, and the connection open" {
  with_server(() => {
    sign_in("a")
    for rank in ["31k", "0k", "10d", "05k", "5K", "1p", "5"] {
      expect ask("a", "ASSESS a2 2026-04-01 cy {rank}") == "ERR bad_rank"
    }

    expect ask("a", "ASSESS a2 2026-04-01 cy") == "ERR bad_arguments"
    expect ask("a", "ASSESS a2 1949-12-31 cy 20k") == "ERR early_date"
    expect ask("a", "ASSESS a2 2999-04-01 cy 20k") == "ERR future_date"
    expect ask("student", "ASSESS a2 2026-04-01 cy 20k") == "ERR teachers_only"
    expect not write_bytes("student", "", 1s).is_closed()

    expect ask("a", "FIT") == "OK fit=0 games=0 students=0"
    expect ask("a", "ASSESS a2 1950-01-01 cy 20k") == "OK recorded"
  })
}

test "when teachers give one id to a game and an assessment at once, only one counts" {
  lines: List<Text> = [ann_is_5k, "GAME a1 2026-03-01 ann bo 0 6.5 black", ann_is_5k]
  with_server(() => {
    replies =
      simulate(only: [], () => tasks.map_index(3, i => ask_as_teacher("teacher-{i}", lines[i])))
    fit = last_line(ask_as_teacher("a", "FIT"))
    if replies[1] == "OK recorded" {
      expect replies == ["ERR conflict", "OK recorded", "ERR conflict"]
      expect fit == "OK fit=1 games=1 students=2"
    } else {
      expect replies[1] == "ERR conflict"
      expect replies.sorted() == ["ERR conflict", "OK duplicate", "OK recorded"]
      expect fit == "OK fit=1 games=0 students=1 assessments=1"
    }
  })
}

test "whatever fails, a confirmed assessment is kept, and one that's sent again counts once" {
  with_server(() => {
    reply = simulate(() => ask_as_teacher("first", ann_is_5k))
    power_loss()
    start([])
    retry = ask_as_teacher("second", ann_is_5k)
    expect retry == "OK duplicate" or (retry == "OK recorded" and reply != "OK recorded")
    expect last_line(ask_as_teacher("second", "FIT")) == "OK fit=1 games=0 students=1 assessments=1"
  })
}

test "a student who has only been assessed is rated, in a group of one" {
  with_server(() => {
    record([ann_is_5k])
    refit()
    expect ask("a", "RANKING") == """
      GROUP number=1 students=1 incomparable=0
      RANK place=1 name=ann rating=1600 uncertainty=100 date=2026-03-01 rank=5k
      OK fit=1 games=0 students=1 assessments=1
      """
  })
}

const ann_in_autumn: List<Text> = ["ASSESS a4 2026-09-01 ann 1k", "ASSESS a3 2026-09-01 ann 2k"]

test "ranks are shown just in the groups that have an assessment" {
  with_server(() => {
    fit_assessed_academy()
    expect ask("a", "RANKING") == """
      GROUP number=1 students=2 incomparable=3
      RANK place=1 name=ann rating=1602 uncertainty=128 date=2026-04-01 rank=5k
      RANK place=2 name=bo rating=1072 uncertainty=387 date=2026-04-01 rank=10k
      GROUP number=2 students=2 incomparable=3
      RANK place=1 name=di rating=1502 uncertainty=285 date=2026-03-01
      RANK place=2 name=eve rating=1498 uncertainty=285 date=2026-03-01
      GROUP number=3 students=1 incomparable=4
      RANK place=1 name=cy rating=100 uncertainty=100 date=2026-04-01 rank=20k
      OK fit=5 games=3 students=5 assessments=2
      """
  })
}

test "a curve lists the fit's assessments, and has a point for each assessed day" {
  does_restart = each(false, true)
  with_server(() => {
    fit_assessed_academy()
    record(ann_in_autumn)
    before = ask("a", "CURVE ann")
    expect before.starts_with("ASSESSED id=a1 date=2026-03-01 rank=5k\nPOINT ")
    expect last_line(before) == "OK fit=5 points=2"
    expect last_line(ask_as_teacher("a", "FIT")) == "OK fit=7 games=3 students=5 assessments=4"

    if does_restart {
      send_sigterm()
      start([])
    }

    expect ask("b", "CURVE ann") == """
      ASSESSED id=a1 date=2026-03-01 rank=5k
      ASSESSED id=a3 date=2026-09-01 rank=2k
      ASSESSED id=a4 date=2026-09-01 rank=1k
      POINT rating=1662 uncertainty=90 date=2026-03-01 rank=4k
      POINT rating=1706 uncertainty=108 date=2026-04-01 rank=4k
      POINT rating=1919 uncertainty=67 date=2026-09-01 rank=2k
      OK fit=7 points=3
      """
    expect ask("b", "CURVE bo") == """
      POINT rating=1150 uncertainty=383 date=2026-03-01 rank=9k
      POINT rating=1149 uncertainty=389 date=2026-04-01 rank=10k
      OK fit=7 points=2
      """
  })
}

test "leaving out an assessment can leave a student unrated, or a group without ranks" {
  with_server(() => {
    fit_assessed_academy()
    record(ann_in_autumn)
    refit()
    expect without_progress(ask_as_teacher("a", "WITHOUT a2")) == """
      GROUP number=1 students=2 incomparable=2
      RANK place=1 name=ann rating=1919 uncertainty=67 date=2026-09-01 rank=2k was_place=1 was_rating=1919
      RANK place=2 name=bo rating=1149 uncertainty=389 date=2026-04-01 rank=10k was_place=2 was_rating=1149
      GROUP number=2 students=2 incomparable=2
      RANK place=1 name=di rating=1502 uncertainty=285 date=2026-03-01 was_place=1 was_rating=1502
      RANK place=2 name=eve rating=1498 uncertainty=285 date=2026-03-01 was_place=2 was_rating=1498
      UNRATED name=cy
      OK fit=7 without=a2 games=3 students=4 assessments=3
      """

    for id in ["a1", "a3"] { expect ask_as_teacher("a", "VOID {id}") == "OK voided" }

    expect last_line(ask_as_teacher("a", "FIT")) == "OK fit=9 games=3 students=5 assessments=2"
    expect ask_as_teacher("a", ann_is_5k) == "ERR voided"
    expect ask_as_teacher("a", "WITHOUT a1") == "ERR not_in_fit"
    expect without_progress(ask_as_teacher("a", "WITHOUT a4")) == """
      GROUP number=1 students=2 incomparable=3
      RANK place=1 name=ann rating=1719 uncertainty=346 date=2026-04-01 was_place=1 was_rating=2000
      RANK place=2 name=bo rating=1281 uncertainty=346 date=2026-04-01 was_place=2 was_rating=1470
      GROUP number=2 students=2 incomparable=3
      RANK place=1 name=di rating=1502 uncertainty=285 date=2026-03-01 was_place=1 was_rating=1502
      RANK place=2 name=eve rating=1498 uncertainty=285 date=2026-03-01 was_place=2 was_rating=1498
      GROUP number=3 students=1 incomparable=4
      RANK place=1 name=cy rating=100 uncertainty=100 date=2026-04-01 rank=20k was_place=1 was_rating=100
      OK fit=9 without=a4 games=3 students=5 assessments=1
      """
  })
}

fn fit_extremes() {
  ranks = ["ann 1k", "ann 1d", "bo 30k", "bo 29k", "cy 9d", "di 9d", "eve 30k", "fay 30k"]
  record(List.filled_by(ranks.size, i => "ASSESS a{i} 2026-03-01 {ranks[i]}"))
  record(["GAME g1 2026-03-01 di cy 9 0.5 white", "GAME g2 2026-03-01 fay eve 9 0.5 white"])
  refit()
}

test "a rank that's shown stops at 30k and 9d, and is the stronger on a tie" {
  with_server(() => {
    fit_extremes()
    expect ask("a", "RANKING") == """
      GROUP number=1 students=2 incomparable=4
      RANK place=1 name=cy rating=2957 uncertainty=100 date=2026-03-01 rank=9d
      RANK place=2 name=di rating=2843 uncertainty=100 date=2026-03-01 rank=8d
      GROUP number=2 students=2 incomparable=4
      RANK place=1 name=eve rating=-843 uncertainty=100 date=2026-03-01 rank=29k
      RANK place=2 name=fay rating=-957 uncertainty=100 date=2026-03-01 rank=30k
      GROUP number=3 students=1 incomparable=5
      RANK place=1 name=ann rating=2050 uncertainty=71 date=2026-03-01 rank=1d
      GROUP number=4 students=1 incomparable=5
      RANK place=1 name=bo rating=-850 uncertainty=71 date=2026-03-01 rank=29k
      OK fit=10 games=2 students=6 assessments=8
      """
  })
}

test "a first game gets a provisional handicap, if both students' groups are anchored" {
  with_server(() => {
    fit_assessed_academy()
    expect ask("a", "SUGGEST ann bo")
      == "OK fit=5 black=bo white=ann stones=6 komi=2.5 gap=530 black_wins=0.50"
    expect ask("a", "SUGGEST bo cy")
      == "OK fit=5 incomparable provisional black=cy white=bo stones=9 komi=-15.5 gap=972"
        + " black_wins=0.50"
    expect ask("a", "SUGGEST ann di") == "OK fit=5 incomparable"
  })
}

test "a provisional gap that's too wide gets the largest handicap" {
  with_server(() => {
    fit_extremes()
    expect ask("a", "SUGGEST ann bo")
      == "OK fit=10 incomparable provisional black=bo white=ann stones=9 komi=-149.5 gap=2900"
        + " black_wins=0.01"
  })
}

// ## Students who haven't been assessed

test "one assessment sets the level of an evenly matched class" {
  names = List.filled_by(24, i => "s{(i + 1).zero_pad(2)}")
  games = names.flat_map(black => names.filter(it => it != black).map(white => {
    "GAME {black}-{white} 2026-03-01 {black} {white} 0 6.5 black"
  }))

  with_server(() => {
    record(games + ["ASSESS a1 2026-03-01 s01 25k", "ASSESS a2 2026-03-01 zoe 25k"])
    refit()
    expect ask("a", "CURVE s01") == """
      ASSESSED id=a1 date=2026-03-01 rank=25k
      POINT rating=-400 uncertainty=46 date=2026-03-01 rank=25k
      OK fit=554 points=1
      """
    expect ask("a", "CURVE s02") == """
      POINT rating=-400 uncertainty=51 date=2026-03-01 rank=25k
      OK fit=554 points=1
      """
    expect ask("a", "SUGGEST s01 zoe")
      == "OK fit=554 incomparable provisional black=s01 white=zoe stones=0 komi=6.5 gap=0"
        + " black_wins=0.50"
  })
}

test "a student who has beaten a beginner once is still a beginner" {
  does_restart = each(false, true)
  with_server(() => {
    record([
      "ASSESS a1 2026-03-01 ann 25k",
      "ASSESS a2 2026-03-01 cy 10k",
      "GAME g1 2026-03-01 bo ann 0 6.5 black",
    ])
    refit()
    if does_restart {
      send_sigterm()
      start([])
    }

    expect ask("b", "RANKING") == """
      GROUP number=1 students=2 incomparable=1
      RANK place=1 name=bo rating=35 uncertainty=398 date=2026-03-01 rank=21k
      RANK place=2 name=ann rating=-400 uncertainty=99 date=2026-03-01 rank=25k
      GROUP number=2 students=1 incomparable=2
      RANK place=1 name=cy rating=1100 uncertainty=100 date=2026-03-01 rank=10k
      OK fit=3 games=1 students=3 assessments=2
      """
    expect ask("b", "PAIR ann bo cy") == """
      MATCH incomparable provisional black=bo white=cy stones=9 komi=-27.5 gap=1065 black_wins=0.50
      BYE name=ann
      OK fit=3 matches=1
      """
    expect without_progress(ask_as_teacher("b", "WITHOUT a1")) == """
      GROUP number=1 students=2 incomparable=1
      RANK place=1 name=bo rating=1673 uncertainty=365 date=2026-03-01 was_place=1 was_rating=35
      RANK place=2 name=ann rating=1327 uncertainty=365 date=2026-03-01 was_place=2 was_rating=-400
      GROUP number=2 students=1 incomparable=2
      RANK place=1 name=cy rating=1100 uncertainty=100 date=2026-03-01 rank=10k was_place=1 was_rating=1100
      OK fit=3 without=a1 games=1 students=3 assessments=1
      """
  })
}

test "assessments that are ten ranks higher raise their group by as much, and no other" {
  up = each(0, 10)
  with_server(() => {
    record([
      "ASSESS a1 2026-01-10 ann {20 - up}k",
      "GAME g1 2026-01-10 bo ann 2 0.5 black",
      "GAME g2 2026-02-07 bo cy 4 0.5 black",
      "GAME g3 2026-03-07 di bo 3 0.5 white",
      "GAME g4 2026-03-07 ann cy 3 0.5 white",
      "ASSESS a2 2026-03-07 cy {15 - up}k",
      "GAME g5 2026-03-07 eve fay 0 6.5 black",
    ])
    refit()
    expect ask("a", "RANKING") == """
      GROUP number=1 students=4 incomparable=2
      RANK place=1 name=bo rating={788 + 100 * up} uncertainty=319 date=2026-03-07 rank={13 - up}k
      RANK place=2 name=cy rating={608 + 100 * up} uncertainty=97 date=2026-03-07 rank={15 - up}k
      RANK place=3 name=di rating={247 + 100 * up} uncertainty=346 date=2026-03-07 rank={19 - up}k
      RANK place=4 name=ann rating={80 + 100 * up} uncertainty=143 date=2026-03-07 rank={20 - up}k
      GROUP number=2 students=2 incomparable=4
      RANK place=1 name=eve rating=1673 uncertainty=365 date=2026-03-07
      RANK place=2 name=fay rating=1327 uncertainty=365 date=2026-03-07
      OK fit=7 games=5 students=6 assessments=2
      """
  })
}

test "leaving out a game can cut students off from their group's only assessment" {
  with_server(() => {
    record([
      "ASSESS a1 2026-03-01 ann 20k",
      "GAME g1 2026-03-01 bo ann 0 6.5 black",
      "GAME g2 2026-03-01 cy bo 0 6.5 black",
      "GAME g3 2026-03-01 di cy 0 6.5 black",
    ])
    refit()
    expect without_progress(ask_as_teacher("a", "WITHOUT g2")) == """
      GROUP number=1 students=2 incomparable=2
      RANK place=1 name=bo rating=535 uncertainty=398 date=2026-03-01 rank=16k was_place=3 was_rating=515
      RANK place=2 name=ann rating=100 uncertainty=99 date=2026-03-01 rank=20k was_place=4 was_rating=100
      GROUP number=2 students=2 incomparable=2
      RANK place=1 name=di rating=1673 uncertainty=365 date=2026-03-01 was_place=1 was_rating=985
      RANK place=2 name=cy rating=1327 uncertainty=365 date=2026-03-01 was_place=2 was_rating=738
      OK fit=4 without=g2 games=2 students=4 assessments=1
      """
  })
}

test "two anchored groups have one starting level once a game joins them" {
  with_server(() => {
    record([
      "ASSESS a1 2026-03-01 ann 30k",
      "ASSESS a2 2026-03-01 cy 9d",
      "GAME g1 2026-03-01 bo ann 0 6.5 black",
      "GAME g2 2026-03-01 cy di 0 6.5 black",
    ])
    refit()
    expect ask("a", "SUGGEST bo di")
      == "OK fit=4 incomparable provisional black=bo white=di stones=9 komi=-149.5 gap=2930"
        + " black_wins=0.00"

    record(["GAME g3 2026-03-01 di bo 0 6.5 black"])
    refit()
    expect ask("a", "RANKING") == """
      GROUP number=1 students=4 incomparable=0
      RANK place=1 name=cy rating=2900 uncertainty=100 date=2026-03-01 rank=9d
      RANK place=2 name=di rating=1173 uncertainty=365 date=2026-03-01 rank=9k
      RANK place=3 name=bo rating=827 uncertainty=365 date=2026-03-01 rank=13k
      RANK place=4 name=ann rating=-900 uncertainty=100 date=2026-03-01 rank=30k
      OK fit=5 games=3 students=4 assessments=2
      """
  })
}
