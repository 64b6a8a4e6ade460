// Entering and voiding games, with races and faults.
import tasks
import server/scenarios {
  DiskFault, kill, move_clock, power_loss, send_sigterm, set_disk_fault, start,
}
import ../main { with_server }
import ./academies { ann_beats_bo, small_academy }
import ./client { ask, ask_as_teacher, last_line, record }

with scenarios

test "a game that's sent again isn't added, and its id can't be given to another" {
  with_server(() => {
    expect ask_as_teacher("a", ann_beats_bo) == "OK recorded"
    expect ask_as_teacher("b", ann_beats_bo) == "OK duplicate"
    expect ask_as_teacher("b", "GAME g1 2020-03-01 ann bo 0 6.5 white") == "ERR conflict"
    expect ask_as_teacher("b", "GAME g2 2020-03-01 ann bo 0 6.5 black") == "OK recorded"
  })
}

test "a voided game that's sent again is refused, and counts once it has a new id" {
  (g1, g2) = ("GAME g1 2026-03-01 ann bo 0 6.5 black", "GAME g2 2026-04-01 bo ann 0 6.5 white")
  with_server(() => {
    expect ask_as_teacher("a", g1) == "OK recorded"
    expect ask("a", g2) == "OK recorded"
    expect ask("a", "VOID g1") == "OK voided"
    expect ask("a", g1) == "ERR voided"
    expect ask("a", g2) == "OK duplicate"  // It's still signed in, so it wasn't closed.

    expect ask("a", "GAME g1 2026-03-01 ann bo 0 6.5 white") == "ERR conflict"
    expect ask("a", "VOID g1") == "OK voided"
    expect last_line(ask("a", "FIT")) == "OK fit=3 games=1 students=2"
    expect ask("a", g1) == "ERR voided"

    send_sigterm()
    start([])
    expect ask_as_teacher("b", g1) == "ERR voided"
    expect ask("student", g1) == "ERR teachers_only"

    expect ask("b", "GAME g1b 2026-03-01 ann bo 0 6.5 black") == "OK recorded"
    expect last_line(ask("b", "FIT")) == "OK fit=4 games=2 students=2"
    ranking = ask("b", "RANKING")
    expect ranking.contains(" name=ann rating=1719 ") and ranking.contains(" name=bo rating=1281 ")
  })
}

test "a new game can't be dated before 1950, and its id stays free" {
  with_server(() => {
    expect ask_as_teacher("a", "GAME g1 2026-03-01 ann bo 0 6.5 black") == "OK recorded"
    for year in ["1026", "1926"] {
      expect ask("a", "GAME g2 {year}-03-01 ann bo 0 6.5 black") == "ERR early_date"
    }

    expect ask("a", "GAME g2 0000-01-01 ann bo 0 6.5 black") == "ERR early_date"
    expect ask("a", "GAME g2 2026-03-01 ann bo 0 6.5 black") == "OK recorded"
    expect last_line(ask("a", "FIT")) == "OK fit=2 games=2 students=2"
    expect ask("a", "SUGGEST ann bo")
      == "OK fit=2 black=bo white=ann stones=5 komi=1.5 gap=436 black_wins=0.50"

    expect ask("a", "GAME g3 1949-12-31 cy di 0 6.5 black") == "ERR early_date"
    expect ask("a", "GAME g3 1949-02-30 cy di 0 6.5 black") == "ERR bad_date"
    expect ask("a", "GAME g3 1949-12-31 cy di 0 6.5 cy") == "ERR bad_winner"
    expect ask("student", "GAME g3 1949-12-31 cy di 0 6.5 black") == "ERR teachers_only"
    expect ask("a", "GAME g3 1950-01-01 cy di 0 6.5 black") == "OK recorded"
    expect ask("a", "GAME g1 1026-03-01 ann bo 0 6.5 black") == "ERR conflict"
  })
}

test "a game can't be dated in the future" {
  with_server(() => {
    expect ask_as_teacher("a", "GAME g1 2999-03-01 ann bo 0 6.5 black") == "ERR future_date"
  })
}

test "a game can be dated on a day as soon as that day has begun anywhere" {
  with_server(() => {
    // It's just after 09:00 UTC, and tomorrow begins in Kiribati at 10:00.
    tomorrow = "GAME g1 2027-03-02 ann bo 0 6.5 black"
    move_clock(55m)
    expect ask_as_teacher("a", tomorrow) == "ERR future_date"
    move_clock(5m)
    expect ask_as_teacher("a", tomorrow) == "OK recorded"
  })
}

test "when teachers send the same game at once, only one records it" {
  with_server(() => {
    replies =
      simulate(only: [], () => tasks.map_index(3, i => ask_as_teacher("teacher-{i}", ann_beats_bo)))
    expect replies.sorted() == ["OK duplicate", "OK duplicate", "OK recorded"]
  })
}

test "when teachers give one id to different games at once, only the confirmed one counts" {
  with_server(() => {
    replies = simulate(only: [], () => tasks.map_index(3, i => {
      ask_as_teacher("teacher-{i}", "GAME g1 2020-03-01 ann s{i} 0 6.5 black")
    }))

    expect replies.sorted() == ["ERR conflict", "ERR conflict", "OK recorded"]
    expect last_line(ask_as_teacher("a", "FIT")) == "OK fit=1 games=1 students=2"
    for i, reply in replies {
      expect (ask_as_teacher("a", "CURVE s{i}") == "ERR unrated") == (reply == "ERR conflict")
    }
  })
}

test "while teachers send a game again, none gets OK once its VOID is confirmed" {
  with_server(() => {
    expect ask_as_teacher("a", ann_beats_bo) == "OK recorded"
    simulate(only: [], () => tasks.each_index(3, i => {
      expect ask_as_teacher("teacher-{i}", ann_beats_bo) is "OK duplicate" | "ERR voided"
      expect ask("teacher-{i}", "VOID g1") == "OK voided"
      expect ask_as_teacher("other-{i}", ann_beats_bo) == "ERR voided"
    }))

    expect last_line(ask_as_teacher("a", "FIT")) == "OK fit=2 games=0 students=0"
  })
}

test "a game that can't be saved isn't confirmed" {
  with_server(() => {
    set_disk_fault(:full)
    expect ask_as_teacher("a", ann_beats_bo) == "ERR down"
    set_disk_fault(:ok)
    expect ask_as_teacher("b", ann_beats_bo) == "OK recorded"
  })
}

test "whatever fails, a confirmed game is kept" {
  with_server(() => {
    reply = simulate(() => ask_as_teacher("first", ann_beats_bo))
    power_loss()
    start([])
    retry = ask_as_teacher("second", ann_beats_bo)
    expect retry == "OK duplicate" or (retry == "OK recorded" and reply != "OK recorded")
  })
}

test "whatever fails, a confirmed VOID is kept, and one that's sent again counts once" {
  with_server(() => {
    record(small_academy[..2])
    reply = simulate(() => ask_as_teacher("first", "VOID g1"))
    power_loss()
    start([])
    kept = last_line(ask_as_teacher("second", "FIT"))
    voided = "OK fit=3 games=1 students=2"
    expect kept == voided or (kept == "OK fit=2 games=2 students=2" and reply != "OK voided")
    expect ask_as_teacher("second", ann_beats_bo)
      == if kept == voided { "ERR voided" } else { "OK duplicate" }
    expect ask_as_teacher("second", "VOID g1") == "OK voided"
    expect last_line(ask_as_teacher("second", "FIT")) == voided
  })
}

test "an OK that follows a failed GAME or VOID is still true after a crash" {
  (fault, was_void) = (each(DiskFault.full, :error), each(false, true))
  crashes_by_power = each(false, true)
  with_server(() => {
    if was_void { expect ask_as_teacher("a", ann_beats_bo) == "OK recorded" }
    set_disk_fault(fault)
    expect ask_as_teacher("a", if was_void { "VOID g1" } else { ann_beats_bo }) == "ERR down"
    set_disk_fault(:ok)
    expect ask_as_teacher("b", ann_beats_bo)
      == if was_void { "OK duplicate" } else { "OK recorded" }

    if crashes_by_power { power_loss() } else { kill() }
    start([])
    expect last_line(ask_as_teacher("c", "FIT")) == "OK fit=1 games=1 students=2"
  })
}
