import ./samples { win }

test "a game or an assessment may be dated today in any time zone" {
  day = time.Date { year: 2026, month: 3, day: 2 }
  submission = each(
    Submission.game(Game { ..win(0, "ann", "bo"), day }),
    Submission.assessment(Assessment { day, name: "ann", rank: 0 }),
  )

  expect not submission.is_in_future(day.start_of_day() - 14h)
  expect submission.is_in_future(day.start_of_day() - 14h - 1s)
}
