test "a game may be dated today in any time zone" {
  day = time.Date { year: 2026, month: 3, day: 2 }
  game = Game {
    day,
    black: "a",
    white: "b",
    handicap: Handicap { stones: 0, komi: 13 },
    winner: :draw,
  }

  expect not game.is_in_future(day.start_of_day() - 14h)
  expect game.is_in_future(day.start_of_day() - 14h - 1s)
}
