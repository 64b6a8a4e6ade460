import ./samples { win }

test "games of one fixture are added up, however far apart they were entered" {
  first = win(0, "ann", "bo")
  tallies = tally([
    first,
    win(1, "ann", "bo"),
    Game { ..first, winner: :draw },
    win(0, "bo", "ann"),
    Game { ..first, winner: :white },
  ])
  expect tallies.map(it => (it.games, it.black_halves)) == [(3, 3), (1, 2), (1, 2)]
  expect tallies[0].fixture == Fixture { black: "ann", day: first.day, white: "bo", head_start: 0 }
}

test "no games make no tallies" { expect tally([]).is_empty() }
