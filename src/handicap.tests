test "a komi is a whole or half number of points" {
  expect parse_komi("6.5") == 13
  expect parse_komi("7") == 14
  expect parse_komi("7.0") == 14
  expect parse_komi("-0.5") == -1
  expect parse_komi("-150") == -300
  expect parse_komi(each("", "-", ".5", "6.", "6.25", "--1", "+1", "1e1", "150.5", "9999")) is none
}

test "a komi reads back as it was written" (komi: Komi) {
  expect parse_komi(komi_text(komi)) == komi
}

test "a stone is worth 100 rating points, and an even game nothing" {
  expect Handicap { stones: each(0, 1), komi: 13 }.head_start() == 0
  expect head_start_as_rating(Handicap { stones: 0, komi: 0 }.head_start()) == 50.0
  expect head_start_as_rating(Handicap { stones: 4, komi: 13 }.head_start()) == 300.0
}

test "komi fills the gaps between stones, and goes on after the ninth" {
  expect fairest(0) == Handicap { stones: 0, komi: 13 }
  expect fairest(46) == Handicap { stones: 0, komi: 1 }
  expect fairest(100) == Handicap { stones: 2, komi: 13 }
  expect fairest(246) == Handicap { stones: 3, komi: 1 }
  expect fairest(1000) == Handicap { stones: 9, komi: -39 }
  expect fairest(5000) == Handicap { stones: 9, komi: -299 }
}
