test "ranks are 100 apart, from 30k at -900 to 9d at 2900" {
  words = List.filled_by(30, i => "{30 - i}k") + List.filled_by(9, i => "{i + 1}d")
  for i, word in words {
    rank = parse(word) else panic("{word} is a rank")
    expect text(rank) == word
    expect worth(rank) == -900 + 100 * i
  }
}

test "nothing else is a rank" {
  expect parse(each("31k", "0k", "0d", "10d", "05k", "01d", "5K", "1D", "1p", "5", "1")) is none
  expect parse(each("", "k", "d", "+5k", "-1d", "5dk", "5kk", "256k", "{"9".repeat(30)}k")) is none
}

test "a rating shows as the nearest rank, and the stronger on a tie" {
  expect [2049, 2050, 2149, 2150].map(it => text(nearest(i32(it)))) == ["1k", "1d", "1d", "2d"]
  expect [-851, -850, -51, -50].map(it => text(nearest(i32(it)))) == ["30k", "29k", "22k", "21k"]
  expect text(nearest(each(-951, i32.min_value()))) == "30k"
  expect text(nearest(each(2950, i32.max_value()))) == "9d"
}
