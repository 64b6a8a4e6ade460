test "a komi is a whole or half number of points" {
  expect parse_komi("6.5") == 13
  expect parse_komi("7") == 14
  expect parse_komi("7.0") == 14
  expect parse_komi("-0.5") == -1
  expect parse_komi("-150") == -300
  expect parse_komi(each("", "-", ".5", "6.", "6.25", "--1", "+1", "1e1", "150.5", "9999")) is none
}
