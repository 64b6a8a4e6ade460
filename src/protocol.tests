test "a game is read from its words" {
  expect parse("GAME g1 2026-03-01 bo ann 3 0.5 white") == :enter("g1", :game(Game {
    day: time.Date { year: 2026, month: 3, day: 1 },
    black: "bo",
    white: "ann",
    handicap: Handicap { stones: 3, komi: 1 },
    winner: :white,
  }))
}

test "an assessment is read from its words" {
  day = time.Date { year: 2026, month: 3, day: 1 }
  expect parse("ASSESS a1 2026-03-01 ann 5k")
    == :enter("a1", :assessment(Assessment { day, name: "ann", rank: -5 }))
}

test "an assessment is refused for its first bad word" {
  expect parse("ASSESS a/1 2026-02-30 Ann 5K 5k") fails :bad_arguments
  expect parse("ASSESS a/1 2026-02-30 Ann 5K") fails :bad_id
  expect parse("ASSESS a1 2026-02-30 Ann 5K") fails :bad_date
  expect parse("ASSESS a1 2026-03-01 Ann 5K") fails :bad_name
  expect parse("ASSESS a1 2026-03-01 ann 5K") fails :bad_rank
}

test "a class is refused for its size, then for a repeated name, and then for a malformed one" {
  expect parse(" PAIR\tbo  ann ") == :pair(["bo", "ann"])
  expect parse("PAIR Ann") fails :bad_arguments
  expect parse("PAIR Cy ann bo ann") fails :same_student
  expect parse("PAIR Cy ann Cy") fails :same_student
  expect parse("PAIR ann Ann") fails :bad_name
  expect parse("PAIR ann {"a".repeat(33)}") fails :bad_name
  expect parse(concat(["PAIR ann jos", [0xe9]])) fails :bad_name
  expect parse(concat(["PAIR ann ann jos", [0xe9]])) fails :same_student
  expect parse("PAIRS ann bo") fails :unknown_command
}

test "the order of a class's words never changes why it's refused" (words: List<List<u8>>) {
  expect refusal_of(words) == refusal_of(words.reversed())
}

fn refusal_of(words: [List<u8>]) -> Rejection? {
  _ = parse(concat(["PAIR ", words.join(" ")])) catch reason { return reason }
  none
}

test "a token is the rest of the line, with the spaces inside it" {
  expect parse(" AUTH  AUTH two  words ") == :auth("AUTH two  words")
  expect parse("AUTH ") fails :bad_arguments
}

test "a rejection names the word that's wrong" {
  expect parse("") fails :unknown_command
  expect parse([0xff]) fails :unknown_command
  expect parse("GAME g1") fails :bad_arguments
  expect parse("GAME g/1 2026-03-01 bo ann 3 0.5 white") fails :bad_id
  expect parse("GAME g1 2026-02-30 bo ann 3 0.5 white") fails :bad_date
  expect parse("GAME g1 2026-03-01 Bo ann 3 0.5 white") fails :bad_name
  expect parse("GAME g1 2026-03-01 bo {"a".repeat(33)} 3 0.5 white") fails :bad_name
  expect parse("GAME g1 2026-03-01 bo bo 3 0.5 white") fails :same_student
  expect parse("GAME g1 2026-03-01 bo ann 10 0.5 white") fails :bad_stones
  expect parse("GAME g1 2026-03-01 bo ann 3 0.4 white") fails :bad_komi
  expect parse("GAME g1 2026-03-01 bo ann 3 0.5 ann") fails :bad_winner
}

test "no word in a game can crash the parser" (word: Text) {
  var words: List<Text> = ["GAME", "g1", "2026-03-01", "bo", "ann", "3", "0.5", "white"]
  words[each(0..8)] = word
  _ = parse(words.join(" ")) catch _ { return }
}

test "no word in an assessment can crash the parser" (word: Text) {
  var words: List<Text> = ["ASSESS", "a1", "2026-03-01", "ann", "5k"]
  words[each(0..5)] = word
  _ = parse(words.join(" ")) catch _ { return }
}
