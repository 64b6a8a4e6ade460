// The kyu and dan ranks, and what they're worth in rating points.

// How many ranks above 1d this is. So 30k is -30, 1k is -1 and 9d is 8.
const weakest = -30
const strongest = 8
pub type Rank = Int where weakest <= it <= strongest

pub const first_dan: Rank = 0
const first_dan_worth = 2100
const rating_per_rank = 100

pub fn worth(rank: Rank) -> Int { first_dan_worth + rating_per_rank * rank }

// This is written from README.md, and shares nothing with the code.
spec fn distance(rank: Int, rating: Int) -> Int { (2100 + 100 * rank - rating).abs() }

pub fn nearest(rating: i32) -> Rank {
  // **No rank from 30k to 9d is nearer,** and one that's as near is no stronger.
  claim every other in -30..=8 {
    distance(result, rating) < distance(other, rating)
      or (distance(result, rating) == distance(other, rating) and result >= other)
  }

  above_first_dan = Int(rating) - first_dan_worth
  (above_first_dan + rating_per_rank / 2).floor_div(rating_per_rank).clamp(weakest, strongest)
}

pub fn text(rank: Rank) -> Text {
  if rank < 0 { "{-rank}k" } else { "{rank + 1}d" }
}

// Reads a rank such as "5k" or "1d". Each has only one spelling.
pub fn parse(word: Str) -> Rank? {
  number = Int(try u8.of(try word.trim_suffix("k").trim_suffix("d").parse_digits(10)))
  rank = try Rank.of(if word.ends_with("k") { -number } else { number - 1 })
  if text(rank) == word { rank } else { none }
}
