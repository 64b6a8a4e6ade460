// The head start that Black gets in a game of go, and what it's worth in rating points.

const max_stones = 9
const max_komi = 300  // In half points, so this is 150 points.

// The first move is worth a komi of 6.5 points, and each further stone is worth twice that.
const fair_komi = 13
const komi_per_stone = 2 * fair_komi
const rating_per_stone = 100

// With 0 or 1, Black just moves first.
pub type Stones = Int where 0 <= it <= max_stones

// What's added to White's score, in half points. If it's negative, Black gets the points.
pub type Komi = Int where -max_komi <= it <= max_komi

pub data Handicap { stones: Stones, komi: Komi }

// How far ahead Black starts, in half points. It's negative if White starts ahead.
pub fn Handicap.head_start(self) -> Int {
  komi_per_stone * (max(@stones, 1) - 1) + fair_komi - @komi
}

pub fn head_start_as_rating(head_start: Int) -> F64 {
  F64(head_start) * F64(rating_per_stone) / F64(komi_per_stone)
}

// How far a handicap is from making up for a gap in rating, in 26ths of a rating point. This is
// written from README.md, and shares nothing with the code.
spec fn unfairness(handicap: Handicap, gap: Int) -> Int {
  extra_stones = if handicap.stones < 2 { 0 } else { handicap.stones - 1 }
  (100 * (26 * extra_stones + 13 - handicap.komi) - 26 * gap).abs()
}

// The handicap for a Black who is `gap` rating points weaker than White.
pub fn fairest(gap: u32) -> Handicap {
  // The game can't be drawn.
  claim result.komi % 2 != 0

  // The stronger student never starts ahead, and equals play an even game.
  claim result.head_start() >= 0
  claim if gap == 0 { result.stones == 0 and result.komi == 13 }

  // Komi goes in whole points from 6.5, so it always keeps its half point.
  points = (Int(gap) * komi_per_stone + rating_per_stone) / (2 * rating_per_stone)
  extra_stones = min(2 * points / komi_per_stone, max_stones - 1)
  komi = fair_komi - (2 * points - extra_stones * komi_per_stone)

  // Some gaps are too wide for any handicap, and they get the largest.
  Handicap {
    stones: if extra_stones == 0 { 0 } else { extra_stones + 1 },
    komi: max(komi, 1 - max_komi),
  }
}

// No other handicap that rules out a draw is fairer.
pub proof fn none_is_fairer(gap: u32, other: Handicap) {
  require other.komi % 2 != 0

  claim unfairness(fairest(gap), gap) <= unfairness(other, gap)
}

pub fn komi_text(komi: Komi) -> Text { "{F64(komi) / 2.0}" }

// Reads a komi such as "6.5", "7" or "-0.5".
pub fn parse_komi(text: Str) -> Komi? {
  (whole, fraction) = text.trim_prefix("-").cut('.')
  points = try u8.of(try whole.parse_digits(10))
  half = match fraction else "0" {
    "0" => 0
    "5" => 1
    else => return none
  }

  size = 2 * Int(points) + half
  Komi.of(if text.starts_with("-") { -size } else { size })
}
