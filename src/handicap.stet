// The head start that Black gets in a game of go.

const max_stones = 9
const max_komi = 300  // In half points, so this is 150 points.

// With 0 or 1, Black just moves first.
pub type Stones = Int where 0 <= it <= max_stones

// What's added to White's score, in half points. If it's negative, Black gets the points.
pub type Komi = Int where -max_komi <= it <= max_komi

pub data Handicap { stones: Stones, komi: Komi }

// Reads a komi such as "6.5", "7" or "-0.5".
pub fn parse_komi(text: Str) -> Komi? {
  (whole, fraction) = text.trim_prefix("-").cut('.')
  points = try u8.of(try whole.parse_digits(10))
  half = match fraction else "0" {
    "0" => 0
    "5" => 1
    else => return none
  }

  size = 2 * Int(points) + half
  Komi.of(if text.starts_with("-") { -size } else { size })
}
