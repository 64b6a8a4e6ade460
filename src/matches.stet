// Suggests an even game between two students, from their latest ratings.
import ./fits { Student }
import ./handicap { Handicap }
import ./model { rating_per_strength }
import ./names { Name }

// `gap` is how many rating points White is ahead. A provisional match rests on assessments, since
// no chain of games joins the two.
pub data Match {
  black: Name,
  white: Name,
  gap: u32,
  handicap: Handicap,
  is_provisional: Bool,
  stale: List<Name>,
}

// Returns none if the students can't be compared, unless both are anchored.
pub fn suggest(first: Student, second: Student) -> Match? {
  claim (result is not none)
    == (first.group == second.group or (first.is_anchored and second.is_anchored))
  claim if result is some(it) { it.is_provisional == (first.group != second.group) }

  // The weaker student takes Black, and gets the fairest handicap for the gap.
  spec lead = Int(first.latest().rating) - Int(second.latest().rating)
  claim if result is some(it) {
    it.gap == lead.abs()
      and it.handicap == handicap.fairest(it.gap)
      and (lead <= 0 or (it.black == second.name and it.white == first.name))
      and (lead >= 0 or (it.black == first.name and it.white == second.name))
  }

  // Between equals, the first by name takes Black.
  claim if result is some(it) and lead == 0 {
    if first.name < second.name {
      it.black == first.name and it.white == second.name
    } else {
      it.black == second.name and it.white == first.name
    }
  }

  // It lists just those of the two who are stale, in order of name.
  claim if result is some(it) {
    it.stale.size == Int(first.is_stale) + Int(second.is_stale)
      and (not first.is_stale or it.stale.has(first.name))
      and (not second.is_stale or it.stale.has(second.name))
      and it.stale.sorted((a, b) => a < b)
  }

  is_provisional = first.group != second.group
  if is_provisional and not (first.is_anchored and second.is_anchored) { return none }

  // Names break a tie, so that it doesn't matter which student is named first.
  is_first_weaker =
    (first.latest().rating, first.name[..]) < (second.latest().rating, second.name[..])
  black = if is_first_weaker { first } else { second }
  white = if is_first_weaker { second } else { first }
  gap = u32(Int(white.latest().rating) - Int(black.latest().rating))
  var stale = List<Name>()
  if first.is_stale { stale.push(first.name) }
  if second.is_stale { stale.push(second.name) }

  Match {
    black: black.name,
    white: white.name,
    gap,
    handicap: handicap.fairest(gap),
    is_provisional,
    stale: stale.sorted(),
  }
}

// This is close to a half, unless the gap is too wide for any handicap.
pub fn Match.black_chance(self) -> F64 {
  lead = handicap.head_start_as_rating(@handicap.head_start()) - F64(@gap)
  model.win_chance(lead / rating_per_strength)
}
