// Pairs the students who are present for a round, by their latest ratings.
import ./fits { Fit, Student }
import ./games { Name }
import ./matches { Match }

// Two who can't be given a handicap are in order of name, since neither is known to be stronger.
pub type Pair = even(Match) | incomparable(first: Name, second: Name)

pub data Round {
  pairs: List<Pair>,    // the strongest first
  bye: Name?,           // the weakest, if one is left over
  unrated: List<Name>,  // in order of name
}

pub fn pair_class(fit: Fit, names: [Name]) -> Round {
  order = line_up(fit, names)
  Round {
    pairs: List.filled_by(
      order.size / 2,
      i => pair_of(fit.students[order[2 * i]], fit.students[order[2 * i + 1]]),
    ),
    bye: if order.size % 2 == 1 { fit.students[order[order.size - 1]].name } else { none },
    unrated: names.filter(name => fit.find(name) is none).sorted(),
  }
}

// Returns positions in `fit.students`, from the strongest. Those go by name, so they break a tie.
fn line_up(fit: Fit, names: [Name]) -> List<Size> {
  var order = names.filter_map(name => fit.find(name))
  order.sort_by(at => (-Int(fit.students[at].latest().rating), at))
  order
}

fn pair_of(a: Student, b: Student) -> Pair {
  if matches.suggest(a, b) is some(it) { return :even(it) }
  if a.name < b.name { :incomparable(a.name, b.name) } else { :incomparable(b.name, a.name) }
}
