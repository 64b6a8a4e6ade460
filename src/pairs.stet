// Pairs the students who are present, by their latest ratings.
import ./chains { are_joined }
import ./evidence { Evidence }
import ./fits { Fit, Student }
import ./matches { Match }
import ./names { Name }

// Two who can't be given a handicap are in order of name, since neither is known to be stronger.
pub type Pair = even(Match) | incomparable(first: Name, second: Name)

spec fn Pair.names(self) -> (Name, Name) {
  match self {
    :even(it) => (it.black, it.white)
    :incomparable(first, second) => (first, second)
  }
}

spec fn Pair.times_named(self, name: Name) -> Int {
  Int(@names().0 == name) + Int(@names().1 == name)
}

pub data Pairing {
  pairs: List<Pair>,    // the strongest first
  bye: Name?,           // the weakest, if one is left over
  unrated: List<Name>,  // in order of name
}

spec fn Pairing.times_named(self, name: Name) -> Int {
  @pairs.sum(pair => pair.times_named(name)) + Int(@bye == name) + @unrated.count_of(name)
}

pub fn pair_class(fit: Fit, names: [Name]) -> Pairing {
  // **Nobody is left out, added or placed twice.**
  claim every name: Name { result.times_named(name) == names.count_of(name) }

  // Only those whom the fit doesn't have are kept from playing.
  claim every name in names { result.unrated.has(name) == (fit.find(name) is none) }

  // **No pair gets an unmarked handicap unless a chain of games joins the two,** or a provisional
  // one unless both are anchored. None who could have a handicap go without.
  claim every evidence: Evidence {
    if fit.is_of(evidence) {
      every pair in result.pairs { pair.is_marked_by(evidence) }
    }
  }

  // A handicap is the one that would be suggested for those two.
  claim every pair in result.pairs {
    if pair is :even(it) {
      any a in fit.students {
        any b in fit.students { matches.suggest(a, b) == it }
      }
    }
  }

  // Nobody is placed above a stronger student, or above an equal who comes first by name.
  claim every i, pair in result.pairs {
    every later in result.pairs[i + 1..] {
      pair.is_ahead_of(later.names().0, fit) and pair.is_ahead_of(later.names().1, fit)
    }
  }

  claim if result.bye is some(name) {
    every pair in result.pairs { pair.is_ahead_of(name, fit) }
  }

  by_name = names.sorted()
  order = line_up(fit, by_name)
  Pairing {
    pairs: pair_off(fit, order),
    bye: if order.size % 2 == 1 { fit.students[order[order.size - 1]].name } else { none },
    unrated: by_name.filter(name => fit.find(name) is none),
  }
}

// **The order of the names changes nothing.**
pub proof fn order_is_ignored(fit: Fit, names: [Name], shuffled: [Name]) {
  require is_permutation(names, shuffled)

  claim identical(pair_class(fit, names), pair_class(fit, shuffled))

  // The names are sorted before anything else is done with them.
  permutation_sorted(names.sorted(), shuffled.sorted(), (a, b) => a < b)
}

spec fn Pair.is_ahead_of(self, name: Name, fit: Fit) -> Bool {
  is_ahead(fit, @names().0, name) and is_ahead(fit, @names().1, name)
}

spec fn is_ahead(fit: Fit, first: Name, second: Name) -> Bool {
  every a in fit.students {
    every b in fit.students {
      if a.name == first and b.name == second {
        a.latest().rating > b.latest().rating
          or (a.latest().rating == b.latest().rating and first <= second)
      }
    }
  }
}

spec fn Pair.is_marked_by(self, evidence: Evidence) -> Bool {
  (a, b) = @names()
  if are_joined(evidence.games, a, b) {
    self is :even(it) and not it.is_provisional
  } else if evidence.anchors(a) and evidence.anchors(b) {
    self is :even(it) and it.is_provisional
  } else {
    self is :incomparable(_, _)
  }
}

// Returns positions in `fit.students`, from the strongest. Those go by name, so they break a tie.
fn line_up(fit: Fit, names: [Name]) -> List<Size> {
  claim every at in result { at < fit.students.size }
  claim every name: Name {
    times_in(fit, result, name) == if fit.find(name) is none { 0 } else { names.count_of(name) }
  }

  claim every j in 0..result.size {
    every i in 0..j {
      is_ahead(fit, fit.students[result[i]].name, fit.students[result[j]].name)
    }
  }

  var order = names.filter_map(name => fit.find(name))
  prove every name: Name {
    times_in(fit, order, name) == if fit.find(name) is none { 0 } else { names.count_of(name) }
  }

  order.sort_by(at => (-Int(fit.students[at].latest().rating), at))
  order
}

spec fn times_in(fit: Fit, order: [Size], name: Name) -> Int {
  order.count(at => fit.students.get(at)?.name == name)
}

// The first plays the second, the third plays the fourth, and so on.
fn pair_off(fit: Fit, order: [Size]) -> List<Pair> {
  proved require every at in order { at < fit.students.size }

  claim every name: Name {
    result.sum(pair => pair.times_named(name)) == times_in(fit, order[..order.size / 2 * 2], name)
  }

  var pairs = List<Pair>()
  for i in 0..order.size / 2 {
    invariant pairs.size == i
    invariant every k in 0..i {
      identical(pairs[k], pair_of(fit.students[order[2 * k]], fit.students[order[2 * k + 1]]))
    }

    invariant every name: Name {
      pairs.sum(pair => pair.times_named(name)) == times_in(fit, order[..2 * i], name)
    }

    pairs.push(pair_of(fit.students[order[2 * i]], fit.students[order[2 * i + 1]]))
  }

  pairs
}

fn pair_of(a: Student, b: Student) -> Pair {
  claim result.names() == (a.name, b.name) or result.names() == (b.name, a.name)

  if matches.suggest(a, b) is some(it) { return :even(it) }
  if a.name < b.name { :incomparable(a.name, b.name) } else { :incomparable(b.name, a.name) }
}
