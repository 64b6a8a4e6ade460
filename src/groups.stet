// Finds which students can be compared: those with a chain of games between them.
import graph
import ./chains { are_joined, have_met }
import ./games { Game }
import ./names { Name }

// Two students who have played each other, by their numbers.
pub data Link { black: u32, white: u32 }

// Whether a chain of these links leads from a to b. A shortest chain either does without the last
// link, or crosses it once, in one direction or the other.
pub spec fn has_chain(links: [Link], a: Int, b: Int) -> Bool {
  last = links.last() else return a == b
  rest = links[..links.size - 1]
  has_chain(rest, a, b)
    or (has_chain(rest, a, last.black) and has_chain(rest, last.white, b))
    or (has_chain(rest, a, last.white) and has_chain(rest, last.black, b))
}

// Returns a label for each student's group.
pub fn label(student_count: Size, links: [Link]) -> List<Size> {
  // **Chains.** Two students share a label exactly when a chain of games joins them.
  claim result.size == student_count
  claim every a in 0..student_count {
    every b in 0..student_count { (result[a] == result[b]) == has_chain(links, a, b) }
  }

  var sets = graph.UnionFind.new()
  for at, link in links {
    invariant every a: Int {
      every b: Int {
        (sets.smallest_in_set(a) == sets.smallest_in_set(b)) == has_chain(links[..at], a, b)
      }
    }

    _ = sets.union(link.black, link.white)
  }

  sets.labels(student_count)
}

// Whether each link stands for a game, where student n is `names[n]`.
pub spec fn were_played(links: [Link], names: [Name], played: [Game]) -> Bool {
  every link in links {
    link.black < names.size
      and link.white < names.size
      and have_met(played, names[link.black], names[link.white])
      and have_met(played, names[link.white], names[link.black])
  }
}

// **A chain of numbers is a chain of names,** if the links are just the games that were played.
pub proof fn labels_follow_names(labels: [Size], links: [Link], names: [Name], played: [Game]) {
  require names.strictly_sorted((a, b) => a < b), labels.size == names.size
  require were_played(links, names, played)
  require every game in played {
    any link in links {
      names.get(link.black) == game.black and names.get(link.white) == game.white
    }
  }

  require every a in 0..names.size {
    every b in 0..names.size { (labels[a] == labels[b]) == has_chain(links, a, b) }
  }

  claim every a in 0..names.size {
    every b in 0..names.size {
      (labels[a] == labels[b]) == are_joined(played, names[a], names[b])
    }
  }

  prove every a in 0..names.size { label_of(labels, names, names[a]) == labels[a] }
  prove every at in 0..links.size { has_chain(links, links[at].black, links[at].white) } by {
    link_is_chain(links, at)
  }

  prove every a in 0..names.size {
    every b in 0..names.size {
      (labels[a] == labels[b]) == are_joined(played, names[a], names[b])
    }
  } by {
    chain_was_played(links, names, played, a, b)
    chains.stays_in_group(played, name => label_of(labels, names, name), names[a], names[b])
  }
}

spec fn label_of(labels: [Size], names: [Name], name: Name) -> Int {
  at = names.find_where(each => each == name) else return -1
  labels.get(at) else 0
}

proof fn empty_chain(links: [Link], a: Int) { claim has_chain(links, a, a) }

proof fn link_is_chain(links: [Link], at: Int) {
  require 0 <= at < links.size

  claim has_chain(links, links[at].black, links[at].white)

  rest = links[..links.size - 1]
  if at < rest.size { link_is_chain(rest, at) }
  empty_chain(rest, links[at].black)
  empty_chain(rest, links[at].white)
}

proof fn chain_was_played(links: [Link], names: [Name], played: [Game], a: Int, b: Int) {
  require were_played(links, names, played), 0 <= a < names.size, 0 <= b < names.size

  claim if has_chain(links, a, b) { are_joined(played, names[a], names[b]) }

  if links.last() is some(last) {
    rest = links[..links.size - 1]
    chain_was_played(rest, names, played, a, b)
    chain_was_played(rest, names, played, a, last.black)
    chain_was_played(rest, names, played, last.white, b)
    chains.joins_across(played, names[a], names[last.black], names[last.white], names[b])
    chain_was_played(rest, names, played, a, last.white)
    chain_was_played(rest, names, played, last.black, b)

    // The chain may cross the last link in the other direction too.
    chains.joins_across(played, names[a], names[last.white], names[last.black], names[b])
  } else {
    chains.joins_self(played, names[a])
  }
}
