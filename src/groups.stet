// Finds which students can be compared: those with a chain of games between them.
import graph

// Two students who have played each other, by their numbers.
pub data Link { black: u32, white: u32 }

// Whether a chain of these links leads from a to b. A shortest chain either does without the last
// link, or crosses it once, in one direction or the other.
pub spec fn has_chain(links: [Link], a: Int, b: Int) -> Bool {
  last = links.last() else return a == b
  rest = links[..links.size - 1]
  has_chain(rest, a, b)
    or (has_chain(rest, a, last.black) and has_chain(rest, last.white, b))
    or (has_chain(rest, a, last.white) and has_chain(rest, last.black, b))
}

// Returns a label for each student's group.
pub fn label(student_count: Size, links: [Link]) -> List<Size> {
  // **Chains.** Two students share a label exactly when a chain of games joins them.
  claim result.size == student_count
  claim every a in 0..student_count {
    every b in 0..student_count { (result[a] == result[b]) == has_chain(links, a, b) }
  }

  var sets = graph.UnionFind.new()
  for at, link in links {
    invariant every a: Int {
      every b: Int {
        (sets.smallest_in_set(a) == sets.smallest_in_set(b)) == has_chain(links[..at], a, b)
      }
    }

    _ = sets.union(link.black, link.white)
  }

  sets.labels(student_count)
}
