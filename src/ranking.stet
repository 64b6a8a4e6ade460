// Ranks the students of each group by their latest ratings. Groups aren't ranked against each
// other.
import ./fits { Student }

// Students are known by their positions in the list that was ranked.
pub data Ranking {
  groups: List<List<Size>>,  // the largest first, and in each the strongest first
  places: List<Size>,        // from 1 in each group, and shared in a tie
}

// Ties keep the order that they have in `students`.
pub fn rank(students: [Student]) -> Ranking {
  var order = List.filled_by(students.size, i => Size(i))
  order.sort_by(i => (students[i].group, -Int(students[i].latest().rating)))

  var groups = order.chunks_by(i => students[i].group).map(group => copy group)
  groups.sort_by(group => -group.size)

  var places = List<Size>.filled(students.size, 0)
  for group in groups {
    var ahead: Size = 0
    for tied in group.chunks_by(i => students[i].latest().rating) {
      for i in tied { places[i] = ahead + 1 }

      ahead += tied.size
    }
  }

  Ranking { groups, places }
}
