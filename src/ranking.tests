import ./fits { Point }
import ./samples

// There are few groups and ratings, so that there are ties.
type Few = Int where 0 <= it < 4

fn students_of(entrants: [(Few, Few)]) -> List<Student> {
  entrants.map(((group, rating)) => Student {
    name: "s",
    group,
    is_anchored: false,
    is_stale: false,
    curve: [Point { day: samples.day(0), rating: i32(rating), uncertainty: 50 }],
  })
}

test "the largest group is first, and a tie shares a place" {
  expect rank(students_of([(0, 3), (1, 1), (1, 2), (1, 2), (0, 0)]))
    == Ranking { groups: [[2, 3, 1], [0, 4]], places: [1, 3, 1, 1, 2] }
}

test "each student is listed once, after those in their group who are stronger" (
  entrants: List<(Few, Few)>,
) {
  ranking = rank(students_of(entrants))
  expect ranking.groups.flat_map(group => group).sorted()
    == List.filled_by(entrants.size, i => Size(i))
  for group in ranking.groups {
    label = entrants[group[0]].0
    expect group.size == entrants.count(it => it.0 == label)
    expect group.map(i => ranking.places[i]).is_sorted()
    for i in group {
      expect entrants[i].0 == label
      expect ranking.places[i] == 1 + entrants.count(it => it.0 == label and it.1 > entrants[i].1)
    }
  }
}
