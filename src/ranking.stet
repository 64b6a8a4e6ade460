// Ranks the students of each group by their latest ratings. Groups aren't ranked against each
// other.
part proofs/ranking

import ./fits { Student }

// Students are known by their positions in the list that was ranked.
pub data Ranking {
  groups: List<List<Size>>,  // the largest first, and in each the strongest first
  places: List<Size>,        // from 1 in each group, and shared in a tie
}

pub spec fn Ranking.is_of(self, students: [Student]) -> Bool {
  are_groups_of(@groups, students)
    and @groups.sorted((a, b) => a.size > b.size)
    and @places.size == students.size
    and every i, student in students { @places[i] == place_of(student, students) }
}

// Whether the student at that position comes before `groups[group][done]`.
pub spec fn Ranking.has_before(self, at: Int, group: Int, done: Int) -> Bool {
  any g, listed in @groups {
    any k, each in listed { each == at and (g < group or (g == group and k < done)) }
  }
}

// Only a stronger student who can be compared with this one comes ahead of them.
pub spec fn place_of(student: Student, students: [Student]) -> Int {
  1 + students.count(
    other => other.group == student.group and rating_of(other) > rating_of(student)
  )
}

spec fn rating_of(student: Student) -> Int { student.curve[student.curve.size - 1].rating }

// Each student is in one of the groups, and no group is there twice.
spec fn are_groups_of(groups: [List<Size>], students: [Student]) -> Bool {
  (every group in groups { is_group_of(group, students) })
    and groups.all_distinct(group => label_at(students, group.first() else 0))
    and every i in 0..students.size {
      any group in groups { group.has(Size(i)) }
    }
}

// It has all the students who share a label, each once, from the strongest and then by position.
spec fn is_group_of(group: [Size], students: [Student]) -> Bool {
  group.size > 0
    and (every i in group { i < students.size })
    and is_permutation(group, members(students, label_at(students, group[0])))
    and group.strictly_sorted((i, j) => is_ahead(students, i, j))
}

spec fn members(students: [Student], label: Int) -> List<Size> {
  positions(students).filter(i => label_at(students, i) == label)
}

spec fn positions(students: [Student]) -> List<Size> {
  claim result.size == students.size
  claim students.size > 1 << 48 or every i in 0..result.size { result[i] == i }

  range_list(0, students.size).map(i => Size.of(i) else 0)
}

spec fn label_at(students: [Student], i: Int) -> Size { students.get(i)?.group else 0 }

spec fn rating_at(students: [Student], i: Int) -> Int {
  student = students.get(i) else return 0
  rating_of(student)
}

// By label, then from the strongest, and then by position.
spec fn is_ahead(students: [Student], i: Int, j: Int) -> Bool {
  if label_at(students, i) != label_at(students, j) {
    return label_at(students, i) < label_at(students, j)
  }

  if rating_at(students, i) != rating_at(students, j) {
    return rating_at(students, i) > rating_at(students, j)
  }

  i < j
}

// Ties keep the order that they have in `students`.
pub fn rank(students: [Student]) -> Ranking {
  // **Each student is listed once, in their own group, and placed only against its members.**
  claim result.is_of(students)

  var groups = split(in_order(students), students)
  groups.sort_by(group => -group.size)

  var places = List<Size>.filled(students.size, 0)
  for done, group in groups {
    invariant every earlier in groups[..done] {
      every i in earlier { places[i] == place_of(students[i], students) }
    }

    place_group(edit places, group, students)
  }

  Ranking { groups, places }
}

spec fn is_in_order(order: [Size], students: [Student]) -> Bool {
  is_permutation(order, positions(students))
    and (every i in order { i < students.size })
    and order.strictly_sorted((i, j) => is_ahead(students, i, j))
}

fn in_order(students: [Student]) -> List<Size> {
  claim is_in_order(result, students)

  var order = List.filled_by(students.size, i => Size(i))
  order.sort_by(i => (students[i].group, -Int(students[i].latest().rating)))
  order
}

fn split(order: [Size], students: [Student]) -> List<List<Size>> {
  proved require is_in_order(order, students)

  claim are_groups_of(result, students)

  groups = order.chunks_by(i => students[i].group).map(group => copy group)
  prove groups == order.chunks_by(i => label_at(students, i))
  proof runs_of_sorted(order, i => label_at(students, i))
  prove every group in groups { is_group_of(group, students) } by {
    label = label_at(students, group[0])
    filter_keeps_order(
      order,
      i => label_at(students, i) == label,
      (i, j) => is_ahead(students, i, j),
    )
  }

  groups
}

fn place_group(edit places: [Size], group: [Size], students: [Student]) {
  proved require is_group_of(group, students), places.size == students.size

  claim every i in group { places[i] == place_of(students[i], students) }
  claim every i in 0..places.size { group.has(Size(i)) or places[i] == (old places)[i] }

  var place: Size = 1
  for at, i in group {
    invariant at == 0 or place == place_of(students[group[at - 1]], students)
    invariant at > 0 or place == 1
    invariant every j in group[..at] { places[j] == place_of(students[j], students) }

    if at > 0 and students[i].latest().rating < students[group[at - 1]].latest().rating {
      place = at + 1
    }

    proof place_in_group(group, students, at)
    places[i] = place
  }
}
