part of ranking

// In a list that's sorted by a key, each run has all the items with its key.
proof fn runs_of_sorted(items: [Size], key: fn(Size) -> Size) {
  require items.sorted((a, b) => key(a) < key(b))
  decreases items.size

  spec runs = items.chunks_by(key)
  claim every run in runs { run == items.filter(item => key(item) == key(run[0])) }
  claim runs.all_distinct(run => key(run.first() else 0))
  claim every item in items {
    any run in runs { run.has(item) }
  }

  if items.size > 0 {
    end = runs[0].size
    prove runs == [items[..end]] + items[end..].chunks_by(key)
    prove every item in items[..end] { key(item) == key(items[0]) }
    prove end == items.size or key(items[end]) != key(items[0])
    prove every item in items[end..] { key(item) > key(items[0]) }
    runs_of_sorted(items[end..], key)
    prove every run in runs { run == items.filter(item => key(item) == key(run[0])) } by {
      filter_join(items[..end], items[end..], item => key(item) == key(run[0]))
    }
  }
}

proof fn filter_keeps_order(items: [Size], keep: fn(Size) -> Bool, before: fn(Size, Size) -> Bool) {
  require items.strictly_sorted(before)

  claim items.filter(keep).strictly_sorted(before)
}

proof fn place_in_group(group: [Size], students: [Student], at: Int) {
  require is_group_of(group, students), 0 <= at < group.size, students.size <= 1 << 48

  spec student = students[group[at]]
  claim if at > 0 and rating_at(students, group[at - 1]) == rating_of(student) {
    place_of(student, students) == place_of(students[group[at - 1]], students)
  } else {
    place_of(student, students) == at + 1
  }

  prove every i in group { label_at(students, i) == label_at(students, group[0]) }
  prove identical(positions(students).map(i => students.get(i) else student), students)
  prove place_of(student, students)
    == 1 + positions(students).count(
      i => label_at(students, i) == student.group and rating_at(students, i) > rating_of(student)
    )
  prove place_of(student, students)
    == 1 + group.count(i => rating_at(students, i) > rating_of(student))
  prove group[at..].count(i => rating_at(students, i) > rating_of(student)) == 0
}

pub proof fn Ranking.lists_once(self, students: [Student], group: Int, done: Int) {
  require @is_of(students), 0 <= group < @groups.size, 0 <= done < @groups[group].size

  claim not @has_before(@groups[group][done], group, done)

  prove every listed in @groups {
    every i in listed { label_at(students, i) == label_at(students, listed[0]) }
  }
}
