import ./fits { Point }
import ./samples

fn student(name: Name, ratings: [i32], group: Size = 0) -> Student {
  var curve = List<Point>()
  for i, rating in ratings {
    curve.push(Point { day: samples.day(i), rating, uncertainty: 50 })
  }

  Student { name, group, is_anchored: false, is_stale: false, curve }
}

test "a student who has overtaken another now gives the stones" {
  expect suggest(student("ann", [1000, 1746]), student("bo", [1500])) == Match {
    black: "bo",
    white: "ann",
    gap: 246,
    handicap: Handicap { stones: 3, komi: 1 },
    is_provisional: false,
    stale: [],
  }
}

test "it doesn't matter who is named first, even in a tie" (a: i32, b: i32) {
  (ann, bo) = (student("ann", [a]), student("bo", [each(a, b)]))
  expect suggest(ann, bo) == suggest(bo, ann)
}

test "the game is even for any gap up to 2,000, and the chance shows when it isn't" {
  for gap in 0..=2000 {
    suggestion = suggest(student("ann", [0]), student("bo", [i32(gap)])) else panic("one group")
    expect (suggestion.black_chance() - 0.5).abs() < 0.006
  }

  hopeless = suggest(student("ann", [0]), student("bo", [2400])) else panic("one group")
  expect (hopeless.black_chance() - 1.0 / 11.0).abs() < 1e-9
}

test "students of two groups get the usual match, marked provisional, only if both are anchored" {
  (ann, bo) = (student("ann", [1746]), student("bo", [1500]))
  usual = suggest(ann, bo) else panic("one group")
  first = Student { ..ann, is_anchored: each(false, true) }
  second = Student { ..bo, is_anchored: each(false, true), group: 1 }
  if first.is_anchored and second.is_anchored {
    expect suggest(first, second) == Match { ..usual, is_provisional: true }
  } else {
    expect suggest(first, second) is none
  }
}
