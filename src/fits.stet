// A finished fit. It never changes, and holds all that an answer needs.
import time
import ./games { Name }
import ./history { History }
import ./model { rating_per_strength, Model }
import ./ranking { Ranking }
import ./rejection { Rejection }
import ./solver { Estimate }

const newcomer_rating = 1500.0

// The uncertainty is one standard deviation, taking the opponents' ratings as they were fitted.
pub data Point { day: time.Date, rating: i32, uncertainty: i32 }

// Students can be compared if they have the same `group`.
pub data Student { name: Name, group: Size, curve: List<Point> } where curve.size > 0

pub fn Student.latest(self) -> Point { @curve[@curve.size - 1] }

pub type Fit {
  pub readonly game_count: Int,
  pub readonly students: List<Student>,  // in order of name
  pub readonly ranking: Ranking,
}

pub fn Fit.new(history: History, model: Model, estimate: Estimate) -> Fit {
  // **Only a finished fit gives answers.**
  proved require estimate.is_settled()

  variances = model.curvature(estimate.strengths).alone.variances()
  points = List.filled_by(history.days.size, i => Point {
    day: history.days[i],
    rating: whole(newcomer_rating + rating_per_strength * estimate.strengths[i]),
    uncertainty: whole(rating_per_strength * variances[i].sqrt()),
  })

  labels = history.group_labels()
  var students = List<Student>()
  for i, student in history.students {
    curve = copy points[student.first..student.end]
    students.push(Student { name: student.name, group: labels[i], curve })
  }

  Fit {
    game_count: history.pairings.sum(pairing => pairing.games),
    ranking: ranking.rank(students),
    students,
  }
}

fn whole(rating: F64) -> i32 {
  rating.round().to_int().map(number => i32(number)) else panic("a rating isn't finite")
}

// Returns the student's position in `students`.
pub fn Fit.find(self, name: Str) -> Size? {
  at = @students.partition_point(it => it.name < name)
  if at < @students.size and @students[at].name == name { at } else { none }
}

pub fn Fit.student(self, name: Str) -> read Student fails Rejection {
  at = @find(name) else fail Rejection.unrated
  @students[at]
}
