// A finished fit. It never changes, and holds all that an answer needs.
import time
import ./anchors { Membership }
import ./assessments { Assessed }
import ./chains { are_joined }
import ./evidence { Evidence }
import ./history { History }
import ./model { rating_per_strength, whole, Model }
import ./names { Name }
import ./ranking { Ranking }
import ./rejection { Rejection }
import ./solver { Estimate }

// The uncertainty is one standard deviation, taking the opponents' ratings and the group's starting
// level as they were fitted.
pub data Point { day: time.Date, rating: i32, uncertainty: i32 }

const max_days_away = 365

// Students can be compared if they have the same `group`. It's anchored if any of them was
// assessed. One is stale if their last day is over `max_days_away` before the fit's.
pub data Student { name: Name, group: Size, is_anchored: Bool, is_stale: Bool, curve: List<Point> }
  where curve.size > 0

pub fn Student.latest(self) -> Point { @curve[@curve.size - 1] }

pub type Fit {
  pub readonly game_count: Int,
  pub readonly assessments: List<Assessed>,  // in order
  pub readonly students: List<Student>,      // in order of name
  pub readonly ranking: Ranking,
}
  // No student is there twice, and a curve goes by date, so its last point is the latest.
  claim @students.strictly_sorted((a, b) => a.name < b.name)
  claim every student in @students { student.curve.strictly_sorted((a, b) => a.day < b.day) }
  claim @assessments.sorted((a, b) => a < b)
  claim @ranking.is_of(@students)

// All that's proved of a fit of this evidence. It says nothing about the ratings.
pub spec fn Fit.is_of(self, evidence: Evidence) -> Bool {
  played = evidence.games
  @game_count == played.size
    and is_permutation(@assessments, evidence.assessments)
    and (every it in evidence.assessments { @has_point(it.name, it.day) })
    and (every game in played {
      @has_point(game.black, game.day) and @has_point(game.white, game.day)
    })
    and (every student in @students {
      every point in student.curve { evidence.has_day(student.name, point.day) }
    })
    and (every student in @students { student.is_anchored == evidence.anchors(student.name) })
    and (every student in @students {
      student.is_stale == evidence.goes_past(student.latest().day.day_number() + 365)
    })
    and every a in @students {
      every b in @students { (a.group == b.group) == are_joined(played, a.name, b.name) }
    }
}

spec fn Fit.has_point(self, name: Str, day: time.Date) -> Bool {
  any student in @students {
    student.name == name and any point in student.curve { point.day == day }
  }
}

pub fn Fit.new(history: History, members: [Membership], model: Model, estimate: Estimate) -> Fit {
  // **Only a finished fit gives answers.**
  proved require estimate.is_settled()

  // **It rates just those who played or were assessed, on just those days, and groups them by
  // chains of games. A student is anchored exactly when such a chain leads to an assessment, and
  // stale exactly when anyone played or was assessed over 365 days after they last did.**
  claim every evidence: Evidence {
    if history.has_evidence(evidence) and anchors.are_of(members, history, evidence) {
      result.is_of(evidence)
    }
  }

  variances = model.curvature(estimate.strengths).alone.variances()
  points = List.filled_by(history.days.size, i => Point {
    day: history.days[i],
    rating: model.rating(i, estimate.strengths[i]),
    uncertainty: whole(rating_per_strength * variances[i].sqrt()),
  })

  last_day = history.last_day_number()
  var students = List<Student>()
  for i, timeline in history.timelines {
    invariant students.size == i
    invariant every at in 0..i {
      students[at].name == history.timelines[at].name
        and students[at].group == members[at].group
        and students[at].is_anchored == (members[at].anchor is not none)
        and students[at].is_stale == is_stale(students[at].latest().day, last_day)
        and students[at].curve
          == points[history.timelines[at].span.first..history.timelines[at].span.end]
    }

    curve = copy points[timeline.span.first..timeline.span.end]
    students.push(Student {
      name: timeline.name,
      group: members[i].group,
      is_anchored: members[i].anchor is not none,
      is_stale: is_stale(curve[curve.size - 1].day, last_day),
      curve,
    })
  }

  Fit {
    game_count: history.meetings.sum(meeting => meeting.games),
    assessments: history.assessments,
    ranking: ranking.rank(students),
    students,
  }
}

fn is_stale(day: time.Date, last_day: Int?) -> Bool {
  last_day is some(last) and last > day.day_number() + max_days_away
}

// Returns the student's position in `students`.
pub fn Fit.find(self, name: Str) -> Size? {
  claim if result is some(at) {
    @students.get(at)?.name == name
  } else {
    every student in @students { student.name != name }
  }

  at = @students.partition_point(it => it.name < name)
  if at < @students.size and @students[at].name == name { at } else { none }
}

pub fn Fit.student(self, name: Str) -> read Student fails Rejection {
  at = @find(name) else fail Rejection.unrated
  @students[at]
}

// They go by date, and then by id.
pub fn Fit.assessments_of(self, name: Str) -> [Assessed] {
  claim result == @assessments.filter(it => it.name == name)

  first = @assessments.partition_point(it => it.name < name)
  end = @assessments.partition_point(it => it.name <= name)
  @assessments[first..end]
}
