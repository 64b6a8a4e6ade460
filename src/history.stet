// Numbers the students and the days that each played or was assessed on. A student on one such day
// is a *point*, and a fit finds a rating for every point.
import time
import ./assessments { Assessed }
import ./chains { are_joined }
import ./evidence { Evidence }
import ./games { Game }
import ./groups { Link }
import ./names { Name }
import ./tallies { Tally }

// One student's points are `first..end`, in order of date.
pub data Span { first: Size, end: Size }

// Which points are that student's. A student's number is the position of their timeline.
pub data Timeline { name: Name, span: Span }

// A tally of games, with points in place of its students and day.
pub data Meeting { black: Size, white: Size, head_start: Int, games: Int, black_halves: Int }

pub type History {
  pub readonly timelines: List<Timeline> = [],  // in order of name
  pub readonly days: List<time.Date> = [],      // one for each point
  pub readonly meetings: List<Meeting> = [],
  pub readonly assessments: List<Assessed> = [],  // in order
  pub readonly assessed_points: List<Size> = [],  // one for each assessment
}
  claim @assessments.sorted((a, b) => a < b)

  // No student is numbered twice, and nor is any day of theirs.
  claim are_in_order(@timelines, @days.size)
  claim every timeline in @timelines {
    every later in timeline.span.first..timeline.span.end {
      every point in timeline.span.first..later { @days[point] < @days[later] }
    }
  }

// The timelines go by name, and share out the points in that order.
pub spec fn are_in_order(timelines: [Timeline], point_count: Int) -> Bool {
  (every timeline in timelines { timeline.span.first < timeline.span.end <= point_count })
    and every j in 0..timelines.size {
      every i in 0..j {
        timelines[i].name < timelines[j].name and timelines[i].span.end <= timelines[j].span.first
      }
    }
}

// Whether the point stands for the student of that name, on that day.
pub spec fn History.is_point(self, point: Int, name: Str, day: time.Date) -> Bool {
  @days.get(point) == day and any timeline in @timelines {
    timeline.name == name and timeline.span.first <= point < timeline.span.end
  }
}

// Whether these are the tallies and the assessments, with a point for each name and day.
pub spec fn History.is_of(self, tallies: [Tally], assessments: [Assessed]) -> Bool {
  identical(@assessments, assessments)
    and @has_assessed_points()
    and @meetings.size == tallies.size
    and (every at, meeting in @meetings {
      @is_point(meeting.black, tallies[at].fixture.black, tallies[at].fixture.day)
        and @is_point(meeting.white, tallies[at].fixture.white, tallies[at].fixture.day)
        and meeting.head_start == tallies[at].fixture.head_start
        and meeting.games == tallies[at].games
        and meeting.black_halves == tallies[at].black_halves
    })
    and every timeline in @timelines {
      every point in timeline.span.first..timeline.span.end {
        has_day(tallies, assessments, timeline.name, @days[point])
      }
    }
}

pub spec fn History.has_assessed_points(self) -> Bool {
  @assessed_points.size == @assessments.size
    and every at, it in @assessments { @is_point(@assessed_points[at], it.name, it.day) }
}

pub spec fn has_day(tallies: [Tally], assessments: [Assessed], name: Str, day: time.Date) -> Bool {
  (any tally in tallies {
    tally.fixture.day == day and (tally.fixture.black == name or tally.fixture.white == name)
  }) or any it in assessments { it.name == name and it.day == day }
}

// The same, of the evidence that they came from.
pub spec fn History.has_evidence(self, evidence: Evidence) -> Bool {
  played = evidence.games
  is_permutation(@assessments, evidence.assessments)
    and @has_assessed_points()
    and @meetings.sum(meeting => meeting.games) == played.size
    and (every game in played {
      any meeting in @meetings { @is_meeting(meeting, game) }
    })
    and (every meeting in @meetings {
      any game in played { @is_meeting(meeting, game) }
    })
    and every timeline in @timelines {
      every point in timeline.span.first..timeline.span.end {
        evidence.has_day(timeline.name, @days[point])
      }
    }
}

pub spec fn History.is_meeting(self, meeting: Meeting, game: Game) -> Bool {
  @is_point(meeting.black, game.black, game.day) and @is_point(meeting.white, game.white, game.day)
}

pub fn History.of_evidence(evidence: Evidence) -> History {
  claim result.has_evidence(evidence)

  all = tallies.tally(evidence.games)
  history = History(all, evidence.assessments.sorted())
  prove history.meetings.map(meeting => meeting.games) == all.map(tally => tally.games)
  history
}

pub fn History.new(tallies: [Tally], take assessments: List<Assessed> = []) -> History {
  proved require assessments.sorted((a, b) => a < b)

  // **Numbering loses no game or assessment, adds none, and gives none to the wrong student or
  // day.**
  claim result.is_of(tallies, assessments)

  points = points_of(tallies, assessments)
  var history = History { timelines: timelines_of(points), days: points.map(point => point.1) }
  prove every (name, day) in points {
    any point in 0..points.size { history.is_point(point, name, day) }
  }

  history.meetings = tallies.map(tally => Meeting {
    black: history.point_of(tally.fixture.black, tally.fixture.day),
    white: history.point_of(tally.fixture.white, tally.fixture.day),
    head_start: tally.fixture.head_start,
    games: tally.games,
    black_halves: tally.black_halves,
  })

  history.assessed_points = assessments.map(it => history.point_of(it.name, it.day))
  history.assessments = assessments
  history
}

fn points_of(tallies: [Tally], assessments: [Assessed]) -> List<(Str, time.Date)> {
  claim result.strictly_sorted((a, b) => a < b)
  claim every (name, day) in result { has_day(tallies, assessments, name, day) }
  claim every it in assessments { result.has((it.name, it.day)) }
  claim every tally in tallies {
    result.has((tally.fixture.black, tally.fixture.day))
      and result.has((tally.fixture.white, tally.fixture.day))
  }

  var points = List<(Str, time.Date)>()
  for tally in tallies {
    points.push((tally.fixture.black, tally.fixture.day))
    points.push((tally.fixture.white, tally.fixture.day))
  }

  for it in assessments { points.push((it.name, it.day)) }

  points.sort()
  points.dedup()
  points
}

fn timelines_of(points: [(Str, time.Date)]) -> List<Timeline> {
  proved require points.strictly_sorted((a, b) => a < b)

  claim are_in_order(result, points.size)
  claim every timeline in result {
    every point in timeline.span.first..timeline.span.end { points[point].0 == timeline.name }
  }

  claim every point in 0..points.size {
    any timeline in result { timeline.span.first <= point < timeline.span.end }
  }

  var timelines = List<Timeline>(), first: Size = 0
  runs = points.chunks_by(point => point.0)
  for at, run in runs {
    invariant first <= points.size
      and identical(runs[at..], points[first..].chunks_by(point => point.0))
    invariant first == 0 or first == points.size or points[first - 1].0 != points[first].0
    invariant are_in_order(timelines, first)
    invariant every timeline in timelines {
      every point in timeline.span.first..timeline.span.end { points[point].0 == timeline.name }
    }

    invariant every point in 0..first {
      any timeline in timelines { timeline.span.first <= point < timeline.span.end }
    }

    prove first + run.size <= points.size
    prove every point in first..first + run.size { points[point].0 == run[0].0 }
    prove every timeline in timelines { timeline.name < run[0].0 }
    timelines.push(Timeline { name: run[0].0, span: Span { first, end: first + run.size } })
    first += run.size
  }

  timelines
}

fn History.point_of(self, name: Str, day: time.Date) -> Size {
  claim every point in 0..@days.size {
    if @is_point(point, name, day) { result == point }
  }

  timeline = @timelines[@timelines.partition_point(it => it.name < name)]
  timeline.span.first
    + @days[timeline.span.first..timeline.span.end].partition_point(it => it < day)
}

// The number of the latest day that anyone played or was assessed on.
pub fn History.last_day_number(self) -> Int? {
  claim every evidence: Evidence {
    if @has_evidence(evidence) {
      every number: Int {
        (result is some(last) and last > number) == evidence.goes_past(number)
      }
    }
  }

  @timelines.map(timeline => Int(@days[timeline.span.end - 1].day_number())).max()
}

// The number of the student that a point belongs to.
pub fn History.student_at(self, point: Size) -> u32 {
  claim every at, timeline in @timelines {
    if timeline.span.first <= point < timeline.span.end { result == at }
  }

  u32(@timelines.partition_point(timeline => timeline.span.end <= point))
}

// Returns a label for each student, which is shared by those who can be compared.
pub fn History.group_labels(self) -> List<Size> {
  claim result.size == @timelines.size
  claim every evidence: Evidence {
    if @has_evidence(evidence) { @is_grouped_by(result, evidence.games) }
  }

  links = @meetings.map(it => Link { black: @student_at(it.black), white: @student_at(it.white) })
  labels = groups.label(@timelines.size, links)
  spec names = @timelines.map(timeline => timeline.name)
  prove every evidence: Evidence {
    if @has_evidence(evidence) { @is_grouped_by(labels, evidence.games) }
  } by {
    groups.labels_follow_names(labels, links, names, evidence.games)
  }

  labels
}

pub spec fn History.is_grouped_by(self, labels: [Size], played: [Game]) -> Bool {
  every a, first in @timelines {
    every b, second in @timelines {
      (labels.get(a) == labels.get(b)) == are_joined(played, first.name, second.name)
    }
  }
}
