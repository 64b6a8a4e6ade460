// Numbers the students and the days that each played on. A student on one such day is a *point*,
// and a fit finds a rating for every point.
import time
import ./games { Name }
import ./groups { Link }
import ./tallies { Tally }

// A student's points are `first..end`, in order of date.
pub data Student { name: Name, first: Size, end: Size }

// A tally, between two points.
pub data Pairing { black: Size, white: Size, head_start: Int, games: Int, black_halves: Int }

pub type History {
  pub readonly students: List<Student> = [],  // in order of name
  pub readonly days: List<time.Date> = [],    // one for each point
  pub readonly pairings: List<Pairing> = [],
}

pub fn History.new(tallies: [Tally]) -> History {
  var points = List<(Str, time.Date)>()
  for tally in tallies {
    points.push((tally.fixture.black, tally.fixture.day))
    points.push((tally.fixture.white, tally.fixture.day))
  }

  points.sort()
  points.dedup()

  var history = History { days: points.map(point => point.1) }, first: Size = 0
  for run in points.chunks_by(point => point.0) {
    history.students.push(Student { name: run[0].0, first, end: first + run.size })
    first += run.size
  }

  history.pairings = tallies.map(tally => Pairing {
    black: history.point_of(tally.fixture.black, tally.fixture.day),
    white: history.point_of(tally.fixture.white, tally.fixture.day),
    head_start: tally.fixture.head_start,
    games: tally.games,
    black_halves: tally.black_halves,
  })

  history
}

fn History.point_of(self, name: Str, day: time.Date) -> Size {
  student = @students[@students.partition_point(it => it.name < name)]
  student.first + @days[student.first..student.end].partition_point(it => it < day)
}

// The number of the student that a point belongs to.
fn History.student_at(self, point: Size) -> u32 {
  u32(@students.partition_point(student => student.end <= point))
}

// Returns a label for each student, which is shared by those who can be compared.
pub fn History.group_labels(self) -> List<Size> {
  links = @pairings.map(it => Link { black: @student_at(it.black), white: @student_at(it.white) })
  groups.label(@students.size, links)
}
