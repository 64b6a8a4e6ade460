// Words the replies that come from a fit. A reply is any number of lines of data, and then one that
// begins with OK.
import ./board { Published }
import ./fits { Point }
import ./fitting { Progress }
import ./games { Name }
import ./handicap
import ./matches
import ./rejection { Rejection }
import ./state { Revision }

pub fn progress(revision: Revision, done: Progress) -> Text {
  "PROGRESS fit={revision} round={done.round} percent={done.percent}\n"
}

pub fn summary(published: Published) -> Text {
  Published { revision, fit } = published
  "OK fit={revision} games={fit.game_count} students={fit.students.size}\n"
}

pub fn suggestion(published: Published, first: Name, second: Name) -> Text {
  Published { revision, fit } = published
  it = matches.suggest(fit.student(first), fit.student(second))
    else return "OK fit={revision} incomparable\n"

  "OK fit={revision} black={it.black} white={it.white} stones={it.handicap.stones}"
    + " komi={handicap.komi_text(it.handicap.komi)} gap={it.gap}"
    + " black_wins={it.black_chance().to_fixed(2)}\n"
}

pub fn curve<E>(published: Published, name: Name, emit: fn(Str) fails E) fails E | Rejection {
  student = published.fit.student(name)
  for point in student.curve { emit("POINT {point_fields(point)}\n") }

  emit("OK fit={published.revision} points={student.curve.size}\n")
}

fn point_fields(point: Point) -> Text {
  "rating={point.rating} uncertainty={point.uncertainty} date={point.day}"
}

pub fn ranking<E>(published: Published, emit: fn(Str) fails E) fails E {
  fit = published.fit
  for i, group in fit.ranking.groups {
    others = fit.students.size - group.size
    emit("GROUP number={i + 1} students={group.size} incomparable={others}\n")
    for at in group {
      student = fit.students[at]
      emit(
        "RANK place={fit.ranking.places[at]} name={student.name} {point_fields(student.latest())}\n"
      )
    }
  }

  emit(summary(published))
}
