// Words the replies that come from a fit. A reply is any number of lines of data, and then one that
// begins with OK.
import ./board { Published }
import ./fits { Fit, Point }
import ./fitting { Progress }
import ./games { GameId, Name }
import ./handicap
import ./matches
import ./rejection { Rejection }
import ./state { Revision }

pub fn progress(revision: Revision, done: Progress) -> Text {
  "PROGRESS fit={revision} round={done.round} percent={done.percent}\n"
}

pub fn summary(published: Published) -> Text {
  Published { revision, fit } = published
  "OK fit={revision} games={fit.game_count} students={fit.students.size}\n"
}

pub fn suggestion(published: Published, first: Name, second: Name) -> Text {
  Published { revision, fit } = published
  it = matches.suggest(fit.student(first), fit.student(second))
    else return "OK fit={revision} incomparable\n"

  "OK fit={revision} black={it.black} white={it.white} stones={it.handicap.stones}"
    + " komi={handicap.komi_text(it.handicap.komi)} gap={it.gap}"
    + " black_wins={it.black_chance().to_fixed(2)}\n"
}

pub fn curve<E>(published: Published, name: Name, emit: fn(Str) fails E) fails E | Rejection {
  student = published.fit.student(name)
  for point in student.curve { emit("POINT {point_fields(point)}\n") }

  emit("OK fit={published.revision} points={student.curve.size}\n")
}

fn point_fields(point: Point) -> Text {
  "rating={point.rating} uncertainty={point.uncertainty} date={point.day}"
}

pub fn ranking<E>(published: Published, emit: fn(Str) fails E) fails E {
  emit_groups(published.fit, _ => "", emit)
  emit(summary(published))
}

// `other` is the published fit, made again without one game.
pub fn ranking_without<E>(published: Published, id: GameId, other: Fit, emit: fn(Str) fails E)
    fails E {
  Published { revision, fit } = published
  emit_groups(other, name => {
    at = fit.find(name) else panic("leaving out a game added a student")
    " was_place={fit.ranking.places[at]} was_rating={fit.students[at].latest().rating}"
  }, emit)

  for student in fit.students {
    if other.find(student.name) is none { emit("UNRATED name={student.name}\n") }
  }

  emit("OK fit={revision} without={id} games={other.game_count} students={other.students.size}\n")
}

fn emit_groups<E>(fit: Fit, more_fields: fn(Str) -> Text, emit: fn(Str) fails E) fails E {
  for i, group in fit.ranking.groups {
    others = fit.students.size - group.size
    emit("GROUP number={i + 1} students={group.size} incomparable={others}\n")
    for at in group {
      student = fit.students[at]
      fields = point_fields(student.latest()) + more_fields(student.name)
      emit("RANK place={fit.ranking.places[at]} name={student.name} {fields}\n")
    }
  }
}
