// Words the replies that come from a fit. A reply is any number of lines of data, and then one that
// begins with OK.
import ./board { Published }
import ./chains { are_joined }
import ./evidence { Evidence }
import ./fits { Fit, Point, Student }
import ./fitting { Progress }
import ./games { Game }
import ./handicap
import ./matches { Match }
import ./names { EntryId, Name }
import ./pairs { Pair, Pairing }
import ./ranking { place_of }
import ./ranks
import ./rejection { Rejection }
import ./state { Revision }

pub fn progress(revision: Revision, done: Progress) -> Text {
  "PROGRESS fit={revision} round={done.round} percent={done.percent}\n"
}

pub fn summary(published: Published) -> Text {
  Published { revision, fit } = published
  "OK fit={revision} {count_fields(fit)}\n"
}

fn count_fields(fit: Fit) -> Text {
  fields = "games={fit.game_count} students={fit.students.size}"
  if fit.assessments.is_empty() { fields } else { "{fields} assessments={fit.assessments.size}" }
}

pub fn suggestion(published: Published, first: Name, second: Name) -> Text {
  claim succeeds
    == (published.fit.find(first) is not none and published.fit.find(second) is not none)

  // **The reply says `incomparable` exactly when no chain of games joins the two.** It then goes on
  // to a provisional handicap if both are anchored, and otherwise ends there.
  claim every evidence: Evidence {
    if succeeds and published.fit.is_of(evidence) {
      if are_joined(evidence.games, first, second) {
        result.starts_with("OK fit={published.revision} black=")
      } else if evidence.anchors(first) and evidence.anchors(second) {
        result.starts_with("OK fit={published.revision} incomparable provisional black=")
      } else {
        result == "OK fit={published.revision} incomparable\n"
      }
    }
  }

  Published { revision, fit } = published
  it = matches.suggest(fit.student(first), fit.student(second))
    else return "OK fit={revision} incomparable\n"

  "OK fit={revision}{match_fields(it)}\n"
}

// Each field has a space before it.
fn match_fields(it: Match) -> Text {
  mark = if it.is_provisional { " incomparable provisional" } else { "" }
  stale = if it.stale.is_empty() { "" } else { " stale={it.stale.join(",")}" }
  "{mark} black={it.black} white={it.white} stones={it.handicap.stones}"
    + " komi={handicap.komi_text(it.handicap.komi)} gap={it.gap}"
    + " black_wins={it.black_chance().to_fixed(2)}{stale}"
}

pub fn pairing(published: Published, names: [Name]) -> Text {
  paired = pairs.pair_class(published.fit, names)
  var reply = ""
  for pair in paired.pairs { reply.add(match_line(pair)) }
  if paired.bye is some(name) { reply.add("BYE name={name}\n") }
  for name in paired.unrated { reply.add("UNRATED name={name}\n") }

  reply + "OK fit={published.revision} matches={paired.pairs.size}\n"
}

// **The order of the names never changes the reply.**
pub proof fn order_is_ignored(published: Published, names: [Name], shuffled: [Name]) {
  require is_permutation(names, shuffled)

  claim pairing(published, names) == pairing(published, shuffled)

  pairs.order_is_ignored(published.fit, names, shuffled)
}

fn match_line(pair: Pair) -> Text {
  match pair {
    :even(it) => "MATCH{match_fields(it)}\n"
    :incomparable(first, second) => "MATCH incomparable first={first} second={second}\n"
  }
}

pub fn curve<E>(published: Published, name: Name, emit: fn(Str) fails E) fails E | Rejection {
  student = published.fit.student(name)
  for it in published.fit.assessments_of(name) {
    emit("ASSESSED id={it.id} date={it.day} rank={ranks.text(it.rank)}\n")
  }

  for point in student.curve { emit("POINT {point_fields(student, point)}\n") }

  emit("OK fit={published.revision} points={student.curve.size}\n")
}

fn point_fields(student: Student, point: Point) -> Text {
  // **Only an anchored student is shown a rank,** and it's the nearest to the rating that's shown.
  claim if student.is_anchored {
    result.ends_with(" date={point.day} rank={ranks.text(ranks.nearest(point.rating))}")
  } else {
    result.ends_with(" date={point.day}")
  }

  rank = if student.is_anchored { " rank={ranks.text(ranks.nearest(point.rating))}" } else { "" }
  "rating={point.rating} uncertainty={point.uncertainty} date={point.day}{rank}"
}

pub fn ranking<E>(published: Published, emit: fn(Str) fails E) fails E {
  emit_groups(published.fit, _ => "", emit)
  emit(summary(published))
}

// `other` is the published fit, made again without one game or assessment.
pub fn ranking_without<E>(published: Published, id: EntryId, other: Fit, emit: fn(Str) fails E)
    fails E {
  Published { revision, fit } = published
  emit_groups(other, name => {
    at = fit.find(name) else panic("leaving out an entry added a student")
    " was_place={fit.ranking.places[at]} was_rating={fit.students[at].latest().rating}"
  }, emit)

  for student in fit.students {
    if other.find(student.name) is none { emit("UNRATED name={student.name}\n") }
  }

  emit("OK fit={revision} without={id} {count_fields(other)}\n")
}

fn emit_groups<E>(fit: Fit, more_fields: fn(Str) -> Text, emit: fn(Str) fails E) fails E {
  // **A heading counts the students of its group,** and all the others as incomparable.
  claim before group_line(number, size, others) {
    size == fit.students.count(student => is_under(fit, number, student))
      and size + others == fit.students.size
  }

  // **A student is listed under their own group's heading, with their place in that group.**
  claim before rank_line(place, student, _) {
    place == place_of(student, fit.students)
      and last group_line(number, _, _) returned _
      and is_under(fit, number, student)
  }

  // Each is listed once.
  claim before rank_line(_, student, _) { not is_listed(student) }
  claim if succeeds {
    every student in fit.students { is_listed(student) }
  }

  for i, group in fit.ranking.groups {
    invariant every other, student in fit.students {
      is_listed(student) == fit.ranking.has_before(other, i, 0)
    }

    emit(group_line(i + 1, group.size, fit.students.size - group.size))
    for done, at in group {
      invariant every other, student in fit.students {
        is_listed(student) == fit.ranking.has_before(other, i, done)
      }

      proof fit.ranking.lists_once(fit.students, i, done)
      student = fit.students[at]
      emit(rank_line(fit.ranking.places[at], student, more_fields(student.name)))
    }
  }
}

spec fn is_listed(student: Student) -> Bool {
  any rank_line(_, listed, _) returned _ { listed.name == student.name }
}

// Whether the student can be compared with the first who is listed under that heading.
spec fn is_under(fit: Fit, number: Int, student: Student) -> Bool {
  group = fit.ranking.groups.get(number - 1) else return false
  first = group.first() else return false
  fit.students.get(first)?.group == student.group
}

fn group_line(number: Int, size: Int, others: Int) -> Text {
  "GROUP number={number} students={size} incomparable={others}\n"
}

fn rank_line(place: Int, student: Student, more_fields: Str) -> Text {
  "RANK place={place} name={student.name} {point_fields(student, student.latest())}{more_fields}\n"
}
