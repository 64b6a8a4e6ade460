import random
import ./assessments { Assessed }
import ./board { Published }
import ./fits { Point }
import ./games { Game }
import ./handicap { Handicap }
import ./plain { Standing }
import ./replies
import ./samples { assessed, win, Opinion, Sketch }

fn fit_of(played: [Game], assessments: [Assessed] = []) -> Frozen<Fit> {
  run(Evidence { games: played, assessments }, _ => {}) else panic("it was canceled")
}

test "every rating and uncertainty matches a plain fit's" (
  sketches: List<Sketch>,
  opinions: List<Opinion>,
) {
  Evidence { games, assessments } =
    samples.evidence_of(sketches, opinions[..each(0, min(2, opinions.size), opinions.size)])
  fit = fit_of(games, assessments)
  expect fit.game_count == games.size and fit.assessments.size == assessments.size

  expected = plain.fit(games, assessments)
  found = fit.students.flat_map(student => student.curve.map(point => (student.name, point)))
  expect found.size == expected.size
  for i, (name, point) in found {
    expect name == expected[i].name and point.day == expected[i].day

    // Rounding accounts for 0.5, and the solver's tolerance for the rest.
    expect (F64(point.rating) - expected[i].rating).abs() <= 0.51
    expect (F64(point.uncertainty) - expected[i].uncertainty).abs() <= 0.51
  }
}

test "shuffling the games and assessments changes nothing" (
  sketches: List<Sketch>,
  opinions: List<Opinion>,
  seed: u8,
) {
  var evidence = samples.evidence_of(sketches, opinions[..each(0, opinions.size)])
  var rng = random.new(seed)
  before = fit_of(evidence.games, evidence.assessments)
  rng.shuffle(edit evidence.games)
  rng.shuffle(edit evidence.assessments)
  expect fit_of(evidence.games, evidence.assessments) == before
}

test "moving all of a group's assessments moves each of its ratings by just as much" (
  sketches: List<Sketch>,
  first: Opinion,
  opinions: List<Opinion>,
) {
  Evidence { games, assessments } =
    samples.evidence_of(sketches, [first] + opinions[..each(0, opinions.size)])
  names = plain.circle(games, assessments[0].name)
  own = assessments.filter(it => names.has(it.name)).map(it => Int(it.rank)).sorted()

  // They go as far down as they can, and as far up.
  up = each(-30 - own[0], 8 - own[own.size - 1])
  moved = assessments.map(it => Assessed {
    ..it,
    rank: if names.has(it.name) { it.rank + up } else { it.rank },
  })

  after = fit_of(games, moved)
  for student in fit_of(games, assessments).students {
    rise = i32(if names.has(student.name) { 100 * up } else { 0 })
    expect after.student(student.name).curve
      == student.curve.map(point => Point { ..point, rating: point.rating + rise })
  }
}

test "a rating that's halfway between two whole ones moves with its assessments too" {
  ratings = List.filled_by(29, up => {
    all = List.filled(7, assessed(0, "ann", "{30 - up}k")) + [assessed(0, "ann", "{29 - up}k")]
    Int(fit_of([], all).student("ann").latest().rating) - 100 * up
  })

  expect ratings[0] is -888 | -887 and ratings.all(it => it == ratings[0])
}

test "an assessed student isn't pulled toward 1500, even on a day before the assessment" {
  draw = Game { ..win(0, "ann", "bo"), winner: :draw }
  fit = fit_of([draw], [assessed(900, "ann", "30k"), assessed(900, "bo", "30k")])
  expect fit.student("ann").curve.map(point => point.rating) == [-900, -900]
}

test "assessments show that a whole class has improved, which its games can't" {
  draws = List.filled_by(730, day => Game { ..win(day, "ann", "bo"), winner: :draw })
  terms = List.filled_by(7, term => assessed(120 * term, "ann", "{20 - term}k"))
  fit = fit_of(draws, terms + terms.map(it => Assessed { ..it, name: "bo" }))
  for student in fit.students {
    expect 500 < student.latest().rating - student.curve[0].rating < 600
  }
}

test "an opponent's later wins raise the worth of having beaten them" {
  early = [win(0, "ann", "bo")]
  later = List.filled(10, win(20, "bo", "cy"))
  before = fit_of(early).student("ann").latest().rating
  expect fit_of(early + later).student("ann").latest().rating > before + 100
}

test "a rating is less certain on a day that's far from the student's other games" {
  busy = List.filled(20, win(0, "ann", "bo")) + List.filled(20, win(0, "bo", "ann"))
  fit = fit_of(busy + [win(700, "ann", "bo")])
  curve = fit.student("ann").curve
  expect curve[1].uncertainty > 3 * curve[0].uncertainty
}

test "the curve follows a student who gains six stones in a year" {
  var rng = random.new(1), played = List<Game>()
  for day in 0..360 {
    lead = -800.0 + 600.0 * F64(day) / 360.0
    for _ in 0..3 {
      stones = rng.between(2, 9)
      chance = 1.0 / (1.0 + F64(10).pow(-(lead + 100.0 * F64(stones - 1)) / 400.0))
      game = win(day, "pupil", "teacher", Handicap { stones, komi: 13 })
      played.push(Game { ..game, winner: if rng.chance(chance) { :black } else { :white } })
    }
  }

  fit = fit_of(played)
  for day in [30, 180, 330] {
    lead = fit.student("pupil").curve[day].rating - fit.student("teacher").curve[day].rating
    expect (Int(lead) - (-800 + 600 * day / 360)).abs() < 100
  }
}

test "every handicap names just the students who are stale" (
  sketches: List<Sketch>,
  opinions: List<Opinion>,
) {
  evidence = samples.evidence_of(sketches, opinions, days: [-3000, 0, 1, 2, 366, 367])
  published = Published { revision: 0, fit: fit_of(evidence.games, evidence.assessments) }
  standings = published.fit.students.map(it => {
    Standing { name: it.name, rating: 0, uncertainty: 0, day: it.latest().day }
  })

  for i, first in standings {
    for second in standings[..i] {
      for reply in [
        replies.suggestion(published, first.name, second.name),
        replies.pairing(published, [first.name, second.name]),
      ] {
        line = reply.lines()[0]
        if line.cut_text(" black_wins=").1 is some(rest) {
          expect rest["0.50".size..] == plain.stale_field(evidence, first, second)
        } else {
          expect not line.contains("stale=")
        }
      }
    }
  }
}

test "a student who isn't in the fit is unrated" {
  expect fit_of([win(0, "bo", "di")]).student(each("ann", "cy", "eve")) fails :unrated
}
