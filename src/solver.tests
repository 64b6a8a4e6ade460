import ./anchors
import ./assessments { Assessed }
import ./history { History }
import ./samples { assessed, win, Opinion, Sketch }
import ./tallies { Fixture, Tally }

// Returns each point's rating, less 1500.
fn solve(all: [Tally], assessments: [Assessed] = []) -> List<F64> {
  history = History(all, assessments.sorted())
  model = Model(history, anchors.memberships(history))
  var estimate = start(model)
  while not estimate.is_settled() {
    percent = estimate.percent_done()
    estimate = improve(model, estimate)
    expect estimate.percent_done() >= percent
  }

  expect estimate.rounds < 100
  List.filled_by(model.point_count, point => {
    F64(model.rating(point, 0.0) - 1500) + estimate.strengths[point] * rating_per_strength
  })
}

fn series(
  black: Str,
  white: Str,
  games: Int,
  wins: Int,
  head_start: Int = 0,
  day: Int = 0,
) -> Tally {
  fixture = Fixture { black, day: samples.day(day), white, head_start }
  Tally { fixture, games, black_halves: 2 * wins }
}

test "no games need no rounds" { expect solve([]).is_empty() }

test "winning ten games in eleven is a lead of 400" {
  ratings = solve([series("ann", "bo", 110_000, 100_000)])
  expect (ratings[0] - 200.0).abs() < 0.1 and (ratings[1] + 200.0).abs() < 0.1
}

test "students who split their games are as far apart as the head start" {
  ratings = solve([series("ann", "bo", 100_000, 50_000, head_start: 8 * 26)])
  expect (ratings[1] - ratings[0] - 800.0).abs() < 0.1
}

test "a million wins and no losses give a finite rating, even against the largest head start" {
  ratings = solve([series("ann", "bo", 1_000_000, 0, head_start: each(-287, 0, 521))])
  expect 0.0 < ratings[1] - ratings[0] < 5000.0
}

test "a long ladder of unbeaten students settles, in order" {
  ratings = solve(List.filled_by(200, i => series("s{100 + i}", "s{101 + i}", 5000, 0, 521)))
  expect ratings.is_sorted()
}

test "games that are two thousand years apart settle" {
  ratings = solve([
    series("ann", "bo", 500_000, 500_000, head_start: -287, day: -737_000),
    series("ann", "bo", 500_000, 0, head_start: 521),
  ])
  expect ratings[0] > ratings[2] and ratings[1] < ratings[3]
}

test "a million assessments on one day each count" {
  ratings = solve(
    [],
    List.filled(750_000, assessed(0, "ann", "30k"))
      + List.filled(250_000, assessed(0, "ann", "9d")),
  )
  expect (1500.0 + ratings[0] - 50.0).abs() < 0.01
}

test "games settle when they flatly contradict the assessments" {
  (count, day) = (each(1, 250_000), each(0, -737_000))
  assessments =
    List.filled(count, assessed(0, "ann", "30k")) + List.filled(count, assessed(0, "bo", "9d"))
  ratings = solve([series("ann", "bo", 500_000, 500_000, head_start: -287, day: day)], assessments)
  expect ratings[0] > -2400.0
}

// In each of these, one assessment of s0 has to hold the level of a crowd. The slightest push could
// move that a long way, so the fit has to cope with its own rounding errors. The games are repeated
// beyond the server's limit, to make those as large as a far larger crowd's.
const crowd = 5000

fn solve_crowd(all: [Tally]) -> List<F64> {
  ratings = solve(all, [assessed(0, "s0", "25k")])
  expect (1500.0 + ratings[0] + 400.0).abs() < 0.01
  ratings
}

test "a crowd settles when all of it has played one student" {
  hub = each("s0", "s1")
  games = List.filled_by(crowd, i => {
    series(hub, "t{crowd + i}", 10_000, if i < crowd / 3 { 7000 } else { 4000 })
  })

  _ = solve_crowd([series("s0", "s1", 1, 1)] + games)
}

test "a crowd settles when its assessed student has played a great many games" {
  wins = each(300_000_000, 1_000_000_000)
  ladder = List.filled_by(crowd, i => series("s{i + 1}", "s{i + 2}", 1, i % 2))
  _ = solve_crowd([series("s0", "s1", 1_000_000_000, wins)] + ladder)
}

// The pull on the whole crowd has to balance the push from that game.
test "a crowd that has lost one game to its assessed student is as far behind as it should be" {
  ladder = List.filled_by(crowd - 1, i => series("s{i + 1}", "s{i + 2}", 2, 1))
  ratings = solve_crowd([series("s0", "s1", 1, 1)] + ladder)
  pull = ratings.sum(it => ratings[0] - it) / (500.0 * F64(crowd + 1)).powi(2)
  push = F64(10).ln() / 400.0 / (1.0 + F64(10).pow((ratings[0] - ratings[1]) / 400.0))

  // This is what 0.01 more or less of a gap would do.
  expect (push / pull - 1.0).abs() < 6e-5
}

test "any games and assessments settle, however often each game was repeated" (
  sketches: List<Sketch>,
  opinions: List<Opinion>,
  seed: u8,
) {
  evidence =
    samples.evidence_of(sketches, opinions[..each(0, min(2, opinions.size), opinions.size)])
  var all = tallies.tally(evidence.games)
  for i, edit tally in all {
    repeats = 10.pow((i + seed) % 6)
    tally.games *= repeats
    tally.black_halves *= repeats
  }

  _ = solve(all, evidence.assessments)
}
