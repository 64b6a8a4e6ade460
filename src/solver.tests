import ./anchors
import ./assessments { Assessed }
import ./history { History }
import ./samples { assessed, win, Opinion, Sketch }
import ./tallies { Fixture, Tally }

fn model_of(all: [Tally], assessments: [Assessed]) -> Model {
  history = History(all, assessments.sorted())
  Model(history, anchors.memberships(history))
}

// Returns each point's rating, less 1500.
fn solve(all: [Tally], assessments: [Assessed] = []) -> List<F64> {
  model = model_of(all, assessments)
  var estimate = start(model)
  while not estimate.is_settled() {
    percent = estimate.percent_done()
    estimate = improve(model, estimate)
    expect estimate.percent_done() >= percent
  }

  expect estimate.rounds < 100
  expect estimate.error <= 0.01 or model.has_mixed_group()
  List.filled_by(model.point_count, point => {
    F64(model.rating(point, 0.0) - 1500) + estimate.strengths[point] * rating_per_strength
  })
}

fn series(
  black: Str,
  white: Str,
  games: Int,
  wins: Int,
  head_start: Int = 0,
  day: Int = 0,
) -> Tally {
  fixture = Fixture { black, day: samples.day(day), white, head_start }
  Tally { fixture, games, black_halves: 2 * wins }
}

test "no games need no rounds" { expect solve([]).is_empty() }

test "winning ten games in eleven is a lead of 400" {
  ratings = solve([series("ann", "bo", 110_000, 100_000)])
  expect (ratings[0] - 200.0).abs() < 0.1 and (ratings[1] + 200.0).abs() < 0.1
}

test "students who split their games are as far apart as the head start" {
  ratings = solve([series("ann", "bo", 100_000, 50_000, head_start: 8 * 26)])
  expect (ratings[1] - ratings[0] - 800.0).abs() < 0.1
}

test "a million wins and no losses give a finite rating, even against the largest head start" {
  ratings = solve([series("ann", "bo", 1_000_000, 0, head_start: each(-287, 0, 521))])
  expect 0.0 < ratings[1] - ratings[0] < 5000.0
}

test "a long ladder of unbeaten students settles, in order" {
  ratings = solve(List.filled_by(200, i => series("s{100 + i}", "s{101 + i}", 5000, 0, 521)))
  expect ratings.is_sorted()
}

test "games that are two thousand years apart settle" {
  ratings = solve([
    series("ann", "bo", 500_000, 500_000, head_start: -287, day: -737_000),
    series("ann", "bo", 500_000, 0, head_start: 521),
  ])
  expect ratings[0] > ratings[2] and ratings[1] < ratings[3]
}

test "a million assessments on one day each count" {
  ratings = solve(
    [],
    List.filled(750_000, assessed(0, "ann", "30k"))
      + List.filled(250_000, assessed(0, "ann", "9d")),
  )
  expect (1500.0 + ratings[0] - 50.0).abs() < 0.01
}

test "games settle when they flatly contradict the assessments" {
  (count, day) = (each(1, 250_000), each(0, -737_000))
  assessments =
    List.filled(count, assessed(0, "ann", "30k")) + List.filled(count, assessed(0, "bo", "9d"))
  ratings = solve([series("ann", "bo", 500_000, 500_000, head_start: -287, day: day)], assessments)
  expect ratings[0] > -2400.0
}

// Whether a fit whose steps have become tiny would be finished if its bound were still too high.
fn ends_by_small_steps(assessed_names: [Text]) -> Bool {
  games = [series("ann", "bo", 3, 2), series("cy", "di", 3, 2)]
  model = model_of(games, assessed_names.map(name => assessed(0, name, "5k")))
  estimate = improve_until(model, it => it.rounds == 20)
  Estimate { ..estimate, error: 1.0 }.is_settled()
}

test "small steps only finish a fit that has an unassessed student in an anchored group" {
  expect not ends_by_small_steps([])
  expect not ends_by_small_steps(["ann", "bo"])
  expect not ends_by_small_steps(["ann", "bo", "cy", "di"])
  expect ends_by_small_steps(["ann"])
  expect ends_by_small_steps(["ann", "bo", "cy"])
}

// The long runs of games make up nearly all of the slope. So the step that settles them is small,
// and misses a move of two opponents together, which their games don't resist.
test "one small step can leave a rating far from the best, so the fit goes on" {
  model = model_of(
    [
      series("ann", "cy", 300_000, 150_000),
      series("bo", "cy", 300_000, 150_000, head_start: 521, day: -25_000),
    ],
    [assessed(0, "ann", "30k"), assessed(0, "bo", "5k"), assessed(0, "bo", "9d")],
  )

  best = improve_until(model, it => it.error <= 1e-4)
  expect largest_miss(improve_until(model, it => it.small_steps == 1), best) > 50.0
  expect largest_miss(improve_until(model, it => it.is_settled()), best) <= 0.01
}

fn improve_until(model: Model, is_done: fn(Estimate) -> Bool) -> Estimate {
  var estimate = start(model)
  while not is_done(estimate) { estimate = improve(model, estimate) }

  estimate
}

// In rating points.
fn largest_miss(estimate: Estimate, best: Estimate) -> F64 {
  misses =
    List.filled_by(best.strengths.size, i => (estimate.strengths[i] - best.strengths[i]).abs())
  rating_per_strength * (misses.max() else 0.0)
}

// In each of these, one assessment of s0 has to hold the level of a crowd. The slightest push could
// move that a long way, so the fit has to cope with its own rounding errors. The games are repeated
// beyond the server's limit, to make those as large as a far larger crowd's.
const crowd = 5000

fn solve_crowd(all: [Tally]) -> List<F64> {
  ratings = solve(all, [assessed(0, "s0", "25k")])
  expect (1500.0 + ratings[0] + 400.0).abs() < 0.01
  ratings
}

test "a crowd settles when all of it has played one student" {
  hub = each("s0", "s1")
  games = List.filled_by(crowd, i => {
    series(hub, "t{crowd + i}", 10_000, if i < crowd / 3 { 7000 } else { 4000 })
  })

  _ = solve_crowd([series("s0", "s1", 1, 1)] + games)
}

test "a crowd settles when its assessed student has played a great many games" {
  wins = each(300_000_000, 1_000_000_000)
  ladder = List.filled_by(crowd, i => series("s{i + 1}", "s{i + 2}", 1, i % 2))
  _ = solve_crowd([series("s0", "s1", 1_000_000_000, wins)] + ladder)
}

// The pull on the whole crowd has to balance the push from that game.
test "a crowd that has lost one game to its assessed student is as far behind as it should be" {
  ladder = List.filled_by(crowd - 1, i => series("s{i + 1}", "s{i + 2}", 2, 1))
  ratings = solve_crowd([series("s0", "s1", 1, 1)] + ladder)
  pull = ratings.sum(it => ratings[0] - it) / (500.0 * F64(crowd + 1)).powi(2)
  push = F64(10).ln() / 400.0 / (1.0 + F64(10).pow((ratings[0] - ratings[1]) / 400.0))

  // This is what 0.01 more or less of a gap would do.
  expect (push / pull - 1.0).abs() < 6e-5
}

test "any games and assessments settle, however often each game was repeated" (
  sketches: List<Sketch>,
  opinions: List<Opinion>,
  seed: u8,
) {
  evidence =
    samples.evidence_of(sketches, opinions[..each(0, min(2, opinions.size), opinions.size)])
  var all = tallies.tally(evidence.games)
  for i, edit tally in all {
    repeats = 10.pow((i + seed) % 6)
    tally.games *= repeats
    tally.black_halves *= repeats
  }

  _ = solve(all, evidence.assessments)
}
