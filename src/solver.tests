import ./assessments { Assessed }
import ./history { History }
import ./samples { assessed, win, Opinion, Sketch }
import ./tallies { Fixture, Tally }

// Returns each point's rating, where a newcomer's is 0.
fn solve(all: [Tally], assessments: [Assessed] = []) -> List<F64> {
  model = Model(History(all, assessments.sorted()))
  var estimate = start(model)
  while not estimate.is_settled() {
    percent = estimate.percent_done()
    estimate = improve(model, estimate)
    expect estimate.percent_done() >= percent
  }

  expect estimate.rounds < 100
  List.filled_by(model.point_count, point => {
    F64(model.rating(point, 0.0) - 1500) + estimate.strengths[point] * rating_per_strength
  })
}

fn series(
  black: Str,
  white: Str,
  games: Int,
  wins: Int,
  head_start: Int = 0,
  day: Int = 0,
) -> Tally {
  fixture = Fixture { black, day: samples.day(day), white, head_start }
  Tally { fixture, games, black_halves: 2 * wins }
}

test "no games need no rounds" { expect solve([]).is_empty() }

test "winning ten games in eleven is a lead of 400" {
  ratings = solve([series("ann", "bo", 110_000, 100_000)])
  expect (ratings[0] - 200.0).abs() < 0.1 and (ratings[1] + 200.0).abs() < 0.1
}

test "students who split their games are as far apart as the head start" {
  ratings = solve([series("ann", "bo", 100_000, 50_000, head_start: 8 * 26)])
  expect (ratings[1] - ratings[0] - 800.0).abs() < 0.1
}

test "a million wins and no losses give a finite rating, even against the largest head start" {
  ratings = solve([series("ann", "bo", 1_000_000, 0, head_start: each(-287, 0, 521))])
  expect 0.0 < ratings[1] - ratings[0] < 5000.0
}

test "a long ladder of unbeaten students settles, in order" {
  ratings = solve(List.filled_by(200, i => series("s{100 + i}", "s{101 + i}", 5000, 0, 521)))
  expect ratings.is_sorted()
}

test "games that are two thousand years apart settle" {
  ratings = solve([
    series("ann", "bo", 500_000, 500_000, head_start: -287, day: -737_000),
    series("ann", "bo", 500_000, 0, head_start: 521),
  ])
  expect ratings[0] > ratings[2] and ratings[1] < ratings[3]
}

test "a million assessments on one day each count" {
  ratings = solve(
    [],
    List.filled(750_000, assessed(0, "ann", "30k"))
      + List.filled(250_000, assessed(0, "ann", "9d")),
  )
  expect (1500.0 + ratings[0] - 50.0).abs() < 0.01
}

test "games settle when they flatly contradict the assessments" {
  (count, day) = (each(1, 250_000), each(0, -737_000))
  assessments =
    List.filled(count, assessed(0, "ann", "30k")) + List.filled(count, assessed(0, "bo", "9d"))
  ratings = solve([series("ann", "bo", 500_000, 500_000, head_start: -287, day: day)], assessments)
  expect ratings[0] > -2400.0
}

test "any games and assessments settle, however often each game was repeated" (
  sketches: List<Sketch>,
  opinions: List<Opinion>,
  seed: u8,
) {
  evidence =
    samples.evidence_of(sketches, opinions[..each(0, min(2, opinions.size), opinions.size)])
  var all = tallies.tally(evidence.games)
  for i, edit tally in all {
    repeats = 10.pow((i + seed) % 6)
    tally.games *= repeats
    tally.black_halves *= repeats
  }

  _ = solve(all, evidence.assessments)
}
