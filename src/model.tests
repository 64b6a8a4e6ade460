import ./games { Game }
import ./handicap { Handicap }
import ./samples { win, Sketch }
import ./tallies

fn model_of(played: [Game]) -> Model {
  history = History(tallies.tally(played))
  Model(history, anchors.memberships(history))
}

test "a lead of 400 rating points gives odds of ten to one" {
  expect (win_chance(400.0 / rating_per_strength) - 10.0 / 11.0).abs() < 1e-12
  expect win_chance(-1e6) == 0.0 and win_chance(1e6) == 1.0
}

test "a win says less when it came with a head start" {
  expect model_of([win(0, "ann", "bo")]).slope([0.0, 0.0]) == [0.5, -0.5]

  // Five stones with full komi are worth 400 points.
  slope = model_of([win(0, "ann", "bo", Handicap { stones: 5, komi: 13 })]).slope([0.0, 0.0])
  expect (slope[0] - 1.0 / 11.0).abs() < 1e-12
}

test "the curvature predicts how the slope changes" (sketches: List<Sketch>, seed: u8) {
  model = model_of(samples.games_of(sketches))
  here = List.filled_by(model.point_count, i => F64(i + seed).sin())
  step = List.filled_by(model.point_count, i => 1e-6 * F64(i * seed).cos())
  slope_here = model.slope(here)
  slope_there = model.slope(List.filled_by(model.point_count, i => here[i] + step[i]))
  for i, lost in model.slope_lost(model.curvature(here), step) {
    expect (slope_here[i] - lost - slope_there[i]).abs() < 1e-10
  }
}
