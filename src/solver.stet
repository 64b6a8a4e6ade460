// Finds the likeliest strengths by Newton's method, a round at a time. All points move together,
// so later games inform earlier days as much as the other way around.
import math { dot }
import ./model { rating_per_strength, Curvature, Model }

// How near each rating should come to the best fit's. A fit that's finished by `error_bound` is
// sure to be this near. One that's finished by small steps is only likely to be.
const tolerance = 0.01

// A round solves for its step until the residual has shrunk by this factor.
const step_accuracy = 1e-3

// Where a few assessments hold the starting level of a large group, rounding errors alone can keep
// `error_bound` over the tolerance. So a fit that has a mixed group, and no other, is also finished
// when this many steps in a row were within it. One isn't enough, since a step may miss whatever is
// under `step_accuracy` of the rest.
const max_small_steps = 3

// The problem is strictly concave, so the method can't fail to settle unless there's a bug.
const max_rounds = 500

pub type Estimate {
  pub readonly strengths: List<F64>,
  pub readonly rounds: Int,
  slope: List<F64>,
  error: F64,  // No rating is further than this from the best fit.
  first_error: F64,
  least_error: F64,
  small_steps: Int = 0,  // It stays at 0 in a fit that has to finish by the bound.
}

pub fn start(model: Model) -> Estimate {
  strengths = List.filled(model.point_count, 0.0)
  slope = model.slope(strengths)
  error = error_bound(model, slope)
  Estimate { strengths, rounds: 0, slope, error, first_error: error, least_error: error }
}

// This is false if any strength is infinite or isn't a number.
pub fn Estimate.is_settled(self) -> Bool {
  @error <= tolerance or (@small_steps >= max_small_steps and @error.is_finite())
}

// How much of the way the error has fallen, counted in digits. It never goes back.
pub fn Estimate.percent_done(self) -> Int {
  if @is_settled() { return 100 }
  share = (@first_error / @least_error).ln() / (@first_error / tolerance).ln()
  (100.0 * share).to_int_clamped(0, 99)
}

pub fn improve(model: Model, estimate: Estimate) -> Estimate {
  if estimate.rounds >= max_rounds { panic("the fit didn't settle") }
  step = newton_step(model, model.curvature(estimate.strengths), estimate.slope)
  swing = model.largest_swing(step)
  counts_as_small =
    model.has_mixed_group() and step.all(it => rating_per_strength * it.abs() <= tolerance)

  // A long step can overshoot, so halve it until it ends while still going uphill. A step that
  // swings no game's log-odds by more than 1 always gains, since the curvature changes by at most a
  // factor of e along it.
  var share = 1.0
  loop {
    var strengths = copy estimate.strengths
    add_scaled(edit strengths, share, step)
    slope = model.slope(strengths)
    if share * swing > 1.0 and dot(slope, step) < 0.0 {
      share /= 2.0
      continue
    }

    error = error_bound(model, slope)
    return Estimate {
      strengths,
      rounds: estimate.rounds + 1,
      slope,
      error,
      first_error: estimate.first_error,
      least_error: min(estimate.least_error, error),
      small_steps: if counts_as_small { estimate.small_steps + 1 } else { 0 },
    }
  }
}

// Finds the step that would bring the slope to 0, by conjugate gradients. The model's rough step is
// the preconditioner.
fn newton_step(model: Model, curvature: Curvature, slope: [F64]) -> List<F64> {
  var step = List.filled(slope.size, 0.0), residual = copy slope
  var direction = model.rough_step(curvature, residual)
  var remaining = dot(residual, direction)
  target = remaining * step_accuracy * step_accuracy
  while remaining > target {
    lost = model.slope_lost(curvature, direction)
    length = remaining / dot(direction, lost)
    add_scaled(edit step, length, direction)
    add_scaled(edit residual, -length, lost)

    var next = model.rough_step(curvature, residual)
    previous = replace(edit remaining, dot(residual, next))
    add_scaled(edit next, remaining / previous, direction)
    direction = next
  }

  step
}

// Games only add to the prior's curvature. So the best fit can be no further away than it would be
// if the prior alone had to use up this slope.
fn error_bound(model: Model, slope: [F64]) -> F64 { rating_per_strength * model.prior_reach(slope) }

fn add_scaled(edit values: [F64], scale: F64, other: [F64]) {
  for i in 0..values.size { values[i] += scale * other[i] }
}
