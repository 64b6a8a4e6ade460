// The model, which is Rémi Coulom's Whole-History Rating with head starts and a normal prior.
//
// A *strength* is a rating on the scale of log-odds, which is what the solver works in. The *slope*
// is the gradient of the log of the posterior probability, which is 0 at the best fit.
import math { dot }
import time
import ./anchors { Membership }
import ./handicap
import ./history { History }
import ./levels { MixedGroup, Holds }
import ./ranks { Rank }
import ./springs { Springs }
import ./sums { Sum }

// The scale of strengths. A fit begins with every strength at 0.
pub const rating_per_strength = 400.0 / F64(10).ln()
const rating_at_zero = 1500

// The starting level of a group that isn't anchored. src/levels.stet has the others'.
const unanchored_level = 1500

// These are standard deviations, in rating points.
const starting_spread = 500.0  // This, or an assessment, keeps an unbeaten rating finite.
const drift_per_day = 15.0     // Over n days, it's √n times this.
const assessment_spread = 100.0

data Contest { black: Size, white: Size, head_start: F64, games: F64, black_wins: F64 }

pub type Model {
  pub readonly point_count: Size,

  // What's believed before any game is seen, assessments included, if every starting level is 0.
  prior: Springs,

  // An assessment's spring holds its point toward a rank, and so pulls it from 0.
  pulls: List<F64>,
  mixed_groups: List<MixedGroup>,
  lifts: List<i32>,  // one for each point, from `lift_of`
  contests: List<Contest>,
}

pub fn Model.new(history: History, members: [Membership]) -> Model {
  // Each tally is weighed once, between its own points.
  claim result.point_count == history.days.size and result.contests.size == history.meetings.size
  claim every at, meeting in history.meetings {
    result.contests[at].black == meeting.black
      and result.contests[at].white == meeting.white
      and identical(result.contests[at].games, F64(meeting.games))
  }

  point_count = history.days.size
  var holds = List.filled(point_count, 0.0), ties = List.filled(point_count, 0.0)
  var pulls = List.filled(point_count, 0.0)
  lifts = lifts_of(history, members)
  for at, point in history.assessed_points {
    worth = ranks.worth(history.assessments[at].rank) - lifts[point]
    strength = F64(worth - rating_at_zero) / rating_per_strength
    holds[point] += stiffness(assessment_spread)
    pulls[point] += stiffness(assessment_spread) * strength
  }

  for at, timeline in history.timelines {
    if not members[at].is_assessed { holds[timeline.span.first] = stiffness(starting_spread) }
    for point in timeline.span.first..timeline.span.end - 1 {
      days = time.days_between(history.days[point], history.days[point + 1])
      ties[point] = stiffness(drift_per_day) / F64(days)
    }
  }

  contests = history.meetings.map(meeting => Contest {
    black: meeting.black,
    white: meeting.white,
    head_start: handicap.head_start_as_rating(meeting.head_start) / rating_per_strength,
    games: F64(meeting.games),
    black_wins: F64(meeting.black_halves) / 2.0,
  })

  mixed_groups = levels.mixed_groups(history, members)
  Model { point_count, prior: Springs(holds, ties), pulls, mixed_groups, lifts, contests }
}

// A group is fitted in a standard position, and its whole ratings are then lifted by this much. An
// anchored one is fitted as if its anchor were 1d, so that moving all its assessments changes no
// rounding error. Any other is fitted around a strength of 0.
fn lift_of(anchor: Rank?) -> Int {
  rank = anchor else return unanchored_level - rating_at_zero
  ranks.worth(rank) - ranks.worth(ranks.first_dan)
}

fn lifts_of(history: History, members: [Membership]) -> List<i32> {
  var lifts = List.filled(history.days.size, i32(0))
  for at, timeline in history.timelines {
    lifts[timeline.span.first..timeline.span.end].fill(i32(lift_of(members[at].anchor)))
  }

  lifts
}

pub fn Model.has_mixed_group(self) -> Bool { not @mixed_groups.is_empty() }

pub fn Model.rating(self, point: Int, strength: F64) -> i32 {
  whole(F64(rating_at_zero) + rating_per_strength * strength) + @lifts[point]
}

pub fn whole(rating: F64) -> i32 {
  rating.round().to_int().map(number => i32(number)) else panic("a rating isn't finite")
}

fn stiffness(spread: F64) -> F64 { (rating_per_strength / spread).powi(2) }

// The chance of a win, for a player who leads by this much strength.
pub fn win_chance(lead: F64) -> F64 { 1.0 / (1.0 + (-lead).exp()) }

fn Contest.black_lead(self, strengths: [F64]) -> F64 {
  strengths[@black] + @head_start - strengths[@white]
}

// How many more games Black won than expected. It goes by the smaller chance, since one that's near
// 1 has lost most of its digits.
fn Contest.surprise(self, strengths: [F64]) -> F64 {
  lead = @black_lead(strengths)
  upsets = @games * win_chance(-lead.abs())
  if lead < 0.0 { @black_wins - upsets } else { upsets - (@games - @black_wins) }
}

// The forces that keep the prior at these strengths.
fn Model.prior_forces(self, strengths: [F64]) -> List<F64> {
  var forces = @prior.forces(strengths)
  for group in @mixed_groups {
    group.hold_to_level(edit forces, strengths, stiffness(starting_spread))
  }

  forces
}

// The most that any strength could have to move, if the prior alone had to use up this slope.
pub fn Model.prior_reach(self, slope: [F64]) -> F64 {
  variances = @prior.variances()
  level_spread = @mixed_groups.map(group => group.level_spread(variances)).max() else 0.0
  widest = (variances.max() else 0.0).sqrt() + level_spread

  var forces = copy slope
  for group in @mixed_groups { group.remove_reaction(edit forces) }

  widest * dot(forces, @prior.rest(forces)).abs().sqrt()
}

pub fn Model.slope(self, strengths: [F64]) -> List<F64> {
  forces = @prior_forces(strengths)
  var slope = List.filled_by(forces.size, point => Sum(@pulls[point] - forces[point]))
  for contest in @contests {
    surprise = contest.surprise(strengths)
    slope[contest.black].add(surprise)
    slope[contest.white].add(-surprise)
  }

  slope.map(sum => sum.value())
}

// How fast the slope falls near some strengths. As a matrix, it's the negated Hessian.
pub type Curvature {
  weights: List<F64>,  // one for each contest

  // The part for each student alone, as if their opponents' strengths and their group's starting
  // level were fixed.
  pub readonly alone: Springs,
  group_holds: List<Holds> = [],  // one for each of the model's mixed groups
}

pub fn Model.curvature(self, strengths: [F64]) -> Curvature {
  var weights = List<F64>(), holds = List.filled(@point_count, 0.0)
  for contest in @contests {
    chance = win_chance(-contest.black_lead(strengths).abs())
    weight = contest.games * chance * (1.0 - chance)
    weights.push(weight)
    holds[contest.black] += weight
    holds[contest.white] += weight
  }

  var curvature = Curvature { weights, alone: @prior.with_more_holds(holds) }
  curvature.group_holds =
    levels.holds_of(@mixed_groups, @point_count, move => @slope_lost(curvature, move))
  curvature
}

// A quick guess at the step that would use up this slope. It moves each student alone, and each
// mixed group as one.
pub fn Model.rough_step(self, curvature: Curvature, slope: [F64]) -> List<F64> {
  var step = curvature.alone.rest(slope)
  for i, group in @mixed_groups { group.add_moves(edit step, curvature.group_holds[i], slope) }

  step
}

// How much the slope would fall after this step, if the curvature stayed as it is.
pub fn Model.slope_lost(self, curvature: Curvature, step: [F64]) -> List<F64> {
  var lost = @prior_forces(step)
  for i, contest in @contests {
    change = curvature.weights[i] * (step[contest.black] - step[contest.white])
    lost[contest.black] += change
    lost[contest.white] -= change
  }

  lost
}

// The most that a step changes the log-odds of any game.
pub fn Model.largest_swing(self, step: [F64]) -> F64 {
  var largest = 0.0
  for contest in @contests {
    largest = max(largest, (step[contest.black] - step[contest.white]).abs())
  }

  largest
}
