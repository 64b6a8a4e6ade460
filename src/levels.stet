// An anchored group's *starting level* is the average of its students' strengths on their own first
// days. Those who haven't been assessed are pulled toward it, so it moves as they do.
//
// One assessment holds the level of a large group so loosely that a plain sum's rounding errors
// would move it.
import math
import ./anchors { Membership }
import ./history { History, Span }
import ./sums { Sum }

// A group in which some were assessed and some weren't. No other needs its level worked out.
pub data MixedGroup { assessed: List<Span> = [], unassessed: List<Span> = [] }

pub fn mixed_groups(history: History, members: [Membership]) -> List<MixedGroup> {
  var groups = Map<Size, MixedGroup>()
  for at, member in members {
    if member.anchor is none { continue }
    span = history.timelines[at].span
    edit group = groups.get_or_insert(member.group, MixedGroup {})
    if member.is_assessed { group.assessed.push(span) } else { group.unassessed.push(span) }
  }

  groups.values().filter(group => not group.unassessed.is_empty())
}

fn MixedGroup.size(self) -> F64 { F64(@assessed.size + @unassessed.size) }

fn MixedGroup.sum_of_firsts(self, values: [F64]) -> F64 {
  var sum = Sum()
  for it in @assessed { sum.add(values[it.first]) }
  for it in @unassessed { sum.add(values[it.first]) }

  sum.value()
}

fn MixedGroup.add_to_firsts(self, edit values: [F64], amount: F64) {
  for it in @assessed { values[it.first] += amount }
  for it in @unassessed { values[it.first] += amount }
}

fn sum_over(spans: [Span], values: [F64]) -> F64 {
  var sum = Sum()
  for it in spans { sum.add(math.sum(values[it.first..it.end])) }

  sum.value()
}

fn add_over(spans: [Span], edit values: [F64], amount: F64) {
  for it in spans {
    for edit value in values[it.first..it.end] { value += amount }
  }
}

// Turns the forces of springs that hold the unassessed students toward 0 into those of springs that
// hold them toward the level.
pub fn MixedGroup.hold_to_level(self, edit forces: [F64], strengths: [F64], hold: F64) {
  level = @sum_of_firsts(strengths) / @size()
  for it in @unassessed { forces[it.first] -= hold * level }

  // There's a *reaction*, which pulls the level toward them, and so everyone's first day.
  @add_to_firsts(edit forces, -sum_over(@unassessed, forces) / @size())
}

// Leaves just what the springs themselves would bear.
pub fn MixedGroup.remove_reaction(self, edit forces: [F64]) {
  @add_to_firsts(edit forces, sum_over(@unassessed, forces) / F64(@assessed.size))
}

// The level's standard deviation before any game is seen, given the springs' variances. The level
// is the sum of the assessed students' first strengths and the others' leads, over the number who
// were assessed. So it's very loosely held if they're a few among many.
pub fn MixedGroup.level_spread(self, variances: [F64]) -> F64 {
  @sum_of_firsts(variances).sqrt() / F64(@assessed.size)
}

// How firmly a group is held when all of it moves as one, and when just its unassessed students do.
// Their games with each other don't resist that, so both can be far looser than any one student.
pub data Holds { whole: F64, unassessed: F64 }

// `resist` gives the forces that it takes to make a move. No game joins two groups, so they can all
// be moved at once.
pub fn holds_of(
  groups: [MixedGroup],
  point_count: Size,
  resist: fn([F64]) -> List<F64>,
) -> List<Holds> {
  if groups.is_empty() { return [] }

  var move = List.filled(point_count, 0.0)
  for group in groups { add_over(group.unassessed, edit move, 1.0) }
  apart = resist(move)

  for group in groups { add_over(group.assessed, edit move, 1.0) }
  together = resist(move)

  groups.map(group => Holds {
    whole: sum_over(group.assessed, together) + sum_over(group.unassessed, together),
    unassessed: sum_over(group.unassessed, apart),
  })
}

// Adds how far these forces would take the group in each of those two ways.
pub fn MixedGroup.add_moves(self, edit step: [F64], holds: Holds, forces: [F64]) {
  on_unassessed = sum_over(@unassessed, forces)
  whole = (sum_over(@assessed, forces) + on_unassessed) / holds.whole
  add_over(@assessed, edit step, whole)
  add_over(@unassessed, edit step, whole + on_unassessed / holds.unassessed)
}
