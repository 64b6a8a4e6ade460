// A row of values, in which each is held toward zero by one spring and tied to the next by another.
// As a matrix, that's symmetric and tridiagonal, so everything here takes linear time.
//
// A spring's stiffness is one over a variance. A tie of 0 cuts the row in two, and each piece needs
// a hold that isn't 0.

pub type Springs {
  holds: List<F64>,
  ties: List<F64>,  // ties[i] is between i and i + 1.

  // How firmly each value is held, by its own spring and through all those to its left.
  left_holds: List<F64>,
}

pub fn Springs.new(take holds: List<F64>, take ties: List<F64>) -> Springs {
  require holds.size == ties.size

  var left_holds = copy holds
  for i in 1..holds.size { left_holds[i] += in_series(left_holds[i - 1], ties[i - 1]) }

  Springs { holds, ties, left_holds }
}

fn in_series(hold: F64, tie: F64) -> F64 {
  if tie == 0.0 { 0.0 } else { hold * tie / (hold + tie) }
}

pub fn Springs.with_more_holds(self, more: [F64]) -> Springs {
  Springs(List.filled_by(@holds.size, i => @holds[i] + more[i]), @ties)
}

// The forces that keep the row at these values. This multiplies by the matrix.
pub fn Springs.forces(self, values: [F64]) -> List<F64> {
  var forces = List.filled_by(@holds.size, i => @holds[i] * values[i])
  for i in 1..forces.size {
    tension = @ties[i - 1] * (values[i] - values[i - 1])
    forces[i - 1] -= tension
    forces[i] += tension
  }

  forces
}

// The values at which the row rests under these forces. This divides by the matrix.
pub fn Springs.rest(self, forces: [F64]) -> List<F64> {
  var values = copy forces
  for i in 1..values.size { values[i] += values[i - 1] * (@ties[i - 1] / @pivot(i - 1)) }

  var next = 0.0
  for i in reverse 0..values.size {
    next = (values[i] + @ties[i] * next) * (1.0 / @pivot(i))
    values[i] = next
  }

  values
}

inline fn Springs.pivot(self, i: Int) -> F64 { @left_holds[i] + @ties[i] }

// How far each value moves under a force of 1 on it alone. That's the diagonal of the inverse.
pub fn Springs.variances(self) -> List<F64> {
  var variances = List.filled(@holds.size, 0.0), from_right = 0.0
  for i in reverse 0..variances.size {
    variances[i] = 1.0 / (@left_holds[i] + from_right)
    if i > 0 { from_right = in_series(@holds[i] + from_right, @ties[i - 1]) }
  }

  variances
}
