data Bead { hold: u8, tie: u8, force: i8 }

// Each piece of the row gets a hold at its start, as a student's first day does.
fn springs_of(beads: [Bead]) -> Springs {
  Springs(
    List.filled_by(
      beads.size,
      i => F64(beads[i].hold) + if i == 0 or beads[i - 1].tie == 0 { 0.1 } else { 0.0 },
    ),
    List.filled_by(beads.size, i => if i == beads.size - 1 { 0.0 } else { F64(beads[i].tie) }),
  )
}

test "variances add up along a row that's held at one end" {
  expect Springs([0.5, 0.0, 0.0], [0.5, 0.25, 0.0]).variances() == [2.0, 4.0, 8.0]
}

test "the row rests where its forces balance" (beads: List<Bead>) {
  springs = springs_of(beads)
  forces = beads.map(bead => F64(bead.force))
  for i, force in springs.forces(springs.rest(forces)) { expect (force - forces[i]).abs() < 1e-6 }
}

test "a variance is how far a unit force moves its value" (beads: List<Bead>) {
  springs = springs_of(beads)
  for i, variance in springs.variances() {
    moved = springs.rest(List.filled_by(beads.size, k => if k == i { 1.0 } else { 0.0 }))
    expect (moved[i] - variance).abs() < 1e-9
  }
}
