// A running sum that keeps what each addition rounds off, by Knuth's two-sum. `math.ExactSum` is
// too large to have one for every point.

pub type Sum { rounded: F64, lost: F64 }

pub fn Sum.new(first: F64 = 0.0) -> Sum { Sum { rounded: first, lost: 0.0 } }

pub fn Sum.add(edit self, term: F64) {
  total = @rounded + term
  added = total - @rounded
  @lost += (@rounded - (total - added)) + (term - added)
  @rounded = total
}

pub fn Sum.value(self) -> F64 { @rounded + @lost }

test "small terms survive beside large ones" {
  var sum = Sum()
  for term in [1.0, 1e100, 1.0, -1e100] { sum.add(term) }

  expect sum.value() == 2.0
}
