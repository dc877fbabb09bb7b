// What the smoothers have in common: each takes scattered points, works out a few knots, and joins
// those up into a value for every position.

// A value at a position of a series. Its weight is from 0 to 1.
pub data Point { at: Size, value: F64, weight: F64 = 1.0 }

// A corner of a curve. It may lie between two positions, or outside the series.
pub data Knot { at: F64, value: F64 }

// Returns the values at 0..size of the straight lines between the knots, which are in order of
// position. The curve is level before the first knot and after the last.
pub fn through(knots: [Knot], size: Size) -> List<F64> {
  require not knots.is_empty()

  claim result.size == size

  var values = List.filled(size, 0.0), next = 0
  for at in 0..size {
    while next < knots.size and knots[next].at <= F64(at) { next += 1 }
    values[at] = if next == 0 {
      knots[0].value
    } else if next == knots.size {
      knots[next - 1].value
    } else {
      on_line(knots[next - 1], knots[next], F64(at))
    }
  }

  values
}

// Returns the value at a position of the straight line through two knots.
pub fn on_line(a: Knot, b: Knot, at: F64) -> F64 {
  a.value + (b.value - a.value) * ((at - a.at) / (b.at - a.at))
}
