// Helpers for lists in which a missing value is none.
import ./curve { Point }

// Returns a point with full weight for each value that isn't missing, in order.
pub fn observed_points(values: [F64?]) -> List<Point> {
  claim every point in result { point.at < values.size }
  claim not result.is_empty() or every value in values { value is none }

  var points = List<Point>()
  points.reserve(values.size)
  for at, observed in values {
    if observed is some(value) { points.push(Point { at, value }) }
  }

  points
}

// Subtracts something from each value. The difference is none if either is.
pub fn subtract(values: [F64?], other: fn(Size) -> F64?) -> List<F64?> {
  claim result.size == values.size

  List.filled_by(values.size, at => if values[at] is some(a) and other(at) is some(b) {
    some(a - b)
  } else {
    none
  })
}
