// Helpers for lists in which a missing value is none.

// Subtracts something from each value. The difference is none if either is.
pub fn subtract(values: [F64?], other: fn(Size) -> F64?) -> List<F64?> {
  claim result.size == values.size

  List.filled_by(values.size, at => if values[at] is some(a) and other(at) is some(b) {
    some(a - b)
  } else {
    none
  })
}
