// Recognizes a series that holds one value, apart from dropouts to 0.

// Returns that value, if it's above 0, most of the observed readings have it, and the rest (at
// least one) are exactly 0.
pub fn steady_value(readings: [F64?]) -> F64? {
  var steady: F64? = none, held = 0, dropouts = 0
  for reading in readings {
    value = reading else continue
    if value == 0.0 {
      dropouts += 1
    } else if value > 0.0 and (steady is none or steady == value) {
      steady = value
      held += 1
    } else {
      return none
    }
  }

  if 1 <= dropouts < held { steady } else { none }
}
