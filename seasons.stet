// Splits evenly spaced readings into a trend, one or more repeating seasons and a remainder.

pub module

import ./cycle

pub type CycleWindow = cycle.CycleWindow

pub type Cycle = cycle.Cycle

// Why a series can't be split. A problem with a cycle holds that cycle.
pub type Problem =
  | no_cycles
  | cycle_too_short(Cycle)
  | cycle_repeated(Cycle)
  | not_covered_twice(Cycle)
  | not_finite(Int)

Problem is Shown {
  fn text(self) -> Text {
    match self {
      :no_cycles => "at least one cycle is needed"
      :cycle_too_short(c) => "the cycle {describe(c)} is shorter than 2 readings"
      :cycle_repeated(c) => "the cycle {describe(c)} has the name or the length of an earlier one"
      :not_covered_twice(c) => "the readings don't cover the cycle {describe(c)} twice"
      :not_finite(at) => "the reading at position {at} isn't finite (a missing one should be none)"
    }
  }
}

fn describe(c: Cycle) -> Text { "\"{c.name}\" (length {c.length})" }

// Fails with the first thing that's wrong with the input.
fn check(readings: [F64?], cycles: [Cycle]) fails Problem {
  if cycles.is_empty() { fail :no_cycles }
  for index, c in cycles {
    if c.length < 2 { fail :cycle_too_short(c) }

    // Nothing says how two seasons of one length should share a pattern, or which one a name means.
    if cycles[..index].any(earlier => earlier.name == c.name or earlier.length == c.length) {
      fail :cycle_repeated(c)
    }

    if not cycle.is_covered_twice(readings, c.length) { fail :not_covered_twice(c) }
  }

  if readings.find_where(reading => reading is some(value) and not value.is_finite()) is some(at) {
    fail :not_finite(at)
  }
}
