// Finds the noise in readings that are rounded so coarsely that most of them tie. A quantile of
// their remainders is 0, so any reading that noise took to the next unit would look wild.
import ./medians

// Whole numbers are the coarsest rounding that's looked for. A larger unit can't be told from a
// sentinel in a steady series. The extra is for the error in a subtraction.
const max_unit = 1.001

// Fewer flickers than this, or than 1 in so many changes, are rare enough to be unusual. A reading
// that's a unit off makes two, one from the repeat before and one to the repeat after.
const min_flickers = 6
const max_changes_per_flicker = 50

// Returns the standard deviation of the noise, if most readings equal the one a repeat earlier and
// the rest are often one unit from it. Otherwise it returns 0.
pub fn hidden_noise(readings: [F64?], length: Size) -> F64 {
  require length >= 1

  changes = changes_over(length, readings)
  if changes.count(change => change > 0.0) >= changes.size / 2 { return 0.0 }

  var small = changes.filter(change => 0.0 < change <= max_unit)
  if small.is_empty() { return 0.0 }
  unit = medians.median(edit small)
  if not flickers_often(changes, unit) or not moves_in_units(readings, unit) { return 0.0 }

  // A change holds the noise of two readings, and a larger one may be from a wild reading.
  squares = changes.filter(change => change < 2.5 * unit).map(change => (change / unit).powi(2))
  deviation = (squares.sum() / F64(squares.size) / 2.0).sqrt()

  // At three spreads, a reading that's one unit off still has its full weight.
  unit * max(deviation, 1.0 / 3.0)
}

// Returns, in order, how far each reading is from the last one at its position of a cycle.
fn changes_over(length: Size, readings: [F64?]) -> List<F64> {
  require length >= 1

  var changes = List<F64>(), latest = List<F64?>.filled(length, none)
  for at, reading in readings {
    value = reading else continue
    if latest[at % length] is some(earlier) { changes.push((value - earlier).abs()) }
    latest[at % length] = value
  }

  changes
}

// A flicker is a change of one unit that follows a tie. So an outage counts as one, however long.
fn flickers_often(changes: [F64], unit: F64) -> Bool {
  var flickers = 0
  for i in 1..changes.size {
    if changes[i - 1] == 0.0 and whole_units(changes[i], unit) == 1.0 { flickers += 1 }
  }

  flickers >= max(min_flickers, changes.size / max_changes_per_flicker)
}

// Whether most steps from one reading to the next, ties aside, are a whole number of units.
fn moves_in_units(readings: [F64?], unit: F64) -> Bool {
  steps = changes_over(1, readings).filter(step => step > 0.0)
  steps.count(step => whole_units(step, unit) is some(units) and units >= 1.0) > steps.size / 2
}

fn whole_units(distance: F64, unit: F64) -> F64? {
  units = (distance / unit).round()
  if (distance / unit - units).abs() < 0.01 { units } else { none }
}
