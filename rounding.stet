// Finds the noise in readings that are rounded so coarsely that most of them tie. A quantile of
// their remainders is 0, so any reading that noise took to the next unit would look wild.
import ./curve { Point }
import ./medians
import ./stretches { is_cut_between }

// A unit up to this size is tried first, and needs less evidence. A larger step between just two
// values could be a sentinel in a steady series. The extra is for the error in a subtraction.
const max_small_unit = 1.001

// Fewer flickers than this, or than 1 in so many changes, are rare enough to be unusual. A reading
// that's a unit off makes two, one from the repeat before and one to the repeat after.
const min_flickers = 6
const max_changes_per_flicker = 50

// Returns the standard deviation of the noise, if most readings equal the one a repeat earlier,
// apart from a steady rise, and the rest are often one unit from it. Otherwise it returns 0.
// Readings aren't compared across a cut.
pub fn hidden_noise(readings: [F64?], length: Size, cuts: [Size]) -> F64 {
  require length >= 1

  rise = usual_rise(readings, length, cuts)
  leveled =
    List.filled_by(readings.size, at => readings[at].map(value => value - rise * F64(at / length)))

  // Taking the rise out leaves rounding errors in readings that would tie.
  slack = 1e-6 * rise.abs()
  changes = changes_over(length, leveled, slack, cuts)
  sizes = changes.filter(change => change > 0.0)
  if sizes.size >= changes.size / 2 { return 0.0 }

  steps = changes_over(1, leveled, slack, cuts).filter(step => step > 0.0)
  for limit in [max_small_unit, largest_unit(readings)] {
    var candidates = sizes.filter(size => size <= limit)
    if candidates.is_empty() { continue }
    unit = medians.median(edit candidates)
    if are_in_units(steps, unit) and is_often_off(leveled, changes, unit) {
      return deviation(changes, unit)
    }
  }

  0.0
}

// Returns the median of how much the readings rise in one repeat of a cycle.
fn usual_rise(readings: [F64?], length: Size, cuts: [Size]) -> F64 {
  require length >= 1

  var rises = List<F64>()
  for at in length..readings.size {
    if readings[at] is some(value)
        and readings[at - length] is some(earlier)
        and not is_cut_between(at - length, at, cuts) {
      rises.push(value - earlier)
    }
  }

  if rises.is_empty() { 0.0 } else { medians.median(edit rises) }
}

// A step that's about as large as the readings themselves is more likely a dropout or a sentinel.
fn largest_unit(readings: [F64?]) -> F64 {
  var sizes = readings.filter_map(reading => reading.map(value => value.abs()))
  if sizes.is_empty() { 0.0 } else { medians.median(edit sizes) / 2.0 }
}

// Returns, in order, how far each reading is from the last one at its position of a cycle. A
// distance within the slack is given as 0.
fn changes_over(length: Size, readings: [F64?], slack: F64, cuts: [Size]) -> List<F64> {
  require length >= 1

  var changes = List<F64>(), latest = List<Point?>.filled(length, none)
  for at, reading in readings {
    value = reading else continue
    if latest[at % length] is some(earlier) and not is_cut_between(earlier.at, at, cuts) {
      change = (value - earlier.value).abs()
      changes.push(if change <= slack { 0.0 } else { change })
    }

    latest[at % length] = Point { at, value }
  }

  changes
}

// Whether most of these steps from one reading to the next are a whole number of units.
fn are_in_units(steps: [F64], unit: F64) -> Bool {
  steps.count(step => whole_units(step, unit) is some(units) and units >= 1.0) > steps.size / 2
}

// Whether changes of one unit are common enough to be noise.
fn is_often_off(readings: [F64?], changes: [F64], unit: F64) -> Bool {
  // A flicker is a change of one unit that follows a tie. So an outage counts as one, however long.
  var flickers = 0
  for i in 1..changes.size {
    if changes[i - 1] == 0.0 and whole_units(changes[i], unit) == 1.0 { flickers += 1 }
  }

  if flickers < min_flickers { return false }
  often = changes.size / max_changes_per_flicker

  // Readings that move along a scale aren't just on or off, so a lasting step is rounding too.
  if has_three_in_a_row(readings, unit) {
    changes.count(change => whole_units(change, unit) == 1.0) >= often
  } else {
    unit <= max_small_unit and flickers >= often
  }
}

// Whether the readings take three values that are a unit apart, each at least three times.
fn has_three_in_a_row(readings: [F64?], unit: F64) -> Bool {
  var values = readings.filter_map(reading => reading)
  if values.is_empty() { return false }
  middle = medians.median(edit values)
  levels = values.filter_map(value => whole_units(value - middle, unit)).sorted_by(level => level)

  var common = List<F64>()
  for i in 2..levels.size {
    if levels[i - 2] == levels[i] and common.last() != levels[i] { common.push(levels[i]) }
  }

  for i in 2..common.size {
    if common[i] - common[i - 2] == 2.0 { return true }
  }

  false
}

fn deviation(changes: [F64], unit: F64) -> F64 {
  // A change holds the noise of two readings, and a larger one may be from a wild reading.
  squares = changes.filter(change => change < 2.5 * unit).map(change => (change / unit).powi(2))
  in_units = (squares.sum() / F64(squares.size) / 2.0).sqrt()

  // At three spreads, a reading that's one unit off still has its full weight.
  unit * max(in_units, 1.0 / 3.0)
}

fn whole_units(distance: F64, unit: F64) -> F64? {
  units = (distance / unit).round()
  if (distance / unit - units).abs() < 0.01 { units } else { none }
}
