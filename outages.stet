// A meter that's out reads one number, which has no pattern and no growth. So once cuts mark off
// such a dead stretch, the fit is made from the live ones alone.
import ./dropouts
import ./fit { Fit }
import ./series { Series, can_fit }
import ./stretches { stretch_of }

// Fits a series around its dead stretches if it can, and otherwise takes them for ordinary ones.
// Returns none if the arithmetic overflows that way too.
pub fn best_fit(series: Series, cuts: [Size]) -> Fit? {
  claim if result is some(fit) { fit.has_shape(series, cuts.size) }

  fit_around(series, cuts) else Fit.find(series, cuts)
}

// Fits a series as if its dead stretches were missing, and then moves the trend to each one's
// number. Returns none if none is dead, the live ones are too few, or the arithmetic overflows.
pub fn fit_around(series: Series, cuts: [Size]) -> Fit? {
  claim if result is some(fit) { fit.has_shape(series, cuts.size) }

  numbers = dead_numbers(series.readings, cuts)
  live = try live_readings(series, cuts, numbers)

  // The level can change once between two live stretches, at the start of the second.
  first_live = try numbers.find_where(number => number is none)
  live_indexes = List
    .filled_by(cuts.size, index => index)
    .filter(index => index >= first_live and numbers[index + 1] is none)
  var fit = try Fit.find(
    series.with_readings(live),
    live_indexes.map(index => cuts[index]),
    dropouts.steady_value(series.readings),
  )

  // The other cuts have no jump so far. Adding to -0 changes nothing, not even the sign of a 0.
  var sizes = List.filled(cuts.size, -0.0)
  for i, index in live_indexes { sizes[index] = fit.components.jump_sizes[i] }
  fit.components.jump_sizes = sizes
  fit.shift(cuts, offsets_to(numbers, fit.components.trend, cuts))
  if fit.is_finite(series.readings) { fit } else { none }
}

// Returns the number that each stretch reads, or none if it's live. It's dead if there's a cut, and
// at least nine in ten of its observed readings are that number.
pub fn dead_numbers(readings: [F64?], cuts: [Size]) -> List<F64?> {
  claim result.size == cuts.size + 1

  if cuts.is_empty() { return [none] }
  usual = stretches.medians_or_zero(readings, cuts)
  List.filled_by(usual.size, index => {
    stretch = stretches.values_in(readings, cuts, index)
    observed = stretch.count(reading => reading is not none)
    same = stretch.count(reading => reading == usual[index])
    if observed > 0 and 10 * same >= 9 * observed { some(usual[index]) } else { none }
  })
}

// Returns the readings with the dead stretches missing, if there's one and the rest can do without.
pub fn live_readings(series: Series, cuts: [Size], numbers: [F64?]) -> List<F64?>? {
  proved require numbers.size == cuts.size + 1

  claim if result is some(live) {
    live.size == series.readings.size and can_fit(live, series.cycles)
  }

  if numbers.all(number => number is none) { return none }
  series.readings_without(at => numbers[stretch_of(at, cuts)] is not none)
}

// Returns how far the trend has to move in each stretch, so as to average its number if it has one.
fn offsets_to(numbers: [F64?], trend: [F64], cuts: [Size]) -> List<F64> {
  proved require numbers.size == cuts.size + 1

  claim result.size == numbers.size

  List.filled_by(numbers.size, index => {
    number = numbers[index] else return 0.0
    values = stretches.values_in(trend, cuts, index)
    first = values.first() else return 0.0

    // A plain sum could overflow, and would round the growth out of a high level.
    number - first - values.sum(value => (value - first) / F64(values.size))
  })
}
