// A meter that's out reads one number, which has no pattern and no growth. So once cuts mark off
// such a dead stretch, the fit is made from the live ones alone.
import ./curve { Point }
import ./dropouts
import ./fit { Fit }
import ./gaps
import ./series { Series, can_fit }
import ./stretches { stretch_of }

// A long run of one number is ordinary in a series that's rounded or mostly silent. Unless it
// stands apart, it only suggests an outage if this share of the others differ from the one before.
const min_changing = 0.9

// A run's number is over this share of its readings. That's less than in a dead stretch, since a
// run may take in a dropout that comes a few readings before it.
const min_in_run = 0.75

// Fits a series as if its dead stretches were missing, and then moves the trend to each one's
// number. Returns none if none is dead, the live ones are too few, or the arithmetic overflows.
pub fn fit_around(series: Series, cuts: [Size]) -> Fit? {
  claim if result is some(fit) { fit.has_shape(series, cuts.size) }

  numbers = dead_numbers(series.readings, cuts)
  live = try live_readings(series, cuts, numbers)

  // The level can change once between two live stretches, at the start of the second.
  first_live = try numbers.find_where(number => number is none)
  live_indexes = List
    .filled_by(cuts.size, index => index)
    .filter(index => index >= first_live and numbers[index + 1] is none)
  var fit = try Fit.find(
    series.with_readings(live),
    live_indexes.map(index => cuts[index]),
    dropouts.steady_value(series.readings),
  )

  // The other cuts have no jump so far. Adding to -0 changes nothing, not even the sign of a 0.
  var sizes = List.filled(cuts.size, -0.0)
  for i, index in live_indexes { sizes[index] = fit.components.jump_sizes[i] }
  fit.components.jump_sizes = sizes
  fit.shift(cuts, offsets_to(numbers, fit.components.trend, cuts))
  if fit.is_finite(series.readings) { fit } else { none }
}

// Whether these cuts mark off a dead stretch that a fit can go around.
pub fn has_any(series: Series, cuts: [Size]) -> Bool {
  live_readings(series, cuts, dead_numbers(series.readings, cuts)) is not none
}

// Whether a dead stretch's number is further from the level beside it than the seasons' whole
// swing.
pub fn has_far_edge(readings: [F64?], cuts: [Size], fit: Fit) -> Bool {
  proved require every cut in cuts { cut < fit.components.trend.size }

  (numbers, trend, swing) =
    (dead_numbers(readings, cuts), fit.components.trend, fit.components.swing())
  for index, cut in cuts {
    (before, after) = (trend[max(cut - 1, 0)], trend[cut])
    if numbers[index] is some(number) and (after - number).abs() > swing { return true }
    if numbers[index + 1] is some(number) and (before - number).abs() > swing { return true }
  }

  false
}

// Returns the readings without those that may be an outage's, even if the cuts miss its edges.
// Those are the runs of a dead stretch's number that reach into it, and suspect runs of `long`
// readings or more. Returns none if there's no such run, or the rest are too few.
pub fn without_flat_runs(series: Series, cuts: [Size], long: Int) -> List<F64?>? {
  proved require long >= 1

  claim if result is some(rest) {
    rest.size == series.readings.size and can_fit(rest, series.cycles)
  }

  numbers = dead_numbers(series.readings, cuts)
  points = gaps.observed_points(series.readings)
  var flat = long_runs(points, long)
  for run in points.chunks_by(point => point.value) {
    if run.any(point => numbers[stretch_of(point.at, cuts)] == point.value) {
      for point in run { flat.add(point.at) }
    }
  }

  if flat.is_empty() { return none }
  series.readings_without(at => flat.has(at))
}

// Returns the positions where one number is read for `long` readings or more, and that suggests an
// outage.
fn long_runs(points: [Point], long: Int) -> Set<Size> {
  require long >= 1

  var all = Set<Size>(), apart = Set<Size>(), from = 0
  while from < points.size {
    decreases points.size - from

    (number, to) = (points[from].value, from + run_length(points[from..]))
    same = points[from..to].filter(point => point.value == number).map(point => point.at)
    if to - from >= long and F64(same.size) > min_in_run * F64(to - from) {
      all.extend(same)
      sides = [points[..from].last_items(long), points[to..].first_items(long)]
      if sides.any(side => stands_apart(number, side)) { apart.extend(same) }
    }

    from = to
  }

  if not all.is_empty() and keeps_changing(points, all, long) { all } else { apart }
}

// Returns how long the first point's number lasts. A few wild readings don't end it.
fn run_length(points: [Point]) -> Size {
  require not points.is_empty()

  claim 1 <= result <= points.size

  var length = 1
  for index, point in points {
    if index - length >= stretches.min_readings { break }
    if point.value == points[0].value { length = index + 1 }
  }

  length
}

// Whether these points vary, and a number is further from all of them than they vary by.
fn stands_apart(number: F64, points: [Point]) -> Bool {
  values = points.map(point => point.value)
  (low, high) = (values.min() else return false, values.max() else return false)
  low < high and max(low - number, number - high) > high - low
}

// Whether the points outside the flat positions seldom tie, and last for `long` somewhere.
fn keeps_changing(points: [Point], flat: Set<Size>, long: Int) -> Bool {
  others = points
    .chunks_by(point => flat.has(point.at))
    .filter(part => part.first() is some(first) and not flat.has(first.at))
  changes = others.sum(part => F64(part.chunks_by(point => point.value).size))
  changes >= min_changing * others.sum(part => F64(part.size))
    and others.any(part => part.size >= long)
}

// Returns the number that each stretch reads, or none if it's live. It's dead if there's a cut, and
// at least nine in ten of its observed readings are that number.
fn dead_numbers(readings: [F64?], cuts: [Size]) -> List<F64?> {
  claim result.size == cuts.size + 1

  if cuts.is_empty() { return [none] }
  usual = stretches.medians_or_zero(readings, cuts)
  List.filled_by(usual.size, index => {
    stretch = stretches.values_in(readings, cuts, index)
    observed = stretch.count(reading => reading is not none)
    same = stretch.count(reading => reading == usual[index])
    if observed > 0 and 10 * same >= 9 * observed { some(usual[index]) } else { none }
  })
}

// Returns the readings with the dead stretches missing, if there's one and the rest can do without.
fn live_readings(series: Series, cuts: [Size], numbers: [F64?]) -> List<F64?>? {
  proved require numbers.size == cuts.size + 1

  claim if result is some(live) {
    live.size == series.readings.size and can_fit(live, series.cycles)
  }

  if numbers.all(number => number is none) { return none }
  series.readings_without(at => numbers[stretch_of(at, cuts)] is not none)
}

// Returns how far the trend has to move in each stretch, so as to average its number if it has one.
fn offsets_to(numbers: [F64?], trend: [F64], cuts: [Size]) -> List<F64> {
  proved require numbers.size == cuts.size + 1

  claim result.size == numbers.size

  List.filled_by(numbers.size, index => {
    number = numbers[index] else return 0.0
    values = stretches.values_in(trend, cuts, index)
    first = values.first() else return 0.0

    // A plain sum could overflow, and would round the growth out of a high level.
    number - first - values.sum(value => (value - first) / F64(values.size))
  })
}
