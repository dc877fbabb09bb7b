// Guesses which readings are an outage's, for a search that doesn't yet know where its ends are.
// Such readings are called flat.
import ./curve { Point }
import ./fit { Fit }
import ./gaps
import ./outages
import ./series { Series }
import ./stretches { stretch_of }

// A long run of one number is ordinary in a series that's rounded or mostly silent. Unless it
// stands apart, it only suggests an outage if this share of the others differ from the one before.
const min_changing = 0.9

// A run's number is over this share of its readings. That's less than in a dead stretch, since a
// run may take in a dropout that comes a few readings before it.
const min_in_run = 0.75

// Returns the positions of the readings that may be an outage's, even if the cuts miss its ends.
// Those are the runs of a dead stretch's number that reach into it, and suspect runs of `long`
// readings or more. So there are some whenever a stretch is dead.
pub fn find(readings: [F64?], cuts: [Size], long: Int) -> Set<Size> {
  proved require long >= 1

  numbers = outages.dead_numbers(readings, cuts)
  points = gaps.observed_points(readings)
  var flat = long_runs(points, long)
  for run in points.chunks_by(point => point.value) {
    if run.any(point => numbers[stretch_of(point.at, cuts)] == point.value) {
      for point in run { flat.add(point.at) }
    }
  }

  flat
}

// Returns the positions where one number is read for `long` readings or more, and that suggests an
// outage.
fn long_runs(points: [Point], long: Int) -> Set<Size> {
  require long >= 1

  var all = Set<Size>(), apart = Set<Size>(), from = 0
  while from < points.size {
    decreases points.size - from

    (number, to) = (points[from].value, from + run_length(points[from..]))
    same = points[from..to].filter(point => point.value == number).map(point => point.at)
    if to - from >= long and F64(same.size) > min_in_run * F64(to - from) {
      all.extend(same)
      sides = [points[..from].last_items(long), points[to..].first_items(long)]
      if sides.any(side => stands_apart(number, side)) { apart.extend(same) }
    }

    from = to
  }

  if not all.is_empty() and keeps_changing(points, all, long) { all } else { apart }
}

// Returns how long the first point's number lasts. A few wild readings don't end it.
fn run_length(points: [Point]) -> Size {
  require not points.is_empty()

  claim 1 <= result <= points.size

  var length = 1
  for index, point in points {
    if index - length >= stretches.min_readings { break }
    if point.value == points[0].value { length = index + 1 }
  }

  length
}

// Whether these points vary, and a number is further from all of them than they vary by.
fn stands_apart(number: F64, points: [Point]) -> Bool {
  values = points.map(point => point.value)
  (low, high) = (values.min() else return false, values.max() else return false)
  low < high and max(low - number, number - high) > high - low
}

// Whether the points outside the flat positions seldom tie, and last for `long` somewhere.
fn keeps_changing(points: [Point], flat: Set<Size>, long: Int) -> Bool {
  others = points
    .chunks_by(point => flat.has(point.at))
    .filter(part => part.first() is some(first) and not flat.has(first.at))
  changes = others.sum(part => F64(part.chunks_by(point => point.value).size))
  changes >= min_changing * others.sum(part => F64(part.size))
    and others.any(part => part.size >= long)
}

// Whether a fit bears the guess out, by having a dead stretch to go around. If nothing else has
// shown a jump, that stretch has to be far from the level too.
pub fn are_confirmed(series: Series, cuts: [Size], fit: Fit, has_other_sign: Bool) -> Bool {
  proved require every cut in cuts { cut < fit.components.trend.size }

  numbers = outages.dead_numbers(series.readings, cuts)
  outages.live_readings(series, cuts, numbers) is not none
    and (has_other_sign or is_far_from_level(numbers, cuts, fit))
}

// Whether a dead stretch's number is further from the level beside it than the seasons' whole
// swing.
fn is_far_from_level(numbers: [F64?], cuts: [Size], fit: Fit) -> Bool {
  proved require numbers.size == cuts.size + 1
  proved require every cut in cuts { cut < fit.components.trend.size }

  (trend, swing) = (fit.components.trend, fit.components.swing())
  for index, cut in cuts {
    (before, after) = (trend[max(cut - 1, 0)], trend[cut])
    if numbers[index] is some(number) and (after - number).abs() > swing { return true }
    if numbers[index + 1] is some(number) and (before - number).abs() > swing { return true }
  }

  false
}
