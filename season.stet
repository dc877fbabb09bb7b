// Estimates one season, by smoothing each position of its cycle across the repeats.
import ./curve { Knot, Point }

// The pattern is extended by this many repeats at each end: one for the moving averages to run
// into, and one more so that an unseen position in that one has neighbors on both sides.
const margin = 2

// Returns the seasonal pattern in a series. Where the weight is none, the reading is missing.
//
// `smooth` is given the points at one position of the cycle, numbered by repeat, and returns a
// value for each of so many repeats.
pub fn estimate(
  values: [F64],
  weights: [F64?],
  length: Size,
  smooth: fn([Point], Size) -> List<F64>,
) -> List<F64> {
  require weights.size == values.size, 1 <= length <= values.size

  repeats = values.size.ceil_div(length) + 2 * margin
  var pattern = List.filled(repeats * length, 0.0), is_seen = List.filled(length, false)
  var points = List<Point>()
  for position in 0..length {
    points.clear()
    for repeat in 0..(values.size - position).ceil_div(length) {
      at = repeat * length + position
      if weights[at] is some(weight) {
        points.push(Point { at: margin + repeat, value: values[at], weight })
      }
    }

    if points.is_empty() { continue }
    is_seen[position] = true
    for repeat, value in smooth(points, repeats) { pattern[repeat * length + position] = value }
  }

  if is_seen.has(false) { pattern = with_unseen_filled(pattern, is_seen) }

  // Whatever outlasts a repeat belongs to the trend. Averaging twice over one repeat finds it, and
  // centers the average on a reading whether the length is odd or even.
  drift = moving_average(moving_average(pattern, length), length)
  start = margin * length
  List.filled_by(values.size, at => pattern[start + at] - drift[start + at - (length - 1)])
}

// Draws a straight line over the positions of the cycle that never have a reading.
fn with_unseen_filled(pattern: [F64], is_seen: [Bool]) -> List<F64> {
  var knots = List<Knot>()
  for at, value in pattern {
    if is_seen[at % is_seen.size] { knots.push(Knot { at: F64(at), value }) }
  }

  curve.through(knots, pattern.size)
}

// Returns the mean of each run of `width` values.
fn moving_average(values: [F64], width: Size) -> List<F64> {
  require 1 <= width <= values.size

  var means = List.filled(values.size - width + 1, 0.0), sum = 0.0
  for value in values[..width - 1] { sum += value }
  for first in 0..means.size {
    sum += values[first + width - 1]
    means[first] = sum / F64(width)
    sum -= values[first]
  }

  means
}
