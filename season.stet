// Estimates one season, by smoothing each position of its cycle across the repeats.
import ./curve { Knot, Point }
import ./cycle
import ./medians

// With no more readings than this at a position, it's likely enough that half of them are wild.
const few_readings = 4

// Returns the seasonal pattern in a series. Where the weight is none, the reading is missing. The
// pattern leaves out whatever belongs to the trend, or to a cycle with one of the shorter lengths.
// A position's only reading is always believed if it's within `slack` of the rest of the pattern.
//
// `smooth` is given the points at one position of the cycle, numbered by repeat, and returns a
// value for each of so many repeats.
pub fn estimate(
  values: [F64],
  weights: [F64?],
  length: Size,
  shorter: [Int],
  slack: F64,
  smooth: fn([Point], Size) -> List<F64>,
) -> List<F64> {
  require weights.size == values.size, 1 <= length <= values.size
  proved require cycle.has_pair(weights, length)
  proved require every other in shorter { other >= 1 }

  claim result.size == values.size

  // What repeats after 1 position is the trend's, and what repeats after a length that divides a
  // shorter cycle too is that cycle's. Otherwise a week and a day could hold opposite errors.
  var foreign_lengths: List<Int> = [1]
  for other in shorter {
    invariant every foreign in foreign_lengths { 1 <= foreign <= length and length % foreign == 0 }

    foreign_lengths.push_unique(length.gcd(other))
  }

  // Removing each of those uses up a repeat at both ends. One more gives an unknown position in the
  // outermost a neighbor on both sides.
  margin = foreign_lengths.size + 1
  repeats = values.size.ceil_div(length) + 2 * margin
  size = repeats.checked_mul(length) else pattern_is_too_long()
  var pattern = List.filled(size, 0.0), counts = List.filled(length, 0)
  var points = List<Point>()
  for position in 0..length {
    // A pair of readings at a position that's done has been counted, so some position is known.
    invariant every done in 0..position {
      if is_seen_twice(weights, length, done, weights.size) { counts[done] >= 2 }
    }

    points.clear()
    for repeat in 0..(values.size - position).ceil_div(length) {
      invariant points.is_empty() or is_seen(weights, length, position, weights.size)
      invariant if is_seen(weights, length, position, repeat * length + position) {
        points.size >= 1
      }

      invariant if is_seen_twice(weights, length, position, repeat * length + position) {
        points.size >= 2
      }

      at = repeat * length + position
      if weights[at] is some(weight) {
        points.push(Point { at: margin + repeat, value: values[at], weight })
      }
    }

    counts[position] = points.size
    if points.is_empty() { continue }

    // A median settles a tie in favor of 0, so the points are measured from their surroundings.
    base = if points.size <= few_readings {
      level_around(position, values, weights, length)
    } else {
      0.0
    }

    for edit point in points { point.value -= base }
    for repeat, value in smooth(points, repeats) {
      pattern[repeat * length + position] = base + value
    }
  }

  prove every later in 0..weights.size {
    every earlier in 0..later {
      if weights[earlier] is not none
          and weights[later] is not none
          and earlier % length == later % length {
        is_seen(weights, length, later % length, later)
          and is_seen_twice(weights, length, later % length, weights.size)
      }
    }
  }

  prove any count in counts { count >= 2 }

  is_known = known_positions(pattern, counts, slack)
  if is_known.has(false) { pattern = with_unknown_filled(pattern, is_known) }
  for done, foreign in foreign_lengths {
    invariant pattern.size == size - 2 * done * length

    pattern = without_repeats_of(foreign, pattern, length)
  }

  copy pattern[length..length + values.size]
}

// A pattern of 2^63 values would take far more cycles and readings than memory holds.
pub fn pattern_is_too_long() -> never { panic("the padded pattern's size fits in an Int") }

// Returns the median of the readings at a position of the cycle, and of those just beside them.
fn level_around(position: Size, values: [F64], weights: [F64?], length: Size) -> F64 {
  require weights.size == values.size, length >= 1
  proved require is_seen(weights, length, position, weights.size)

  var nearby = List<F64>()
  for middle in position..values.size by length {
    invariant middle % length == position
    invariant not nearby.is_empty() or not is_seen(weights, length, position, middle)

    spec before = nearby.size
    for at in max(middle - 1, 0)..min(middle + 2, values.size) {
      invariant nearby.size >= before
        and (not nearby.is_empty() or at <= middle or weights[middle] is none)

      if weights[at] is not none { nearby.push(values[at]) }
    }
  }

  medians.median(edit nearby)
}

// Says which positions of the cycle can be believed, given how many readings each has. A lone
// reading can't be outvoted, so it's believed only if it's roughly like the rest of the pattern.
fn known_positions(pattern: [F64], counts: [Int], slack: F64) -> List<Bool> {
  require counts.size <= pattern.size

  claim result.size == counts.size
  claim every position, count in counts {
    if count >= 2 { result[position] }
  }

  var low = F64.infinity(), high = -F64.infinity()
  for position, count in counts {
    if count >= 2 {
      (low, high) = (min(low, pattern[position]), max(high, pattern[position]))
    }
  }

  reach = max(high - low, slack)
  List.filled_by(counts.size, position => {
    counts[position] >= 2
      or (counts[position] == 1 and low - reach <= pattern[position] <= high + reach)
  })
}

// Draws a straight line over the positions of the cycle that aren't known.
fn with_unknown_filled(pattern: [F64], is_known: [Bool]) -> List<F64> {
  require is_known.size <= pattern.size
  proved require is_known.has(true)

  var knots = List<Knot>()
  for at, value in pattern {
    invariant not knots.is_empty()
      or every position, known in is_known { position >= at or not known }

    if is_known[at % is_known.size] { knots.push(Knot { at: F64(at), value }) }
  }

  curve.through(knots, pattern.size)
}

// Removes the part of a pattern that repeats after `stride`, which divides `length`. The result is
// shorter by `length` at each end.
fn without_repeats_of(stride: Size, pattern: [F64], length: Size) -> List<F64> {
  require 1 <= stride <= length, length % stride == 0, 2 * length <= pattern.size

  claim result.size == pattern.size - 2 * length

  // Averaging twice centers the average on a position, whether it's of an odd or an even number.
  count = length / stride
  part = moving_average(moving_average(pattern, count, stride), count, stride)
  List.filled_by(pattern.size - 2 * length, at => pattern[length + at] - part[stride + at])
}

// Returns, for each position that has room, the mean of `count` values that are `stride` apart.
fn moving_average(values: [F64], count: Size, stride: Size) -> List<F64> {
  require count >= 1, stride >= 1, count * stride <= values.size

  claim result.size == values.size - (count - 1) * stride

  span = (count - 1) * stride
  var sums = List.filled(values.size - span, 0.0)
  for at in 0..stride {
    for taken in 0..count { sums[at] += values[at + taken * stride] }
  }

  for at in stride..sums.size {
    sums[at] = sums[at - stride] + (values[at + span] - values[at - stride])
  }

  for edit sum in sums { sum /= F64(count) }
  sums
}

// Whether a position of the cycle has a reading before `end`.
spec fn is_seen(weights: [F64?], length: Int, position: Int, end: Int) -> Bool {
  length >= 1 and any at in 0..weights.size {
    at < end and weights[at] is not none and at % length == position
  }
}

spec fn is_seen_twice(weights: [F64?], length: Int, position: Int, end: Int) -> Bool {
  length >= 1 and any at in 0..weights.size {
    at < end
      and weights[at] is not none
      and at % length == position
      and is_seen(weights, length, position, at)
  }
}
