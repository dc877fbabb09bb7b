// Cuts divide a series into stretches, which are numbered from 0. This works on values a stretch at
// a time, and says whether a series has room for its jumps.
import ./medians

// With fewer observed readings, a stretch's level couldn't outvote its wild ones.
pub const min_readings = 5

// Returns the number of the stretch that a position is in. The cuts are in order.
pub fn stretch_of(at: Int, cuts: [Size]) -> Int {
  claim 0 <= result <= cuts.size

  cuts.partition_point(cut => cut <= at)
}

// Returns the values in one stretch.
pub fn values_in<T>(values: [T], cuts: [Size], stretch: Size) -> [T] {
  require stretch <= cuts.size

  before_end = if stretch < cuts.size { values.first_items(cuts[stretch]) } else { values }
  start = if stretch > 0 { cuts[stretch - 1] } else { 0 }
  before_end[min(start, before_end.size)..]
}

pub fn is_cut_between(earlier: Int, later: Int, cuts: [Size]) -> Bool {
  stretch_of(earlier, cuts) != stretch_of(later, cuts)
}

// Adds each stretch's height to the values in it.
pub fn shift(edit values: [F64], cuts: [Size], by_stretch: [F64]) {
  require by_stretch.size == cuts.size + 1

  if cuts.is_empty() and by_stretch[0] == 0.0 { return }
  var stretch = 0
  for at, edit value in values {
    while stretch < cuts.size and cuts[stretch] <= at { stretch += 1 }
    value += by_stretch[stretch]
  }
}

// Returns the median of the values in each stretch, or 0 if it has none.
pub fn medians_or_zero(values: [F64?], cuts: [Size]) -> List<F64> {
  claim result.size == cuts.size + 1

  medians_by_stretch(values, cuts, 1).map(median => median else 0.0)
}

// Returns the median of each stretch that has at least `fewest` values.
pub fn medians_by_stretch(values: [F64?], cuts: [Size], fewest: Int) -> List<F64?> {
  require fewest >= 1

  claim result.size == cuts.size + 1

  var groups = List.filled(cuts.size + 1, List<F64>())
  for at, value in values {
    if value is some(number) { groups[stretch_of(at, cuts)].push(number) }
  }

  medians.of_groups(edit groups, fewest)
}

// Returns the height of each stretch over the first, given the sizes of the jumps between them.
pub fn heights(sizes: [F64]) -> List<F64> {
  claim result.size == sizes.size + 1

  var sums = List.filled(sizes.size + 1, 0.0)
  for index, size in sizes { sums[index + 1] = sums[index] + size }
  sums
}

// Whether the observed readings span three repeats of a cycle. With two, a jump in one of them
// could as well be part of the pattern.
pub fn has_three_repeats(readings: [F64?], length: Int) -> Bool {
  require length >= 1

  claim result == spans_three_repeats(readings, length)

  first = readings.find_where(reading => reading is not none) else return false
  last = readings.find_last_where(reading => reading is not none) else return false
  (last - first + 1) / 3 >= length
}

// Returns the earliest of these positions that's beside a stretch with too few observed readings.
pub fn first_crowded(readings: [F64?], positions: [Int]) -> Int? {
  proved require is_in_order(positions)

  claim if result is some(at) { positions.has(at) and is_crowded(readings, positions, at) }
  claim every at in positions {
    if is_crowded(readings, positions, at) { result is some(first) and first <= at }
  }

  for index, at in positions {
    proof neighbors_decide(readings, positions, index)
    from = if index > 0 { positions[index - 1] } else { 0 }
    to = if index + 1 < positions.size { positions[index + 1] } else { readings.size }
    if observed(readings, from, at) < min_readings or observed(readings, at, to) < min_readings {
      return at
    }
  }

  none
}

// Returns how many readings are observed in from..to, which may reach outside the series.
pub fn observed(readings: [F64?], from: Int, to: Int) -> Int {
  claim result == max(seen_before(readings, to) - seen_before(readings, from), 0)

  (start, end) = (max(from, 0), min(to, readings.size))
  if start < end { readings[start..end].count(reading => reading is not none) } else { 0 }
}

// The claims are written in terms of these definitions, which are never compiled.

pub spec fn spans_three_repeats(readings: [F64?], length: Int) -> Bool {
  any first in 0..readings.size {
    any last in 0..readings.size {
      readings[first] is not none and readings[last] is not none and last - first + 1 >= 3 * length
    }
  }
}

// Whether a jump is repeated, or has under five observed readings between it and an end or another.
pub spec fn is_crowded(readings: [F64?], jumps: [Int], at: Int) -> Bool {
  before = seen_before(readings, at)
  jumps.count(other => other == at) >= 2
    or before < 5
    or seen_before(readings, readings.size) - before < 5
    or any other in jumps {
      other != at and -5 < seen_before(readings, other) - before < 5
    }
}

// Whether from..to has at least five observed readings, and more than half a window of them.
pub spec fn is_long(readings: [F64?], from: Int, to: Int, window: Int) -> Bool {
  seen = seen_before(readings, to) - seen_before(readings, from)
  seen >= 5 and 2 * seen > window
}

// How many readings are observed at positions under `end`.
pub spec fn seen_before(readings: [F64?], end: Int) -> Int {
  readings[..min(max(end, 0), readings.size)].count(reading => reading is not none)
}

pub spec fn is_in_order(positions: [Int]) -> Bool {
  every later in 0..positions.size {
    every earlier in 0..later { positions[earlier] <= positions[later] }
  }
}

// Among jumps that are in order, only the two beside one can crowd it.
proof fn neighbors_decide(readings: [F64?], jumps: [Int], index: Int) {
  require is_in_order(jumps), 0 <= index < jumps.size

  spec at = jumps[index]
  spec from = if index > 0 { jumps[index - 1] } else { 0 }
  spec to = if index + 1 < jumps.size { jumps[index + 1] } else { readings.size }

  claim is_crowded(readings, jumps, at)
    == (seen_before(readings, at) - seen_before(readings, from) < 5
      or seen_before(readings, to) - seen_before(readings, at) < 5)

  prove every a in 0..jumps.size {
    every b in 0..jumps.size {
      if a <= b {
        seen_before(readings, jumps[a]) <= seen_before(readings, jumps[b])
      }
    }
  }

  // A jump that's repeated is next to its repeat.
  prove (jumps[..index].count(other => other == at) >= 1) == (index > 0 and from == at)

  // The same goes for a repeat that comes after it.
  prove (jumps[index + 1..].count(other => other == at) >= 1)
    == (index + 1 < jumps.size and to == at)
}
