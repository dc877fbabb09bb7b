// The cycles that a caller asks for, and whether a series has enough readings for one.

// How many repeats of a cycle are smoothed together. With fewer than 7, a season follows the noise.
pub type CycleWindow = Int where it >= 7

// Something that repeats, such as `Cycle { name: "day", length: 24 }` for hourly readings.
pub data Cycle {
  name: Text,
  // The number of readings in one repeat.
  length: Int,
  // A small window lets the pattern change quickly, and a very large one keeps it steady.
  window: CycleWindow = 11,
}

pub fn longest(cycles: [Cycle]) -> Cycle {
  proved require cycles.size >= 1

  claim cycles.has(result) and every c in cycles { c.length <= result.length }

  var index = 0
  for other, c in cycles {
    if c.length > cycles[index].length { index = other }
  }

  cycles[index]
}

// Whether the readings cover a cycle twice: the observed ones stretch over two whole repeats, and
// most of its positions have two of them. Failing that, its open part will do, which is the
// positions that ever have a reading, if most of those (and at least two) have three.
pub fn is_covered_twice(readings: [F64?], length: Int) -> Bool {
  require length >= 1

  claim result
    == (spans_two_repeats(readings, length)
      and (mostly_seen_twice(readings, length) or open_part_seen_thrice(readings, length)))

  first = readings.find_where(reading => reading is not none) else return false
  last = readings.find_last_where(reading => reading is not none) else return false
  if (last - first + 1) / 2 < length { return false }

  seen = readings_by_position(readings, length)
  thrice = seen.count(times => times >= 3)
  is_mostly_seen_twice(seen) or (thrice >= 2 and 2 * thrice > seen.count(times => times >= 1))
}

// Returns how many readings make up one repeat of a cycle. That's its length, unless it's only
// covered by its open part. The other positions are then closed, and aren't gaps in that part.
pub fn readings_per_repeat(readings: [F64?], length: Size) -> Int {
  require length >= 1
  proved require any reading in readings { reading is not none }

  claim result >= 1

  seen = readings_by_position(readings, length)
  if is_mostly_seen_twice(seen) { length } else { seen.count(times => times >= 1) }
}

fn is_mostly_seen_twice(seen: [Int]) -> Bool { 2 * seen.count(times => times >= 2) > seen.size }

// Returns how many observed readings each position of a cycle has.
fn readings_by_position(readings: [F64?], length: Size) -> List<Int> {
  require length >= 1

  claim result == range_list(0, length).map(position => times_seen(readings, length, position))
  claim every at, reading in readings { reading is none or result[at % length] >= 1 }

  var seen = List.filled(length, 0)
  for at, reading in readings {
    // This ties the counts to the definition that the rule is written in.
    invariant every position in 0..length {
      seen[position] == times_seen(readings[..at], length, position)
    }

    if reading is not none { seen[at % length] += 1 }
  }

  seen
}

// The claims are written in terms of these definitions, which are never compiled.

pub spec fn spans_two_repeats(readings: [F64?], length: Int) -> Bool {
  any first in 0..readings.size {
    any last in 0..readings.size {
      readings[first] is not none and readings[last] is not none and last - first + 1 >= 2 * length
    }
  }
}

pub spec fn mostly_seen_twice(readings: [F64?], length: Int) -> Bool {
  2 * positions_seen(readings, length, 2) > length
}

pub spec fn open_part_seen_thrice(readings: [F64?], length: Int) -> Bool {
  thrice = positions_seen(readings, length, 3)
  thrice >= 2 and 2 * thrice > positions_seen(readings, length, 1)
}

// How many positions of a cycle have at least so many readings.
spec fn positions_seen(readings: [F64?], length: Int, times: Int) -> Int {
  range_list(0, length).count(position => times_seen(readings, length, position) >= times)
}

pub spec fn has_same_gaps(a: [F64?], b: [F64?]) -> Bool {
  a.size == b.size and every at in 0..a.size { (a[at] is none) == (b[at] is none) }
}

// Whether two observed readings are at the same position of a cycle.
pub spec fn has_pair(readings: [F64?], length: Int) -> Bool {
  length >= 1 and any later in 0..readings.size {
    any earlier in 0..later {
      readings[earlier] is not none
        and readings[later] is not none
        and earlier % length == later % length
    }
  }
}

pub proof fn covered_has_pair(readings: [F64?], length: Int) {
  require length >= 1
  require mostly_seen_twice(readings, length) or open_part_seen_thrice(readings, length)

  claim has_pair(readings, length)

  prove every position in 0..length {
    if times_seen(readings, length, position) >= 2 { has_pair(readings, length) }
  } by {
    seen_at(readings, length, position)
  }
}

proof fn seen_at(readings: [F64?], length: Int, position: Int) {
  require length >= 1

  claim if times_seen(readings, length, position) >= 1 {
    any at in 0..readings.size { readings[at] is not none and at % length == position }
  }

  claim if times_seen(readings, length, position) >= 2 { has_pair(readings, length) }

  if not readings.is_empty() { seen_at(readings[..readings.size - 1], length, position) }
}

pub spec fn times_seen(readings: [F64?], length: Int, position: Int) -> Int {
  if readings.is_empty() or length < 1 { return 0 }
  last = readings.size - 1
  is_match = readings[last] is not none and last % length == position
  times_seen(readings[..last], length, position) + if is_match { 1 } else { 0 }
}
