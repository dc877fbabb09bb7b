// Takes the sudden rises out of a series, so that its seasons can be fitted before its jumps are
// known. Among the rises from one reading to the next, a jump is just one wild value.
import ./curve { Point }
import ./cycle { Cycle }
import ./gaps
import ./medians
import ./series { Series }
import ./wildness { Repeats }

// A rise is sudden if it's this many spreads from the usual one.
const sudden = 5.0

// The cycles and the slope take turns at sharing out the rises. They're steady at first, or a short
// cycle would follow the pattern of a long one, and then they may change.
const steady_turns = 3
const changing_turns = 2

// It takes this many rises to outvote a wild one, and this many to show their noise.
const min_votes = 3
const min_block = 50

// Returns the readings with the usual rise in place of each sudden one, starting from 0.
pub fn without_sudden_rises(series: Series) -> List<F64?> {
  claim cycle.has_same_gaps(result, series.readings)

  (readings, cycles) = (series.readings, series.cycles)

  // Each rise is from the observed reading before, and its span is how far back that is.
  var rises = List<F64?>.filled(readings.size, none), spans = List<Size>.filled(readings.size, 0)
  var latest: Point? = none
  for at, reading in readings {
    value = reading else continue
    if latest is some(earlier) {
      (rises[at], spans[at]) = (some(value - earlier.value), at - earlier.at)
    }

    latest = Point { at, value }
  }

  block = max(series.trend_window, min_block)
  by_one = usual_rises(
    List.filled_by(rises.size, at => if spans[at] == 1 { rises[at] } else { none }),
    cycles,
    block,
  )
  var usual = List.filled_by(rises.size, at => by_one[..at + 1].last_items(spans[at]).sum())

  // Closed positions have no rises of their own, but the gap that they leave comes in every repeat.
  longest = cycle.longest(cycles)
  over_gaps = List.filled_by(rises.size, at => if spans[at] > 1 { rises[at] } else { none })
  follow(edit usual, over_gaps, longest.length, longest.window, fewest: min_votes)

  // Across any other gap, the errors of the usual rises add up.
  misses = List.filled_by(rises.size, at => rises[at].map(rise => {
    is_closed =
      spans.get(at - longest.length) == spans[at] or spans.get(at + longest.length) == spans[at]
    (rise - usual[at]) / if is_closed { 1.0 } else { F64(spans[at]).sqrt() }
  }))

  for at in sudden_positions(misses, block, []) { rises[at] = usual[at] }
  var levels = List.filled(rises.size, 0.0)
  for at in 1..rises.size { levels[at] = levels[at - 1] + (rises[at] else 0.0) }
  List.filled_by(readings.size, at => readings[at].map(_ => levels[at]))
}

// Returns how much the series usually rises into each position from the one before.
fn usual_rises(take rises: List<F64?>, cycles: [Cycle], block: Int) -> List<F64> {
  require block >= 1
  proved require every c in cycles { 1 <= c.length <= rises.size }

  claim result.size == old rises.size

  var usual = List.filled(rises.size, 0.0)
  shortest_first = cycles.sorted_by(c => c.length)
  for _ in 0..steady_turns {
    for c in shortest_first { follow(edit usual, rises, c.length, none) }
    follow(edit usual, rises, 1, none)
  }

  // Fewer rises vote together from here on, and two wild ones could win.
  by_position = cycles.map(c => Repeats { length: c.length, count: rises.size })
  for at in sudden_positions(gaps.subtract(rises, at => usual[at]), block, by_position) {
    rises[at] = none
  }

  for _ in 0..changing_turns {
    for c in shortest_first { follow(edit usual, rises, c.length, c.window) }
    follow(edit usual, rises, 1, block)
  }

  usual
}

fn sudden_positions(misses: [F64?], block: Int, by_position: [Repeats]) -> List<Int> {
  require block >= 1
  proved require every repeats in by_position { repeats.length >= 1 and repeats.count >= 1 }

  if misses.all(miss => miss is none) { return [] }
  spread = wildness.spreads(misses, block, by_position, usual_gap: misses.size)
  wildness.unusual(misses, spread, sudden)
}

// Moves the estimates to the medians of the values at each position of a cycle, over a block of
// repeats at a time, or else over them all. It skips a position that has under `fewest` values.
fn follow(edit estimates: [F64], values: [F64?], length: Size, block: Int?, fewest: Int = 1) {
  require length >= 1, fewest >= 1, estimates.size == values.size

  var misses = List<Point>()
  for position in 0..min(length, values.size) {
    repeats = (values.size - position).ceil_div(length)
    misses.clear()
    for repeat in 0..repeats {
      at = repeat * length + position
      if values[at] is some(value) {
        misses.push(Point { at: repeat, value: value - estimates[at] })
      }
    }

    if misses.size < fewest { continue }
    votes = if block is some(size) {
      max(min(size, misses.size / 2), min_votes)
    } else {
      misses.size
    }

    for repeat, miss in medians.smooth_to_ends(misses, repeats, votes) {
      estimates[repeat * length + position] += miss
    }
  }
}
