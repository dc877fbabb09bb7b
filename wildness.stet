// Judges how wild each reading is, by comparing its remainder with the usual size of remainders.
import ./curve { Point }
import ./gaps
import ./medians

// A reading has its full weight up to this many spreads from the fit. Ordinary noise is left alone,
// or each pass would fit the rest more tightly and find more of it wild.
pub const full_weight_within = 3.0

// Beyond this many, it has no weight at all.
const no_weight_beyond = 6.0

// For normal noise, the median and the upper quartile of its size, in standard deviations.
pub const normal_median = 0.6745
const normal_upper_quartile = 1.1503

// A median of fewer remainders than this says too little to set a spread by.
const min_group = 5

// A position of a cycle with fewer remainders than this is also judged along with those beside it.
// That counts only if they're this many times as noisy as the whole series, since a run of wild
// readings in one repeat makes them look somewhat noisier too. Both were chosen by simulation.
const pooled_group = 16
const min_pooled_contrast = 3.0

// With fewer readings, the miss of a remote one can be the upper quartile, and so is allowed for.
const min_to_widen_remote = 9

// So many repeats of a cycle of this length, whose readings at each position are judged together.
pub data Repeats { length: Int, count: Int }

// Returns the spread of the remainders around each position, which for normal noise is its standard
// deviation. At least one remainder has to be present.
//
// It's never less than the whole series' spread. It's more where most readings miss the fit, in a
// block of neighbors, at one position of a cycle over such repeats, or at a few adjacent ones.
// The series is noisier there or the fit is wrong, and ignoring those readings would only make the
// fit worse. It's also more beside much noisier readings, and at one that's remote from the others,
// which takes a distance of over `usual_gap`.
pub fn spreads(
  remainder: [F64?],
  block: Int,
  by_position: [Repeats],
  usual_gap: Int = 0,
) -> List<F64> {
  require block >= 1
  proved require every repeats in by_position { repeats.length >= 1 and repeats.count >= 1 }
  proved require any rest in remainder { rest is not none }

  claim result.size == remainder.size

  var misses = gaps.observed_points(remainder)
  for edit miss in misses { miss.value = miss.value.abs() }

  // The median would be 0 for a series that's silent half of the time, such as solar power.
  overall = upper_quartile(remainder) / normal_upper_quartile

  var spread = medians.smooth(misses, remainder.size, block)
  for edit local in spread {
    local = max(overall, spread_of_group(local, min(block, misses.size)))
  }

  for repeats in by_position {
    widen_by_position(edit spread, remainder, repeats)
    widen_by_adjacent_positions(edit spread, remainder, repeats.length, overall)
  }

  widen_by_trend_error(edit spread, misses, min(block, misses.size))
  widen_where_remote(edit spread, misses, block, usual_gap)
  spread
}

// Returns how many times wider the spread is at each position, just for being remote.
pub fn remoteness(remainder: [F64?], block: Int, usual_gap: Int) -> List<F64> {
  claim result.size == remainder.size

  var factors = List.filled(remainder.size, 1.0)
  widen_where_remote(edit factors, gaps.observed_points(remainder), block, usual_gap)
  factors
}

// Returns the size that three quarters of the remainders are within.
pub fn upper_quartile(remainder: [F64?]) -> F64 {
  proved require any rest in remainder { rest is not none }

  var sizes = remainder.filter_map(rest => rest.map(value => value.abs()))
  medians.nth_least(edit sizes, sizes.size * 3 / 4)
}

// Noisy readings move the trend, and so give a miss to the quiet ones in the same window. That's
// about the standard error of the window's mean, and twice as much at an end of the series.
fn widen_by_trend_error(edit spread: [F64], misses: [Point], count: Size) {
  require 1 <= count <= misses.size
  proved require every miss in misses { miss.at < spread.size }

  for next in 0..misses.size by count {
    first = min(next, misses.size - count)
    var error = 0.0
    for i in first..first + count { error = error.hypot(spread[misses[i].at] / F64(count)) }
    for i in first..first + count {
      spread[misses[i].at] = max(spread[misses[i].at], 2.0 * error)
    }
  }
}

// A reading that gaps cut off from the rest is judged against a line drawn from far away, whose
// error grows with the distance. Once it's ignored, nothing would bring the fit back to it.
fn widen_where_remote(edit spread: [F64], misses: [Point], block: Int, usual_gap: Int) {
  proved require every miss in misses { miss.at < spread.size }

  if misses.size < min_to_widen_remote { return }

  // This is how far it is to go that many readings from each, in whichever direction is shorter.
  count = max(min(block, misses.size / 2) / 2, 2)
  distances = List.filled_by(misses.size, i => {
    before = if i >= count { misses[i].at - misses[i - count].at } else { spread.size }
    after = if i + count < misses.size { misses[i + count].at - misses[i].at } else { spread.size }
    F64(min(before, after))
  })

  if distances.all(distance => distance <= F64(2 * count)) { return }

  var reordered = copy distances
  near = max(2.0 * medians.median(edit reordered), F64(usual_gap))
  for i, miss in misses { spread[miss.at] *= max(distances[i] / near, 1.0) }
}

fn widen_by_position(edit spread: [F64], remainder: [F64?], together: Repeats) {
  require spread.size == remainder.size, together.length >= 1, together.count >= 1

  length = together.length
  var misses = List<Point>()
  for position in 0..min(length, remainder.size) {
    repeats = (remainder.size - position).ceil_div(length)
    misses.clear()
    for repeat in 0..repeats {
      if remainder[repeat * length + position] is some(value) {
        misses.push(Point { at: repeat, value: value.abs() })
      }
    }

    if misses.size < min_group { continue }
    for repeat, local in medians.smooth(misses, repeats, together.count) {
      at = repeat * length + position
      spread[at] = max(spread[at], spread_of_group(local, min(together.count, misses.size)))
    }
  }
}

// A position with few readings can't show its noise, since the fit goes through one of them. So
// adjacent positions are pooled, and each takes the widest of the pools that it's in. The pool
// that's centered on a shop's first open hour would be half silent.
fn widen_by_adjacent_positions(edit spread: [F64], remainder: [F64?], length: Int, overall: F64) {
  require spread.size == remainder.size, length >= 1

  per_position = max(remainder.count(rest => rest is not none) / length, 1)
  width = pooled_group.ceil_div(per_position)
  if width < 2 or width >= length or length > remainder.size { return }

  var widest = List.filled(length, 0.0), sizes = List<F64>()
  for first in 0..length {
    sizes.clear()
    for position in first..first + width {
      for at in position % length..remainder.size by length {
        if remainder[at] is some(value) { sizes.push(value.abs()) }
      }
    }

    if sizes.size < min_group { continue }
    pooled = spread_of_group(medians.median(edit sizes), sizes.size)
    if pooled <= min_pooled_contrast * overall { continue }
    for position in first..first + width {
      widest[position % length] = max(widest[position % length], pooled)
    }
  }

  for at, edit local in spread { local = max(local, widest[at % length]) }
}

// Returns the spread that a group of remainders has, given the median of their sizes. It's low by
// about one standard error, or small groups would often widen the spread by chance.
fn spread_of_group(median: F64, count: Int) -> F64 {
  median / normal_median / (1.0 + 1.0 / F64(count).sqrt())
}

// Returns the weight of a reading with this remainder, from 0 to 1.
pub fn weight(remainder: F64, spread: F64) -> F64 {
  miss = remainder.abs()
  if miss <= full_weight_within * spread { return 1.0 }
  if miss >= no_weight_beyond * spread { return 0.0 }

  excess = (miss / spread - full_weight_within) / (no_weight_beyond - full_weight_within)
  (1.0 - excess * excess) * (1.0 - excess * excess)
}

// Returns a weight with which a reading pulls on the fit no harder than a miss of `slack` would.
pub fn capped_weight(remainder: F64, slack: F64) -> F64 {
  miss = remainder.abs()
  if miss <= slack { 1.0 } else if miss >= no_weight_beyond * slack { 0.0 } else { slack / miss }
}

// Returns how many spreads each observed reading is above the fit.
pub fn scores(remainder: [F64?], spread: [F64]) -> List<F64?> {
  require spread.size == remainder.size

  claim result.size == remainder.size
  claim every at, rest in remainder { (result[at] is none) == (rest is none) }
  claim every at, scored in result {
    if scored is some(value)
        and remainder[at] is some(rest)
        and rest.is_finite()
        and spread[at].is_finite() {
      value.is_finite() and is_score(value, rest, spread[at])
    }
  }

  List.filled_by(remainder.size, at => remainder[at].map(rest => score(rest, spread[at])))
}

fn score(remainder: F64, spread: F64) -> F64 {
  claim if remainder.is_finite() and spread.is_finite() {
    result.is_finite() and is_score(result, remainder, spread)
  }

  // Tiny readings can round the spread to 0, and 0 over that would be NaN.
  if remainder == 0.0 { return 0.0 }

  // A huge sentinel over a narrow spread overflows, and a split never holds an infinity.
  (remainder / spread).clamp(-F64.max_value(), F64.max_value())
}

// Returns the positions, in order, whose remainder is more than `threshold` spreads from 0.
pub fn unusual(remainder: [F64?], spread: [F64], threshold: F64) -> List<Int> {
  require spread.size == remainder.size

  claim every at in result { 0 <= at < remainder.size and remainder[at] is not none }
  claim every i, at in result {
    every earlier in result[..i] { earlier < at }
  }

  claim every at, rest in remainder {
    result.has(at) == (rest is some(value) and value.abs() > threshold * spread[at])
  }

  var positions = List<Int>()
  for at, rest in remainder {
    if rest is some(value) and value.abs() > threshold * spread[at] { positions.push(at) }
  }

  positions
}

// Returns these positions with the largest score first, whatever its sign. Among scores that are
// too large to hold, the largest remainder is first. Those that still tie stay in the order given.
pub fn worst_first(positions: [Int], scores: [F64?], remainder: [F64?]) -> List<Int> {
  proved require remainder.size == scores.size
  proved require every at in positions {
    0 <= at < scores.size and scores[at] is not none and remainder[at] is not none
  }

  // Without these claims, the proofs in `split` look inside the sort, and give up on its indexes.
  claim is_permutation(result, positions)

  spec are_finite = every at in positions {
    scores[at] is some(value)
      and value.is_finite()
      and remainder[at] is some(rest)
      and rest.is_finite()
  }

  spec are_in_order = every i, at in positions {
    every earlier in positions[..i] { earlier < at }
  }

  claim if are_finite and are_in_order {
    every i, at in result {
      every earlier in result[..i] { is_ranked_above(scores, remainder, earlier, at) }
    }
  }

  positions.sorted_by(at => {
    size = (scores[at] else panic("an unusual reading has a score")).abs()
    miss = (remainder[at] else panic("an unusual reading has a remainder")).abs()
    (-size, if size == F64.max_value() { -miss } else { 0.0 })
  })
}

// Whether a score is the remainder over the spread, or stands in for that where it isn't finite.
pub spec fn is_score(score: F64, remainder: F64, spread: F64) -> Bool {
  ratio = remainder / spread
  if remainder == 0.0 {
    score == 0.0
  } else if ratio.is_finite() {
    score == ratio
  } else {
    score == if ratio > 0.0 { F64.max_value() } else { -F64.max_value() }
  }
}

// Whether the score at one position is larger in size than at another. Of two that are too large to
// hold, it goes by the remainders. In any tie that's left, it's whether the position is earlier.
pub spec fn is_ranked_above(scores: [F64?], remainder: [F64?], first: Int, second: Int) -> Bool {
  scores.get(first) is some(some(a))
    and scores.get(second) is some(some(b))
    and remainder.get(first) is some(some(rest_a))
    and remainder.get(second) is some(some(rest_b))
    and if a.abs() != b.abs() {
      a.abs() > b.abs()
    } else if a.abs() == F64.max_value() and rest_a.abs() != rest_b.abs() {
      rest_a.abs() > rest_b.abs()
    } else {
      first < second
    }
}
