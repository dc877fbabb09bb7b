// Splits evenly spaced readings into a trend, one or more repeating seasons and a remainder.

pub module

// This covers the modules that it imports too.
must only panic explicitly

import ./cycle
import ./regression
import ./search
import ./season
import ./series { Series, default_trend_window }
import ./stretches
import ./wildness

pub type Cycle = cycle.Cycle
pub type CycleWindow = cycle.CycleWindow
pub type Threshold = F64 where it > 0.0
pub type LeastSpread = F64 where it >= 0.0 and it.is_finite()

pub data Options {
  // How many readings are smoothed together for the trend. It has to be more than the longest
  // cycle's length, and is just over twice that by default. A larger window gives a stiffer trend.
  trend_window: Int? = none,
  // How many spreads from the fit a reading has to be to count as unusual. It doesn't change the
  // fit.
  threshold: Threshold = 5.0,
  // No spread is under this, which is in the readings' units. It counts in the fit too, where a
  // reading within three times this keeps its full weight. Set it for a series that's mostly
  // silent.
  least_spread: LeastSpread = 0.0,
  // Where the level is known to jump, in any order. Each is the first position at its new level.
  // A stretch between jumps that reads one number is taken for an outage, as README.md says.
  jumps: List<Int> = [],
  // Whether to search for other jumps too.
  find_jumps: Bool = false,
}

// A lasting change in the level. It's at the first position that has the new level, and its size is
// in the readings' units, and negative for a drop.
pub data Jump { at: Int, size: F64 }

// The repeating pattern of one cycle, with a value for each reading.
pub data Season { name: Text, values: List<F64> }

// A series taken apart. At each observed reading, the trend, the seasons and the remainder add up
// to it. At a missing one, the trend and the seasons are estimates, and the remainder is none.
pub data Split {
  // This changes by each jump's size, at its position.
  trend: List<F64>,
  // The trend less the jumps so far, which is one smooth curve.
  underlying_trend: List<F64>,
  // These are in order of position.
  jumps: List<Jump>,
  // These are in the order that the cycles were given.
  seasons: List<Season>,
  remainder: List<F64?>,
  // The usual size of the remainder around each position, as a standard deviation.
  spread: List<F64>,
  // The remainder over the spread, or none where the reading is missing. One that's too large for
  // an F64 is the largest F64, with its sign.
  scores: List<F64?>,
  // The positions, in order, whose remainder is further from 0 than the threshold times the spread.
  unusual: List<Int>,
  // The same positions by the size of their scores, largest first, and the earlier first in a tie.
  // But among scores that are too large for an F64, the larger remainder is first.
  worst_first: List<Int>,
}

// Why a series can't be split. A problem with a cycle holds that cycle.
pub type Problem =
  | no_cycles
  | cycle_too_short(Cycle)
  | cycle_repeated(Cycle)
  | not_covered_twice(Cycle)
  | trend_window_too_short(Cycle)
  | not_finite(Int)
  | too_short_for_jumps(Cycle)
  | stretch_too_short(Int)
  | too_large

Problem is Shown {
  fn text(self) -> Text {
    match self {
      :no_cycles => "at least one cycle is needed"
      :cycle_too_short(c) => "the cycle {describe(c)} is shorter than 2 readings"
      :cycle_repeated(c) => "the cycle {describe(c)} has the name or the length of an earlier one"
      :not_covered_twice(c) => "the readings don't cover the cycle {describe(c)} twice"
      :trend_window_too_short(c) => "the trend's window isn't longer than the cycle {describe(c)}"
      :not_finite(at) => "the reading at position {at} isn't finite (a missing one should be none)"
      :too_short_for_jumps(c) =>
        "a jump needs readings that span the cycle {describe(c)} three times"
      :stretch_too_short(at) =>
        "the jump at position {at} has under 5 observed readings on one side"
      :too_large => "the readings are so large that splitting them overflows"
    }
  }
}

fn describe(c: Cycle) -> Text { "\"{c.name}\" (length {c.length})" }

// Splits evenly spaced readings, in which a missing one is none.
pub fn split(readings: [F64?], cycles: [Cycle], options: Options = Options {}) -> Split
    fails Problem {
  claim terminates
  claim never panics except [regression.every_reading_is_wild, season.pattern_is_too_long]

  // Every component is as long as the readings, and there's one season for each cycle.
  claim if succeeds {
    result.has_size(readings.size)
      and result.seasons.size == cycles.size
      and every i, c in cycles { result.seasons[i].name == c.name }
  }

  // The remainder is what the other components leave of a reading, and is none only without one.
  claim if succeeds {
    every at, reading in readings {
      identical(
        result.remainder[at],
        reading.map(value => value - sum_at(result.trend, result.seasons, at)),
      )
    }
  }

  claim if succeeds { result.has_only_finite_numbers() }

  // Just the observed readings have a score, which is the remainder over the spread.
  claim if succeeds {
    every at, reading in readings { (result.scores[at] is none) == (reading is none) }
  }

  claim if succeeds {
    every at, score in result.scores {
      if score is some(value) and result.remainder[at] is some(rest) {
        wildness.is_score(value, rest, result.spread[at])
      }
    }
  }

  // A missing reading is never unusual.
  claim if succeeds {
    every at in result.unusual { 0 <= at < readings.size and readings[at] is not none }
  }

  // The unusual positions are in order, and none is there twice.
  claim if succeeds {
    every i, at in result.unusual {
      every earlier in result.unusual[..i] { earlier < at }
    }
  }

  claim if succeeds {
    every at, rest in result.remainder {
      result.unusual.has(at)
        == (rest is some(value) and value.abs() > options.threshold * result.spread[at])
    }
  }

  // The worst-first list has each unusual position once, and no other.
  claim if succeeds { is_permutation(result.worst_first, result.unusual) }
  claim if succeeds {
    every i, at in result.worst_first {
      every earlier in result.worst_first[..i] {
        wildness.is_ranked_above(result.scores, result.remainder, earlier, at)
      }
    }
  }

  // A score that's too large to hold never puts a reading behind one that's nearer to the fit.
  claim if succeeds {
    every i, at in result.worst_first {
      every earlier in result.worst_first[..i] {
        if result.scores[at] is some(score) and score.abs() == F64.max_value() {
          result.remainder[earlier] is some(first)
            and result.remainder[at] is some(second)
            and first.abs() >= second.abs()
        }
      }
    }
  }

  // No spread is under the least, so a miss within the threshold times that is never unusual.
  claim if succeeds {
    every spread in result.spread { spread >= options.least_spread }
  }

  claim if succeeds {
    every at, rest in result.remainder {
      if rest is some(value) and value.abs() <= options.threshold * options.least_spread {
        not result.unusual.has(at)
      }
    }
  }

  // The jumps are in order and inside the series, and each one that was named is among them.
  claim if succeeds {
    every i, jump in result.jumps {
      0 <= jump.at < readings.size and every earlier in result.jumps[..i] { earlier.at <= jump.at }
    }
  }

  claim if succeeds {
    every at in options.jumps {
      any jump in result.jumps { jump.at == at }
    }
  }

  // There are others only with the search on and three repeats, and each of those keeps its rules.
  claim if succeeds and not (options.find_jumps and spans_thrice(readings, cycles)) {
    result.jumps.size == options.jumps.size
      and every jump in result.jumps { options.jumps.has(jump.at) }
  }

  claim if succeeds {
    every i, jump in result.jumps {
      options.jumps.has(jump.at) or result.is_worthy(i, readings, window_of(cycles, options))
    }
  }

  // No cycle is accepted unless it's covered twice, and the one that's named really isn't.
  claim if succeeds {
    every c in cycles { is_covered(readings, c) }
  }

  claim if fails :not_covered_twice(c) { cycles.has(c) and not is_covered(readings, c) }

  // Each of the other refusals is true of what it names.
  claim (fails :no_cycles) == cycles.is_empty()
  claim if fails :cycle_too_short(c) { cycles.has(c) and c.length < 2 }
  claim if fails :cycle_repeated(c) {
    any i in 0..cycles.size {
      cycles[i] == c and any b in cycles[..i] { b.name == c.name or b.length == c.length }
    }
  }

  claim if fails :trend_window_too_short(c) {
    cycles.has(c) and options.trend_window is some(window) and window <= c.length
  }

  claim if fails :not_finite(at) {
    0 <= at < readings.size
      and readings[at] is some(value)
      and not value.is_finite()
      and are_finite(readings[..at])
  }

  // A cycle that's named is the first one with anything wrong, and cycles come before readings.
  claim if fails :cycle_too_short(c)
      | :cycle_repeated(c)
      | :not_covered_twice(c)
      | :trend_window_too_short(c) {
    any i in 0..cycles.size {
      cycles[i] == c
        and are_usable(readings, cycles[..i], options)
        and not are_usable(readings, cycles[..i + 1], options)
    }
  }

  claim if fails :not_finite(_) { are_usable(readings, cycles, options) }

  // The refusals of jumps come after all of those, and the one for the span comes first.
  claim if fails :too_short_for_jumps(c) {
    is_sound(readings, cycles, options)
      and not options.jumps.is_empty()
      and is_longest(c, cycles)
      and not stretches.spans_three_repeats(readings, c.length)
  }

  claim if fails :stretch_too_short(at) {
    is_sound(readings, cycles, options)
      and spans_thrice(readings, cycles)
      and is_first_crowded(readings, options.jumps, at)
  }

  // Input that's sound and has room for its named jumps is accepted, unless it overflows.
  claim (succeeds or fails :too_large)
    == (is_sound(readings, cycles, options) and has_room(readings, cycles, options.jumps))

  check(readings, cycles, options)
  named = check_jumps(readings, cycles, options.jumps)

  trend_window = options.trend_window else default_trend_window(cycles)
  prove every c in cycles { cycle.has_pair(readings, c.length) } by {
    cycle.covered_has_pair(readings, c.length)
  }

  series = Series.new(readings, cycles, trend_window, options.least_spread)
  outcome = search.run(series, named, options.find_jumps) else fail :too_large
  (cuts, fit) = (outcome.cuts, outcome.fit)
  trend = fit.components.trend
  jumps = jumps_at(cuts, fit.components.jump_sizes)
  prove every at in options.jumps {
    any jump in jumps { jump.at == at }
  }

  seasons = List.filled_by(cycles.size, i => Season {
    name: cycles[i].name,
    values: fit.components.seasons[i],
  })

  remainder = List.filled_by(
    readings.size,
    at => readings[at].map(value => value - total(trend, seasons, at)),
  )
  spread = fit.spread.map(local => max(local, options.least_spread))
  scores = wildness.scores(remainder, spread)
  unusual = wildness.unusual(remainder, spread, options.threshold)
  worst_first = wildness.worst_first(unusual, scores, remainder)

  parts = Split {
    trend,
    underlying_trend: fit.underlying,
    jumps,
    seasons,
    remainder,
    spread,
    scores,
    unusual,
    worst_first,
  }

  if not (parts.is_finite() and fit.components.can_fill_gaps(readings)) { fail :too_large }
  parts
}

fn jumps_at(cuts: [Size], sizes: [F64]) -> List<Jump> {
  proved require sizes.size == cuts.size

  claim result.size == cuts.size
    and every i, jump in result { jump.at == cuts[i] and identical(jump.size, sizes[i]) }
  claim every cut in cuts {
    any jump in result { jump.at == cut }
  }

  List.filled_by(cuts.size, i => Jump { at: cuts[i], size: sizes[i] })
}

fn Split.is_finite(self) -> Bool {
  @trend.all(value => value.is_finite())
    and @underlying_trend.all(value => value.is_finite())
    and @jumps.all(jump => jump.size.is_finite())
    and @seasons.all(season => season.values.all(value => value.is_finite()))
    and @remainder.all(rest => rest is not some(value) or value.is_finite())
    and @spread.all(value => value.is_finite())
}

// Returns the pattern of the cycle with this name, or none if there was no such cycle.
pub fn Split.season(self, name: Str) -> [F64]? {
  claim (result is none) == every season in @seasons { season.name != name }
  claim if result is some(values) {
    any season in @seasons { season.name == name and identical(values, season.values[..]) }
  }

  found = try @seasons.first_where(season => season.name == name)
  found.values[..]
}

// Returns the trend plus the seasons at a position, which is what a reading there was expected to
// be. It can stand in for one that's missing.
pub fn Split.expected_at(self, at: Int) -> F64 {
  require 0 <= at < @trend.size, @seasons.all(season => at < season.values.size)

  claim identical(result, sum_at(@trend, @seasons, at))

  total(@trend, @seasons, at)
}

fn total(trend: [F64], seasons: [Season], at: Int) -> F64 {
  proved require 0 <= at < trend.size and every season in seasons { at < season.values.size }

  claim identical(result, sum_at(trend, seasons, at))

  var sum = trend[at]
  for season in seasons { sum += season.values[at] }

  sum
}

// Fails with the first thing that's wrong with the input.
fn check(readings: [F64?], cycles: [Cycle], options: Options) fails Problem {
  if cycles.is_empty() { fail :no_cycles }
  for index, c in cycles {
    if c.length < 2 { fail :cycle_too_short(c) }

    // Nothing says how two seasons of one length should share a pattern, or which one a name means.
    if cycles[..index].any(earlier => earlier.name == c.name or earlier.length == c.length) {
      fail :cycle_repeated(c)
    }

    if not cycle.is_covered_twice(readings, c.length) { fail :not_covered_twice(c) }

    // The trend would follow this cycle, and take part of its season.
    if options.trend_window is some(window) and window <= c.length {
      fail :trend_window_too_short(c)
    }
  }

  if readings.find_where(reading => reading is some(value) and not value.is_finite()) is some(at) {
    fail :not_finite(at)
  }
}

// Returns the named jumps in order, or fails if the series has no room for them.
fn check_jumps(readings: [F64?], cycles: [Cycle], jumps: [Int]) -> List<Size> fails Problem {
  proved require cycles.size >= 1 and every c in cycles { c.length >= 1 }

  claim succeeds == has_room(readings, cycles, jumps)
  claim if succeeds {
    search.are_places(result, readings.size)
      and result.size == jumps.size
      and (every at in jumps {
        any cut in result { cut == at }
      })
      and every cut in result { jumps.has(cut) }
  }

  claim if fails { fails :too_short_for_jumps(_) | :stretch_too_short(_) }
  claim if fails :too_short_for_jumps(c) {
    not jumps.is_empty()
      and is_longest(c, cycles)
      and not stretches.spans_three_repeats(readings, c.length)
  }

  claim if fails :stretch_too_short(at) {
    spans_thrice(readings, cycles) and is_first_crowded(readings, jumps, at)
  }

  if jumps.is_empty() { return [] }
  longest = cycle.longest(cycles)
  if not stretches.has_three_repeats(readings, longest.length) {
    fail :too_short_for_jumps(longest)
  }

  positions = jumps.sorted()
  if stretches.first_crowded(readings, positions) is some(at) { fail :stretch_too_short(at) }
  positions.map(at => Size(at))
}

spec fn is_covered(readings: [F64?], c: Cycle) -> Bool {
  cycle.spans_two_repeats(readings, c.length)
    and (cycle.mostly_seen_twice(readings, c.length)
      or cycle.open_part_seen_thrice(readings, c.length))
}

spec fn has_room(readings: [F64?], cycles: [Cycle], jumps: [Int]) -> Bool {
  jumps.is_empty()
    or (spans_thrice(readings, cycles)
      and every at in jumps { not stretches.is_crowded(readings, jumps, at) })
}

spec fn spans_thrice(readings: [F64?], cycles: [Cycle]) -> Bool {
  every c in cycles { stretches.spans_three_repeats(readings, c.length) }
}

spec fn is_longest(c: Cycle, cycles: [Cycle]) -> Bool {
  cycles.has(c) and every other in cycles { other.length <= c.length }
}

spec fn is_first_crowded(readings: [F64?], jumps: [Int], at: Int) -> Bool {
  jumps.has(at) and stretches.is_crowded(readings, jumps, at) and every other in jumps {
    other >= at or not stretches.is_crowded(readings, jumps, other)
  }
}

// The window that the trend is smoothed with.
spec fn window_of(cycles: [Cycle], options: Options) -> Int {
  options.trend_window else max(15, 2 * (cycles.map(c => c.length).max() else 0) + 1)
}

// Whether a jump keeps the rules for a found one.
spec fn Split.is_worthy(self, index: Int, readings: [F64?], window: Int) -> Bool {
  if not (0 <= index < @jumps.size) { return false }
  at = @jumps[index].at
  from = if index > 0 { @jumps[index - 1].at } else { 0 }
  to = if index + 1 < @jumps.size { @jumps[index + 1].at } else { readings.size }
  0 <= at < min(readings.size, @spread.size)
    and readings[at] is not none
    and @jumps[index].size.abs() > 5.0 * @spread[at]
    and stretches.is_long(readings, from, at, window)
    and stretches.is_long(readings, at, to, window)
}

spec fn Split.has_size(self, size: Int) -> Bool {
  @trend.size == size
    and @underlying_trend.size == size
    and @remainder.size == size
    and @spread.size == size
    and @scores.size == size
    and every season in @seasons { season.values.size == size }
}

spec fn Split.has_only_finite_numbers(self) -> Bool {
  (every value in @trend { value.is_finite() })
    and (every value in @underlying_trend { value.is_finite() })
    and (every jump in @jumps { jump.size.is_finite() })
    and (every season in @seasons {
      every value in season.values { value.is_finite() }
    })
    and (every rest in @remainder {
      if rest is some(value) { value.is_finite() }
    })
    and (every value in @spread { value.is_finite() })
    and every score in @scores {
      if score is some(value) { value.is_finite() }
    }
}

spec fn is_sound(readings: [F64?], cycles: [Cycle], options: Options) -> Bool {
  cycles.size >= 1 and are_usable(readings, cycles, options) and are_finite(readings)
}

spec fn are_usable(readings: [F64?], cycles: [Cycle], options: Options) -> Bool {
  (every c in cycles { c.length >= 2 and is_covered(readings, c) })
    and (every i, a in cycles {
      every b in cycles[..i] { a.name != b.name and a.length != b.length }
    })
    and every c in cycles {
      if options.trend_window is some(window) { window > c.length }
    }
}

spec fn are_finite(readings: [F64?]) -> Bool {
  every reading in readings {
    if reading is some(value) { value.is_finite() }
  }
}

// The trend plus each season in turn, at one position.
spec fn sum_at(trend: [F64], seasons: [Season], at: Int) -> F64 {
  last = seasons.last() else return trend.get(at) else 0.0
  sum_at(trend, seasons[..seasons.size - 1], at) + (last.values.get(at) else 0.0)
}
