// The rules that hold of every series, however odd it is.
import seasons { Cycle, CycleWindow, Options, Split, split }
import ./helpers/checks { expect_trend_adds_up }
import ./helpers/samples { cycles_of, search, seven_days }

type Length = Int where 2 <= it <= 6

// Generated lists are short, so each is repeated, with a twist, to make a series.
fn series_of(values: [F64?]) -> List<F64?> { values + values.reversed() + values }

fn expect_scores_fit(parts: Split) {
  expect parts.scores.map(score => score is none) == parts.remainder.map(rest => rest is none)
  for at, rest in parts.remainder {
    (miss, score) = (rest else continue, parts.scores[at] else continue)
    expect score.is_finite() and (score == 0.0 or score.sign() == miss.sign())

    // Multiplying back undoes the division, unless the score is at the limit of an F64.
    spread = parts.spread[at]
    if score.abs() == F64.max_value() {
      expect miss.abs() >= 1e308 * spread
    } else {
      expect (score / 2.0 * spread).is_near(
        miss / 2.0,
        1e-15 * miss.abs() + 1e-323 * max(spread, 1.0),
      )
    }
  }
}

fn size_at(values: [F64?], at: Int) -> F64 { (values[at] else panic("it's observed")).abs() }

// The list is what comes of picking the first of the worst that are left, until none is. Among
// scores that are too large to hold, the worst are the farthest from the fit.
fn expect_worst_first(parts: Split) {
  var left = copy parts.unusual, picked = List<Int>()
  while not left.is_empty() {
    sizes = left.map(at => size_at(parts.scores, at))
    var worst = left.filter(at => sizes.all(size => size <= size_at(parts.scores, at)))
    if sizes.has(F64.max_value()) {
      misses = worst.map(at => size_at(parts.remainder, at))
      worst.retain(at => misses.all(miss => miss <= size_at(parts.remainder, at)))
    }

    picked.push(worst[0])
    left.retain(at => at != worst[0])
  }

  expect parts.worst_first == picked
}

fn expect_rules_hold(readings: [F64?], cycles: [Cycle], options: Options = Options {}) {
  parts = split(readings, cycles, options) catch problem {
    expect problem is :not_covered_twice(_) | :cycle_repeated(_) | :too_large
      or (not options.jumps.is_empty()
        and problem is :too_short_for_jumps(_) | :stretch_too_short(_))
    if problem is :too_large {
      expect readings.any(r => r is some(value) and value.abs() > 1e300)
    }

    return
  }

  expect parts.trend.size == readings.size and parts.remainder.size == readings.size
  expect parts.seasons.map(season => season.name) == cycles.map(c => c.name)
  expect parts.seasons.all(season => season.values.size == readings.size)
  expect parts.spread.size == readings.size and parts.spread.all(spread => spread.is_finite())
  expect parts.unusual.all(at => readings[at] is not none)
  expect parts.underlying_trend.all(value => value.is_finite())
  expect parts.jumps.all(found => found.size.is_finite())
  expect_trend_adds_up(parts)
  expect_scores_fit(parts)
  expect_worst_first(parts)

  for at, reading in readings {
    var terms = parts.seasons.map(season => season.values[at]) + [parts.trend[at]]
    expect (parts.remainder[at] is none) == (reading is none)
    if parts.remainder[at] is some(rest) { terms.push(rest) }
    expect terms.all(term => term.is_finite()) and parts.expected_at(at).is_finite()

    if reading is some(value) {
      // Rounding could take this sum past the largest F64. Quartering such large numbers is exact.
      scale = if value.abs() > 1e300 { 0.25 } else { 1.0 }
      var sum = 0.0, rounding = 0.0
      for term in terms {
        (sum, rounding) = (sum + scale * term, rounding + 1e-15 * scale * term.abs())
      }

      expect sum.is_near(scale * value, rounding)
    }
  }
}

test "the parts add up and the scores fit, with one cycle" (values: List<i16?>, length: Length) {
  readings = series_of(values.map(value => value.map(n => F64(n))))
  expect_rules_hold(readings, [Cycle { name: "a", length }])
}

test "the parts add up and the scores fit, with two cycles" (
  values: List<i16?>,
  a: Length,
  b: Length,
) {
  readings = series_of(values.map(value => value.map(n => F64(n))))
  expect_rules_hold(readings, [Cycle { name: "a", length: a }, Cycle { name: "b", length: b }])
}

type TrendWindow = Int where it > 6

test "the parts add up and the scores fit, with any windows" (
  values: List<i16?>,
  length: Length,
  window: CycleWindow,
  trend_window: TrendWindow,
) {
  readings = series_of(values.map(value => value.map(n => F64(n))))
  expect_rules_hold(readings, [Cycle { name: "a", length, window }], Options { trend_window })
}

table Extreme | value: F64 {
  zero        | 0.0
  tiniest     | 5e-324
  one         | 1.0
  huge        | -1e299
  largest     | 1.7976931348623157e308
  smallest    | -1.7976931348623157e308
}

test "the parts add up and the scores fit, with extreme readings" (
  values: List<Extreme?>,
  a: Length,
  b: Length,
) {
  readings = series_of(values.map(value => value.map(extreme => extreme.value)))
  expect_rules_hold(readings, [Cycle { name: "a", length: a }])
  expect_rules_hold(readings, [Cycle { name: "a", length: a }, Cycle { name: "b", length: b }])
}

test "the parts add back to readings that are the largest F64" {
  largest = F64.max_value()
  expect_rules_hold(series_of([none, largest, 0.0, largest, largest]), cycles_of([6, 5]))
}

test "the parts add up and the scores fit, with a few incidents among zeros" (incidents: List<i8>) {
  var readings = List.filled(364, some(0.0))
  for i, size in incidents.first_items(12) { readings[30 * i] = F64(size) }
  expect_rules_hold(readings, [seven_days])
}

test "readings that overflow are refused, but one such sentinel is only unusual" {
  cycles = [Cycle { name: "a", length: 4 }]
  expect split(List.filled(40, some(F64.max_value())), cycles) fails :too_large

  var readings = List.filled(40, some(each(1.0, 5e-324)))
  readings[7] = F64.max_value()
  expect split(readings, cycles).unusual == [7]
}

test "readings are refused if the estimate for a missing one would overflow" {
  largest = F64.max_value()
  readings = series_of([none, 0.0, largest, none, largest, none])
  expect split(readings, cycles_of([5, 2])) fails :too_large
}

type Position = Int where -2 <= it <= 60

test "the parts add up and the scores fit, with jumps" (
  values: List<i16?>,
  length: Length,
  jumps: List<Position>,
  find_jumps: Bool,
) {
  readings = series_of(values.map(value => value.map(n => F64(n))))
  expect_rules_hold(readings, [Cycle { name: "a", length }], Options {
    jumps: jumps.first_items(2),
    find_jumps,
  })
}

// Each value is held for long enough to be a level of its own.
test "the parts add up with extreme levels, and the search refuses nothing new" (
  values: List<Extreme?>,
  length: Length,
) {
  readings = values.flat_map(value => List.filled(9, value.map(extreme => extreme.value)))
  cycles = [Cycle { name: "a", length }]
  expect_rules_hold(readings, cycles, Options { jumps: [9] })
  expect_rules_hold(readings, cycles, search)
  _ = split(readings, cycles) catch _ { return }
  expect split(readings, cycles, search) succeeds
}
