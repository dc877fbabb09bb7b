// The rules that hold of every series, however odd it is.
import seasons { Cycle, CycleWindow, Options, split }

type Length = Int where 2 <= it <= 6

// Generated lists are short, so each is repeated, with a twist, to make a series.
fn series_of(values: [F64?]) -> List<F64?> { values + values.reversed() + values }

fn expect_rules_hold(readings: [F64?], cycles: [Cycle], options: Options = Options {}) {
  parts = split(readings, cycles, options) catch problem {
    expect problem is :not_covered_twice(_) | :cycle_repeated(_) | :too_large
    if problem is :too_large {
      expect readings.any(r => r is some(value) and value.abs() > 1e300)
    }

    return
  }

  expect parts.trend.size == readings.size and parts.remainder.size == readings.size
  expect parts.seasons.map(season => season.name) == cycles.map(c => c.name)
  expect parts.seasons.all(season => season.values.size == readings.size)
  expect parts.spread.size == readings.size and parts.spread.all(spread => spread.is_finite())
  expect parts.unusual.all(at => readings[at] is not none)

  for at, reading in readings {
    var terms = parts.seasons.map(season => season.values[at]) + [parts.trend[at]]
    expect (parts.remainder[at] is none) == (reading is none)
    if parts.remainder[at] is some(rest) { terms.push(rest) }
    expect terms.all(term => term.is_finite()) and parts.expected_at(at).is_finite()

    if reading is some(value) {
      var sum = 0.0, rounding = 0.0
      for term in terms {
        (sum, rounding) = (sum + term, rounding + 1e-15 * term.abs())
      }

      expect sum.is_near(value, rounding)
    }
  }
}

test "the rules hold with one cycle" (values: List<i16?>, length: Length) {
  readings = series_of(values.map(value => value.map(n => F64(n))))
  expect_rules_hold(readings, [Cycle { name: "a", length }])
}

test "the rules hold with two cycles" (values: List<i16?>, a: Length, b: Length) {
  readings = series_of(values.map(value => value.map(n => F64(n))))
  expect_rules_hold(readings, [Cycle { name: "a", length: a }, Cycle { name: "b", length: b }])
}

type TrendWindow = Int where it > 6

test "the rules hold with any windows" (
  values: List<i16?>,
  length: Length,
  window: CycleWindow,
  trend_window: TrendWindow,
) {
  readings = series_of(values.map(value => value.map(n => F64(n))))
  expect_rules_hold(readings, [Cycle { name: "a", length, window }], Options { trend_window })
}

table Extreme | value: F64 {
  zero        | 0.0
  tiniest     | 5e-324
  one         | 1.0
  huge        | -1e299
  largest     | 1.7976931348623157e308
  smallest    | -1.7976931348623157e308
}

test "the rules hold with extreme readings" (values: List<Extreme?>, a: Length, b: Length) {
  readings = series_of(values.map(value => value.map(extreme => extreme.value)))
  expect_rules_hold(readings, [Cycle { name: "a", length: a }])
  expect_rules_hold(readings, [Cycle { name: "a", length: a }, Cycle { name: "b", length: b }])
}

test "readings that overflow are refused, but one such sentinel is only unusual" {
  cycles = [Cycle { name: "a", length: 4 }]
  expect split(List.filled(40, some(F64.max_value())), cycles) fails :too_large

  var readings = List.filled(40, some(each(1.0, 5e-324)))
  readings[7] = F64.max_value()
  expect split(readings, cycles).unusual == [7]
}
