// The search for jumps that the caller hasn't named.
import seasons { Options, split }
import ./helpers/checks { expect_jumps, expect_unbent_demand, rise }
import ./helpers/samples {
  day, demand, demand_with_weekends, growth, jump, monthly, readings_of, run_of, search, searched,
  seven_days, shop, twelve_weeks_of, week, year,
}

test "a jump is found, and gives the same split as if it were named" {
  size = each(150.0, -150.0, 1e9)
  readings = twelve_weeks_of(demand_with_weekends, [jump(1008, size)])
  parts = searched(readings)
  expect_unbent_demand(parts, size)
  expect parts == searched(readings, [1008])
  expect parts == split(readings, [day, week], Options { jumps: [1008] })
}

test "a wild reading just before a found jump stays with the old level" {
  var readings = twelve_weeks_of(demand_with_weekends, [jump(1008, 150.0)])
  (readings[400], readings[1008]) = (some(9999.0), some(9999.0))
  parts = searched(readings)
  expect_jumps(parts, [jump(1009, 150.0)])
  expect parts.unusual == [400, 1008]
}

test "so do missing readings" {
  var readings = twelve_weeks_of(demand_with_weekends, [jump(1008, 150.0)])
  for at in 1000..1020 { readings[at] = none }
  parts = searched(readings)
  expect_jumps(parts, [jump(1020, 150.0)])
  expect parts.unusual == []
}

test "a jump within half a window of the end is left as unusual, unless it's named" {
  jumps = [jump(600, -90.0), jump(1916, 150.0)]
  alone = searched(twelve_weeks_of(demand_with_weekends, jumps))
  expect_jumps(alone, jumps[..1])
  expect alone.unusual == run_of(1916, 100)

  helped = searched(twelve_weeks_of(demand_with_weekends, jumps), [1916])
  expect_jumps(helped, jumps)
  expect helped.unusual == []
}

test "an excursion of over half a window is two jumps, and a shorter one is unusual" {
  hours = each(72, 25, 24, 12)
  jumps = [jump(1200, -150.0), jump(1200 + hours, 150.0)]
  parts = split(twelve_weeks_of(demand, jumps), [day], search)
  if hours > 24 {
    expect_jumps(parts, jumps)
    expect parts.unusual == []
  } else {
    expect parts.jumps == [] and parts.unusual == run_of(1200, hours)
  }
}

fn ramp(at: Int, from: Int, to: Int) -> F64 { (F64(at - from) / F64(to - from)).clamp(0.0, 1.0) }

test "the search finds nothing in growth or a ramp, and changes no number" {
  (growth, climb) = each((0.0, 0.0), (100.0, 0.0), (0.0, 150.0))
  readings = readings_of(
    2016,
    [],
    at => demand_with_weekends(at)
      + growth * 20.0.pow(F64(at) / 2016.0)
      + climb * ramp(at, 840, 1176),
  )
  parts = searched(readings)
  expect parts.jumps == [] and parts.unusual == [] and parts == split(readings, [day, week])
}

test "a jump is found in six years of months, whatever the threshold is" {
  jumps = [jump(40, -100.0)]
  readings = readings_of(72, jumps, monthly)
  parts = split(readings, [year], search)
  expect_jumps(parts, jumps, tolerance: 8.0)
  expect parts.unusual == [] and 61.0 <= rise(parts.underlying_trend) <= 81.0

  other = split(readings, [year], Options { find_jumps: true, threshold: each(1000.0, 0.1) })
  expect other.jumps == parts.jumps and other.trend == parts.trend
}

test "a shop's jump is at its next open hour, unless it's within five least spreads" {
  var readings = shop(2016, closed: none)
  for at in 1008..2016 { readings[at] = readings[at].map(value => value + 60.0) }
  parts = searched(readings)
  expect_jumps(parts, [jump(1017, 60.0)])
  expect parts.unusual == []

  lenient = split(readings, [day, week], Options { find_jumps: true, least_spread: 20.0 })
  expect lenient.jumps == [] and lenient.unusual == []
  expect lenient == split(readings, [day, week], Options { least_spread: 20.0 })
}

test "the search needs three of the longest cycle, and refuses nothing with fewer" {
  readings = twelve_weeks_of(demand_with_weekends, [jump(250, 150.0)])
  expect searched(twelve_weeks_of(demand_with_weekends)[..503]).jumps == []
  expect searched(readings[..503]) == split(readings[..503], [day, week])
  expect_jumps(searched(readings[..504]), [jump(250, 150.0)])
  expect searched(readings[..335]) fails :not_covered_twice(_)
}

test "the example in README.md reports the jump, and the growth without it" {
  used: List<F64?> = [
    20.0, 22.0, 21.0, 25.0, 31.0, 44.0, 12.0,
    24.0, 25.0, 25.0, 28.0, 35.0, 47.0, 16.0,
    27.0, 29.0, 68.0, 72.0, 78.0, 91.0, 59.0,
    71.0, 72.0, 72.0, 75.0, 82.0, 94.0, 63.0,
  ]

  parts = split(used, [seven_days], search)
  expect_jumps(parts, [jump(16, 40.0)], tolerance: 0.5)
  expect rise(parts.underlying_trend).round() == 14.0
}

test "missing readings at the end are expected at the level after a found jump" {
  jumps = [jump(1008, 150.0)]
  readings = twelve_weeks_of(demand, jumps) + List<F64?>.filled(24, none)
  parts = split(readings, [day], search)
  expect_jumps(parts, jumps)
  for at in 2016..2040 {
    expect parts.scores[at] is none and parts.expected_at(at).is_near(demand(at) + 150.0, 10.0)
  }
}
