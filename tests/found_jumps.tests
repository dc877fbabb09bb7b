// The search for jumps that the caller hasn't named.
import random
import seasons { Cycle, Options, split }
import ./helpers/checks { expect_jumps, expect_unbent_demand, rise }
import ./helpers/draws { draw_pattern }
import ./helpers/samples {
  booming, daily, day, demand, demand_with_weekends, jump, monthly, readings_of, run_of, sample,
  search, searched, seven_days, shop, so_far, twelve_weeks_of, wave, week, year,
}

test "a jump is found, and gives the same split as if it were named" {
  size = each(150.0, -150.0, 1e9)
  readings = twelve_weeks_of(demand_with_weekends, [jump(1008, size)])
  parts = searched(readings)
  expect_unbent_demand(parts, size)
  expect parts == searched(readings, [1008])
  expect parts == split(readings, [day, week], Options { jumps: [1008] })
}

test "a jump in a gap is found at the first reading after it" {
  var readings = twelve_weeks_of(demand_with_weekends, [jump(1008, 150.0)])
  for at in 1000..1020 { readings[at] = none }
  parts = searched(readings)
  expect_jumps(parts, [jump(1020, 150.0)])
  expect parts.unusual == []
}

test "a jump within half a window of the end is left as unusual, unless it's named" {
  jumps = [jump(600, -90.0), jump(1916, 150.0)]
  alone = searched(twelve_weeks_of(demand_with_weekends, jumps))
  expect_jumps(alone, jumps[..1])
  expect alone.unusual == run_of(1916, 100)

  helped = searched(twelve_weeks_of(demand_with_weekends, jumps), [1916])
  expect_jumps(helped, jumps)
  expect helped.unusual == []
}

test "an excursion of over half a window is two jumps, and a shorter one is unusual" {
  hours = each(72, 25, 24, 12)
  jumps = [jump(1200, -150.0), jump(1200 + hours, 150.0)]
  parts = split(twelve_weeks_of(demand, jumps), [day], search)
  if hours > 24 {
    expect_jumps(parts, jumps)
    expect parts.unusual == []
  } else {
    expect parts.jumps == [] and parts.unusual == run_of(1200, hours)
  }
}

test "a jump is found in six years of months, whatever the threshold is" {
  jumps = [jump(40, -100.0)]
  readings = readings_of(72, jumps, monthly)
  parts = split(readings, [year], search)
  expect_jumps(parts, jumps, tolerance: 8.0)
  expect parts.unusual == [] and 61.0 <= rise(parts.underlying_trend) <= 81.0

  other = split(readings, [year], Options { find_jumps: true, threshold: each(1000.0, 0.1) })
  expect other.jumps == parts.jumps and other.trend == parts.trend
}

test "a shop's jump is at its next open hour, unless it's within five least spreads" {
  var readings = shop(2016, closed: none)
  for at in 1008..2016 { readings[at] = readings[at].map(value => value + 60.0) }
  parts = searched(readings)
  expect_jumps(parts, [jump(1017, 60.0)])
  expect parts.unusual == []

  lenient = split(readings, [day, week], Options { find_jumps: true, least_spread: 20.0 })
  expect lenient.jumps == [] and lenient.unusual == []
  expect lenient == split(readings, [day, week], Options { least_spread: 20.0 })
}

test "the search needs three of the longest cycle, and refuses nothing with fewer" {
  readings = twelve_weeks_of(demand_with_weekends, [jump(250, 150.0)])
  expect searched(twelve_weeks_of(demand_with_weekends)[..503]).jumps == []
  expect searched(readings[..503]) == split(readings[..503], [day, week])
  expect_jumps(searched(readings[..504]), [jump(250, 150.0)])
  expect searched(readings[..335]) fails :not_covered_twice(_)
}

test "the example in README.md reports the jump, and the growth without it" {
  used: List<F64?> = [
    20.0, 22.0, 21.0, 25.0, 31.0, 44.0, 12.0,
    24.0, 25.0, 25.0, 28.0, 35.0, 47.0, 16.0,
    27.0, 29.0, 68.0, 72.0, 78.0, 91.0, 59.0,
    71.0, 72.0, 72.0, 75.0, 82.0, 94.0, 63.0,
  ]

  parts = split(used, [seven_days], search)
  expect_jumps(parts, [jump(16, 40.0)], tolerance: 0.5)
  expect rise(parts.underlying_trend).round() == 14.0
}

test "missing readings at the end are expected at the level after a found jump" {
  jumps = [jump(1008, 150.0)]
  readings = twelve_weeks_of(demand, jumps) + List<F64?>.filled(24, none)
  parts = split(readings, [day], search)
  expect_jumps(parts, jumps)
  for at in 2016..2040 {
    expect parts.scores[at] is none and parts.expected_at(at).is_near(demand(at) + 150.0, 10.0)
  }
}

test "a jump of any size is found, and a small one beside it too" {
  size = each(1e6, 1e14, -1e19, 1e300)
  var readings = twelve_weeks_of(demand_with_weekends, [jump(500, 150.0), jump(1300, size)])
  readings[200] = demand_with_weekends(200) + 60.0
  parts = searched(readings)
  expect_jumps(parts, [jump(500, 150.0), jump(1300, size)])
  expect parts.unusual == [200]
}

test "a jump has more than half a window between it and an end, or a named jump" {
  (at, is_found) = each(
    (24, false),
    (25, true),
    (475, true),
    (476, false),
    (524, false),
    (525, true),
    (983, true),
    (984, false),
  )
  readings = readings_of(1008, [jump(at, 150.0)], demand)
  parts = split(readings, [day], Options { jumps: [500], find_jumps: true })
  expect parts.jumps.any(found => found.at == at) == is_found
  expect parts.jumps.size == if is_found { 2 } else { 1 }
}

test "a jump is found and measured on a curve" {
  jumps = [jump(each(400, 1008, 1700), -150.0)]
  parts = searched(twelve_weeks_of(booming, jumps))

  // The trend itself misses this curve by more toward the end, where the spread is about 9.
  expect_jumps(parts, jumps, tolerance: parts.spread[jumps[0].at] / 2.0)
  expect parts.unusual == []
}

test "a jump is found in a pattern that grows" {
  jumps = [jump(700, 20.0)]
  readings = sample(1440, 1.0, 1, at => daily(at) * (1.0 + F64(at) / 500.0) + so_far(jumps, at))
  expect_jumps(split(readings, [day], search), jumps, tolerance: 2.0)
}

test "a jump of twenty times the noise is found though no two readings are adjacent" {
  seed = each(2..18)
  jumps = [jump(35 * seed, each(20.0, -20.0))]
  var readings = sample(672, 1.0, seed, at => daily(at) + so_far(jumps, at))
  for at, edit reading in readings {
    if at % 5 != 0 and at % 5 != 2 { reading = none }
  }

  expect_jumps(split(readings, [day], search), jumps, tolerance: 2.0)
}

test "a jump is found in three repeats, though gaps hide its hour's usual rise" {
  at = each(26..48)
  jumps = [jump(at, each(-150.0, 1e9))]
  var readings = readings_of(73, jumps, demand)
  (readings[at - 24], readings[at + 23]) = (none, none)
  parts = split(readings, [day], search)
  expect_jumps(parts, jumps, tolerance: 8.0)
  expect parts.unusual == []
}

test "the fit's own error doesn't make the first reading after a jump wild" {
  var rng = random.new(9216)
  size = 180 + rng.below(30)
  is_smooth = rng.chance(0.5)
  pattern = if is_smooth {
    List.filled_by(30, i => 25.0 * wave(i, 30))
  } else {
    draw_pattern(edit rng, 30)
  }

  slope = (rng.float() - 0.5) * if rng.chance(0.5) { 4.0 } else { 0.2 }

  // The last two are only just far enough apart, so moving one would lose it.
  jumps = [jump(79, 20.0), jump(123, 1e9), jump(154, -150.0)]
  readings = List.filled_by(size, at => {
    some(100.0 + slope * F64(at) + pattern[at % 30] + 20.0 * wave(at, 7) + so_far(jumps, at))
  })

  cycles = [Cycle { name: "month", length: 30 }, seven_days]
  parts = split(readings, cycles, search)
  expect_jumps(parts, jumps, tolerance: 0.5)
  expect parts.unusual == []
}
