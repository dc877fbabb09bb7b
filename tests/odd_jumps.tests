// The search, on series that could mislead it.
import random
import seasons { Cycle, Options, split }
import ./helpers/checks { expect_jumps }
import ./helpers/draws { draw_pattern }
import ./helpers/samples {
  daily, day, demand, demand_with_weekends, jump, readings_of, run_of, sample, search, searched,
  seven_days, so_far, twelve_weeks_of, wave, week,
}

test "a jump of any size is found, and a small one beside it too" {
  size = each(1e6, 1e14, -1e19, 1e300)
  var readings = twelve_weeks_of(demand_with_weekends, [jump(500, 150.0), jump(1300, size)])
  readings[200] = demand_with_weekends(200) + 60.0
  parts = searched(readings)
  expect_jumps(parts, [jump(500, 150.0), jump(1300, size)])
  expect parts.unusual == [200]
}

test "a run of wild readings just before a jump stays with the old level" {
  (count, miss) = (each(1, 2, 3, 20, 100), each(9999.0, -500.0, 75.0, 220.0))
  var readings = twelve_weeks_of(demand_with_weekends, [jump(1008, 150.0)])
  for at in 1008 - count..1008 { readings[at] = readings[at].map(value => value + miss) }
  parts = searched(readings)
  expect_jumps(parts, [jump(1008, 150.0)])
  expect parts.unusual == run_of(1008 - count, count)
}

test "a run of wild readings soon after a jump doesn't move it" {
  (from, count) = (each(1009, 1030, 1100), each(1, 20, 100))
  var readings = twelve_weeks_of(demand_with_weekends, [jump(1008, 150.0)])
  for at in from..from + count { readings[at] = 9999.0 }
  for parts in [searched(readings), split(readings, [day, week], Options { jumps: [1008] })] {
    expect_jumps(parts, [jump(1008, 150.0)])
    expect parts.unusual == run_of(from, count)
  }
}

test "a wild reading that happens to be at the new level isn't taken for the jump" {
  var readings = twelve_weeks_of(demand_with_weekends, [jump(1008, 150.0)])
  wild = each(1005, 900)
  readings[wild] = demand_with_weekends(wild) + 150.0
  parts = searched(readings)
  expect_jumps(parts, [jump(1008, 150.0)])
  expect parts.unusual == [wild]
}

test "a jump has more than half a window between it and an end, or a named jump" {
  (at, is_found) = each(
    (24, false),
    (25, true),
    (475, true),
    (476, false),
    (524, false),
    (525, true),
    (983, true),
    (984, false),
  )
  readings = readings_of(1008, [jump(at, 150.0)], demand)
  parts = split(readings, [day], Options { jumps: [500], find_jumps: true })
  expect parts.jumps.any(found => found.at == at) == is_found
  expect parts.jumps.size == if is_found { 2 } else { 1 }
}

test "a short excursion isn't a jump, though few readings lie between it and an end" {
  (margin, size) = (each(1, 4, 30, 70), each(-150.0, 1e9))
  count = each(169 - margin, 168)
  from = each(margin, 2016 - margin - count)
  parts =
    searched(twelve_weeks_of(demand_with_weekends, [jump(from, size), jump(from + count, -size)]))
  expect parts.jumps == []
}

test "a ramp isn't a jump, however high it is" {
  (hours, height) = (each(6, 24, 100, 336), each(50.0, 150.0, -1e6))
  readings = readings_of(
    2016,
    [],
    at => demand_with_weekends(at) + height * (F64(at - 900) / F64(hours)).clamp(0.0, 1.0),
  )
  expect searched(readings).jumps == []
}

fn booming(at: Int) -> F64 {
  demand_with_weekends(at) + 100.0 * 20.0.pow(F64(at) / 2016.0)
}

test "growth across a long gap isn't a jump" {
  var readings = twelve_weeks_of(booming)
  from = each(300, 800, 1300)
  for at in from..from + each(100, 500) { readings[at] = none }
  expect searched(readings).jumps == []
}

test "a jump is found and measured on a curve" {
  jumps = [jump(each(400, 1008, 1700), -150.0)]
  parts = searched(twelve_weeks_of(booming, jumps))

  // The trend itself misses this curve by more toward the end, where the spread is about 9.
  expect_jumps(parts, jumps, tolerance: parts.spread[jumps[0].at] / 2.0)
  expect parts.unusual == []
}

test "a jump is found in a pattern that grows" {
  jumps = [jump(700, 20.0)]
  readings = sample(1440, 1.0, 1, at => daily(at) * (1.0 + F64(at) / 500.0) + so_far(jumps, at))
  expect_jumps(split(readings, [day], search), jumps, tolerance: 2.0)
}

test "the steps of a rounded reading aren't jumps" {
  readings =
    List.filled_by(1440, at => some(20.0 + F64(at / 150) + if at >= 820 { 40.0 } else { 0.0 }))
  parts = split(readings, [day], search)
  expect_jumps(parts, [jump(820, 40.0)], tolerance: 0.5)
  expect parts.unusual == []
}

test "a steady value's long outage is two jumps, and its dropouts are listed, in any unit" {
  steady = each(1.0, 100.0, 1e-9, 1e300)
  readings =
    List.filled_by(720, at => some(if 300 <= at < 360 or at % 83 == 1 { 0.0 } else { steady }))
  parts = split(readings, [day], search)
  expect_jumps(parts, [jump(300, -steady), jump(360, steady)], tolerance: 1e-9 * steady)
  expect parts.unusual == [1, 84, 167, 250, 416, 499, 582, 665]
}

test "occasional orders aren't jumps" {
  var rng = random.new(1), readings = List<F64?>()
  for _ in 0..728 {
    readings.push(if rng.chance(0.2) { 10.0 } else { 0.0 })
  }

  options = Options { find_jumps: true, least_spread: 4.0 }
  expect split(readings, [seven_days], options).jumps == []
}

test "a jump of twenty times the noise is found though no two readings are adjacent" {
  seed = each(2..18)
  jumps = [jump(35 * seed, each(20.0, -20.0))]
  var readings = sample(672, 1.0, seed, at => daily(at) + so_far(jumps, at))
  for at, edit reading in readings {
    if at % 5 != 0 and at % 5 != 2 { reading = none }
  }

  expect_jumps(split(readings, [day], search), jumps, tolerance: 2.0)
}

test "a jump is found in three repeats, though gaps hide its hour's usual rise" {
  at = each(26..48)
  jumps = [jump(at, each(-150.0, 1e9))]
  var readings = readings_of(73, jumps, demand)
  (readings[at - 24], readings[at + 23]) = (none, none)
  parts = split(readings, [day], search)
  expect_jumps(parts, jumps, tolerance: 8.0)
  expect parts.unusual == []
}

test "a long run of wild readings in three repeats isn't a jump" {
  (from, count, size) = (each(25..48), each(12, 20), each(-150.0, 1e9))
  readings = readings_of(72, [jump(from, size), jump(from + count, -size)], demand)
  expect split(readings, [day], search).jumps == []
}

test "the fit's own error doesn't make the first reading after a jump wild" {
  var rng = random.new(9216)
  size = 180 + rng.below(30)
  is_smooth = rng.chance(0.5)
  pattern = if is_smooth {
    List.filled_by(30, i => 25.0 * wave(i, 30))
  } else {
    draw_pattern(edit rng, 30)
  }

  slope = (rng.float() - 0.5) * if rng.chance(0.5) { 4.0 } else { 0.2 }

  // The last two are only just far enough apart, so moving one would lose it.
  jumps = [jump(79, 20.0), jump(123, 1e9), jump(154, -150.0)]
  readings = List.filled_by(size, at => {
    some(100.0 + slope * F64(at) + pattern[at % 30] + 20.0 * wave(at, 7) + so_far(jumps, at))
  })

  cycles = [Cycle { name: "month", length: 30 }, seven_days]
  parts = split(readings, cycles, search)
  expect_jumps(parts, jumps, tolerance: 0.5)
  expect parts.unusual == []
}
