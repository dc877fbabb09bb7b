// What the search mustn't take for a jump, or let move one.
import random
import seasons { Options, split }
import ./helpers/checks { expect_jumps }
import ./helpers/samples {
  booming, day, demand, demand_with_weekends, growth, jump, readings_of, run_of, search, searched,
  seven_days, twelve_weeks_of, week,
}

test "a run of wild readings just before a jump stays with the old level" {
  (count, miss) = (each(1, 2, 3, 20, 100), each(9999.0, -500.0, 75.0, 220.0))
  var readings = twelve_weeks_of(demand_with_weekends, [jump(1008, 150.0)])
  for at in 1008 - count..1008 { readings[at] = readings[at].map(value => value + miss) }
  parts = searched(readings)
  expect_jumps(parts, [jump(1008, 150.0)])
  expect parts.unusual == run_of(1008 - count, count)
}

test "a run of wild readings soon after a jump doesn't move it" {
  (from, count) = (each(1009, 1030, 1100), each(1, 20, 100))
  var readings = twelve_weeks_of(demand_with_weekends, [jump(1008, 150.0)])
  for at in from..from + count { readings[at] = 9999.0 }
  for parts in [searched(readings), split(readings, [day, week], Options { jumps: [1008] })] {
    expect_jumps(parts, [jump(1008, 150.0)])
    expect parts.unusual == run_of(from, count)
  }
}

test "a wild reading that happens to be at the new level isn't taken for the jump" {
  var readings = twelve_weeks_of(demand_with_weekends, [jump(1008, 150.0)])
  wild = each(1005, 900)
  readings[wild] = demand_with_weekends(wild) + 150.0
  parts = searched(readings)
  expect_jumps(parts, [jump(1008, 150.0)])
  expect parts.unusual == [wild]
}

test "a short excursion isn't a jump, though few readings lie between it and an end" {
  (margin, size) = (each(1, 4, 30, 70), each(-150.0, 1e9))
  count = each(169 - margin, 168)
  from = each(margin, 2016 - margin - count)
  parts =
    searched(twelve_weeks_of(demand_with_weekends, [jump(from, size), jump(from + count, -size)]))
  expect parts.jumps == []
}

fn ramp(at: Int, from: Int, to: Int) -> F64 { (F64(at - from) / F64(to - from)).clamp(0.0, 1.0) }

test "a ramp isn't a jump, however high it is" {
  (hours, height) = (each(6, 24, 100, 336), each(50.0, 150.0, -1e6))
  readings =
    readings_of(2016, [], at => demand_with_weekends(at) + height * ramp(at, 900, 900 + hours))
  expect searched(readings).jumps == []
}

test "growth across a long gap isn't a jump" {
  var readings = twelve_weeks_of(booming)
  from = each(300, 800, 1300)
  for at in from..from + each(100, 500) { readings[at] = none }
  expect searched(readings).jumps == []
}

test "the steps of a rounded reading aren't jumps" {
  readings =
    List.filled_by(1440, at => some(20.0 + F64(at / 150) + if at >= 820 { 40.0 } else { 0.0 }))
  parts = split(readings, [day], search)
  expect_jumps(parts, [jump(820, 40.0)], tolerance: 0.5)
  expect parts.unusual == []
}

test "occasional orders aren't jumps" {
  var rng = random.new(1), readings = List<F64?>()
  for _ in 0..728 {
    readings.push(if rng.chance(0.2) { 10.0 } else { 0.0 })
  }

  options = Options { find_jumps: true, least_spread: 4.0 }
  expect split(readings, [seven_days], options).jumps == []
}

test "a long run of wild readings in three repeats isn't a jump" {
  (from, count, size) = (each(25..48), each(12, 20), each(-150.0, 1e9))
  readings = readings_of(72, [jump(from, size), jump(from + count, -size)], demand)
  expect split(readings, [day], search).jumps == []
}

test "the search finds nothing in growth or a ramp, and changes no number" {
  (growth, climb) = each((0.0, 0.0), (100.0, 0.0), (0.0, 150.0))
  readings = readings_of(
    2016,
    [],
    at => demand_with_weekends(at)
      + growth * 20.0.pow(F64(at) / 2016.0)
      + climb * ramp(at, 840, 1176),
  )
  parts = searched(readings)
  expect parts.jumps == [] and parts.unusual == [] and parts == split(readings, [day, week])
}

test "a wild reading just before a found jump stays with the old level" {
  var readings = twelve_weeks_of(demand_with_weekends, [jump(1008, 150.0)])
  (readings[400], readings[1008]) = (some(9999.0), some(9999.0))
  parts = searched(readings)
  expect_jumps(parts, [jump(1009, 150.0)])
  expect parts.unusual == [400, 1008]
}
