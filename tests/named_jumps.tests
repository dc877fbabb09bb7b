// Jumps whose positions the caller gives.
import seasons { Cycle, Options, Problem, Split, split }
import ./helpers/checks { expect_jumps, expect_unbent_demand, rise }
import ./helpers/samples {
  day, demand, demand_with_weekends, jump, monthly, readings_of, so_far, twelve_weeks_of, week,
  year,
}

fn named(readings: [F64?], jumps: List<Int>) -> Split {
  split(readings, [day, week], Options { jumps })
}

test "a named jump is measured, and the growth is given without it" {
  size = each(150.0, -150.0, 1e9)
  expect_unbent_demand(
    named(twelve_weeks_of(demand_with_weekends, [jump(1008, size)]), [1008]),
    size,
  )
}

test "by default there's no jump, and the underlying trend is the trend" {
  parts = split(twelve_weeks_of(demand_with_weekends, [jump(1008, 150.0)]), [day, week])
  expect parts.jumps == [] and parts.underlying_trend == parts.trend
}

test "a wild reading at a named jump is reported, and doesn't bend its size" {
  var readings = twelve_weeks_of(demand_with_weekends, [jump(1008, 150.0)])
  (readings[400], readings[1008]) = (some(9999.0), some(9999.0))
  parts = named(readings, [1008])
  expect_jumps(parts, [jump(1008, 150.0)])
  expect parts.unusual == [400, 1008]
}

test "a jump that's named in a gap stays there, and has no ramp" {
  var readings = twelve_weeks_of(demand_with_weekends, [jump(1008, 150.0)])
  for at in 1000..1020 { readings[at] = none }
  parts = named(readings, [1008])
  expect_unbent_demand(parts, 150.0)
  expect 146.0 <= parts.trend[1008] - parts.trend[1007] <= 154.0
}

test "jumps are named in any order, and come back in order" {
  jumps = [jump(600, -90.0), jump(1916, 150.0)]
  parts = named(twelve_weeks_of(demand_with_weekends, jumps), [1916, 600])
  expect_jumps(parts, jumps)
  expect parts.unusual == []
}

test "a named jump comes back however small it is" {
  expect_unbent_demand(named(twelve_weeks_of(demand_with_weekends), [1008]), 0.0)
}

test "a jump is named in six years of months" {
  jumps = [jump(40, -100.0)]
  readings = readings_of(72, jumps, monthly)
  parts = split(readings, [year], Options { jumps: [40] })
  expect_jumps(parts, jumps, tolerance: 8.0)
  expect parts.unusual == [] and 61.0 <= rise(parts.underlying_trend) <= 81.0

  lenient = split(readings, [year], Options { jumps: [40], threshold: 1000.0 })
  expect lenient.jumps == parts.jumps and lenient.trend == parts.trend
}

test "a jump with under five observed readings on a side is refused by position" {
  at = each(-3, 0, 4, 2012, 2016, Int.min_value(), Int.max_value())
  expect named(twelve_weeks_of(demand_with_weekends), [at]) fails :stretch_too_short(refused)
    and refused == at
}

test "a short stretch is refused by the earliest jump beside one" {
  var readings = twelve_weeks_of(demand_with_weekends)
  expect named(readings, [1008, 1008]) fails :stretch_too_short(1008)
  expect named(readings, [1012, 1008]) fails :stretch_too_short(1008)
  expect named(readings, [3000, 2014, 500]) fails :stretch_too_short(2014)
  expect named(readings, [3000, 500]) fails :stretch_too_short(3000)

  readings[1010] = none
  expect named(readings, [1008, 1013]) fails :stretch_too_short(1008)
}

test "five observed readings are enough for a stretch beside a named jump" {
  for positions in [List.filled(1, 5), [2011], [1008, 1013]] {
    expect named(twelve_weeks_of(demand_with_weekends), positions).unusual == []
  }
}

test "a named jump needs three of the longest cycle, after the other checks" {
  var readings = twelve_weeks_of(demand_with_weekends)
  expect named(readings[..503], [each(250, 0)]) fails :too_short_for_jumps(Cycle {
    name: "week",
    ..,
  })

  expect named(readings[..504], [250]) succeeds
  expect named(readings[..335], [250]) fails :not_covered_twice(Cycle { name: "week", .. })

  readings[0] = none
  expect named(readings[..504], [250]) fails :too_short_for_jumps(_)
  readings[9] = F64.nan()
  expect named(readings[..504], [0]) fails :not_finite(9)
}

test "the refusals of jumps print as sentences" {
  expect "{Problem.too_short_for_jumps(week)}"
    == `a jump needs readings that span the cycle "week" (length 168) three times`
  expect "{Problem.stretch_too_short(4)}"
    == "the jump at position 4 has under 5 observed readings on one side"
}

test "a huge jump bends nothing, and hides no wild reading before it" {
  size = each(1e12, -1e14, 1e15)
  var readings = twelve_weeks_of(demand_with_weekends, [jump(1008, size)])
  expect_unbent_demand(named(readings, [1008]), size)

  readings[400] = demand_with_weekends(400) + 40.0
  expect named(readings, [1008]).unusual == [400]
}

test "readings that a jump has rounded flat have no say in the seasons" {
  size = each(1e19, -1e38, 1e300)
  jumps = [jump(600, size), jump(1400, -size)]
  var readings = twelve_weeks_of(demand_with_weekends)
  for at in 600..1400 { readings[at] = size }
  (readings[400], readings[700], readings[1500]) = (some(300.0), some(9999.0), some(300.0))
  parts = named(readings, [600, 1400])
  expect_jumps(parts, jumps, tolerance: 0.0)
  expect parts.unusual == [400, 700, 1500]
  for at in 0..2016 {
    seasonal = parts.seasons[0].values[at] + parts.seasons[1].values[at]
    expect (parts.underlying_trend[at] + seasonal).is_near(demand_with_weekends(at), 10.0)
  }
}

test "no reading is unusual if a huge jump leaves too few unrounded to show the seasons" {
  parts = named(twelve_weeks_of(demand_with_weekends, [jump(100, 1e100)]), [100])
  expect_jumps(parts, [jump(100, 1e100)])
  expect parts.unusual == []
}

test "a jump doesn't make rounded readings' flickers unusual, even in three repeats" {
  size = each(40.0, 40.5, 1e9)
  readings = List.filled_by(
    504,
    at => some(
      20.0 + (if at % 17 == 3 { 1.0 } else { 0.0 }) + (if at >= 250 { size } else { 0.0 })
    ),
  )
  parts = split(readings, [week], Options { jumps: [250] })
  expect_jumps(parts, [jump(250, size)], tolerance: 0.2)
  expect parts.unusual == []
}

test "jumps about a repeat apart don't go into the pattern of a short series" {
  jumps = [jump(247, 30.0), jump(each(416, 423, 252), -20.0)]
  readings = List.filled_by(623, at => some(demand_with_weekends(at) + so_far(jumps, at)))
  parts = named(readings, jumps.map(real => real.at))
  expect_jumps(parts, jumps, tolerance: 0.01)
  expect parts.unusual == []
}

test "the growth is found even if no stretch is as long as the cycle" {
  jumps = [jump(100, 30.0), jump(230, 50.0), jump(350, -20.0), jump(500, 1e6)]
  readings = List.filled_by(600, at => some(demand_with_weekends(at) + so_far(jumps, at)))
  parts = named(readings, jumps.map(real => real.at))
  expect_jumps(parts, jumps, tolerance: 0.01)
  expect parts.unusual == [] and rise(parts.underlying_trend).is_near(599.0 / 20.0, 0.01)
}

test "a named jump is measured across a very long gap, with the search on or off" {
  jumps = [jump(1500, 150.0)]
  var readings = twelve_weeks_of(demand, jumps)
  for at in 500..1500 { readings[at] = none }
  parts = split(readings, [day], Options { jumps: [1500], find_jumps: each(false, true) })
  expect_jumps(parts, jumps)
  expect 96.0 <= rise(parts.underlying_trend) <= 106.0 and parts.unusual == []
}
