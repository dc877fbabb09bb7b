// The search for outages that the caller hasn't named, wherever they lie and however steep the
// trend is.
import seasons { Cycle, Options, Split, split }
import ./helpers/checks {
  expect_jumps, expect_unbent_by, jump_positions, net_jump, rise, worst_error,
}
import ./helpers/samples {
  Outage, day, demand, demand_with_weekends, jump, readings_of, sample, search, seven_days, shop,
  twelve_weeks_of, wave, week, year,
}

fn reach_of_season(parts: Split) -> F64 { worst_error(parts.seasons[0].values, _ => 0.0) }

test "an outage in the last 15 of 180 months is found" {
  number = each(0.0, -9999.0)
  months = readings_of(
    180,
    [],
    at => 5000.0 + F64(at) + 200.0 * wave(at, 12) + if at == 60 { 100.0 } else { 0.0 },
  )
  parts = split(Outage { from: 165, to: 180, reads: number }.over(months), [year], search)
  expect_jumps(parts, [jump(165, number - 5170.0)], tolerance: 10.0)
  expect rise(parts.underlying_trend).is_near(176.0, 10.0)
  expect reach_of_season(parts) <= 205.0 and parts.unusual.has(60)
}

test "an outage is found in the middle of steeply growing hours" {
  hours = readings_of(
    720,
    [],
    at => 5000.0 + 20.0 * F64(at) + 80.0 * wave(at, 24) + if at == 500 { 300.0 } else { 0.0 },
  )
  parts = split(Outage { from: 246, to: 284, reads: 0.0 }.over(hours), [day], search)
  expect jump_positions(parts) == [246, 284]
  expect reach_of_season(parts) <= 90.0 and parts.worst_first.first() == 500
}

test "an outage is found in the middle of steeply growing weeks" {
  weeks = readings_of(364, [], at => 5000.0 + 10.0 * F64(at) + 100.0 * wave(at, 52))
  parts = split(
    Outage { from: 138, to: 199, reads: 0.0 }.over(weeks),
    [Cycle { name: "year", length: 52 }],
    search,
  )
  expect jump_positions(parts) == [138, 199] and reach_of_season(parts) <= 105.0
}

test "a wild reading just after a huge opening sentinel doesn't hide the outage" {
  hours = readings_of(
    2016,
    [],
    at => demand(at) + if at == 48 { 60.0 } else if at == 900 { -300.0 } else { 0.0 },
  )
  parts = split(Outage { from: 0, to: 48, reads: 1e20 }.over(hours), [day], search)
  expect jump_positions(parts) == [49] and reach_of_season(parts) <= 84.0
  expect parts.unusual == [48, 900]
}

test "a few wild readings near the end of the series don't hide the outage that they're in" {
  weeks = readings_of(530, [], at => 100.0 * F64(at) + 40.0 * wave(at, 52))
  (from, to, wild) = each((472, 530, 523), (472, 530, 524), (0, 58, 2), (0, 58, 3))
  outage = Outage { from, to, reads: -9999.0 }
  readings = Outage { from: wild, to: wild + 4, reads: -1e40 }.over(outage.over(weeks))
  parts = split(readings, [Cycle { name: "year", length: 52 }], search)
  expect jump_positions(parts) == outage.ends(530)
}

test "live readings that often tie aren't taken for part of the outage before them" {
  before = [
    1, -1, 41, 42, 2, 1, 38, 39, 0, -1, 40, 41, 2, 1, 40, 40, -1, 0, 39, 39, -1,
    1, 41, 39, 1, -1, 38, 40, -1, 0, 39, 39, 1, 2, 41, 40, -1, 1, 41, 42, 1, -1,
  ]

  quarters = before[..] + List.filled(13, 160) + [41, -1, 0, 41, 41, -1, 0, 41, 41]
  parts = split(quarters.map(n => some(F64(n))), [Cycle { name: "year", length: 4 }], search)
  expect jump_positions(parts) == [42, 55]
}

test "a series that runs into a floor and stays there has no outage" {
  (length, swing, slope) = (each(4, 24), each(0.0, 10.0, 100.0), each(1.0, 30.0, 1000.0))
  (size, is_valley) = (30 * length + 80, each(false, true))
  readings = sample(size, 1.0, 1, at => {
    from_middle = if is_valley { (at - size / 2).abs() } else { size - at }
    slope * (F64(from_middle - size / 6) + 0.4) + swing * wave(at, length)
  })

  floored = readings.map(reading => reading.map(value => max(value, 0.0)))
  expect split(floored, [Cycle { name: "cycle", length }], search).jumps == []
}

test "the search finds both ends of an outage exactly, though its first look doesn't" {
  (outage, has_week) = each(
    (Outage { from: 498, to: 834 }, true),
    (Outage { from: 449, to: 1649, reads: -9999.0 }, true),
    (Outage { from: 413, to: 461, reads: 200.0 }, false),
    (Outage { from: 402, to: 642, reads: 700.0 }, false),
  )
  cycles: List<Cycle> = if has_week { [day, week] } else { [day] }
  readings = outage.over(
    if has_week { twelve_weeks_of(demand_with_weekends) } else { twelve_weeks_of(demand) }
  )
  expect split(readings, cycles, search)
    == split(readings, cycles, Options { jumps: outage.ends(2016) })
}

test "the search finds a stuck meter's other end, if one is named" {
  outage = Outage { from: 1200, to: 1248, reads: 480.0 }
  parts = split(outage.over(twelve_weeks_of(demand)), [day], Options {
    jumps: [each(1200, 1248)],
    find_jumps: true,
  })

  expect_unbent_by(parts, outage, twelve_weeks_of(demand), [day])
}

test "an outage doesn't hide a small jump from the search" {
  outage = Outage { from: 100, to: 186, reads: -99999.0 }
  readings = outage.over(readings_of(240, [jump(49, 70.0)], demand))
  expect jump_positions(split(readings, [day], search)) == [49, 100, 186]
}

test "a shop's silent weekends aren't taken for outages, just because it has a jump" {
  var readings = shop(672, closed: 0.0)
  for at in 400..672 { readings[at] = readings[at].map(value => value + 400.0) }
  expect jump_positions(split(readings, [day], search)) == [400]
}

test "the search finds an outage and a new meter in years of days, by week and year" {
  outage = Outage { from: 1000, to: 1400 }
  var days = readings_of(
    2192,
    [jump(1400, 300.0)],
    at => 5000.0 + F64(at) / 10.0 + 1000.0 * (wave(at, 7) + wave(at, 365)),
  )
  days[500] = days[500].map(value => value + 150.0)
  cycles = [seven_days, Cycle { name: "year", length: 365 }]
  parts = split(outage.over(days), cycles, search)
  expect jump_positions(parts) == [1000, 1400] and net_jump(parts).is_near(300.0, 5.0)
  expect rise(parts.underlying_trend).is_near(219.0, 5.0)
  expect parts.unusual.filter(at => not outage.has(at)) == [500]
}

test "with a least spread, the search finds an outage and lists just the wild reading" {
  var readings = Outage { from: 1200, to: 1248 }.over(twelve_weeks_of(demand))
  readings[400] = readings[400].map(value => value + 300.0)
  parts = split(readings, [day], Options { find_jumps: true, least_spread: 20.0 })
  expect jump_positions(parts) == [1200, 1248] and parts.unusual == [400]
  expect parts.scores[400] is some(score) and score.is_near(15.0, 0.5)
}

test "a steady value's long outage is two jumps, and its dropouts are listed, in any unit" {
  steady = each(1.0, 100.0, 1e-9, 1e300)
  readings =
    List.filled_by(720, at => some(if 300 <= at < 360 or at % 83 == 1 { 0.0 } else { steady }))
  parts = split(readings, [day], search)
  expect_jumps(parts, [jump(300, -steady), jump(360, steady)], tolerance: 1e-9 * steady)
  expect parts.unusual == [1, 84, 167, 250, 416, 499, 582, 665]
}
