// Outages that read one number, and so are dead stretches once their jumps are named or found.
import seasons { Cycle, Options, split }
import ./helpers/checks {
  expect_jumps, expect_unbent_by, jump_positions, net_jump, rise, worst_error,
}
import ./helpers/samples {
  Outage, day, demand, demand_with_weekends, jump, monthly, readings_of, search, twelve_weeks_of,
  wave, week, year,
}

fn named_or_not(outage: Outage) -> Options { each(search, Options { jumps: outage.ends(2016) }) }

test "an outage at 0 bends neither the growth nor the daily pattern" {
  (from, to, tolerance) = each((1200, 1248, 5.0), (1212, 1260, 5.0), (1200, 1440, 10.0))
  outage = Outage { from, to }
  parts = split(outage.over(twelve_weeks_of(demand)), [day], named_or_not(outage))
  expect_unbent_by(parts, outage, twelve_weeks_of(demand), [day])
  expect net_jump(parts).abs() <= 4.0
  expect worst_error(parts.trend[from..to], _ => 0.0) <= tolerance
}

test "an outage at a sentinel bends neither the growth nor the daily pattern" {
  outage = Outage { from: 1200, to: 1248, reads: -9999.0 }
  parts = split(outage.over(twelve_weeks_of(demand)), [day], named_or_not(outage))
  expect_unbent_by(parts, outage, twelve_weeks_of(demand), [day])
  expect net_jump(parts).abs() <= 4.0
  expect worst_error(parts.trend[1200..1248], _ => -9999.0) <= 5.0
}

test "a wild reading is listed, in an outage or outside it" {
  outage = Outage { from: 1200, to: 1248 }
  var readings = outage.over(twelve_weeks_of(demand))
  (readings[400], readings[1220]) = (some(9999.0), some(9999.0))
  parts = split(readings, [day], named_or_not(outage))
  expect_unbent_by(parts, outage, twelve_weeks_of(demand), [day], wild: [400])
  expect parts.unusual.has(1220)
}

test "the jumps around an outage add up to what a new meter adds" {
  outage = Outage { from: 1200, to: 1248 }
  readings = outage.over(twelve_weeks_of(demand, [jump(1248, 150.0)]))
  parts = split(readings, [day], named_or_not(outage))
  expect_unbent_by(parts, outage, twelve_weeks_of(demand), [day])
  expect 146.0 <= net_jump(parts) <= 154.0
}

test "the first or the last stretch can be dead" {
  outage = each(Outage { from: 1968, to: 2016 }, Outage { from: 0, to: 48 })
  parts = split(outage.over(twelve_weeks_of(demand)), [day], named_or_not(outage))
  expect_unbent_by(parts, outage, twelve_weeks_of(demand), [day])
}

test "an outage of two weeks doesn't bend the weekly pattern" {
  outage = Outage { from: 1008, to: 1344 }
  plain = twelve_weeks_of(demand_with_weekends)
  parts = split(outage.over(plain), [day, week], named_or_not(outage))
  expect_unbent_by(parts, outage, plain, [day, week])
  expect net_jump(parts).abs() <= 4.0
}

test "half a year at 0 doesn't bend six years' growth" {
  readings = Outage { from: 27, to: 33 }.over(readings_of(72, [], monthly))
  parts = split(readings, [year], Options { jumps: [27, 33] })
  expect net_jump(parts).abs() <= 4.0 and 67.0 <= rise(parts.underlying_trend) <= 77.0
}

test "a dip that keeps its pattern is an ordinary stretch" {
  readings = twelve_weeks_of(demand, [jump(1200, -150.0), jump(1248, 150.0)])
  parts = split(readings, [day], search)
  expect_jumps(parts, [jump(1200, -148.7), jump(1248, 150.2)], tolerance: 0.05)
}

test "an outage is an ordinary stretch if the live readings don't cover the cycle twice" {
  readings = Outage { from: 18, to: 78 }.over(twelve_weeks_of(demand)[..96])
  parts = split(readings, [day], Options { jumps: [18, 78] })
  expect_jumps(parts, [jump(18, -489.3), jump(78, 517.8)], tolerance: 0.05)
}

test "a steady value has no live readings, so just its dropouts are listed" {
  steady = each(1.0, 0.001, 100.0)
  var readings = Outage { from: 500, to: 560 }.over(List.filled(720, some(steady)))
  (readings[50], readings[131]) = (some(0.0), some(0.0))
  parts = split(readings, [day], search)
  expect_jumps(parts, [jump(500, -steady), jump(560, steady)], tolerance: 1e-9 * steady)
  expect parts.unusual.filter(at => not (500 <= at < 560)) == [50, 131]
}

test "dead stretches that follow each other have a level each" {
  (zero, sentinel) =
    (Outage { from: 1200, to: 1248 }, Outage { from: 1248, to: 1300, reads: -9999.0 })
  readings = sentinel.over(zero.over(twelve_weeks_of(demand, [jump(1300, 150.0)])))
  parts = split(readings, [day], each(search, Options { jumps: [1200, 1248, 1300] }))
  expect_jumps(parts, [jump(1200, -561.0), jump(1248, -10001.0), jump(1300, 10712.0)])
  expect 96.0 <= rise(parts.underlying_trend) <= 106.0
}

test "a flaky time between two steady ones gets the same split in any unit" {
  in_unit = each(1.0, 0.001)
  flaky = List.filled_by(720, at => if 200 <= at < 500 and at % 29 != 3 and at % 100 < 85 {
    0.0
  } else {
    1.0
  })

  options = Options { jumps: [200, 500] }
  parts = split(flaky.map(share => some(share * in_unit)), [day], options)
  in_percent = split(flaky.map(share => some(share * 100.0)), [day], options)
  expect parts.unusual == in_percent.unusual
  expect worst_error(parts.spread, at => in_percent.spread[at] / 100.0 * in_unit) < 1e-9 * in_unit
}

test "an outage on an even curve bends neither the growth nor the level" {
  (from, to, change) = each((240, 300, 0.0), (60, 120, 0.0), (240, 300, 300.0))
  outage = Outage { from, to }
  weeks =
    readings_of(364, [jump(to, change)], at => 5000.0 + F64(at * at) / 100.0 + 200.0 * wave(at, 52))
  parts = split(outage.over(weeks), [Cycle { name: "year", length: 52 }], named_or_not(outage))
  expect jump_positions(parts) == outage.ends(2016)
  expect rise(parts.underlying_trend).is_near(1318.0, 65.0)
    and net_jump(parts).is_near(change, 50.0)
  expect parts.unusual.all(at => from <= at < to)
}

test "naming their ends mends a late outage, two that are close together, and a stuck meter" {
  outages: List<Outage> = each(
    [Outage { from: 1892, to: 1992 }],
    [Outage { from: 1200, to: 1248 }, Outage { from: 1272, to: 1320 }],
    [Outage { from: 1200, to: 1300, reads: twelve_weeks_of(demand)[1199] }],
  )
  var readings = twelve_weeks_of(demand)
  for outage in outages { readings = outage.over(readings) }
  parts = split(readings, [day], Options { jumps: outages.flat_map(outage => outage.ends(2016)) })
  expect net_jump(parts).abs() <= 4.0 and 96.0 <= rise(parts.underlying_trend) <= 106.0
  expect parts.unusual.all(at => outages.any(outage => outage.has(at)))
}
