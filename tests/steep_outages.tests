// The search for outages on a straight trend, however steep it is.
import seasons { Cycle, Options, Split, split }
import ./jumpy { expect_jumps, jump, readings_of, rise, weekday_demand, year }
import ./samples { day, wave, worst_error }

const search = Options { find_jumps: true }

// The meter reads this number from `from` until just before `to`.
fn with_outage(take readings: List<F64?>, from: Int, to: Int, number: F64) -> List<F64?> {
  for at in from..to { readings[at] = number }
  readings
}

fn reach_of_season(parts: Split) -> F64 { worst_error(parts.seasons[0].values, _ => 0.0) }

test "an outage in the last 15 of 180 months is found" {
  number = each(0.0, -9999.0)
  months = readings_of(
    180,
    [],
    at => 5000.0 + F64(at) + 200.0 * wave(at, 12) + if at == 60 { 100.0 } else { 0.0 },
  )
  parts = split(with_outage(months, 165, 180, number), [year], search)
  expect_jumps(parts, [jump(165, number - 5170.0)], tolerance: 10.0)
  expect rise(parts.underlying_trend).is_near(176.0, 10.0)
  expect reach_of_season(parts) <= 205.0 and parts.unusual.has(60)
}

test "an outage is found in the middle of steeply growing hours" {
  hours = readings_of(
    720,
    [],
    at => 5000.0 + 20.0 * F64(at) + 80.0 * wave(at, 24) + if at == 500 { 300.0 } else { 0.0 },
  )
  parts = split(with_outage(hours, 246, 284, 0.0), [day], search)
  expect parts.jumps.map(found => found.at) == [246, 284]
  expect reach_of_season(parts) <= 90.0 and parts.worst_first.first() == 500
}

test "an outage is found in the middle of steeply growing weeks" {
  weeks = readings_of(364, [], at => 5000.0 + 10.0 * F64(at) + 100.0 * wave(at, 52))
  parts = split(with_outage(weeks, 138, 199, 0.0), [Cycle { name: "year", length: 52 }], search)
  expect parts.jumps.map(found => found.at) == [138, 199] and reach_of_season(parts) <= 105.0
}

test "a wild reading just after a huge opening sentinel doesn't hide the outage" {
  hours = readings_of(
    2016,
    [],
    at => weekday_demand(at) + if at == 48 { 60.0 } else if at == 900 { -300.0 } else { 0.0 },
  )
  parts = split(with_outage(hours, 0, 48, 1e20), [day], search)
  expect parts.jumps.map(found => found.at) == [49] and reach_of_season(parts) <= 84.0
  expect parts.unusual == [48, 900]
}
