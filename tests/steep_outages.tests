// The search for outages on a straight trend, however steep it is.
import random
import seasons { Cycle, Options, Split, split }
import ./helpers/checks { expect_jumps, jump_positions, rise, worst_error }
import ./helpers/draws { Calendar, Timing, draw_pattern, draw_readings }
import ./helpers/samples {
  Outage, day, demand, jump, readings_of, rounded, sample, search, wave, year,
}

fn reach_of_season(parts: Split) -> F64 { worst_error(parts.seasons[0].values, _ => 0.0) }

test "an outage in the last 15 of 180 months is found" {
  number = each(0.0, -9999.0)
  months = readings_of(
    180,
    [],
    at => 5000.0 + F64(at) + 200.0 * wave(at, 12) + if at == 60 { 100.0 } else { 0.0 },
  )
  parts = split(Outage { from: 165, to: 180, reads: number }.over(months), [year], search)
  expect_jumps(parts, [jump(165, number - 5170.0)], tolerance: 10.0)
  expect rise(parts.underlying_trend).is_near(176.0, 10.0)
  expect reach_of_season(parts) <= 205.0 and parts.unusual.has(60)
}

test "an outage is found in the middle of steeply growing hours" {
  hours = readings_of(
    720,
    [],
    at => 5000.0 + 20.0 * F64(at) + 80.0 * wave(at, 24) + if at == 500 { 300.0 } else { 0.0 },
  )
  parts = split(Outage { from: 246, to: 284, reads: 0.0 }.over(hours), [day], search)
  expect jump_positions(parts) == [246, 284]
  expect reach_of_season(parts) <= 90.0 and parts.worst_first.first() == 500
}

test "an outage is found in the middle of steeply growing weeks" {
  weeks = readings_of(364, [], at => 5000.0 + 10.0 * F64(at) + 100.0 * wave(at, 52))
  parts = split(
    Outage { from: 138, to: 199, reads: 0.0 }.over(weeks),
    [Cycle { name: "year", length: 52 }],
    search,
  )
  expect jump_positions(parts) == [138, 199] and reach_of_season(parts) <= 105.0
}

test "a wild reading just after a huge opening sentinel doesn't hide the outage" {
  hours = readings_of(
    2016,
    [],
    at => demand(at) + if at == 48 { 60.0 } else if at == 900 { -300.0 } else { 0.0 },
  )
  parts = split(Outage { from: 0, to: 48, reads: 1e20 }.over(hours), [day], search)
  expect jump_positions(parts) == [49] and reach_of_season(parts) <= 84.0
  expect parts.unusual == [48, 900]
}

test "a few wild readings near the end of the series don't hide the outage that they're in" {
  weeks = readings_of(530, [], at => 100.0 * F64(at) + 40.0 * wave(at, 52))
  (from, to, wild) = each((472, 530, 523), (472, 530, 524), (0, 58, 2), (0, 58, 3))
  outage = Outage { from, to, reads: -9999.0 }
  readings = Outage { from: wild, to: wild + 4, reads: -1e40 }.over(outage.over(weeks))
  parts = split(readings, [Cycle { name: "year", length: 52 }], search)
  expect jump_positions(parts) == outage.ends(530)
}

test "live readings that often tie aren't taken for part of the outage before them" {
  before = [
    1, -1, 41, 42, 2, 1, 38, 39, 0, -1, 40, 41, 2, 1, 40, 40, -1, 0, 39, 39, -1,
    1, 41, 39, 1, -1, 38, 40, -1, 0, 39, 39, 1, 2, 41, 40, -1, 1, 41, 42, 1, -1,
  ]

  quarters = before[..] + List.filled(13, 160) + [41, -1, 0, 41, 41, -1, 0, 41, 41]
  parts = split(quarters.map(n => some(F64(n))), [Cycle { name: "year", length: 4 }], search)
  expect jump_positions(parts) == [42, 55]
}

type OneCycle = Calendar where it is :quarters | :days | :months | :hours | :weeks

// This is the rise in one reading. The noise has a standard deviation of 1.
table Steepness | slope: F64 {
  level         | 0.0
  gentle        | 0.3
  steep         | 6.0
  very_steep    | 100.0
  sheer         | 1e6
}

// How many times further the outage's number is from the level than it needs to be.
table Distance | factor: F64 {
  barely       | 1.0
  plainly      | 30.0
  absurdly     | 1e18
}

type Repeats = Int where 8 <= it <= 16

data Drawn {
  calendar: OneCycle,
  repeats: Repeats,
  steepness: Steepness,
  is_falling: Bool,
  timing: Timing,
  distance: Distance,
  is_low: Bool,
  // Whether a tenth of the outage is a run of wild readings.
  is_flaky: Bool,
  // Whether the readings are whole numbers at two heights, so that many of them tie.
  has_ties: Bool,
  // This chooses the pattern, the noise, and the outage's start and length.
  seed: u32,
}

test "the search gives the split that naming an outage would, however steep the trend is" (
  drawn: Drawn,
) {
  length = drawn.calendar.longest()
  least = max(length + 1, 8)
  size = least * drawn.repeats
  slope = if drawn.is_falling { -drawn.steepness.slope } else { drawn.steepness.slope }
  var rng = random.new(Int(drawn.seed))
  pattern = if drawn.has_ties {
    List.filled_by(length, at => 40.0 * F64(2 * at / length))
  } else {
    draw_pattern(edit rng, length)
  }

  var readings = draw_readings(edit rng, size, pattern, at => slope * F64(at))
  if drawn.has_ties { readings = rounded(readings) }

  count = least + rng.below(2 * least)
  from = drawn.timing.start(edit rng, size - count, margin: least)

  // README.md asks for three swings, and a few readings' growth.
  to = from + count
  far = drawn.distance.factor * (160.0 + 4.0 * slope.abs())
  ends = [slope * F64(from), slope * F64(to)]
  number = if drawn.is_low { min(ends[0], ends[1]) - far } else { max(ends[0], ends[1]) + far }
  outage = Outage { from, to, reads: number }
  readings = outage.over(readings)
  if drawn.is_flaky {
    wild = min(count / 10, 4)
    start = from + 1 + rng.below(count - wild - 2)
    readings = Outage { from: start, to: start + wild, reads: -1e40 }.over(readings)
  }

  cycles = drawn.calendar.cycles()
  jumps = outage.ends(size)
  parts = split(readings, cycles, search)
  expect jump_positions(parts) == jumps
  expect parts == split(readings, cycles, Options { jumps })
}

test "a series that runs into a floor and stays there has no outage" {
  (length, swing, slope) = (each(4, 24), each(0.0, 10.0, 100.0), each(1.0, 30.0, 1000.0))
  (size, is_valley) = (30 * length + 80, each(false, true))
  readings = sample(size, 1.0, 1, at => {
    from_middle = if is_valley { (at - size / 2).abs() } else { size - at }
    slope * (F64(from_middle - size / 6) + 0.4) + swing * wave(at, length)
  })

  floored = readings.map(reading => reading.map(value => max(value, 0.0)))
  expect split(floored, [Cycle { name: "cycle", length }], search).jumps == []
}
