// The "other rules" of NOTES.md, as a caller sees them.
import seasons { Cycle, Options, split }
import ./helpers/checks { worst_error }
import ./helpers/samples { daily, day, growth, load, sample, week }

fn mean(values: [F64]) -> F64 { values.sum() / F64(values.size) }

test "a season averages about 0, and the week's has no daily pattern in it" {
  parts = split(sample(6 * 168, 1.0, 1, load), [week, day])
  (by_week, by_day) = (parts.seasons[0].values, parts.seasons[1].values)
  expect by_week.chunks(168).all(repeat => mean(repeat).abs() < 0.05)
  expect by_day.chunks(24).all(repeat => mean(repeat).abs() < 0.05)
  for hour in 168..192 {
    expect mean(List.filled_by(7, i => by_week[hour + 24 * i])).abs() < 0.1
  }
}

// It grows by a tenth on each repeat.
fn fast_swelling(hour: Int) -> F64 { daily(hour) * (1.0 + F64(hour) / 240.0) }

test "a pattern can grow from six repeats' worth of readings on, and is averaged before that" {
  (size, missing, can_grow) = each((143, 0, false), (144, 0, true), (150, 7, false), (150, 6, true))
  var readings = sample(size, 0.0, 0, fast_swelling)
  for i in 0..missing { readings[60 + i] = none }

  // Hour 18 is the pattern's lowest, and it's 22 lower four days later.
  parts = split(readings, [day])
  fall = parts.seasons[0].values[18] - parts.seasons[0].values[18 + 96]
  expect fall.is_near(if can_grow { 22.0 } else { 0.0 }, if can_grow { 1.0 } else { 7.0 })
  expect parts.remainder[18] is some(rest) and (rest.abs() < 1.0) == can_grow
}

test "past its last reading, a pattern goes on growing for one repeat" {
  readings = sample(10 * 24, 0.0, 0, fast_swelling) + List<F64?>.filled(4 * 24, none)
  values = split(readings, [day]).seasons[0].values
  expect values[18 + 10 * 24].is_near(fast_swelling(18 + 10 * 24), 1.0)
  expect values[18 + 13 * 24].is_near(fast_swelling(18 + 10 * 24), 1.0)
}

test "past the first and last readings, the trend keeps its slope for half a window" {
  (options, reach) = each((Options {}, 24), (Options { trend_window: 81 }, 40))
  var readings = sample(500, 0.0, 0, hour => F64(hour) + daily(hour))
  for at, edit reading in readings {
    if at < 100 or at > 400 { reading = none }
  }

  trend = split(readings, [day], options).trend
  expect worst_error(trend, at => F64(at.clamp(100 - reach, 400 + reach))) < 0.001
}

test "a window that's longer than the series keeps the slope for half of the series" {
  var readings = sample(300, 0.0, 0, hour => F64(hour) + daily(hour))
  for at in 100..300 { readings[at] = none }
  trend = split(readings, [day], Options { trend_window: 1000 }).trend
  expect worst_error(trend, at => F64(min(at, 99 + 150))) < 0.001
}

test "across a gap the trend is a straight line, though it curves on both sides" {
  var readings = sample(600, 0.1, 2, hour => 50.0 * (F64(hour) / 80.0).sin() + daily(hour))
  for at in 200..350 { readings[at] = none }
  trend = split(readings, [day]).trend
  slope = (trend[350] - trend[199]) / 151.0
  expect worst_error(trend[199..351], i => trend[199] + slope * F64(i)) < 1e-9
  expect slope < -0.3
}

test "a position that never has a reading gets a value between its neighbors'" {
  var readings = sample(10 * 24, 0.0, 0, hour => growth(hour) + daily(hour))
  position = each(0, 6, 23)
  for at in position..readings.size by 24 { readings[at] = none }
  values = split(readings, [day]).seasons[0].values
  at = 96 + position
  expect values[at].is_near((values[at - 1] + values[at + 1]) / 2.0, 1e-6)
}

test "the spread is the noise's standard deviation, however many repeats there are" {
  cycle = Cycle { name: "long", length: 500 }
  spread = split(sample(each(3, 4, 6, 20) * 500, 3.0, 3, growth), [cycle]).spread
  expect mean(spread).is_near(3.0, 0.3)
}

test "the spread is wider in a noisy stretch, and at a noisy position of a cycle" {
  var readings = sample(100 * 24, 1.0, 4, daily)
  loud = sample(100 * 24, 10.0, 5, daily)
  for at, edit reading in readings {
    if at % 24 == 3 or 1200 <= at < 1500 { reading = loud[at] }
  }

  spread = split(readings, [day]).spread
  expect spread[240] < 2.0 and spread[243] > 6.0 and spread[1350] > 6.0
}

test "the spread errs on the wide side in a very short series" {
  cycles = [Cycle { name: "year", length: 4 }]
  spreads = List.filled_by(100, seed => split(sample(8, 1.0, seed, growth), cycles).spread[0])
  expect 2.0 < mean(spreads) < 4.0
}

test "with no noise, the spread is a thousandth of the usual step, or else rounding error" {
  sloping = split(sample(240, 0.0, 0, hour => 7.0 * F64(hour)), [day])
  expect sloping.spread.all(spread => spread.is_near(0.007, 0.0001))

  level = split(sample(240, 0.0, 0, _ => 1e6), [day])
  expect level.spread.all(spread => 1e-9 < spread < 1e-7)
  expect split(sample(240, 0.0, 0, _ => 0.0), [day]).spread.all(spread => spread > 0.0)
}

test "a lasting change at one hour goes into the pattern, and a large one has to last longer" {
  (size, days, is_followed) = each((30.0, 22, true), (1000.0, 21, false), (1000.0, 55, true))
  changed = List.filled_by(days, i => (100 + i) * 24 + 3)
  var readings = sample(200 * 24, 1.0, 6, daily)
  for at in changed { readings[at] = daily(at) + size }

  parts = split(readings, [day])
  middle = changed[days / 2]
  expect parts.expected_at(middle)
    .is_near(daily(middle) + if is_followed { size } else { 0.0 }, 5.0)
}
