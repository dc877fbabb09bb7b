// What the trend and the seasons are where readings are missing.
import random
import seasons { Options, split }
import ./helpers/checks { rms_error, worst_error }
import ./helpers/samples { daily, day, growth, load, sample, week }

test "gaps are filled with what the readings would have been" {
  var readings = sample(8 * 168, 2.0, 4, load), rng = random.new(4)
  (from, to) = each((0, 100), (500, 850), (1244, 1344))
  for at, edit reading in readings {
    if from <= at < to or rng.chance(0.2) { reading = none }
  }

  parts = split(readings, [day, week])
  expect rms_error(parts.trend, growth) < 0.7
  expect rms_error(List.filled_by(to - from, i => parts.expected_at(from + i)), i => load(from + i))
    < 3.0
}

test "past the first and last readings, the trend keeps its slope for half a window" {
  (options, reach) = each((Options {}, 24), (Options { trend_window: 81 }, 40))
  var readings = sample(500, 0.0, 0, hour => F64(hour) + daily(hour))
  for at, edit reading in readings {
    if at < 100 or at > 400 { reading = none }
  }

  trend = split(readings, [day], options).trend
  expect worst_error(trend, at => F64(at.clamp(100 - reach, 400 + reach))) < 0.001
}

test "a window that's longer than the series keeps the slope for half of the series" {
  var readings = sample(300, 0.0, 0, hour => F64(hour) + daily(hour))
  for at in 100..300 { readings[at] = none }
  trend = split(readings, [day], Options { trend_window: 1000 }).trend
  expect worst_error(trend, at => F64(min(at, 99 + 150))) < 0.001
}

test "across a gap the trend is a straight line, though it curves on both sides" {
  var readings = sample(600, 0.1, 2, hour => 50.0 * (F64(hour) / 80.0).sin() + daily(hour))
  for at in 200..350 { readings[at] = none }
  trend = split(readings, [day]).trend
  slope = (trend[350] - trend[199]) / 151.0
  expect worst_error(trend[199..351], i => trend[199] + slope * F64(i)) < 1e-9
  expect slope < -0.3
}

test "a position that never has a reading gets a value between its neighbors'" {
  var readings = sample(10 * 24, 0.0, 0, hour => growth(hour) + daily(hour))
  position = each(0, 6, 23)
  for at in position..readings.size by 24 { readings[at] = none }
  values = split(readings, [day]).seasons[0].values
  at = 96 + position
  expect values[at].is_near((values[at - 1] + values[at + 1]) / 2.0, 1e-6)
}
