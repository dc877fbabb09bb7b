// Whether a split finds the parts that a series was built from, and how its patterns may change.
import seasons { split }
import ./helpers/checks { mean, rms_error, worst_error }
import ./helpers/samples { daily, day, growth, load, sample, week, weekly }

test "a line and one pattern come apart exactly, from two repeats on" {
  size = each(48, 49, 71, 120, 144, 500)
  parts = split(sample(size, 0.0, 0, hour => growth(hour) + daily(hour)), [day])
  expect worst_error(parts.trend, growth) < 0.001
  expect worst_error(parts.seasons[0].values, daily) < 0.001
}

test "growth, the day and the week are found under noise" {
  parts = split(sample(each(2, 4, 12) * 168, 2.0, 1, load), [day, week])
  expect rms_error(parts.trend, growth) < 0.5
  expect rms_error(parts.seasons[0].values, daily) < 2.0
  expect rms_error(parts.seasons[1].values, weekly) < 2.0
}

test "the order of the cycles only sets the order of the seasons" {
  readings = sample(600, 2.0, 2, load)
  (a, b) = (split(readings, [day, week]), split(readings, [week, day]))
  expect b.seasons.map(season => season.name) == ["week", "day"]
  expect a.season("day") == a.seasons[0].values[..] and a.season("year") is none
  expect worst_error(b.seasons[1].values, at => a.seasons[0].values[at]) < 1e-9
  expect worst_error(b.seasons[0].values, at => a.seasons[1].values[at]) < 1e-9
}

fn swelling(hour: Int) -> F64 { daily(hour) * (1.0 + F64(hour) / 500.0) }

test "a season may grow" {
  parts = split(sample(1000, 0.5, 3, hour => growth(hour) + swelling(hour)), [day])
  expect rms_error(parts.seasons[0].values, swelling) < 0.5
}

test "a season averages about 0, and the week's has no daily pattern in it" {
  parts = split(sample(6 * 168, 1.0, 1, load), [week, day])
  (by_week, by_day) = (parts.seasons[0].values, parts.seasons[1].values)
  expect by_week.chunks(168).all(repeat => mean(repeat).abs() < 0.05)
  expect by_day.chunks(24).all(repeat => mean(repeat).abs() < 0.05)
  for hour in 168..192 {
    expect mean(List.filled_by(7, i => by_week[hour + 24 * i])).abs() < 0.1
  }
}

// It grows by a tenth on each repeat.
fn fast_swelling(hour: Int) -> F64 { daily(hour) * (1.0 + F64(hour) / 240.0) }

test "a pattern can grow from six repeats' worth of readings on, and is averaged before that" {
  (size, missing, can_grow) = each((143, 0, false), (144, 0, true), (150, 7, false), (150, 6, true))
  var readings = sample(size, 0.0, 0, fast_swelling)
  for i in 0..missing { readings[60 + i] = none }

  // Hour 18 is the pattern's lowest, and it's 22 lower four days later.
  parts = split(readings, [day])
  fall = parts.seasons[0].values[18] - parts.seasons[0].values[18 + 96]
  expect fall.is_near(if can_grow { 22.0 } else { 0.0 }, if can_grow { 1.0 } else { 7.0 })
  expect parts.remainder[18] is some(rest) and (rest.abs() < 1.0) == can_grow
}

test "past its last reading, a pattern goes on growing for one repeat" {
  readings = sample(10 * 24, 0.0, 0, fast_swelling) + List<F64?>.filled(4 * 24, none)
  values = split(readings, [day]).seasons[0].values
  expect values[18 + 10 * 24].is_near(fast_swelling(18 + 10 * 24), 1.0)
  expect values[18 + 13 * 24].is_near(fast_swelling(18 + 10 * 24), 1.0)
}

test "a lasting change at one hour goes into the pattern, and a large one has to last longer" {
  (size, days, is_followed) = each((30.0, 22, true), (1000.0, 21, false), (1000.0, 55, true))
  changed = List.filled_by(days, i => (100 + i) * 24 + 3)
  var readings = sample(200 * 24, 1.0, 6, daily)
  for at in changed { readings[at] = daily(at) + size }

  parts = split(readings, [day])
  middle = changed[days / 2]
  expect parts.expected_at(middle)
    .is_near(daily(middle) + if is_followed { size } else { 0.0 }, 5.0)
}
