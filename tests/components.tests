// Whether a split finds the parts that a series was built from.
import math { tau }
import random
import seasons { Cycle, split }
import ./helpers/checks { rms_error, worst_error }
import ./helpers/draws { draw_pattern }
import ./helpers/samples { daily, day, growth, load, sample, seven_days, week, weekly }

test "a line and one pattern come apart exactly, from two repeats on" {
  size = each(48, 49, 71, 120, 144, 500)
  parts = split(sample(size, 0.0, 0, hour => growth(hour) + daily(hour)), [day])
  expect worst_error(parts.trend, growth) < 0.001
  expect worst_error(parts.seasons[0].values, daily) < 0.001
}

test "growth, the day and the week are found under noise" {
  parts = split(sample(each(2, 4, 12) * 168, 2.0, 1, load), [day, week])
  expect rms_error(parts.trend, growth) < 0.5
  expect rms_error(parts.seasons[0].values, daily) < 2.0
  expect rms_error(parts.seasons[1].values, weekly) < 2.0
}

test "the order of the cycles only sets the order of the seasons" {
  readings = sample(600, 2.0, 2, load)
  (a, b) = (split(readings, [day, week]), split(readings, [week, day]))
  expect b.seasons.map(season => season.name) == ["week", "day"]
  expect a.season("day") == a.seasons[0].values[..] and a.season("year") is none
  expect worst_error(b.seasons[1].values, at => a.seasons[0].values[at]) < 1e-9
  expect worst_error(b.seasons[0].values, at => a.seasons[1].values[at]) < 1e-9
}

test "cycles that don't divide each other are told apart" {
  (five, seven) = ([4.0, -1.0, 0.0, -5.0, 2.0], [9.0, 3.0, -3.0, -3.0, 0.0, 1.0, -7.0])
  cycles = [Cycle { name: "five", length: 5 }, Cycle { name: "seven", length: 7 }]
  parts = split(sample(300, 0.0, 0, at => 10.0 + five[at % 5] + seven[at % 7]), cycles)
  expect worst_error(parts.seasons[0].values, at => five[at % 5]) < 0.01
  expect worst_error(parts.seasons[1].values, at => seven[at % 7]) < 0.01
}

fn swelling(hour: Int) -> F64 { daily(hour) * (1.0 + F64(hour) / 500.0) }

test "a season may grow" {
  parts = split(sample(1000, 0.5, 3, hour => growth(hour) + swelling(hour)), [day])
  expect rms_error(parts.seasons[0].values, swelling) < 0.5
}

test "gaps are filled with what the readings would have been" {
  var readings = sample(8 * 168, 2.0, 4, load), rng = random.new(4)
  (from, to) = each((0, 100), (500, 850), (1244, 1344))
  for at, edit reading in readings {
    if from <= at < to or rng.chance(0.2) { reading = none }
  }

  parts = split(readings, [day, week])
  expect rms_error(parts.trend, growth) < 0.7
  expect rms_error(List.filled_by(to - from, i => parts.expected_at(from + i)), i => load(from + i))
    < 3.0
}

// Readings a whole repeat apart don't show the slope here, since the other pattern doesn't cancel.
test "cycles that don't divide each other raise no false alarms in a short series" {
  cycles = [Cycle { name: "five", length: 5 }, Cycle { name: "seven", length: 7 }]
  var rng = random.new(1), alarms = 0
  for seed in 0..100 {
    seven = draw_pattern(edit rng, 7)
    var readings = sample(38, 1.0, seed, at => 7.0 * F64(at % 5) + seven[at % 7])
    for _ in 0..4 { readings[rng.below(38)] = none }
    alarms += split(readings, cycles).unusual.size
  }

  expect alarms == 0
}

// Returns how many of 40 precise daily series, with a drawn week and a wave, have a false alarm.
fn series_with_alarms(size: Size, wave_length: Int, gaps: Int) -> Int {
  cycles = [seven_days, Cycle { name: "wave", length: wave_length }]
  var rng = random.new(1), count = 0
  for seed in 0..40 {
    seven = draw_pattern(edit rng, 7)
    var readings = sample(size, 0.1, seed, at => {
      0.1 * F64(at) + seven[at % 7] + 20.0 * (tau * F64(at) / F64(wave_length) + 1.0).sin()
    })

    for _ in 0..gaps { readings[1 + rng.below(size - 2)] = none }
    if not split(readings, cycles).unusual.is_empty() { count += 1 }
  }

  count
}

test "ten weeks of precise readings seldom raise a false alarm by week and month" {
  expect series_with_alarms(70, 30, gaps: 0) <= 4
}

test "two years of precise readings with gaps seldom raise a false alarm by week and year" {
  expect series_with_alarms(730, 365, gaps: 75) <= 1
}
