// Whether wild readings are reported and resisted, and ordinary ones are left alone.
import random
import seasons { Cycle, split }
import ./helpers/checks { mean, rms_error, worst_error }
import ./helpers/samples { daily, day, growth, is_open, load, sample, seven_days, week }

test "wild readings are listed and bend nothing, however large they are" {
  var readings = sample(5 * 168, 1.0, 1, load)
  clean = split(readings, [day, week])
  (wild, size) = ([0, 200, 201, 555, 839], each(15.0, -500.0, 1e9, -1e300))
  for at in wild { readings[at] = load(at) + size }

  parts = split(readings, [day, week])
  expect clean.unusual == [] and parts.unusual == wild
  expect worst_error(parts.trend, at => clean.trend[at]) < 0.1
  expect worst_error(parts.seasons[0].values, at => clean.seasons[0].values[at]) < 1.0
  expect worst_error(parts.seasons[1].values, at => clean.seasons[1].values[at]) < 1.0
}

test "a tenth of the readings can be wild, and another tenth missing" {
  var readings = sample(40 * 24, 1.0, 2, hour => growth(hour) + daily(hour))
  var rng = random.new(2), wild = List<Int>()
  for at, edit reading in readings {
    match rng.below(10) {
      0 => reading = none
      1 => {
        reading = 9999.0
        wild.push(at)
      }
      else => {}
    }
  }

  parts = split(readings, [day])
  expect parts.unusual == wild
  expect rms_error(parts.trend, growth) < 0.3
}

test "a day's outage is unusual, and isn't a dip in the trend" {
  var readings = sample(5 * 168, 1.0, 3, load)
  for at in 400..424 { readings[at] = 0.0 }
  parts = split(readings, [day, week])
  expect parts.unusual == List.filled_by(24, i => 400 + i)
  expect worst_error(parts.trend, growth) < 0.5
}

test "a steep trend makes nothing unusual, even at the ends" {
  var readings = sample(4 * 168, 1.0, 4, hour => load(hour) + 100.0 * F64(hour))
  for at in 5..readings.size by 11 { readings[at] = none }
  expect split(readings, [day, week]).unusual == []
}

test "without noise, only a real departure is unusual" {
  (level, swing) = (each(0.0, 0.1, 1e12), each(0.0, 1.0))
  var readings = sample(each(3, 10) * 24, 0.0, 0, hour => level + swing * (F64(hour) + daily(hour)))
  expect split(readings, [day]).unusual == []

  readings[30] = readings[30].map(reading => reading + 1.0)
  expect split(readings, [day]).unusual == [30]
}

fn jumping_level(hour: Int) -> F64 {
  if hour < 500 { 0.0 } else { 100.0 }
}

test "a jump that isn't named goes into the trend, and only readings near it are unusual" {
  parts = split(sample(1000, 1.0, 5, hour => jumping_level(hour) + daily(hour)), [day])
  expect parts.unusual.all(at => (at - 500).abs() <= 48)
  expect worst_error(parts.trend[..450], _ => 0.0) < 1.5
  expect worst_error(parts.trend[550..], _ => 100.0) < 1.5
}

fn nightly_job(hour: Int) -> F64 {
  if hour % 24 == 3 { 1000.0 + F64(hour) } else { 0.0 }
}

test "a spike that comes every day and grows is part of the season" {
  parts = split(sample(1000, each(0.0, 0.1, 1.0), 6, nightly_job), [day])
  expect parts.unusual == []
  expect rms_error(List.filled_by(1000, at => parts.expected_at(at)), nightly_job) < 1.0
}

test "a series that's silent at night isn't unusual by day" {
  var readings = sample(30 * 24, 5.0, 7, _ => 100.0)
  for at, edit reading in readings {
    if at % 24 >= 5 { reading = 0.0 }
  }

  readings[240] = 200.0
  expect split(readings, [day]).unusual == [240]
}

test "plain noise is seldom unusual, even in a very short series" {
  (length, repeats) = each((4, 2), (7, 2), (7, 3), (12, 2), (12, 10))
  cycles = [Cycle { name: "cycle", length }]
  var alarms = 0
  for seed in 0..100 {
    readings = sample(length * repeats, 1.0, seed, at => F64(2 * at + 20 * (at % length % 3)))
    alarms += split(readings, cycles).unusual.size
  }

  expect alarms <= 5
}

test "with only two repeats, the reading that's unlike its neighbors is the one blamed" {
  var readings = sample(2 * 168, 1.0, 8, load)
  at = each(50, 140, 218, 308)
  readings[at] = load(at) + each(-15.0, 15.0, 1e9)
  expect split(readings, [day, week]).unusual == [at]
}

test "a wild reading is caught even if its only match is missing" {
  var readings = sample(2 * 168, 1.0, 9, load)
  readings[50] = none
  expect split(readings, [day, week]).unusual == []

  readings[218] = each(0.0, 9999.0)
  parts = split(readings, [day, week])
  expect parts.unusual == [218]
  expect parts.expected_at(50).is_near(load(50), 4.0)
}

test "a lone reading of an uneven pattern is believed" {
  pattern = [5.0, 9.0, -8.0, 7.0, -6.0, 2.0, -9.0]
  var readings = sample(14, 0.0, 0, at => 50.0 + pattern[at % 7])
  readings[2] = none
  parts = split(readings, [seven_days])
  expect parts.unusual == [] and parts.expected_at(2).is_near(42.0, 0.01)
}

test "a run of sentinels is resisted wherever it starts, if it's under half a trend window" {
  var readings = sample(20 * 24, 1.0, 10, hour => growth(hour) + daily(hour))
  start = 200 + 7 * each(0..8)
  for at in start..start + 20 { readings[at] = 9999.0 }
  parts = split(readings, [day])
  expect parts.unusual == List.filled_by(20, i => start + i)
  expect worst_error(parts.trend, growth) < 1.5
}

// The rough start once took part of these patterns for a slope, which hid the wild reading.
test "a wild reading is caught anywhere in a short quarterly, daily or monthly series" {
  (pattern, size) = each(
    ([13.0, -16.0, -3.0, 16.0][..], 8),
    ([10.0, 11.0, -9.0, 14.0][..], 9),
    ([-7.0, -10.0, -6.0, 10.0, -16.0, 17.0, 17.0][..], 15),
    ([1.0, 7.0, -2.0, -2.0, 18.0, 12.0, -13.0, 14.0, 16.0, 21.0, 20.0, -6.0][..], 25),
  )
  mean = pattern.sum() / F64(pattern.size)
  sound = sample(size, 0.0, 0, at => 100.0 + 1.25 * F64(at) + pattern[at % pattern.size] - mean)
  miss = each(-300.0, 300.0)
  for wild in 0..size {
    var readings = copy sound
    readings[wild] = sound[wild].map(reading => reading + miss)
    parts = split(readings, [Cycle { name: "cycle", length: pattern.size }])
    expect parts.unusual == [wild]
    expect worst_error(parts.trend, at => 100.0 + 1.25 * F64(at)) < 0.01
    expect worst_error(parts.seasons[0].values, at => pattern[at % pattern.size] - mean) < 0.01
  }
}

test "a sound reading that's alone beyond a long gap is believed, and a wild one there isn't" {
  cycles = [Cycle { name: "shifts", length: 3 }]
  var alarms = 0
  for seed in 0..200 {
    var readings = sample(42, 1.0, seed, at => F64(10 * at + 7 * (at % 3)))
    for at in 1..30 { readings[at] = none }
    alarms += split(readings, cycles).unusual.size

    readings[0] = 1000.0
    expect split(readings, cycles).unusual.has(0)
  }

  expect alarms == 0
}

test "a week of huge sentinels at one hour of the day bends nothing" {
  var readings = sample(100 * 24, 1.0, 11, hour => growth(hour) + daily(hour))
  wild = List.filled_by(7, i => (33 + i) * 24 + 5)
  for at in wild { readings[at] = 1e30 }
  parts = split(readings, [day])
  expect parts.unusual == wild
  expect worst_error(parts.trend, growth) < 1.0
}

test "a run that the trend outvotes isn't taken for a much shorter cycle's pattern" {
  var readings = sample(4 * 365, 1.0, 12, at => growth(at) + 7.0 * F64(at % 7 - 3))
  wild = List.filled_by(328, i => 897 + i)
  for at in wild { readings[at] = 9999.0 }
  parts = split(readings, [seven_days, Cycle { name: "year", length: 365 }])
  expect parts.unusual == wild
  expect worst_error(parts.trend, growth) < 1.0
}

fn sunshine(hour: Int) -> F64 {
  if 7 <= hour % 24 < 17 { 100.0 + daily(hour) } else { 0.0 }
}

test "solar panels that are switched on late in the year aren't unusual ever after" {
  var readings = sample(365 * 24, 1.0, 13, sunshine)
  for at, edit reading in readings {
    if at < 220 * 24 or sunshine(at) == 0.0 { reading = 0.0 }
  }

  readings[8004] = 50.0
  expect split(readings, [day]).unusual.filter(at => at >= 250 * 24) == [8004]
}

test "a few weeks of a shop's sales aren't unusual whenever it's open" {
  var readings = sample(each(3, 4) * 168, 5.0, 14, hour => 100.0 + daily(hour))
  for at, edit reading in readings {
    if not is_open(at) { reading = 0.0 }
  }

  readings[204] = 0.0
  readings[310] = 10.0
  unusual = split(readings, each([week][..], [day, week][..])).unusual

  // Three readings of an hour give a rough spread, which lets one of the 120 sound ones through.
  expect unusual.has(204) and unusual.has(310) and unusual.size <= 3
}

test "a wild reading is caught among six around a long gap" {
  var readings = List<F64?>.filled(22, none)
  for at, value in [96.3, 102.4, 96.8, 102.8, -904.6] { readings[at] = value }
  readings[21] = 95.3
  parts = split(readings, [Cycle { name: "pair", length: 2 }])
  expect parts.worst_first.first() == 4 and worst_error(parts.trend, _ => 100.0) <= 15.0
}
