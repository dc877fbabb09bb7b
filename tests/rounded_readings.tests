// Readings that are rounded so coarsely that most of them tie, which hides their noise.
import random
import seasons { Cycle, split }
import ./helpers/samples { daily, day, rounded, sample }

test "a steady temperature in whole degrees isn't unusual whenever it's a degree off" {
  var readings = rounded(sample(60 * 24, 0.4, 1, _ => 20.0))
  readings[700] = 26.0
  parts = split(readings, [day])
  expect parts.unusual == [700] and parts.spread[700].is_near(0.46, 0.1)
}

test "whole degrees that are converted to Fahrenheit aren't unusual whenever they're one off" {
  var readings = sample(60 * 24, 0.4, 1, _ => 20.0).map(r => r.map(c => 32.0 + 1.8 * c.round()))
  readings[700] = 78.8
  expect split(readings, [day]).unusual == [700]
}

test "a disk that fills slowly isn't unusual around each new whole percent" {
  var readings = sample(60 * 24, 0.0, 0, hour => F64(20 + hour / 200))
  readings[700] = 29.0
  expect split(readings, [day]).unusual == [700]
}

test "a job that runs each minute isn't unusual whenever it's a second off" {
  var readings = rounded(sample(1440, 0.35, 1, run => 60.0 * F64(run)))
  readings[700] = 60.0 * 700.0 + 6.0
  expect split(readings, [Cycle { name: "hour", length: 60 }]).unusual == [700]
}

type Length = Int where 4 <= it <= 8

table Unit  | size: F64 {
  whole     | 1.0
  half      | 0.5
  tenth     | 0.1
  sixteenth | 0.0625
}

// The share of readings that noise takes to the next unit.
type Percent = Int where 5 <= it <= 45

test "rounded readings have the spread of their noise, however many of them tie" (
  length: Length,
  unit: Unit,
  level: i16,
  has_pattern: Bool,
  off: Percent,
  is_one_sided: Bool,
  seed: u32,
) {
  var rng = random.new(Int(seed)), readings = List<F64?>()
  for at in 0..600 {
    steady = F64(level) + if has_pattern { F64(3 * (at % length)) } else { 0.0 }
    is_off = rng.below(100) < off
    noise = if not is_off { 0.0 } else if is_one_sided or rng.chance(0.5) { 1.0 } else { -1.0 }
    readings.push((steady + noise) * unit.size)
  }

  wild = rng.below(600)
  readings[wild] = readings[wild].map(value => value + 10.0 * unit.size)
  parts = split(readings, [Cycle { name: "cycle", length }])
  expect parts.unusual == [wild]
  expect parts.spread.all(spread => 0.15 * unit.size < spread < 1.5 * unit.size)

  // The readings that are a unit off count toward the fit.
  expect (parts.remainder.filter_map(rest => rest).sum() / unit.size - 10.0).abs() < 0.02 * 600.0
}

// The slope is in units for each reading, and the noise is in units too.
table Course | slope: F64 | noise: F64 {
  level      | 0.0        | 0.33
  creeping   | 0.011      | 0.0
  sinking    | -0.013     | 0.05
  counting   | 3.0        | 0.33
  draining   | -1.0       | 0.33
}

table AnyUnit | size: F64 {
  tenth       | 0.1
  whole       | 1.0
  fahrenheit  | 1.8
  five        | 5.0
  page        | 4096.0
}

test "rounding alone makes nothing unusual, whatever the unit and the trend are" (
  length: Length,
  unit: AnyUnit,
  course: Course,
  level: i16,
  seed: u32,
) {
  // Near 0, readings that are one large unit off can't be told from sentinels.
  start = F64(level) + if unit.size > 1.0 and -20 < level < 20 { 40.0 } else { 0.0 }
  var readings = sample(900, course.noise, Int(seed), at => start + course.slope * F64(at))
    .map(reading => reading.map(value => value.round() * unit.size))
  wild = Int(seed) % 900
  readings[wild] = readings[wild].map(value => value + 10.0 * unit.size)
  readings[(wild + 77) % 900] = none

  // The noise takes a reading two units off about once in 200,000, which is fair to list.
  unusual = split(readings, [Cycle { name: "cycle", length }]).unusual
  expect unusual.has(wild) and unusual.size <= 3
}

fn every_nth(step: Int, size: Int) -> List<Int> { List.filled_by(size / step, i => i * step + 9) }

test "among ties, a departure is unusual if it's rare, large, one run, or not from rounding" {
  (wild, miss, swing) = each(
    (every_nth(251, 1440), 1.0, 0.0),
    (every_nth(11, 1440), 9999.0, 0.0),
    (List.filled_by(20, i => 500 + i), -1.0, 0.0),
    (every_nth(11, 1440), 1.0, 0.01),
  )
  var readings = sample(1440, 0.0, 0, hour => 1.0 + swing * daily(hour))
  for at in wild { readings[at] = readings[at].map(value => value + miss) }
  expect split(readings, [day]).unusual == wild
}

test "sentinels on both sides of a steady reading aren't taken for a unit of rounding" {
  (steady, low, high) = each((0.0, -9999.0, 9999.0), (20.0, -1e30, 1e30), (10.0, 0.0, 20.0))
  var readings = sample(1440, 0.0, 0, _ => steady)
  wild = every_nth(31, 1440)
  for i, at in wild {
    readings[at] = if i % 2 == 0 { low } else { high }
  }

  expect split(readings, [day]).unusual == wild
}
