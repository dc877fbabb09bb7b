// Series that are built from known parts, so that a test can say what a split should find.
import math { tau }
import random
import seasons { Cycle, Jump, Options, Split, split }

pub const day = Cycle { name: "day", length: 24 }
pub const week = Cycle { name: "week", length: 168 }
pub const seven_days = Cycle { name: "week", length: 7 }
pub const year = Cycle { name: "year", length: 12 }

pub const search = Options { find_jumps: true }

// Each cycle is named after its length.
pub fn cycles_of(lengths: [Int]) -> List<Cycle> {
  lengths.map(length => Cycle { name: "{length}", length })
}

pub fn growth(hour: Int) -> F64 { 500.0 + 0.05 * F64(hour) }

pub fn daily(hour: Int) -> F64 {
  angle = tau * F64(hour % 24) / 24.0
  40.0 * angle.sin() + 15.0 * (2.0 * angle).cos()
}

pub fn weekly(hour: Int) -> F64 {
  if hour % 168 >= 120 { -50.0 } else { 20.0 }
}

// This signal is for tests that look for its three parts.
pub fn load(hour: Int) -> F64 { growth(hour) + daily(hour) + weekly(hour) }

// This one is for tests of jumps and outages. It grows by 101 in twelve weeks.
pub fn demand(hour: Int) -> F64 {
  500.0 + F64(hour) / 20.0 + 80.0 * (tau * F64(hour) / 24.0).sin()
}

pub fn demand_with_weekends(hour: Int) -> F64 {
  demand(hour) - if hour % 168 >= 120 { 70.0 } else { 0.0 }
}

// It grows faster and faster.
pub fn booming(at: Int) -> F64 {
  demand_with_weekends(at) + 100.0 * 20.0.pow(F64(at) / 2016.0)
}

pub fn monthly(month: Int) -> F64 {
  pattern = [-30.0, -25.0, -10.0, 0.0, 10.0, 25.0, 40.0, 35.0, 10.0, -5.0, -20.0, -30.0]
  300.0 + F64(month) + pattern[month % 12]
}

// The shop is open from Monday to Friday, at hours 9 to 16.
pub fn is_open(hour: Int) -> Bool { hour % 168 < 120 and 9 <= hour % 24 <= 16 }

// The shop's true sales at an open hour.
pub fn sales(hour: Int) -> F64 {
  [60.0, 80.0, 110.0, 140.0, 130.0, 100.0, 90.0, 70.0][hour % 24 - 9] + F64(hour) / 100.0
}

pub fn wave(at: Int, length: Int) -> F64 { (tau * F64(at) / F64(length)).sin() }

pub fn fixed_noise(at: Int) -> F64 {
  [-5.0, 5.0, -4.0, 1.0, -2.0, -2.0, 1.0, -4.0, 5.0, -5.0, -1.0][at % 11]
}

pub fn shop(size: Size, closed: F64?) -> List<F64?> {
  List.filled_by(size, at => if is_open(at) { some(sales(at) + fixed_noise(at)) } else { closed })
}

// Returns readings of a signal, plus normal noise with this standard deviation.
pub fn sample(size: Size, noise: F64, seed: Int, signal: fn(Int) -> F64) -> List<F64?> {
  var rng = random.new(seed), readings = List<F64?>()
  for at in 0..size { readings.push(signal(at) + noise * rng.normal()) }
  readings
}

pub fn jump(at: Int, size: F64) -> Jump { Jump { at, size } }

pub fn so_far(jumps: [Jump], at: Int) -> F64 {
  jumps.sum(each_jump => if each_jump.at <= at { each_jump.size } else { 0.0 })
}

// Returns readings of a signal, plus the fixed noise and these jumps.
pub fn readings_of(size: Size, jumps: [Jump], truth: fn(Int) -> F64) -> List<F64?> {
  List.filled_by(size, at => some(truth(at) + fixed_noise(at) + so_far(jumps, at)))
}

pub fn twelve_weeks_of(truth: fn(Int) -> F64, jumps: List<Jump> = []) -> List<F64?> {
  readings_of(12 * 168, jumps, truth)
}

// Adds each amount to the reading at its position.
pub fn with_misses(take readings: List<F64?>, misses: [(Int, F64)]) -> List<F64?> {
  for (at, amount) in misses { readings[at] = readings[at].map(value => value + amount) }
  readings
}

pub fn rounded(readings: [F64?]) -> List<F64?> {
  readings.map(reading => reading.map(value => value.round()))
}

// Returns so many positions in a row.
pub fn run_of(from: Int, size: Size) -> List<Int> { List.filled_by(size, i => from + i) }

// The meter reads this from `from` until just before `to`.
pub data Outage { from: Int, to: Int, reads: F64? = 0.0 }

pub fn Outage.has(self, at: Int) -> Bool { @from <= at < @to }

// A reading that's missing stays missing.
pub fn Outage.over(self, readings: [F64?]) -> List<F64?> {
  List.filled_by(readings.size, at => if @has(at) and readings[at] is not none {
    @reads
  } else {
    readings[at]
  })
}

// Returns where it makes a series of this size jump.
pub fn Outage.ends(self, size: Size) -> List<Int> { [@from, @to].filter(at => 0 < at < size) }

// Splits hourly readings by the day and the week, with the search on.
pub fn searched(readings: [F64?], jumps: List<Int> = []) -> Split {
  split(readings, [day, week], Options { jumps, find_jumps: true })
}
