// Series that are built from known parts, so that a test can say what a split should find.
import math { tau }
import random
import seasons { Cycle }

pub const day = Cycle { name: "day", length: 24 }
pub const week = Cycle { name: "week", length: 168 }

pub fn growth(hour: Int) -> F64 { 500.0 + 0.05 * F64(hour) }

pub fn daily(hour: Int) -> F64 {
  angle = tau * F64(hour % 24) / 24.0
  40.0 * angle.sin() + 15.0 * (2.0 * angle).cos()
}

pub fn weekly(hour: Int) -> F64 {
  if hour % 168 >= 120 { -50.0 } else { 20.0 }
}

pub fn demand(hour: Int) -> F64 { growth(hour) + daily(hour) + weekly(hour) }

// The shop is open from Monday to Friday, at hours 9 to 16.
pub fn is_open(hour: Int) -> Bool { hour % 168 < 120 and 9 <= hour % 24 <= 16 }

// The shop's true sales at an open hour.
pub fn sales(hour: Int) -> F64 {
  [60.0, 80.0, 110.0, 140.0, 130.0, 100.0, 90.0, 70.0][hour % 24 - 9] + F64(hour) / 100.0
}

pub fn wave(at: Int, length: Int) -> F64 { (tau * F64(at) / F64(length)).sin() }

pub fn fixed_noise(at: Int) -> F64 {
  [-5.0, 5.0, -4.0, 1.0, -2.0, -2.0, 1.0, -4.0, 5.0, -5.0, -1.0][at % 11]
}

pub fn shop(size: Size, closed: F64?) -> List<F64?> {
  List.filled_by(size, at => if is_open(at) { some(sales(at) + fixed_noise(at)) } else { closed })
}

// This noise has a standard deviation of 1, and is never as far as 2 from 0.
pub fn bounded_noise(edit rng: random.Rng) -> F64 { (rng.float() - 0.5) * 12.0.sqrt() }

// Returns readings of a signal, plus normal noise with this standard deviation.
pub fn sample(size: Size, noise: F64, seed: Int, signal: fn(Int) -> F64) -> List<F64?> {
  var rng = random.new(seed), readings = List<F64?>()
  for at in 0..size { readings.push(signal(at) + noise * rng.normal()) }
  readings
}

pub fn worst_error(values: [F64], truth: fn(Int) -> F64) -> F64 {
  var worst = 0.0
  for at, value in values { worst = max(worst, (value - truth(at)).abs()) }
  worst
}

pub fn rms_error(values: [F64], truth: fn(Int) -> F64) -> F64 {
  var sum = 0.0
  for at, value in values { sum += (value - truth(at)).powi(2) }
  (sum / F64(values.size)).sqrt()
}
