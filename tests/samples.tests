// Series that are built from known parts, so that a test can say what a split should find.
import math { tau }
import random
import seasons { Cycle }

pub const day = Cycle { name: "day", length: 24 }
pub const week = Cycle { name: "week", length: 168 }

pub fn growth(hour: Int) -> F64 { 500.0 + 0.05 * F64(hour) }

pub fn daily(hour: Int) -> F64 {
  angle = tau * F64(hour % 24) / 24.0
  40.0 * angle.sin() + 15.0 * (2.0 * angle).cos()
}

pub fn weekly(hour: Int) -> F64 {
  if hour % 168 >= 120 { -50.0 } else { 20.0 }
}

pub fn demand(hour: Int) -> F64 { growth(hour) + daily(hour) + weekly(hour) }

// Returns readings of a signal, plus normal noise with this standard deviation.
pub fn sample(size: Size, noise: F64, seed: Int, signal: fn(Int) -> F64) -> List<F64?> {
  var rng = random.new(seed), readings = List<F64?>()
  for at in 0..size { readings.push(signal(at) + noise * rng.normal()) }
  readings
}

pub fn worst_error(values: [F64], truth: fn(Int) -> F64) -> F64 {
  var worst = 0.0
  for at, value in values { worst = max(worst, (value - truth(at)).abs()) }
  worst
}

pub fn rms_error(values: [F64], truth: fn(Int) -> F64) -> F64 {
  var sum = 0.0
  for at, value in values { sum += (value - truth(at)).powi(2) }
  (sum / F64(values.size)).sqrt()
}
