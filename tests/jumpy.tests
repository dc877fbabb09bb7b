// Series whose level jumps, and what a split of one should say.
import math { tau }
import seasons { Cycle, Jump, Split }
import ./samples { fixed_noise, worst_error }

pub const year = Cycle { name: "year", length: 12 }

pub fn weekday_demand(hour: Int) -> F64 {
  500.0 + F64(hour) / 20.0 + 80.0 * (tau * F64(hour) / 24.0).sin()
}

pub fn true_demand(hour: Int) -> F64 {
  weekday_demand(hour) - if hour % 168 >= 120 { 70.0 } else { 0.0 }
}

pub fn monthly(month: Int) -> F64 {
  pattern = [-30.0, -25.0, -10.0, 0.0, 10.0, 25.0, 40.0, 35.0, 10.0, -5.0, -20.0, -30.0]
  300.0 + F64(month) + pattern[month % 12]
}

pub fn jump(at: Int, size: F64) -> Jump { Jump { at, size } }

pub fn so_far(jumps: [Jump], at: Int) -> F64 {
  jumps.sum(each_jump => if each_jump.at <= at { each_jump.size } else { 0.0 })
}

pub fn readings_of(size: Size, jumps: [Jump], truth: fn(Int) -> F64) -> List<F64?> {
  List.filled_by(size, at => some(truth(at) + fixed_noise(at) + so_far(jumps, at)))
}

pub fn demand_with(jumps: [Jump]) -> List<F64?> { readings_of(2016, jumps, true_demand) }

pub fn rise(values: [F64]) -> F64 { values[values.size - 1] - values[0] }

// These are the only jumps, and they're all that the trend has over the underlying trend.
pub fn expect_jumps(parts: Split, jumps: [Jump], tolerance: F64 = 4.0) {
  expect parts.jumps.map(found => found.at) == jumps.map(real => real.at)
  for i, real in jumps {
    expect parts.jumps[i].size.is_near(real.size, tolerance + 1e-15 * real.size.abs())
  }

  expect_trend_adds_up(parts)
}

pub fn expect_trend_adds_up(parts: Split) {
  expect parts.underlying_trend.size == parts.trend.size

  // Jumps from one end of the F64s to the other would overflow this sum at their full size.
  quarters = parts.jumps.map(found => jump(found.at, found.size / 4.0))

  // Each stretch is fitted from its median reading, so rounding is on the scale of all the parts.
  var rounding = 1e-320 + quarters.sum(found => 1e-14 * found.size.abs())
  for values in [parts.underlying_trend] + parts.seasons.map(season => season.values) {
    rounding += 1e-14 * worst_error(values, _ => 0.0) / 4.0
  }

  for at, value in parts.underlying_trend {
    expect (parts.trend[at] / 4.0).is_near(value / 4.0 + so_far(quarters, at), rounding)
  }
}

// The demand's one jump is at 1008, and has bent nothing.
pub fn expect_unbent_demand(parts: Split, size: F64) {
  jumps = [jump(1008, size)]
  expect_jumps(parts, jumps)
  expect parts.unusual == [] and 96.0 <= rise(parts.underlying_trend) <= 106.0
  for at in 0..2016 {
    expect parts.expected_at(at).is_near(true_demand(at) + so_far(jumps, at), 10.0)
  }
}
