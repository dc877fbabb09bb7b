// Ways to measure a split, and what one of a series with jumps should say.
import seasons { Cycle, Jump, Split, split }
import ./samples { Outage, demand_with_weekends, jump, so_far }

pub fn worst_error(values: [F64], truth: fn(Int) -> F64) -> F64 {
  var worst = 0.0
  for at, value in values { worst = max(worst, (value - truth(at)).abs()) }
  worst
}

pub fn rms_error(values: [F64], truth: fn(Int) -> F64) -> F64 {
  var sum = 0.0
  for at, value in values { sum += (value - truth(at)).powi(2) }
  (sum / F64(values.size)).sqrt()
}

pub fn mean(values: [F64]) -> F64 { values.sum() / F64(values.size) }

pub fn rise(values: [F64]) -> F64 { values[values.size - 1] - values[0] }

pub fn jump_positions(parts: Split) -> List<Int> { parts.jumps.map(found => found.at) }

pub fn net_jump(parts: Split) -> F64 { parts.jumps.sum(found => found.size) }

// These are the only jumps, and they're all that the trend has over the underlying trend.
pub fn expect_jumps(parts: Split, jumps: [Jump], tolerance: F64 = 4.0) {
  expect jump_positions(parts) == jumps.map(real => real.at)
  for i, real in jumps {
    expect parts.jumps[i].size.is_near(real.size, tolerance + 1e-15 * real.size.abs())
  }

  expect_trend_adds_up(parts)
}

pub fn expect_trend_adds_up(parts: Split) {
  expect parts.underlying_trend.size == parts.trend.size

  // Jumps from one end of the F64s to the other would overflow this sum at their full size.
  quarters = parts.jumps.map(found => jump(found.at, found.size / 4.0))

  // Each stretch is fitted from its median reading, so rounding is on the scale of all the parts.
  var rounding = 1e-320 + quarters.sum(found => 1e-14 * found.size.abs())
  for values in [parts.underlying_trend] + parts.seasons.map(season => season.values) {
    rounding += 1e-14 * worst_error(values, _ => 0.0) / 4.0
  }

  for at, value in parts.underlying_trend {
    expect (parts.trend[at] / 4.0).is_near(value / 4.0 + so_far(quarters, at), rounding)
  }
}

// The demand's one jump is at 1008, and has bent nothing.
pub fn expect_unbent_demand(parts: Split, size: F64) {
  jumps = [jump(1008, size)]
  expect_jumps(parts, jumps)
  expect parts.unusual == [] and 96.0 <= rise(parts.underlying_trend) <= 106.0
  for at in 0..2016 {
    expect parts.expected_at(at).is_near(demand_with_weekends(at) + so_far(jumps, at), 10.0)
  }
}

// An outage in twelve weeks of demand has bent nothing. `plain` is the series with no jump
// and no outage, and `wild` is what else may be unusual.
pub fn expect_unbent_by(
  parts: Split,
  outage: Outage,
  plain: [F64?],
  cycles: [Cycle],
  wild: [Int] = [],
) {
  expect jump_positions(parts) == outage.ends(2016)
  expect 96.0 <= rise(parts.underlying_trend) <= 106.0
  expect parts.unusual.filter(at => not outage.has(at)) == wild
  expect_trend_adds_up(parts)

  with_gap = split(Outage { ..outage, reads: none }.over(plain), cycles)
  for i, season in parts.seasons {
    expect worst_error(season.values, at => with_gap.seasons[i].values[at]) <= 2.0
  }
}
