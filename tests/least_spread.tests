// The least spread, by which a caller says what's ordinary in a series that's mostly silent.
import random
import seasons { Cycle, LeastSpread, Options, split }
import ./helpers/samples { daily, day, rounded, sample, seven_days, shop, week, year }

test "with a least spread, only the wild hour of a shop's two weeks is unusual" {
  var readings = shop(336, closed: 0.0)
  readings[204] = 1400.0
  parts = split(readings, [day, week], Options { least_spread: 5.0 })
  expect parts.unusual == [204] and parts.expected_at(204).is_near(142.0, 15.0)
  expect parts.spread.all(spread => spread >= 5.0)
}

// An order of 10 on every fifth day, and one of 500.
fn orders() -> List<F64?> {
  var readings = List.filled_by(364, at => some(if at % 5 == 0 { 10.0 } else { 0.0 }))
  readings[200] = 500.0
  readings
}

test "with a least spread, occasional orders are ordinary, and count toward the trend" {
  parts = split(orders(), [seven_days], Options { least_spread: 4.0 })
  expect parts.unusual == [200] and 1.7 <= parts.trend.sum() / 364.0 <= 2.3
}

test "by default the least spread is 0, and every order is unusual" {
  parts = split(orders(), [seven_days])
  expect parts.unusual == List.filled_by(73, i => 5 * i)
  expect parts == split(orders(), [seven_days], Options { least_spread: 0.0 })
}

test "a least spread that's over every miss is the spread everywhere" {
  least_spread = each(1000.0, F64.max_value())
  parts = split(orders(), [seven_days], Options { least_spread })
  expect parts.unusual == [] and parts.spread.all(spread => spread == least_spread)
}

test "a least spread is finite, and 0 or more" {
  expect LeastSpread.of(each(-1.0, -5e-324, F64.nan(), F64.infinity())) is none
  expect LeastSpread.of(each(0.0, F64.max_value())) is not none
}

test "a least spread that's under the noise changes nothing, even if rounding hides the noise" {
  noisy = sample(1440, 3.0, 1, daily)
  whole = rounded(sample(1440, 0.4, 1, _ => 20.0))
  for readings in [noisy, whole] {
    expect split(readings, [day], Options { least_spread: 0.2 }) == split(readings, [day])
  }
}

type Length = Int where 4 <= it <= 12
type Repeats = Int where 2 <= it <= 12

// If every reading has its full weight, the fit is linear, and so doubles when the readings do.
test "events within three least spreads of the fit keep their full weight" (
  length: Length,
  repeats: Repeats,
  seed: u32,
) {
  var rng = random.new(Int(seed)), readings = List<F64?>()
  for _ in 0..length * repeats {
    readings.push(if rng.chance(0.15) { 8.0 + 2.0 * rng.float() } else { 0.0 })
  }

  // With two repeats, this leaves a position with only one reading.
  gap = rng.below(length - 1) + 1
  (readings[gap], readings[gap + length]) = (none, some(9.0))

  // With few repeats, the rough start can miss a reading by twice the size of an event.
  options = Options { least_spread: if repeats <= 4 { 10.0 } else { 5.0 } }
  cycles = [Cycle { name: "cycle", length }]
  parts = split(readings, cycles, options)
  halved = split(readings.map(r => r.map(value => value / 2.0)), cycles, options)
  expect parts.unusual == [] and parts.expected_at(gap + length) > 0.1
  for at in 0..readings.size {
    expect parts.expected_at(at).is_near(2.0 * halved.expected_at(at), 1e-9)
  }
}

test "the only reading at a position is believed if it's within three least spreads" {
  (value, is_believed) = each((14.0, true), (-14.0, true), (100.0, false))
  var readings = List.filled(48, some(0.0))
  (readings[10], readings[34]) = (none, some(value))
  parts = split(readings, [day], Options { least_spread: 5.0 })
  expect parts.expected_at(34).is_near(if is_believed { value } else { 0.0 }, 0.1)
  expect parts.unusual.has(34) != is_believed
}

test "for a steady value with dropouts, the least spread is in the readings' units" {
  steady = each(0.001, 1.0, 100.0, 1e6)
  readings = List.filled_by(720, at => some(if at % 83 == 50 { 0.0 } else { steady }))
  low = split(readings, [day], Options { least_spread: 0.1 * steady })
  expect low.unusual.size == 9 and low.expected_at(133).is_near(steady, 1e-9 * steady)
  expect low.spread.all(spread => spread == 0.1 * steady)

  high = split(readings, [day], Options { least_spread: each(0.4 * steady, F64.max_value()) })
  expect high.unusual == [] and high.expected_at(133) < 0.9 * steady
}

test "a least spread is only a floor, so its fit can have a narrower spread than the default's" {
  readings: List<F64?> = [0.0, 4.0, none, 0.0, 0.0, 6.5, 0.0, 0.0]
  cycles = [Cycle { name: "cycle", length: 3 }]
  by_default = split(readings, cycles).spread
  floored = split(readings, cycles, Options { least_spread: 3.0 }).spread
  expect floored.all(spread => spread >= 3.0) and floored[0] < by_default[0]
}

test "with a least spread of 0.4, whole numbers that are 1 off aren't listed, but one 10 off is" {
  pattern = [0.0, 10.0, 20.0, 10.0, 5.0, 0.0, 30.0, 20.0, 0.0, 5.0, 10.0, 15.0]
  var months = List.filled_by(120, at => some(500.0 + pattern[at % 12]))
  for at in [40, 41, 42, 43, 80, 81, 82] { months[at] = months[at].map(value => value + 1.0) }
  (cycles, options) = ([year], Options { least_spread: 0.4 })
  expect split(months, cycles, options).unusual == []

  months[100] = months[100].map(value => value + 10.0)
  expect split(months, cycles, options).unusual == [100]
}
