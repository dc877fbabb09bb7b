// Series in which most positions of a cycle never have a reading, like a shop's closed hours.
import random
import seasons { Cycle, split }
import ./helpers/draws { bounded_noise }
import ./helpers/samples { day, is_open, sales, sample, shop, week }

test "eight weeks of a shop are split, though its closed hours are missing" {
  var readings = shop(1344, closed: none)
  readings[684] = 1400.0
  parts = split(readings, [day, week])
  expect parts.unusual == [684]
  for hour in 0..1344 {
    if is_open(hour) { expect parts.expected_at(hour).is_near(sales(hour), 8.0) }
  }

  expect 7.0 <= parts.trend[1185] - parts.trend[177] <= 13.0
}

test "a shop's closed hours are estimated from the open ones, and count toward the trend's level" {
  parts = split(shop(1344, closed: none), [day, week])
  monday = 4 * 168
  (evening, morning) = (parts.expected_at(monday + 16), parts.expected_at(monday + 33))
  for hours in 1..17 {
    at = monday + 16 + hours
    expect parts.expected_at(at).is_near(evening + (morning - evening) * F64(hours) / 17.0, 0.1)
    expect parts.remainder[at] is none
  }

  // On that day the open hours average 104, and the estimates for the others 72.
  expect parts.trend[monday + 12].is_near((8.0 * 104.0 + 16.0 * 72.0) / 24.0, 2.0)
}

test "a shop that's closed for most of the week needs three weeks" {
  expect split(shop(336, closed: none), [day, week]) fails :not_covered_twice(Cycle {
    name: "week",
    ..,
  })

  expect split(shop(504, closed: none), [day, week]) succeeds
}

test "in three weeks of a shop, an open hour with no sales is unusual" {
  var readings = shop(504, closed: none)
  readings[202] = 0.0
  parts = split(readings, [day, week])
  expect parts.unusual == [202] and parts.expected_at(202).is_near(sales(202), 8.0)
}

// Each x is an observed reading, and each dot a missing one.
fn pictured(picture: Str) -> List<F64?> {
  picture.bytes.map(mark => if mark == 'x' { some(1.0) } else { none })
}

test "a few positions cover a cycle if at least two, and most of them, have three readings" {
  cycles = [Cycle { name: "a", length: 8 }]
  for picture in ["xx......xx......xx", "xxx.....xx......xx"] {
    expect split(pictured(picture), cycles) succeeds
  }

  for picture in ["xx......xx......x", "xxxx....xx......xx", "x.......x.......x.......x"] {
    expect split(pictured(picture), cycles) fails :not_covered_twice(_)
  }
}

type OpenPositions = Int where 20 <= it <= 40
type ClosedPositions = Int where 40 <= it <= 200
type Repeats = Int where 3 <= it <= 8

test "however much of a cycle is closed, the rest has its noise's spread, and a wild reading is listed" (
  open: OpenPositions,
  closed: ClosedPositions,
  opens_at: u8,
  repeats: Repeats,
  seed: u32,
) {
  length = open + closed
  signal = List.filled_by(repeats * length, at => 10.0 * F64(at % length % 7) + F64(at) / 100.0)
  var rng = random.new(Int(seed)), readings = List<F64?>(), observed = List<Int>()
  for at, value in signal {
    if (at - Int(opens_at)).floor_mod(length) < open {
      readings.push(value + bounded_noise(edit rng))
      observed.push(at)
    } else {
      readings.push(none)
    }
  }

  wild = observed[rng.below(observed.size)]
  readings[wild] = signal[wild] + 30.0
  parts = split(readings, [Cycle { name: "cycle", length }])
  expect parts.unusual == [wild]
  expect observed.all(at => parts.expected_at(at).is_near(signal[at], 5.0))
  expect observed.all(at => 0.3 < parts.spread[at] < 3.0)
  expect 0.5 < observed.map(at => parts.spread[at]).sum() / F64(observed.size) < 2.5
}

// It grows by a tenth on each repeat of 24.
fn swelling_ramp(hour: Int) -> F64 { (F64(hour % 24) - 2.5) * (10.0 + F64(hour) / 24.0) }

test "a pattern can grow from six repeats of its open positions on" {
  (days, can_grow) = each((5, false), (6, true))
  readings =
    List.filled_by(days * 24, at => if at % 24 < 6 { some(swelling_ramp(at)) } else { none })
  expect split(readings, [day]).expected_at(0).is_near(swelling_ramp(0), 0.5) == can_grow
}

test "a lasting change at one open hour goes into the pattern" {
  var readings = sample(80 * 24, 1.0, 1, hour => 20.0 * F64(hour % 24))
  for at, edit reading in readings {
    if at % 24 >= 6 { reading = none }
    if at % 24 == 3 and 30 <= at / 24 < 52 { reading = reading.map(value => value + 30.0) }
  }

  expect split(readings, [day]).expected_at(41 * 24 + 3).is_near(90.0, 5.0)
}
