// Whether the spread is that of the noise around a reading, even if most readings show none of it.
import random
import seasons { Cycle, split }
import ./helpers/checks { mean }
import ./helpers/draws { bounded_noise }
import ./helpers/samples { daily, day, growth, sample }

test "the spread is the noise's standard deviation, however many repeats there are" {
  cycle = Cycle { name: "long", length: 500 }
  spread = split(sample(each(3, 4, 6, 20) * 500, 3.0, 3, growth), [cycle]).spread
  expect mean(spread).is_near(3.0, 0.3)
}

test "the spread is wider in a noisy time, and at a noisy position of a cycle" {
  var readings = sample(100 * 24, 1.0, 4, daily)
  loud = sample(100 * 24, 10.0, 5, daily)
  for at, edit reading in readings {
    if at % 24 == 3 or 1200 <= at < 1500 { reading = loud[at] }
  }

  spread = split(readings, [day]).spread
  expect spread[240] < 2.0 and spread[243] > 6.0 and spread[1350] > 6.0
}

test "the spread errs on the wide side in a very short series" {
  cycles = [Cycle { name: "year", length: 4 }]
  spreads = List.filled_by(100, seed => split(sample(8, 1.0, seed, growth), cycles).spread[0])
  expect 2.0 < mean(spreads) < 4.0
}

test "with no noise, the spread is a thousandth of the usual step, or else rounding error" {
  sloping = split(sample(240, 0.0, 0, hour => 7.0 * F64(hour)), [day])
  expect sloping.spread.all(spread => spread.is_near(0.007, 0.0001))

  level = split(sample(240, 0.0, 0, _ => 1e6), [day])
  expect level.spread.all(spread => 1e-9 < spread < 1e-7)
  expect split(sample(240, 0.0, 0, _ => 0.0), [day]).spread.all(spread => spread > 0.0)
}

type Length = Int where 4 <= it <= 8
type LiveRepeats = Int where 130 <= it <= 160
type QuietRepeats = Int where 170 <= it <= 300

table Quiet | noise: F64 {
  silent    | 0.0
  faint     | 0.01
}

test "positions that are live for only part of the series have the spread of their own noise" (
  length: Length,
  live_positions: u8,
  live_repeats: LiveRepeats,
  quiet_repeats: QuietRepeats,
  quiet: Quiet,
  ends_live: Bool,
  seed: u32,
) {
  positions = 1 + Int(live_positions) % (length - 1)
  first = if ends_live { quiet_repeats } else { 0 }
  var rng = random.new(Int(seed)), readings = List<F64?>(), settled = List<Int>()
  for at in 0..(live_repeats + quiet_repeats) * length {
    (repeat, noise) = (at / length - first, bounded_noise(edit rng))
    is_live = at % length < positions and 0 <= repeat < live_repeats
    readings.push(if is_live { 50.0 + noise } else { quiet.noise * noise })

    // Near the switch, a reading may be unusual.
    from_switch = if ends_live { repeat } else { live_repeats - repeat }
    if is_live and from_switch > 55 { settled.push(at) }
  }

  parts = split(readings, [Cycle { name: "cycle", length }])
  expect settled.all(at => not parts.unusual.has(at) and 0.3 < parts.spread[at] < 3.0)
}

type FewRepeats = Int where 3 <= it <= 12
type LongLength = Int where 120 <= it <= 200
type LivePositions = Int where 16 <= it <= 28

test "a live part of a cycle has the spread of its own noise, from three repeats on" (
  length: LongLength,
  repeats: FewRepeats,
  opens_at: u8,
  live_positions: LivePositions,
  quiet: Quiet,
  seed: u32,
) {
  var rng = random.new(Int(seed)), readings = List<F64?>(), live = List<Int>(), idle = List<Int>()
  for at in 0..repeats * length {
    (position, noise) = ((at - Int(opens_at)).floor_mod(length), bounded_noise(edit rng))
    readings.push(if position < live_positions { 50.0 + noise } else { quiet.noise * noise })
    if position < live_positions { live.push(at) }
    if live_positions + 3 <= position < length - 3 { idle.push(at) }
  }

  // So few readings give a rough spread, which may be far off for some of them.
  parts = split(readings, [Cycle { name: "cycle", length }])
  expect live.count(at => parts.unusual.has(at)) <= live.size / 3
  expect live.count(at => 0.3 < parts.spread[at] < 3.0) > live.size / 3

  // The live noise moves the trend a little, so the idle readings have some spread too.
  expect idle.all(at => parts.spread[at] < 0.3 and not parts.unusual.has(at))
}

test "silence isn't unusual beside the noisy readings that a series starts with" {
  var rng = random.new(5), readings = List<F64?>()
  for at in 0..1000 {
    noise = bounded_noise(edit rng)
    readings.push(if 1 <= at % 200 <= 16 { 50.0 + noise } else { 0.0 })
  }

  expect split(readings, [Cycle { name: "cycle", length: 200 }]).unusual == []
}
