// Whether the spread is that of the noise around a reading, when most of the series has less.
import random
import seasons { Cycle, split }
import ./samples { day, sample }

type Length = Int where 4 <= it <= 8
type LiveRepeats = Int where 130 <= it <= 160
type QuietRepeats = Int where 170 <= it <= 300

table Quiet | noise: F64 {
  silent    | 0.0
  faint     | 0.01
}

// This noise has a standard deviation of 1, and is never as far as 2 from 0.
fn bounded_noise(edit rng: random.Rng) -> F64 { (rng.float() - 0.5) * 12.0.sqrt() }

test "positions that are live for only part of the series have the spread of their own noise" (
  length: Length,
  live_positions: u8,
  live_repeats: LiveRepeats,
  quiet_repeats: QuietRepeats,
  quiet: Quiet,
  ends_live: Bool,
  seed: u32,
) {
  positions = 1 + Int(live_positions) % (length - 1)
  first = if ends_live { quiet_repeats } else { 0 }
  var rng = random.new(Int(seed)), readings = List<F64?>(), settled = List<Int>()
  for at in 0..(live_repeats + quiet_repeats) * length {
    (repeat, noise) = (at / length - first, bounded_noise(edit rng))
    is_live = at % length < positions and 0 <= repeat < live_repeats
    readings.push(if is_live { 50.0 + noise } else { quiet.noise * noise })

    // Near the switch, a reading may be unusual.
    from_switch = if ends_live { repeat } else { live_repeats - repeat }
    if is_live and from_switch > 55 { settled.push(at) }
  }

  parts = split(readings, [Cycle { name: "cycle", length }])
  expect settled.all(at => not parts.unusual.has(at) and 0.3 < parts.spread[at] < 3.0)
}

test "a steady temperature in whole degrees isn't unusual whenever it's a degree off" {
  var readings = sample(60 * 24, 0.4, 1, _ => 20.0).map(r => r.map(value => value.round()))
  readings[700] = 26.0
  parts = split(readings, [day])
  expect parts.unusual == [700] and parts.spread[700].is_near(0.46, 0.1)
}
