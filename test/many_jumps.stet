// Finds a thousand jumps in a million hourly readings, and then fits them by name, in the built
// code.
import math { tau }
import random
import seasons { Cycle, Jump, Options, Split }

const hours = 1_000_000

fn wave(hour: Int, length: Int) -> F64 { (tau * F64(hour % length) / F64(length)).sin() }

fn is_right(parts: Split, jumps: [Jump], wild: Set<Int>) -> Bool {
  listed = parts.unusual.count(hour => wild.has(hour))
  false_alarms = parts.unusual.size - listed
  Console.print(
    "{parts.jumps.size} jumps, {listed} of {wild.size} wild readings, {false_alarms} false alarms"
  )
  if parts.jumps.map(found => found.at) != jumps.map(real => real.at) { return false }

  var error = 0.0
  for i, real in jumps { error = max(error, (parts.jumps[i].size - real.size).abs()) }
  Console.print("the sizes are within {error.to_fixed(2)}")
  error < 5.0 and listed == wild.size and false_alarms <= hours / 100_000
}

fn main() -> u8 {
  var rng = random.new(1), readings = List<F64?>(), wild = Set<Int>(), jumps = List<Jump>()
  var level = 1000.0
  for hour in 0..hours {
    is_jump = hour % 1000 == 500
    if is_jump {
      size = 100.0 * 10.0.pow(4.0 * rng.float()) * if rng.chance(0.5) { 1.0 } else { -1.0 }
      jumps.push(Jump { at: hour, size })
      level += size
    }

    if not is_jump and rng.chance(0.05) {
      readings.push(none)
    } else if not is_jump and rng.chance(0.001) {
      readings.push(-1e9)
      wild.add(hour)
    } else {
      repeating = 80.0 * wave(hour, 24) + 30.0 * wave(hour, 168)
      readings.push(level + 0.002 * F64(hour) + repeating + 5.0 * rng.normal())
    }
  }

  cycles = [Cycle { name: "day", length: 24 }, Cycle { name: "week", length: 168 }]
  for options in [Options { find_jumps: true }, Options { jumps: jumps.map(real => real.at) }] {
    start = Clock.monotonic()
    parts = seasons.split(readings, cycles, options)
    Console.print("{hours} readings in {Clock.monotonic() - start}")
    if not is_right(parts, jumps, wild) { return 1 }
  }

  0
}
