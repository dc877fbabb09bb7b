// Finds five hundred outages in a million hourly readings, and then fits them by name, in the built
// code.
import math { tau }
import random
import seasons { Cycle, Options }

const hours = 1_000_000

fn daily(hour: Int) -> F64 { 80.0 * (tau * F64(hour % 24) / 24.0).sin() }

fn main() -> u8 {
  var rng = random.new(1), edges = List<Int>(), readings = List<F64?>()
  for hour in 0..hours {
    readings.push(1000.0 + 0.002 * F64(hour) + daily(hour) + 5.0 * rng.normal())
  }

  for start in 0..hours by 2000 {
    from = start + 500 + rng.below(500)
    to = from + 30 + rng.below(300)
    number = if rng.chance(0.5) { 0.0 } else { -9999.0 }
    for hour in from..to { readings[hour] = number }
    edges.extend([from, to])
  }

  cycles = [Cycle { name: "day", length: 24 }]
  for options in [Options { find_jumps: true }, Options { jumps: edges }] {
    start = Clock.monotonic()
    parts = seasons.split(readings, cycles, options)
    Console.print("{hours} readings in {Clock.monotonic() - start}: {parts.jumps.size} jumps")
    if parts.jumps.map(found => found.at) != edges { return 1 }

    var change = 0.0, error = 0.0
    for pair in parts.jumps.chunks(2) { change = max(change, pair.sum(found => found.size).abs()) }
    for hour, value in parts.seasons[0].values { error = max(error, (value - daily(hour)).abs()) }
    Console.print(
      "no level moves by over {change.round()}, and the season is within {error.round()}"
    )
    if change > 10.0 or error > 20.0 { return 1 }
  }

  0
}
