// Splits twenty years of hourly readings by the day, the week and the year, with gaps and wild
// readings, in the built code.
import math { tau }
import random
import seasons { Cycle }

const year = 365 * 24
const hours = 20 * year

fn growth(hour: Int) -> F64 { 1000.0 + 0.002 * F64(hour) }
fn wave(hour: Int, length: Int) -> F64 { (tau * F64(hour % length) / F64(length)).sin() }

fn main() -> u8 {
  var rng = random.new(1), readings = List<F64?>(), wild = Set<Int>()
  for hour in 0..hours {
    repeating = 80.0 * wave(hour, 24) + 30.0 * wave(hour, 168) + 200.0 * wave(hour, year)
    if rng.chance(0.05) or 50_000 <= hour < 52_000 {
      readings.push(none)
    } else if rng.chance(0.001) {
      readings.push(-9999.0)
      wild.add(hour)
    } else {
      readings.push(growth(hour) + repeating + 5.0 * rng.normal())
    }
  }

  cycles = [
    Cycle { name: "day", length: 24 },
    Cycle { name: "week", length: 168 },
    Cycle { name: "year", length: year },
  ]

  start = Clock.monotonic()
  parts = seasons.split(readings, cycles)
  took = Clock.monotonic() - start

  var trend_error = 0.0
  for hour, value in parts.trend { trend_error = max(trend_error, (value - growth(hour)).abs()) }
  found = parts.unusual.count(hour => wild.has(hour))
  false_alarms = parts.unusual.size - found
  Console.print("{hours} readings in {took}: the trend is within {trend_error.to_fixed(2)}")
  Console.print("{found} of {wild.size} wild readings were found, with {false_alarms} false alarms")

  // Each wild reading is far wilder than any false alarm.
  if not parts.worst_first.first_items(found).all(hour => wild.has(hour)) { return 1 }
  if parts.worst_first.sorted() != parts.unusual { return 1 }

  if trend_error < 1.0 and found == wild.size and false_alarms <= hours / 10_000 { 0 } else { 1 }
}
