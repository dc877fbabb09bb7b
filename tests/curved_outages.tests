// Rule 14 on a trend that curves evenly, wherever the outage lies.
import random
import seasons { Cycle, Options, split }
import ./helpers/checks { net_jump, rise }
import ./helpers/samples { Outage, bounded_noise, jump, so_far }

table Calendar | length: Int {
  days         | 7
  months       | 12
  hours        | 24
  weeks        | 52
}

// The curve leaves its tangent by this much in one repeat. The noise has a standard deviation of 1.
type Bend = Int where -8 <= it <= 8
type Repeats = Int where 7 <= it <= 12
type Place = early | anywhere | late

data Drawn {
  calendar: Calendar,
  repeats: Repeats,
  bend: Bend,
  place: Place,
  has_new_meter: Bool,
  // This chooses the pattern, the noise, the curve's lowest point, and the outage's start and
  // length.
  seed: u32,
}

test "the jumps around an outage on an even curve add up to the true change of level" (
  drawn: Drawn,
) {
  length = drawn.calendar.length
  size = length * drawn.repeats
  var rng = random.new(Int(drawn.seed)), pattern = List<F64>(), readings = List<F64?>()
  for _ in 0..length { pattern.push(40.0 * rng.float()) }

  // README.md asks for two cycles of live readings on each side.
  (count, margin) = (length + rng.below(length), 2 * length)
  from = match drawn.place {
    :early => margin
    :anywhere => margin + rng.below(size - count - 2 * margin)
    :late => size - count - margin
  }

  (to, lowest) = (from + count, rng.below(size))
  change = if drawn.has_new_meter { 150.0 } else { 0.0 }
  for at in 0..size {
    curve = F64(drawn.bend) * (F64(at - lowest) / F64(length)).powi(2)
    value = 5000.0 + curve + pattern[at % length] + bounded_noise(edit rng)
    readings.push(value)
  }

  cycles = [Cycle { name: "cycle", length }]
  with_change =
    List.filled_by(size, at => readings[at].map(value => value + so_far([jump(to, change)], at)))
  parts = split(Outage { from, to }.over(with_change), cycles, Options { jumps: [from, to] })
  expect net_jump(parts).is_near(change, 8.0)
  with_gap = split(Outage { from, to, reads: none }.over(readings), cycles)
  expect rise(parts.underlying_trend).is_near(rise(with_gap.trend), 12.0)
}
