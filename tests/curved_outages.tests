// Rule 14 on a trend that curves evenly, wherever the outage lies.
import random
import seasons { Options, split }
import ./helpers/checks { net_jump, rise }
import ./helpers/draws { Calendar, Timing, draw_pattern, draw_readings }
import ./helpers/samples { Outage, jump, so_far }

type OneCycle = Calendar where it is :days | :months | :hours | :weeks

// The curve leaves its tangent by this much in one repeat. The noise has a standard deviation of 1.
type Bend = Int where -8 <= it <= 8
type Repeats = Int where 7 <= it <= 12

data Drawn {
  calendar: OneCycle,
  repeats: Repeats,
  bend: Bend,
  timing: Timing,
  has_new_meter: Bool,
  // This chooses the pattern, the noise, the curve's lowest point, and the outage's start and
  // length.
  seed: u32,
}

test "the jumps around an outage on an even curve add up to the true change of level" (
  drawn: Drawn,
) {
  length = drawn.calendar.longest()
  size = length * drawn.repeats
  var rng = random.new(Int(drawn.seed))
  pattern = draw_pattern(edit rng, length)

  // README.md asks for two cycles of live readings on each side.
  (count, live) = (length + rng.below(length), 2 * length)
  from = live + drawn.timing.start(edit rng, size - count - 2 * live, margin: 0)
  (to, lowest) = (from + count, rng.below(size))
  readings = draw_readings(edit rng, size, pattern, at => {
    5000.0 + F64(drawn.bend) * (F64(at - lowest) / F64(length)).powi(2)
  })

  (cycles, change) = (drawn.calendar.cycles(), if drawn.has_new_meter { 150.0 } else { 0.0 })
  with_change =
    List.filled_by(size, at => readings[at].map(value => value + so_far([jump(to, change)], at)))
  parts = split(Outage { from, to }.over(with_change), cycles, Options { jumps: [from, to] })
  expect net_jump(parts).is_near(change, 8.0)
  with_gap = split(Outage { from, to, reads: none }.over(readings), cycles)
  expect rise(parts.underlying_trend).is_near(rise(with_gap.trend), 12.0)
}
