// The rules for outages, on drawn series: among jumps, on an even curve, and on a steep trend.
import random
import seasons { Options, Split, split }
import ./helpers/checks { expect_trend_adds_up, jump_positions, net_jump, rise, worst_error }
import ./helpers/draws { Calendar, Timing, draw_pattern, draw_readings }
import ./helpers/jump_draws { DrawnJumps, Sample }
import ./helpers/samples { Outage, jump, rounded, sample, search, so_far }

// What a dead meter reads. If it's stuck, that's a reading from before.
table Number | value: F64? | is_far: Bool {
  zero       | 0.0         | false
  stuck      | none        | false
  sentinel   | -99999.0    | true
  huge       | 3.4e38      | true
}

data DrawnOutage { timing: Timing, number: Number, has_new_meter: Bool, has_wild: Bool, seed: u32 }

// The sample doesn't have the outage, but does have any new meter, as a jump at its end.
data Interrupted { sample: Sample, outage: Outage, number: F64, wild: Int? }

// It starts at any hour, and lasts from just over half a trend window to four repeats more.
fn DrawnOutage.in_sample(self, sample: Sample) -> Interrupted {
  var rng = random.new(Int(@seed))
  size = sample.readings.size
  least = sample.cycles[0].length + 5
  count = least + rng.below(4 * sample.cycles[0].length)
  var from = @timing.start(edit rng, size - count, margin: least)
  var to = from + count
  if sample.readings[from] is none { from += 1 }
  if to < size and sample.readings[to] is none { to += 1 }

  var jumps = sample.jumps.filter(real => not (from - least < real.at < to + least))
  if @has_new_meter and @timing is :midway { jumps.push(jump(to, 150.0)) }
  jumps.sort_by(real => real.at)
  number = @number.value else (sample.with_jumps()[from] else panic("it starts at a reading"))
  wild = if @has_wild { some(from + 1 + rng.below(count - 3)) } else { none }
  Interrupted {
    sample: Sample { ..sample, jumps },
    outage: Outage { from, to, reads: number },
    number,
    wild,
  }
}

fn Interrupted.readings(self) -> List<F64?> {
  var readings = @outage.over(@sample.with_jumps())
  if @wild is some(at) { readings[at] = -1e40 }
  readings
}

fn Interrupted.named(self) -> Options {
  var jumps = @sample.named().jumps
  for at in @outage.ends(@sample.readings.size) { jumps.push_unique(at) }
  Options { jumps }
}

// The split is the one with the outage missing, and with the level free to change across it.
fn Interrupted.expect_no_say_in(self, parts: Split) {
  (size, from, to) = (@sample.readings.size, @outage.from, @outage.to)
  jumps = @named().jumps.filter(at => at != from and not (at == to and from == 0))
  with_gap = split(
    Outage { ..@outage, reads: none }.over(@sample.with_jumps()),
    @sample.cycles,
    Options { jumps },
  )
  for i, season in parts.seasons {
    expect worst_error(season.values, at => with_gap.seasons[i].values[at]) < 0.01
  }

  // The underlying trend starts at the first stretch's level, and is rounded on that scale.
  start = parts.underlying_trend[0]
  offset = start - with_gap.underlying_trend[0]
  expect worst_error(parts.underlying_trend, at => with_gap.underlying_trend[at] + offset)
    < 0.01 + 1e-14 * start.abs()
  for at in 0..size {
    if @outage.has(at) { continue }
    expect parts.trend[at].is_near(with_gap.trend[at], 0.01) and not parts.unusual.has(at)
  }

  average = parts.trend[from..to].sum() / F64(to - from)
  expect average.is_near(@number, 0.01 + 1e-13 * @number.abs())
  expect_trend_adds_up(parts)
}

test "a dead stretch has no say, whatever its number is and wherever it starts" (
  drawn: DrawnJumps,
  drawn_outage: DrawnOutage,
) {
  interrupted = drawn_outage.in_sample(drawn.sample())
  parts = split(interrupted.readings(), interrupted.sample.cycles, interrupted.named())
  interrupted.expect_no_say_in(parts)
  if interrupted.wild is some(at) { expect parts.unusual.has(at) }
}

test "the search finds just the ends of a dead stretch that's far from the level" (
  drawn: DrawnJumps,
  drawn_outage: DrawnOutage,
) {
  number = if drawn_outage.number.is_far { drawn_outage.number } else { Number.sentinel }
  interrupted = DrawnOutage { ..drawn_outage, number }.in_sample(drawn.sample())
  parts = split(interrupted.readings(), interrupted.sample.cycles, search)
  expect jump_positions(parts) == interrupted.named().jumps.sorted()
  interrupted.expect_no_say_in(parts)
}

type CurveCalendar = Calendar where it is :days | :months | :hours | :weeks

// The curve leaves its tangent by this much in one repeat. The noise has a standard deviation of 1.
type Bend = Int where -8 <= it <= 8
type CurveRepeats = Int where 7 <= it <= 12

data DrawnCurve {
  calendar: CurveCalendar,
  repeats: CurveRepeats,
  bend: Bend,
  timing: Timing,
  has_new_meter: Bool,
  // This chooses the pattern, the noise, the curve's lowest point, and the outage's start and
  // length.
  seed: u32,
}

test "the jumps around an outage on an even curve add up to the true change of level" (
  drawn: DrawnCurve,
) {
  length = drawn.calendar.longest()
  size = length * drawn.repeats
  var rng = random.new(Int(drawn.seed))
  pattern = draw_pattern(edit rng, length)

  // README.md asks for two cycles of live readings on each side.
  (count, live) = (length + rng.below(length), 2 * length)
  from = live + drawn.timing.start(edit rng, size - count - 2 * live, margin: 0)
  (to, lowest) = (from + count, rng.below(size))
  readings = draw_readings(edit rng, size, pattern, at => {
    5000.0 + F64(drawn.bend) * (F64(at - lowest) / F64(length)).powi(2)
  })

  (cycles, change) = (drawn.calendar.cycles(), if drawn.has_new_meter { 150.0 } else { 0.0 })
  with_change =
    List.filled_by(size, at => readings[at].map(value => value + so_far([jump(to, change)], at)))
  parts = split(Outage { from, to }.over(with_change), cycles, Options { jumps: [from, to] })
  expect net_jump(parts).is_near(change, 8.0)
  with_gap = split(Outage { from, to, reads: none }.over(readings), cycles)
  expect rise(parts.underlying_trend).is_near(rise(with_gap.trend), 12.0)
}

type SlopeCalendar = Calendar where it is :quarters | :days | :months | :hours | :weeks

// This is the rise in one reading. The noise has a standard deviation of 1.
table Steepness | slope: F64 {
  level         | 0.0
  gentle        | 0.3
  steep         | 6.0
  very_steep    | 100.0
  sheer         | 1e6
}

// How many times further the outage's number is from the level than it needs to be.
table Distance | factor: F64 {
  barely       | 1.0
  plainly      | 30.0
  absurdly     | 1e18
}

type SlopeRepeats = Int where 8 <= it <= 16

data DrawnSlope {
  calendar: SlopeCalendar,
  repeats: SlopeRepeats,
  steepness: Steepness,
  is_falling: Bool,
  timing: Timing,
  distance: Distance,
  is_low: Bool,
  // Whether a tenth of the outage is a run of wild readings.
  is_flaky: Bool,
  // Whether the readings are whole numbers at two heights, so that many of them tie.
  has_ties: Bool,
  // This chooses the pattern, the noise, and the outage's start and length.
  seed: u32,
}

test "the search gives the split that naming an outage would, however steep the trend is" (
  drawn: DrawnSlope,
) {
  length = drawn.calendar.longest()
  least = max(length + 1, 8)
  size = least * drawn.repeats
  slope = if drawn.is_falling { -drawn.steepness.slope } else { drawn.steepness.slope }
  var rng = random.new(Int(drawn.seed))
  pattern = if drawn.has_ties {
    List.filled_by(length, at => 40.0 * F64(2 * at / length))
  } else {
    draw_pattern(edit rng, length)
  }

  var readings = draw_readings(edit rng, size, pattern, at => slope * F64(at))
  if drawn.has_ties { readings = rounded(readings) }

  count = least + rng.below(2 * least)
  from = drawn.timing.start(edit rng, size - count, margin: least)

  // README.md asks for three swings, and a few readings' growth.
  to = from + count
  far = drawn.distance.factor * (160.0 + 4.0 * slope.abs())
  ends = [slope * F64(from), slope * F64(to)]
  number = if drawn.is_low { min(ends[0], ends[1]) - far } else { max(ends[0], ends[1]) + far }
  outage = Outage { from, to, reads: number }
  readings = outage.over(readings)
  if drawn.is_flaky {
    wild = min(count / 10, 4)
    start = from + 1 + rng.below(count - wild - 2)
    readings = Outage { from: start, to: start + wild, reads: -1e40 }.over(readings)
  }

  cycles = drawn.calendar.cycles()
  jumps = outage.ends(size)
  parts = split(readings, cycles, search)
  expect jump_positions(parts) == jumps
  expect parts == split(readings, cycles, Options { jumps })
}
