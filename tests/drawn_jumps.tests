// The rules for jumps, on series whose cycles, gaps, jumps, outage and wild readings are all drawn.
import random
import seasons { Cycle, Jump, Options, Split, split }
import ./helpers/checks { expect_jumps, expect_trend_adds_up, jump_positions, worst_error }
import ./helpers/draws { Calendar, Timing, draw_pattern, draw_readings }
import ./helpers/samples { Outage, jump, sample, search, so_far }

type Nested = Calendar where it is :days | :months | :hours | :shifts_by_week

// The noise has a standard deviation of 1.
table Height | size: F64 {
  least      | 20.0
  plain      | 150.0
  huge       | 1e9
}

type Repeats = Int where 10 <= it <= 20
type Count = Int where 0 <= it <= 3

data Drawn {
  calendar: Nested,
  repeats: Repeats,
  slope: i8,
  has_gaps: Bool,
  count: Count,
  heights: [Height; 3],
  // This chooses the patterns, the noise, the gaps and where the jumps are.
  seed: u32,
}

// A series before its jumps are added.
data Sample { cycles: List<Cycle>, readings: List<F64?>, jumps: List<Jump> }

fn Drawn.sample(self) -> Sample {
  length = @calendar.longest()
  size = length * @repeats
  var rng = random.new(Int(@seed))
  pattern = draw_pattern(edit rng, length)
  var readings = draw_readings(edit rng, size, pattern, at => 100.0 + F64(@slope) / 32.0 * F64(at))
  if @has_gaps {
    for at in 11..size by 29 { readings[at] = none }
  }

  // Each jump has a third of the series to itself, less a margin of over half a trend window.
  var jumps = List<Jump>()
  for i in 0..@count {
    var at = i * size / 3 + length + 3 + rng.below(size / 3 - 2 * length - 5)
    if readings[at] is none { at += 1 }
    jumps.push(jump(at, if rng.chance(0.5) { @heights[i].size } else { -@heights[i].size }))
  }

  Sample { cycles: @calendar.cycles(), readings, jumps }
}

fn Sample.with_jumps(self) -> List<F64?> {
  List.filled_by(@readings.size, at => @readings[at].map(value => value + so_far(@jumps, at)))
}

fn Sample.named(self) -> Options { Options { jumps: @jumps.map(real => real.at) } }

test "a named jump's size changes nothing else" (drawn: Drawn) {
  sample = drawn.sample()
  level = split(sample.readings, sample.cycles, sample.named())
  parts = split(sample.with_jumps(), sample.cycles, sample.named())
  expect_jumps(parts, sample.jumps, tolerance: 7.0)
  expect parts.unusual == []
  expect worst_error(parts.underlying_trend, at => level.underlying_trend[at]) < 0.01
  for i, season in parts.seasons {
    expect worst_error(season.values, at => level.seasons[i].values[at]) < 0.01
  }
}

test "on a straight trend, the search finds just the jumps, from twenty times the noise" (
  drawn: Drawn,
) {
  sample = drawn.sample()
  readings = sample.with_jumps()
  expect split(readings, sample.cycles, search) == split(readings, sample.cycles, sample.named())
}

type Offset = Int where -4 <= it <= 4

test "a wild reading beside a jump is reported, and is no jump itself" (
  drawn: Drawn,
  offset: Offset,
  is_low: Bool,
) {
  sample = Drawn { ..drawn, has_gaps: false }.sample()
  wild = offset + (sample.jumps.first()?.at else 40)
  var readings = sample.with_jumps()
  readings[wild] = if is_low { -1e12 } else { 1e12 }

  named = split(readings, sample.cycles, sample.named())
  expect_jumps(named, sample.jumps, tolerance: 7.0)
  expect named.unusual == [wild]

  found = split(readings, sample.cycles, search)
  moved = sample.jumps.map(real => if real.at == wild { jump(wild + 1, real.size) } else { real })
  expect_jumps(found, moved, tolerance: 7.0)
  expect found.unusual == [wild]
}

// What a dead meter reads. If it's stuck, that's a reading from before.
table Number | value: F64? | is_far: Bool {
  zero       | 0.0         | false
  stuck      | none        | false
  sentinel   | -99999.0    | true
  huge       | 3.4e38      | true
}

data DrawnOutage { timing: Timing, number: Number, has_new_meter: Bool, has_wild: Bool, seed: u32 }

// The sample doesn't have the outage, but does have any new meter, as a jump at its end.
data Interrupted { sample: Sample, outage: Outage, number: F64, wild: Int? }

// It starts at any hour, and lasts from just over half a trend window to four repeats more.
fn DrawnOutage.in_sample(self, sample: Sample) -> Interrupted {
  var rng = random.new(Int(@seed))
  size = sample.readings.size
  least = sample.cycles[0].length + 5
  count = least + rng.below(4 * sample.cycles[0].length)
  var from = @timing.start(edit rng, size - count, margin: least)
  var to = from + count
  if sample.readings[from] is none { from += 1 }
  if to < size and sample.readings[to] is none { to += 1 }

  var jumps = sample.jumps.filter(real => not (from - least < real.at < to + least))
  if @has_new_meter and @timing is :midway { jumps.push(jump(to, 150.0)) }
  jumps.sort_by(real => real.at)
  number = @number.value else (sample.with_jumps()[from] else panic("it starts at a reading"))
  wild = if @has_wild { some(from + 1 + rng.below(count - 3)) } else { none }
  Interrupted {
    sample: Sample { ..sample, jumps },
    outage: Outage { from, to, reads: number },
    number,
    wild,
  }
}

fn Interrupted.readings(self) -> List<F64?> {
  var readings = @outage.over(@sample.with_jumps())
  if @wild is some(at) { readings[at] = -1e40 }
  readings
}

fn Interrupted.named(self) -> Options {
  var jumps = @sample.named().jumps
  for at in @outage.ends(@sample.readings.size) { jumps.push_unique(at) }
  Options { jumps }
}

// The split is the one with the outage missing, and with the level free to change across it.
fn Interrupted.expect_no_say_in(self, parts: Split) {
  (size, from, to) = (@sample.readings.size, @outage.from, @outage.to)
  jumps = @named().jumps.filter(at => at != from and not (at == to and from == 0))
  with_gap = split(
    Outage { ..@outage, reads: none }.over(@sample.with_jumps()),
    @sample.cycles,
    Options { jumps },
  )
  for i, season in parts.seasons {
    expect worst_error(season.values, at => with_gap.seasons[i].values[at]) < 0.01
  }

  // The underlying trend starts at the first stretch's level, and is rounded on that scale.
  start = parts.underlying_trend[0]
  offset = start - with_gap.underlying_trend[0]
  expect worst_error(parts.underlying_trend, at => with_gap.underlying_trend[at] + offset)
    < 0.01 + 1e-14 * start.abs()
  for at in 0..size {
    if @outage.has(at) { continue }
    expect parts.trend[at].is_near(with_gap.trend[at], 0.01) and not parts.unusual.has(at)
  }

  average = parts.trend[from..to].sum() / F64(to - from)
  expect average.is_near(@number, 0.01 + 1e-13 * @number.abs())
  expect_trend_adds_up(parts)
}

test "a dead stretch has no say, whatever its number is and wherever it starts" (
  drawn: Drawn,
  drawn_outage: DrawnOutage,
) {
  interrupted = drawn_outage.in_sample(drawn.sample())
  parts = split(interrupted.readings(), interrupted.sample.cycles, interrupted.named())
  interrupted.expect_no_say_in(parts)
  if interrupted.wild is some(at) { expect parts.unusual.has(at) }
}

test "the search finds just the edges of a dead stretch that's far from the level" (
  drawn: Drawn,
  drawn_outage: DrawnOutage,
) {
  number = if drawn_outage.number.is_far { drawn_outage.number } else { Number.sentinel }
  interrupted = DrawnOutage { ..drawn_outage, number }.in_sample(drawn.sample())
  parts = split(interrupted.readings(), interrupted.sample.cycles, search)
  expect jump_positions(parts) == interrupted.named().jumps.sorted()
  interrupted.expect_no_say_in(parts)
}
