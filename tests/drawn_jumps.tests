// The rules for jumps, on series whose cycles, gaps, jumps and wild reading are all drawn.
import random
import seasons { Cycle, Jump, Options, split }
import ./jumpy { expect_jumps, jump, so_far }
import ./samples { bounded_noise, worst_error }

// The second length, if there is one, is a shorter cycle that repeats within the first.
table Calendar   | length: Int | inner: Int? {
  days           | 7           | none
  months         | 12          | none
  hours          | 24          | none
  shifts_by_week | 21          | 3
}

// The noise has a standard deviation of 1.
table Height | size: F64 {
  least      | 20.0
  plain      | 150.0
  huge       | 1e9
}

type Repeats = Int where 10 <= it <= 20
type Count = Int where 0 <= it <= 3

data Drawn {
  calendar: Calendar,
  repeats: Repeats,
  slope: i8,
  has_gaps: Bool,
  count: Count,
  heights: [Height; 3],
  // This chooses the patterns, the noise, the gaps and where the jumps are.
  seed: u32,
}

// A series before its jumps are added.
data Sample { cycles: List<Cycle>, readings: List<F64?>, jumps: List<Jump> }

fn Drawn.sample(self) -> Sample {
  length = @calendar.length
  size = length * @repeats
  var cycles: List<Cycle> = [Cycle { name: "outer", length }]
  if @calendar.inner is some(inner) { cycles.push(Cycle { name: "inner", length: inner }) }

  var rng = random.new(Int(@seed)), readings = List<F64?>(), pattern = List<F64>()
  for _ in 0..length { pattern.push(40.0 * rng.float()) }
  for at in 0..size {
    value = 100.0 + F64(@slope) / 32.0 * F64(at) + pattern[at % length] + bounded_noise(edit rng)
    readings.push(if @has_gaps and at % 29 == 11 { none } else { value })
  }

  // Each jump has a third of the series to itself, less a margin of over half a trend window.
  var jumps = List<Jump>()
  for i in 0..@count {
    var at = i * size / 3 + length + 3 + rng.below(size / 3 - 2 * length - 5)
    if readings[at] is none { at += 1 }
    jumps.push(jump(at, if rng.chance(0.5) { @heights[i].size } else { -@heights[i].size }))
  }

  Sample { cycles, readings, jumps }
}

fn Sample.with_jumps(self) -> List<F64?> {
  List.filled_by(@readings.size, at => @readings[at].map(value => value + so_far(@jumps, at)))
}

fn Sample.named(self) -> Options { Options { jumps: @jumps.map(real => real.at) } }

test "a named jump's size changes nothing else" (drawn: Drawn) {
  sample = drawn.sample()
  level = split(sample.readings, sample.cycles, sample.named())
  parts = split(sample.with_jumps(), sample.cycles, sample.named())
  expect_jumps(parts, sample.jumps, tolerance: 7.0)
  expect parts.unusual == []
  expect worst_error(parts.underlying_trend, at => level.underlying_trend[at]) < 0.01
  for i, season in parts.seasons {
    expect worst_error(season.values, at => level.seasons[i].values[at]) < 0.01
  }
}

test "on a straight trend, the search finds just the jumps, from twenty times the noise" (
  drawn: Drawn,
) {
  sample = drawn.sample()
  readings = sample.with_jumps()
  expect split(readings, sample.cycles, Options { find_jumps: true })
    == split(readings, sample.cycles, sample.named())
}

type Offset = Int where -4 <= it <= 4

test "a wild reading beside a jump is reported, and is no jump itself" (
  drawn: Drawn,
  offset: Offset,
  is_low: Bool,
) {
  sample = Drawn { ..drawn, has_gaps: false }.sample()
  wild = offset + (sample.jumps.first()?.at else 40)
  var readings = sample.with_jumps()
  readings[wild] = if is_low { -1e12 } else { 1e12 }

  named = split(readings, sample.cycles, sample.named())
  expect_jumps(named, sample.jumps, tolerance: 7.0)
  expect named.unusual == [wild]

  found = split(readings, sample.cycles, Options { find_jumps: true })
  moved = sample.jumps.map(real => if real.at == wild { jump(wild + 1, real.size) } else { real })
  expect_jumps(found, moved, tolerance: 7.0)
  expect found.unusual == [wild]
}
