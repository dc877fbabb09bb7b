// The rule on wild readings, in series whose cycles, length, gaps and wild reading are all drawn.
import random
import seasons { Cycle, Split, split }
import ./helpers/checks { mean, worst_error }
import ./helpers/draws { Calendar, Place, bounded_noise, draw_pattern }

type Nested = Calendar
  where it is :quarters | :months | :halves | :shifts | :weekdays | :days | :hours
    | :months_by_three | :shifts_by_week

table Noise | size: F64 | least_wild: F64 {
  silent    | 0.0       | 2.0
  faint     | 0.001     | 2.0
  loud      | 1.0       | 1000.0
}

table Scale | factor: F64 {
  barely    | 1.0
  plainly   | 10.0
  grossly   | 1e3
  sentinel  | 1e9
  absurdly  | 1e290
}

type Repeats = Int where 2 <= it <= 14
type GapSize = Int where 1 <= it <= 30
data Gap { from: u16, size: GapSize }

data Drawn {
  calendar: Nested,
  repeats: Repeats,
  // This gives a part of a repeat at the end.
  extra: u8,
  slope: i8,
  noise: Noise,
  gaps: List<Gap>,
  place: Place,
  is_low: Bool,
  // This chooses the patterns and the noise.
  seed: u32,
}

// A series with no wild reading, and what it was built from. The signal is all but the noise.
data Sound { readings: List<F64?>, trend: List<F64>, signal: List<F64> }

// A gap spares the readings that each position of the cycle needs in order to have `keep` of them.
fn Drawn.sound(self, repeats: Int, keep: Int) -> Sound {
  length = @calendar.longest()
  size = length * repeats + Int(@extra) % length
  trend = List.filled_by(size, at => 100.0 + F64(@slope) / 8.0 * F64(at))
  var rng = random.new(Int(@seed)), signal = copy trend, readings = List<F64?>()
  for c in @calendar.cycles() {
    pattern = draw_pattern(edit rng, c.length)
    mean = pattern.sum() / F64(c.length)
    for at, edit value in signal { value += pattern[at % c.length] - mean }
  }

  for value in signal {
    readings.push(value + @noise.size * (2.0 * rng.float() - 1.0))
  }

  for gap in @gaps {
    from = Int(gap.from) % size
    for at in from..min(from + gap.size, size) {
      if count_matching(readings, at, length) > keep { readings[at] = none }
    }
  }

  Sound { readings, trend, signal }
}

fn count_matching(readings: [F64?], at: Int, length: Int) -> Int {
  var count = 0
  for other in at % length..readings.size by length {
    if readings[other] is not none { count += 1 }
  }

  count
}

fn observed(readings: [F64?]) -> List<Int> {
  List.filled_by(readings.size, at => at).filter(at => readings[at] is not none)
}

fn Drawn.wild_position(self, readings: [F64?]) -> Int {
  positions = observed(readings)
  positions[@place.among(positions.size)]
}

fn Drawn.split_with_wild(self, readings: [F64?], at: Int, miss: F64) -> Split {
  var spoiled = copy readings
  spoiled[at] = readings[at].map(value => if @is_low { value - miss } else { value + miss })
  split(spoiled, @calendar.cycles())
}

// Returns the most that the trend or a season differs between two splits.
fn distance(a: Split, b: Split) -> F64 {
  var worst = worst_error(a.trend, at => b.trend[at])
  for i, season in a.seasons {
    worst = max(worst, worst_error(season.values, at => b.seasons[i].values[at]))
  }

  worst
}

test "a wild reading that two others outvote is reported, and bends nothing" (
  drawn: Drawn,
  scale: Scale,
) {
  sound = drawn.sound(drawn.repeats + 1, keep: 3)
  wild = drawn.wild_position(sound.readings)
  parts = drawn.split_with_wild(sound.readings, wild, drawn.noise.least_wild * scale.factor)
  expect parts.unusual.has(wild)
  if drawn.noise is not :loud { expect parts.unusual == [wild] }

  // The wild one may be alone beyond a long gap, where the trend is meant to have leveled off.
  tolerance = 0.01 + 5.0 * drawn.noise.size
  for at in observed(sound.readings).filter(other => other != wild) {
    expect parts.trend[at].is_near(sound.trend[at], tolerance)
    expect parts.expected_at(at).is_near(sound.signal[at], tolerance)
  }
}

test "a sentinel is reported whatever the gaps are, and its size makes no difference" (
  drawn: Drawn,
) {
  readings = drawn.sound(drawn.repeats, keep: 0).readings
  _ = split(readings, drawn.calendar.cycles()) catch :not_covered_twice(_) { return }

  // One of four readings is a quarter of the series, which README.md gives as a limit.
  if observed(readings).size == 4 { return }

  at = drawn.wild_position(readings)
  parts = drawn.split_with_wild(readings, at, 1e9)
  larger = drawn.split_with_wild(readings, at, 1e290)
  expect parts.unusual.has(at) and larger.unusual.has(at)
  expect distance(parts, larger) <= 0.01
}

test "a wild first reading doesn't cost the trend its only neighbor before a long gap" {
  drawn = Drawn {
    calendar: :shifts,
    repeats: 12,
    extra: 0,
    slope: 1,
    noise: :loud,
    gaps: [Gap { from: 2, size: 29 }],
    place: :first,
    is_low: false,
    seed: 4,
  }

  sound = drawn.sound(13, keep: 3)
  parts = drawn.split_with_wild(sound.readings, 0, 1e6)
  expect parts.unusual == [0] and parts.trend[1].is_near(sound.trend[1], 2.0)
}

type Handful = Int where 5 <= it <= 9

// The miss is the one that README.md gives for so few readings.
test "a wild reading is caught among a handful, however far off the one other reading is" (
  together: Handful,
  slope: i8,
  is_reversed: Bool,
  seed: u32,
) {
  var rng = random.new(Int(seed))
  pattern = draw_pattern(edit rng, 2)
  for alone in together + 5..=together + 60 {
    truth = List.filled_by(alone + 1, at => F64(slope) / 64.0 * F64(at) + pattern[at % 2])
    var readings = List<F64?>.filled(alone + 1, none)
    for at in 0..=alone {
      if at < together or at == alone { readings[at] = truth[at] + bounded_noise(edit rng) }
    }

    // The even position of the cycle has three readings or more.
    wild = 2 * rng.below(3)
    readings[wild] = truth[wild] + if rng.chance(0.5) { 5000.0 } else { -5000.0 }
    if is_reversed { readings.reverse() }
    parts = split(readings, [Cycle { name: "pair", length: 2 }])
    at = if is_reversed { alone - wild } else { wild }
    expect parts.worst_first.first() == at and parts.expected_at(at).is_near(truth[wild], 15.0)
  }
}
