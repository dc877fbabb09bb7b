// A series that holds one value above 0, apart from dropouts to exactly 0.
import random
import seasons { Cycle, split }
import ./helpers/samples { day }

const hours: List<Int> = [50, 131, 215, 302, 390, 477, 569, 660]

fn steady_but_for_eight(steady: F64, other: F64) -> List<F64?> {
  List.filled_by(720, at => some(if hours.has(at) { other } else { steady }))
}

test "eight dropouts are listed and bend nothing, whatever the steady value is" {
  steady = each(1.0, 0.001, 0.95, 100.0)
  parts = split(steady_but_for_eight(steady, 0.0), [day])
  expect parts.unusual == hours
  for at in 0..720 { expect parts.expected_at(at).is_near(steady, 0.001 * steady) }
}

test "eight flickers that aren't dropouts from a value above 0 are noise" {
  (steady, other) = each((20.0, 21.0), (0.0, 1.0), (2.0, 1.0), (-1.0, 0.0))
  expect split(steady_but_for_eight(steady, other), [day]).unusual == []
}

type Length = Int where 2 <= it <= 24
type Repeats = Int where 3 <= it <= 20
type Percent = Int where 1 <= it <= 45
type Digits = Int where 100 <= it <= 999

table Magnitude | factor: F64 {
  fraction      | 1e-3
  tiny          | 1e-9
  tiniest       | 1e-310
  whole         | 1.0
  huge          | 1e300
}

data Drawn {
  length: Length,
  other_length: Length?,
  repeats: Repeats,
  down: Percent,
  has_gaps: Bool,
  seed: u32,
}

fn Drawn.cycles(self) -> List<Cycle> {
  var cycles: List<Cycle> = [Cycle { name: "a", length: @length }]
  if @other_length is some(length) and length != @length {
    cycles.push(Cycle { name: "b", length })
  }

  cycles
}

// Under half of the observed readings are dropouts.
fn Drawn.readings(self, steady: F64) -> List<F64?> {
  size = 24 * @repeats
  var readings = List.filled_by(size, i => some(if 100 * i < @down * size { 0.0 } else { steady }))
  if @has_gaps { readings.grow_by(size / 10, none) }
  var rng = random.new(Int(@seed))
  rng.shuffle(edit readings)
  readings
}

test "a steady series with dropouts has the same split in any unit as in percent" (
  drawn: Drawn,
  digits: Digits,
  magnitude: Magnitude,
) {
  steady = F64(digits) * magnitude.factor
  parts = split(drawn.readings(steady), drawn.cycles())
  in_percent = split(drawn.readings(100.0), drawn.cycles())
  expect parts.unusual == in_percent.unusual
  for at, spread in parts.spread {
    expect (parts.expected_at(at) / steady).is_near(in_percent.expected_at(at) / 100.0, 1e-12)
    expect (spread / steady).is_near(in_percent.spread[at] / 100.0, 1e-12)
  }
}

test "scattered dropouts are exactly what's listed, in any unit" (
  count: Repeats,
  digits: Digits,
  magnitude: Magnitude,
  seed: u32,
) {
  steady = F64(digits) * magnitude.factor
  var rng = random.new(Int(seed)), down = List<Int>()
  for i in 0..count { down.push(36 * i + rng.below(36)) }
  readings = List.filled_by(720, at => some(if down.has(at) { 0.0 } else { steady }))
  expect split(readings, [day]).unusual == down
}
