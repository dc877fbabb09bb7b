// Rule 5 for wild readings that come together, up to the limits that README.md gives.
import random
import seasons { Cycle, split }
import ./helpers/checks { worst_error }
import ./helpers/samples { growth, sample }

// The second length, if there is one, is a longer cycle.
table Calendar   | length: Int | outer: Int? | size: Int {
  quarters       | 4           | none        | 400
  days           | 7           | none        | 350
  months         | 12          | none        | 1080
  hours_by_days  | 6           | 42          | 600
  days_by_term   | 7           | 91          | 480
  days_by_season | 5           | 123         | 520
}

table Miss | size: F64 {
  large    | 1e3
  sentinel | -1e9
  fill     | 1e37
  absurd   | -1e290
}

data Drawn { calendar: Calendar, miss: Miss, start: u16, seed: u32 }

fn Drawn.expect_resisted(self, wild: [Int]) {
  var cycles: List<Cycle> = [Cycle { name: "inner", length: @calendar.length }]
  if @calendar.outer is some(length) { cycles.push(Cycle { name: "outer", length }) }

  var rng = random.new(Int(@seed)), pattern = List<F64>()
  for _ in 0..@calendar.length { pattern.push(40.0 * rng.float()) }
  signal = List.filled_by(@calendar.size, at => growth(at) + pattern[at % pattern.size])
  var readings = sample(signal.size, 1.0, Int(@seed), at => signal[at])
  for at in wild { readings[at] = signal[at] + @miss.size }

  parts = split(readings, cycles)
  expect wild.all(at => parts.unusual.has(at))
  expect worst_error(signal, at => parts.expected_at(at)) < 10.0
}

// A cycle's window is 11 by default.
type UnderTwoWindows = Int where 1 <= it <= 21

test "wild readings at one position, for under two of the cycle's windows, are resisted" (
  drawn: Drawn,
  count: UnderTwoWindows,
) {
  length = drawn.calendar.length

  start = Int(drawn.start) % (drawn.calendar.size - (count - 1) * length)
  drawn.expect_resisted(List.filled_by(count, i => start + i * length))
}

test "a run under half of the trend's window and a quarter of the series is resisted" (
  drawn: Drawn,
  shorter_by: u8,
) {
  trend_window = max(2 * (drawn.calendar.outer else drawn.calendar.length) + 1, 15)
  longest = min(trend_window / 2, drawn.calendar.size / 4) - 1
  count = longest - Int(shorter_by) % longest
  start = Int(drawn.start) % (drawn.calendar.size - count + 1)
  drawn.expect_resisted(List.filled_by(count, i => start + i))
}
