// The rule on wild readings, when they come together, up to the limits that README.md gives.
import random
import seasons { split }
import ./helpers/checks { worst_error }
import ./helpers/draws { Calendar, draw_pattern }
import ./helpers/samples { growth, sample }

type Clustered = Calendar
  where it is :quarters | :days | :months | :hours_by_days | :days_by_term | :days_by_season

table Miss | size: F64 {
  large    | 1e3
  sentinel | -1e9
  fill     | 1e37
  absurd   | -1e290
}

data Drawn { calendar: Clustered, miss: Miss, start: u16, seed: u32 }

fn Drawn.size(self) -> Int {
  match @calendar {
    :quarters => 400
    :days => 350
    :months => 1080
    :hours_by_days => 600
    :days_by_term => 480
    :days_by_season => 520
    else => panic("no other calendar is drawn here")
  }
}

fn Drawn.expect_resisted(self, wild: [Int]) {
  var rng = random.new(Int(@seed))
  pattern = draw_pattern(edit rng, @calendar.shortest())
  signal = List.filled_by(@size(), at => growth(at) + pattern[at % pattern.size])
  var readings = sample(signal.size, 1.0, Int(@seed), at => signal[at])
  for at in wild { readings[at] = signal[at] + @miss.size }

  parts = split(readings, @calendar.cycles())
  expect wild.all(at => parts.unusual.has(at))
  expect worst_error(signal, at => parts.expected_at(at)) < 10.0
}

// A cycle's window is 11 by default.
type UnderTwoWindows = Int where 1 <= it <= 21

test "wild readings at one position, for under two of the cycle's windows, are resisted" (
  drawn: Drawn,
  count: UnderTwoWindows,
) {
  length = drawn.calendar.shortest()

  start = Int(drawn.start) % (drawn.size() - (count - 1) * length)
  drawn.expect_resisted(List.filled_by(count, i => start + i * length))
}

test "a run under half of the trend's window and a quarter of the series is resisted" (
  drawn: Drawn,
  shorter_by: u8,
) {
  trend_window = max(2 * drawn.calendar.longest() + 1, 15)
  longest = min(trend_window / 2, drawn.size() / 4) - 1
  count = longest - Int(shorter_by) % longest
  start = Int(drawn.start) % (drawn.size() - count + 1)
  drawn.expect_resisted(List.filled_by(count, i => start + i))
}
