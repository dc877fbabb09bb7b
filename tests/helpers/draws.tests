// What the drawn tests build their series from. Each narrows `Calendar` to the rows that it draws.
import random
import seasons { Cycle }
import ./samples { cycles_of }

// These are the lengths of the cycles, in the order that they're given to `split`.
pub table Calendar    | lengths: List<Int> {
  halves              | [2]
  shifts              | [3]
  quarters            | [4]
  weekdays            | [5]
  days                | [7]
  months              | [12]
  hours               | [24]
  weeks               | [52]
  // In these, the shorter cycle divides the longer.
  months_by_three     | [12, 3]
  shifts_by_week      | [21, 3]
  hours_by_days       | [6, 42]
  days_by_term        | [7, 91]
  // In these, no length divides the next. Thirty nearly divides 91, and is hard to tell from it.
  days_by_season      | [5, 123]
  week_and_month      | [7, 30]
  shifts_and_week     | [5, 7]
  eight_and_twelve    | [8, 12]
  quarter_and_year    | [12, 52]
  week_month_and_term | [7, 30, 91]
}

pub fn Calendar.cycles(self) -> List<Cycle> { cycles_of(@lengths) }

pub fn Calendar.shortest(self) -> Int { @lengths.min() else panic("a calendar has a cycle") }

pub fn Calendar.longest(self) -> Int { @lengths.max() else panic("a calendar has a cycle") }

// Which of some readings is the wild one.
pub type Place = first | last | at(u16)

pub fn Place.among(self, count: Int) -> Int {
  match self {
    :first => 0
    :last => count - 1
    :at(n) => Int(n) % count
  }
}

// When an outage comes.
pub type Timing = opening | midway | closing

// Returns where it starts, from 0 to `latest`. Midway, that's at least `margin` from both.
pub fn Timing.start(self, edit rng: random.Rng, latest: Int, margin: Int) -> Int {
  match self {
    :opening => 0
    :midway => margin + rng.below(latest - 2 * margin + 1)
    :closing => latest
  }
}

// Returns a value from 0 to 40 for each position of a cycle.
pub fn draw_pattern(edit rng: random.Rng, length: Int) -> List<F64> {
  var pattern = List<F64>()
  for _ in 0..length { pattern.push(40.0 * rng.float()) }
  pattern
}

// Returns readings of a trend, plus a pattern that repeats and bounded noise.
pub fn draw_readings(
  edit rng: random.Rng,
  size: Int,
  pattern: [F64],
  trend: fn(Int) -> F64,
) -> List<F64?> {
  var readings = List<F64?>()
  for at in 0..size {
    readings.push(trend(at) + pattern[at % pattern.size] + bounded_noise(edit rng))
  }

  readings
}

// This noise has a standard deviation of 1, and is never as far as 2 from 0.
pub fn bounded_noise(edit rng: random.Rng) -> F64 { (rng.float() - 0.5) * 12.0.sqrt() }
