// Cycles that don't divide each other are told apart, and keep the rule on wild readings.
import math { tau }
import random
import seasons { Cycle, split }
import ./helpers/checks { worst_error }
import ./helpers/draws { Calendar, Place, draw_pattern, draw_readings }
import ./helpers/samples { cycles_of, fixed_noise, readings_of, sample, seven_days, wave }

// Just that reading is listed, and the fit is the one with it missing.
fn expect_resisted(sound: [F64?], lengths: [Int], wild: Int, miss: F64, tolerance: F64) {
  var readings = copy sound
  readings[wild] = sound[wild].map(value => value + miss)
  parts = split(readings, cycles_of(lengths))
  expect parts.unusual == [wild]

  readings[wild] = none
  without = split(readings, cycles_of(lengths))
  for at in 0..sound.size {
    expect parts.expected_at(at).is_near(without.expected_at(at), tolerance)
  }
}

test "a wild reading is resisted in years of days, by week and year" {
  (size, wild, miss) = each((1826, 900, 150.0), (1461, 1460, 400.0), (1461, 0, 400.0))
  days =
    readings_of(size, [], at => 5000.0 + F64(at) / 10.0 + 1000.0 * (wave(at, 7) + wave(at, 365)))
  expect_resisted(days, [7, 365], wild, miss, tolerance: 15.0)
}

fn by_week_and_month(at: Int) -> F64 { 5000.0 + F64(at) + 300.0 * (wave(at, 7) + wave(at, 30)) }

test "a gap is filled beside a wild reading, by week and month in either order" {
  var days = readings_of(150, [], by_week_and_month)
  days[22] = days[22].map(value => value + 150.0)
  for at in 60..70 { days[at] = none }
  (week_first, month_first) = (split(days, cycles_of([7, 30])), split(days, cycles_of([30, 7])))
  for parts in [week_first, month_first] {
    expect parts.unusual == [22]
    for at in 60..70 {
      expect parts.expected_at(at).is_near(by_week_and_month(at), 8.0)
    }
  }

  expect worst_error(week_first.trend, at => month_first.trend[at]) <= 1e-6
  for season in week_first.seasons {
    expect month_first.season(season.name) is some(values)
      and worst_error(season.values, at => values[at]) <= 1e-6
  }
}

test "a wild reading is resisted in five months of days, by week and month" {
  days = readings_of(150, [], by_week_and_month)
  expect split(days, cycles_of([7, 30])).unusual == []
  expect_resisted(days, [7, 30], each(22, 7), 150.0, tolerance: 15.0)
}

type Undivided = Calendar
  where it is :week_and_month | :shifts_and_week | :eight_and_twelve | :quarter_and_year
    | :week_month_and_term

// The noise has a standard deviation of 1.
table Swing | size: F64 {
  slight    | 10.0
  large     | 100.0
  dominant  | 1000.0
}

table Miss | size: F64 {
  least    | 40.0
  plain    | 110.0
  gross    | 1000.0
  sentinel | 1e9
}

type Repeats = Int where 4 <= it <= 9

data Drawn {
  calendar: Undivided,
  repeats: Repeats,
  // This gives a part of a repeat at the end.
  extra: u8,
  slope: i8,
  swing: Swing,
  is_smooth: Bool,
  // This chooses the patterns and the noise.
  seed: u32,
}

fn Drawn.readings(self) -> List<F64?> {
  size = @calendar.longest() * @repeats + Int(@extra) % @calendar.longest()
  var rng = random.new(Int(@seed))
  var signal = List.filled_by(size, at => 5000.0 + F64(@slope) / 64.0 * F64(at))
  for length in @calendar.lengths {
    phase = rng.below(length)
    var pattern = List<F64>()
    for at in 0..length {
      pattern.push(if @is_smooth { wave(at + phase, length) } else { 2.0 * rng.float() - 1.0 })
    }

    for at, edit value in signal { value += @swing.size * pattern[at % length] }
  }

  draw_readings(edit rng, size, [0.0], at => signal[at])
}

test "a wild reading is listed and bends nothing, whatever the cycles, the length and its place" (
  drawn: Drawn,
  place: Place,
  miss: Miss,
  is_low: Bool,
) {
  readings = drawn.readings()
  wild = place.among(readings.size)
  size = if is_low { -miss.size } else { miss.size }
  expect_resisted(readings, drawn.calendar.lengths, wild, size, tolerance: 4.0)
}

test "sound readings aren't listed, whatever the cycles and the length" (drawn: Drawn) {
  expect split(drawn.readings(), drawn.calendar.cycles()).unusual == []
}

test "cycles that nearly divide each other get the many passes that they need" {
  drawn = Drawn {
    calendar: :week_month_and_term,
    repeats: 4,
    extra: 204,
    slope: 0,
    swing: :dominant,
    is_smooth: false,
    seed: 7,
  }

  expect_resisted(drawn.readings(), drawn.calendar.lengths, 385, 40.0, tolerance: 4.0)
}

test "sound readings beyond a long gap aren't listed, though the trend has curved away" {
  (before, gap, after) = each((282, 346, 12), (425, 436, 49), (208, 111, 2))
  size = before + gap + after
  var weeks = sample(size, 1.0, 1, at => {
    100.0 * (F64(at) / F64(size)).powi(2) + 10.0 * (wave(at, 12) + wave(at, 52))
  })

  for at in before..before + gap { weeks[at] = none }
  expect split(weeks, cycles_of([12, 52])).unusual == []
}

test "readings near the limit of an F64 aren't refused just because their cycles are untangled" {
  readings = List.filled_by(84, at => some(4e306 * fixed_noise(at)))
  expect split(readings, cycles_of([5, 7])) succeeds
}

test "cycles that don't divide each other are told apart" {
  (five, seven) = ([4.0, -1.0, 0.0, -5.0, 2.0], [9.0, 3.0, -3.0, -3.0, 0.0, 1.0, -7.0])
  cycles = [Cycle { name: "five", length: 5 }, Cycle { name: "seven", length: 7 }]
  parts = split(sample(300, 0.0, 0, at => 10.0 + five[at % 5] + seven[at % 7]), cycles)
  expect worst_error(parts.seasons[0].values, at => five[at % 5]) < 0.01
  expect worst_error(parts.seasons[1].values, at => seven[at % 7]) < 0.01
}

// Readings a whole repeat apart don't show the slope here, since the other pattern doesn't cancel.
test "cycles that don't divide each other raise no false alarms in a short series" {
  cycles = [Cycle { name: "five", length: 5 }, Cycle { name: "seven", length: 7 }]
  var rng = random.new(1), alarms = 0
  for seed in 0..100 {
    seven = draw_pattern(edit rng, 7)
    var readings = sample(38, 1.0, seed, at => 7.0 * F64(at % 5) + seven[at % 7])
    for _ in 0..4 { readings[rng.below(38)] = none }
    alarms += split(readings, cycles).unusual.size
  }

  expect alarms == 0
}

// Returns how many of 40 precise daily series, with a drawn week and a wave, have a false alarm.
fn series_with_alarms(size: Size, wave_length: Int, gaps: Int) -> Int {
  cycles = [seven_days, Cycle { name: "wave", length: wave_length }]
  var rng = random.new(1), count = 0
  for seed in 0..40 {
    seven = draw_pattern(edit rng, 7)
    var readings = sample(size, 0.1, seed, at => {
      0.1 * F64(at) + seven[at % 7] + 20.0 * (tau * F64(at) / F64(wave_length) + 1.0).sin()
    })

    for _ in 0..gaps { readings[1 + rng.below(size - 2)] = none }
    if not split(readings, cycles).unusual.is_empty() { count += 1 }
  }

  count
}

test "ten weeks of precise readings seldom raise a false alarm by week and month" {
  expect series_with_alarms(70, 30, gaps: 0) <= 4
}

test "two years of precise readings with gaps seldom raise a false alarm by week and year" {
  expect series_with_alarms(730, 365, gaps: 75) <= 1
}
