// The windows and the threshold: what each changes, its default and its range.
import seasons { Cycle, CycleWindow, Options, Threshold, split }
import ./helpers/checks { rms_error, worst_error }
import ./helpers/samples { daily, day, growth, sample }

fn slow_wave(hour: Int) -> F64 { 10.0 * (F64(hour) / 30.0).sin() }

test "a wide trend window leaves a slow wave in the remainder" {
  readings = sample(2000, 0.1, 1, hour => growth(hour) + slow_wave(hour) + daily(hour))
  stiff = split(readings, [day], Options { trend_window: each(2000, Int.max_value()) })
  expect rms_error(stiff.trend, growth) < 1.0
  expect rms_error(split(readings, [day]).trend, hour => growth(hour) + slow_wave(hour)) < 0.5
}

test "a wide cycle window gives a steadier pattern" {
  readings = sample(2400, 5.0, 2, daily)
  steady = Cycle { ..day, window: each(1000, Int.max_value()) }
  expect rms_error(split(readings, [steady]).seasons[0].values, daily) < 0.9
  expect rms_error(split(readings, [day]).seasons[0].values, daily) > 1.5
}

test "the threshold changes what's listed, and not the fit" {
  var readings = sample(500, 1.0, 3, daily)
  readings[100] = daily(100) + 10.0
  readings[200] = daily(200) - 40.0
  (usual, strict) = (split(readings, [day]), split(readings, [day], Options { threshold: 20.0 }))
  expect usual.unusual == [100, 200] and strict.unusual == [200]
  expect worst_error(strict.trend, at => usual.trend[at]) == 0.0
}

test "by default a reading is unusual from five spreads on" {
  // These departures run from about 3 spreads to 8, in small steps.
  var readings = sample(6000, 1.0, 4, daily)
  for i in 0..100 { readings[59 * i] = daily(59 * i) + 3.0 + 0.06 * F64(i) }

  listed = split(readings, [day]).unusual
  expect listed == split(readings, [day], Options { threshold: 5.0 }).unusual
  expect listed.size < split(readings, [day], Options { threshold: 4.8 }).unusual.size
  expect listed.size > split(readings, [day], Options { threshold: 5.2 }).unusual.size
}

test "the default trend window is twice the longest cycle plus 1, and at least 15" {
  (lengths, window) = each(
    ([2][..], 15),
    ([4][..], 15),
    ([7][..], 15),
    ([8][..], 17),
    ([3, 12][..], 25),
    ([24, 5][..], 49),
  )
  cycles = lengths.map(length => Cycle { name: "every {length}", length })
  readings = sample(200, 1.0, 5, slow_wave)
  trend = split(readings, cycles).trend
  for trend_window in window - 1..=window + 1 {
    is_same = split(readings, cycles, Options { trend_window }).trend == trend
    expect is_same == (trend_window == window)
  }
}

test "the default cycle window is 11" {
  readings = sample(20 * 24, 1.0, 6, daily)
  values = split(readings, [day]).seasons[0].values
  window = each(10, 11, 12)
  expect (split(readings, [Cycle { ..day, window }]).seasons[0].values == values) == (window == 11)
}

test "a cycle window is at least 7, and a threshold is above 0" {
  expect CycleWindow.of(6) is none and CycleWindow.of(7) is not none
  expect Threshold.of(each(0.0, -1.0, F64.nan())) is none and Threshold.of(0.01) is not none
}
