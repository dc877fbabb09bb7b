import seasons { Cycle, Options, split }
import ./samples { daily, day, growth, rms_error, sample, worst_error }

fn wave(hour: Int) -> F64 { 10.0 * (F64(hour) / 30.0).sin() }

test "a wide trend window leaves a slow wave in the remainder" {
  readings = sample(2000, 0.1, 1, hour => growth(hour) + wave(hour) + daily(hour))
  stiff = split(readings, [day], Options { trend_window: each(2000, Int.max_value()) })
  expect rms_error(stiff.trend, growth) < 1.0
  expect rms_error(split(readings, [day]).trend, hour => growth(hour) + wave(hour)) < 0.5
}

test "a wide cycle window gives a steadier pattern" {
  readings = sample(2400, 5.0, 2, daily)
  steady = Cycle { ..day, window: each(1000, Int.max_value()) }
  expect rms_error(split(readings, [steady]).seasons[0].values, daily) < 0.9
  expect rms_error(split(readings, [day]).seasons[0].values, daily) > 1.5
}

test "the threshold changes what's listed, and not the fit" {
  var readings = sample(500, 1.0, 3, daily)
  readings[100] = daily(100) + 10.0
  readings[200] = daily(200) - 40.0
  (usual, strict) = (split(readings, [day]), split(readings, [day], Options { threshold: 20.0 }))
  expect usual.unusual == [100, 200] and strict.unusual == [200]
  expect worst_error(strict.trend, at => usual.trend[at]) == 0.0
}
