const day = Cycle { name: "day", length: 24 }
const week = Cycle { name: "week", length: 168 }

fn ones(size: Size) -> List<F64?> { List.filled(size, some(1.0)) }

test "a cycle that isn't covered twice is refused by name" {
  expect split(ones(335), [day, week]) fails :not_covered_twice(Cycle { name: "week", .. })
  expect split(ones(336), [day, week]) succeeds
  expect split([], [day]) fails :not_covered_twice(Cycle { name: "day", .. })
  expect "{Problem.not_covered_twice(week)}"
    == `the readings don't cover the cycle "week" (length 168) twice`
}

test "cycles that make no sense are refused" {
  expect split(ones(400), []) fails :no_cycles
  expect split(ones(400), [
    Cycle { name: "tick", length: each(1, 0, Int.min_value()) },
  ]) fails :cycle_too_short(Cycle { name: "tick", .. })
  expect split(ones(400), [day, Cycle { name: "shift", length: 24 }]) fails :cycle_repeated(Cycle {
    name: "shift",
    ..,
  })

  expect split(ones(400), [day, Cycle { name: "day", length: 12 }]) fails :cycle_repeated(Cycle {
    length: 12,
    ..,
  })
}

test "a reading that isn't finite is refused by position" {
  var readings = ones(48)
  readings[5] = each(F64.nan(), F64.infinity(), -F64.infinity())
  expect split(readings, [day]) fails :not_finite(5)
}

test "a trend window that would swallow a season is refused" {
  options = Options { trend_window: each(168, 25) }
  expect split(ones(400), [day, week], options) fails :trend_window_too_short(Cycle {
    name: "week",
    ..,
  })

  expect split(ones(400), [day, week], Options { trend_window: 169 }) succeeds
}

test "each problem prints as a sentence that names its cause" {
  tick = Cycle { name: "tick", length: 1 }
  expect "{Problem.no_cycles}" == "at least one cycle is needed"
  expect "{Problem.cycle_too_short(tick)}"
    == `the cycle "tick" (length 1) is shorter than 2 readings`
  expect "{Problem.cycle_repeated(day)}"
    == `the cycle "day" (length 24) has the name or the length of an earlier one`
  expect "{Problem.trend_window_too_short(day)}"
    == `the trend's window isn't longer than the cycle "day" (length 24)`
  expect "{Problem.not_finite(5)}"
    == "the reading at position 5 isn't finite (a missing one should be none)"
  expect "{Problem.too_large}" == "the readings are so large that splitting them overflows"
}
