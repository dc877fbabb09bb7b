import ./cycle { Cycle }
import ./series { Series }

test "the straight trend ignores the pattern, the gaps and a wild reading" {
  pattern = [9.0, 0.0, -9.0]
  var readings = List.filled_by(21, at => some(50.0 + 2.0 * F64(at) + pattern[at % 3]))
  for at in [3, 4, 5, 9, 10, 11, 15, 16, 17] { readings[at] = none }
  readings[each(0, 8, 20)] = 1e9

  series = Series.new(readings, [Cycle { name: "a", length: 3 }], 15, least_spread: 0.0)
  expect straight_trend(Facts.new(series, [])) == List.filled_by(21, at => 50.0 + 2.0 * F64(at))
}
