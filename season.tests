import ./loess

fn estimate_by_lines(
  values: [F64],
  weights: [F64?],
  length: Size,
  shorter: [Int] = [],
) -> List<F64> {
  season = estimate(
    values,
    weights,
    length,
    shorter,
    0.0,
    (points, size) => loess.smooth(points, size, 7, :line, size),
  )
  season.map(value => value.round_to(9))
}

test "the level and the slope of a series are left out of its season" {
  pattern = each([3.0, -1.0, -2.0][..], [3.0, -1.0, -2.0, 0.0][..])
  values = List.filled_by(29, at => 100.0 + 0.5 * F64(at) + pattern[at % pattern.size])
  expect estimate_by_lines(values, List.filled(29, some(1.0)), pattern.size)
    == List.filled_by(29, at => pattern[at % pattern.size])
}

test "a position that never has a reading lies between its neighbors, around the cycle's end too" {
  pattern = [1.0, 4.0, -3.0, -2.0]
  values = List.filled_by(24, at => if at % 4 == 0 { 999.0 } else { pattern[at % 4] })
  weights = List.filled_by(24, at => if at % 4 == 0 { none } else { some(1.0) })
  expect estimate_by_lines(values, weights, 4) == List.filled_by(24, at => pattern[at % 4])
}

test "a season leaves out what a shorter cycle repeats too" {
  (shared, own) = ([5.0, -5.0], [1.0, 2.0, -1.0, 0.0, 0.0, -2.0])
  values = List.filled_by(30, at => shared[at % 2] + own[at % 6])
  expect estimate_by_lines(values, List.filled(30, some(1.0)), 6, [each(2, 4)])
    == List.filled_by(30, at => own[at % 6])
}

expect moving_average([1.0, 3.0, 5.0, 11.0], 2, 1) == [2.0, 4.0, 8.0]
expect moving_average([1.0, 3.0, 5.0, 11.0], 2, 2) == [3.0, 7.0]
