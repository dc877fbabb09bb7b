fn smooth_all(values: [F64], block: Int) -> List<F64> {
  smooth(List.filled_by(values.size, at => Point { at, value: values[at] }), values.size, block)
}

test "the medians of the blocks are joined, whatever their extremes are" {
  expect smooth_all([1.0, 1e300, 0.0, 4.0, 5.0, -1e300], 3) == [1.0, 1.0, 2.0, 3.0, 4.0, 4.0]
}

test "a pair survives a wild value on either side" {
  expect smooth_all([3.0, each(900.0, -900.0)], 11) == [3.0, 3.0]
}

test "points that are left over join a block, and don't make a small one" {
  expect smooth_all([2.0, 2.0, 2.0, 2.0, 2.0, 2.0, 900.0], 3) == List.filled(7, 2.0)
}

test "a slope can be followed to the first and last points, and no further" {
  points = List.filled_by(6, i => Point { at: i + 1, value: F64(i + 1) })
  expect smooth_to_ends(points, 8, 3).map(value => value.round_to(9))
    == [1.0, 1.0, 2.0, 3.0, 4.0, 5.0, 6.0, 6.0]
}
