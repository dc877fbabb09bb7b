test "a value above 0 is steady if it's most of the observed readings, and the rest are 0" {
  expect steady_value([some(0.5), some(0.0), some(0.5)]) == 0.5
  expect steady_value([some(-0.0), none, none, none, some(7.0), some(7.0)]) == 7.0

  expect steady_value([]) is none
  expect steady_value([some(1.0), some(1.0)]) is none
  expect steady_value([some(1.0), some(0.0)]) is none
  expect steady_value([some(-1.0), some(-1.0), some(0.0)]) is none
  expect steady_value([some(1.0), some(1.0), some(0.0), some(2.0)]) is none
}
