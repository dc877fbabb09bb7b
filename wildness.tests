import random

fn noise(size: Size, deviation: F64) -> List<F64?> {
  var rng = random.new(1), values = List<F64?>()
  for _ in 0..size { values.push(deviation * rng.normal()) }
  values
}

test "the spread of normal noise is its standard deviation, in spite of gaps and wild values" {
  var remainder = noise(30_000, 3.0)
  for at in 0..30_000 by 3 { remainder[at] = none }
  for at in 1..30_000 by 100 { remainder[at] = 1e200 }
  expect spreads(remainder, 5000, []).all(spread => spread.is_near(3.0, 0.3))
}

test "a noisy time has a spread of its own" {
  spread = spreads(noise(4500, 1.0) + noise(500, 10.0), 250, [])
  expect spread[2000].is_near(1.1, 0.2) and spread[4900].is_near(10.0, 2.0)
}

test "a noisy position of a cycle has a spread of its own" {
  var remainder = noise(2400, 1.0)
  for at in 3..2400 by 24 { remainder[at] = remainder[at].map(value => 10.0 * value) }
  spread = spreads(remainder, 49, [Repeats { length: 24, count: 100 }])
  expect spread[1202].is_near(1.1, 0.2) and spread[1203].is_near(10.0, 2.0)
}

test "the weight falls from 1 at three spreads to 0 at six" {
  expect weight(6.0, 2.0) == 1.0 and weight(-9.0, 2.0) == 0.5625 and weight(12.0, 2.0) == 0.0
  expect weight(0.0, 0.0) == 1.0 and weight(1e-300, 0.0) == 0.0
}

test "a wilder reading never has more weight" (a: u8, b: u8, spread: u8) {
  expect weight(F64(min(a, b)), F64(spread)) >= weight(F64(max(a, b)), F64(spread))
}

expect unusual([some(5.0), none, some(-5.1), some(9.0)], [1.0, 0.0, 1.0, 2.0], 5.0) == [2]
