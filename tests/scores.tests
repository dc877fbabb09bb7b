// How many spreads each reading is from the fit, and the unusual ones in order of that.
import seasons { Options, Split, split }
import ./helpers/samples {
  day, demand, fixed_noise, jump, sales, search, seven_days, twelve_weeks_of, with_misses,
}

fn demand_with_three_misses() -> List<F64?> {
  var readings = with_misses(twelve_weeks_of(demand), [(400, 60.0), (900, -300.0), (1500, 150.0)])
  readings[700] = none
  readings
}

fn expect_scores(parts: Split, scores: [(Int, F64)]) {
  for (at, expected) in scores {
    expect parts.scores[at] is some(score) and score.is_near(expected, 0.1)
  }
}

fn is_within(score: F64?, limit: F64) -> Bool { score is some(value) and value.abs() < limit }

test "in four weeks of sales, the mistyped day stands out and the missing one has no score" {
  var sales: List<F64?> = [
    20.0, 22.0, 21.0, 25.0, 31.0, 44.0, 12.0,
    24.0, 25.0, 25.0, 28.0, 35.0, 47.0, 16.0,
    27.0, 29.0, 28.0, 320.0, 38.0, 51.0, 19.0,
    31.0, 32.0, 32.0, 35.0, 42.0, 54.0, 23.0,
  ]

  sales[9] = none
  parts = split(sales, [seven_days])
  expect parts.scores.size == 28 and parts.scores[9] is none
  expect_scores(parts, [(17, 634.3)])
  expect parts.worst_first == [17]
  for at, score in parts.scores { expect at == 9 or at == 17 or is_within(score, 1.0) }
}

test "ordinary readings have small scores" {
  parts = split(twelve_weeks_of(demand), [day])
  expect parts.scores.size == 2016 and parts.scores.all(score => is_within(score, 2.0))
  expect parts.worst_first == []
}

test "a score is positive above the fit, and negative below" {
  parts = split(demand_with_three_misses(), [day])
  expect_scores(parts, [(400, 21.4), (900, -110.9), (1500, 53.4)])
  expect parts.scores[700] is none and parts.unusual == [400, 900, 1500]
  expect parts.worst_first == [900, 1500, 400]
}

test "the threshold changes no score" {
  parts = split(demand_with_three_misses(), [day], Options { threshold: 100.0 })
  expect parts.scores == split(demand_with_three_misses(), [day]).scores
  expect parts.worst_first == [900]
}

test "the least spread counts in a score" {
  parts = split(demand_with_three_misses(), [day], Options { least_spread: 20.0 })
  expect_scores(parts, [(400, 2.4), (900, -15.2), (1500, 7.4)])
  expect parts.worst_first == [900, 1500]
}

test "a small miss in a quiet time scores more than a large one in a noisy time" {
  noisy_later = List.filled_by(
    2016,
    at => some(demand(at) + fixed_noise(at) * if at >= 1680 { 10.0 } else { 1.0 }),
  )
  parts = split(with_misses(noisy_later, [(400, 150.0), (1900, 500.0)]), [day])
  expect_scores(parts, [(400, 33.5), (1900, 21.5)])
  expect parts.worst_first == [400, 1900]
  expect parts.remainder[400] is some(quiet)
    and parts.remainder[1900] is some(loud)
    and quiet < loud
}

test "of readings that are equally far from the fit, the earlier comes first" {
  var readings = twelve_weeks_of(demand)
  for (at, value) in [(100, 1e20), (400, -1e20), (900, 2e20), (1500, 1e20)] { readings[at] = value }
  parts = split(readings, [day], Options { least_spread: 20.0 })
  expect_scores(parts, [(100, 5e18), (400, -5e18), (900, 1e19), (1500, 5e18)])
  expect parts.worst_first == [900, 100, 400, 1500]
}

// A long list is sorted another way than a short one.
test "scores that tie stay in order of position in a long list" {
  var readings = twelve_weeks_of(demand)
  for at in 0..2016 by 25 { readings[at] = [1e20, -2e20, -1e20, 2e20][at % 4] }
  parts = split(readings, [day], Options { least_spread: 20.0 })
  expect parts.worst_first == List.filled_by(40, i => 25 + 50 * i) + List.filled_by(41, i => 50 * i)
}

test "a jump that's named or found isn't in the scores" {
  readings =
    with_misses(twelve_weeks_of(demand, [jump(1008, 150.0)]), [(400, 60.0), (1010, -300.0)])
  parts = split(readings, [day], each(Options { jumps: [1008] }, search))
  expect_scores(parts, [(400, 21.4), (1010, -110.6)])
  expect parts.worst_first == [1010, 400]
}

test "a dead stretch's readings have scores" {
  var readings = twelve_weeks_of(demand)
  for at in 1200..1248 { readings[at] = 0.0 }
  (readings[400], readings[1220]) = (some(9999.0), some(9999.0))
  parts = split(readings, [day], search)
  expect parts.scores.size == 2016 and parts.scores.all(score => score is not none)
  expect parts.worst_first.size == 45 and parts.worst_first[..3] == [400, 1220, 1206]
}

test "a score that would overflow is the largest F64, with its sign" {
  var readings = List.filled(400, some(1.0))
  (readings[7], readings[101], readings[202]) = (some(1e300), some(-1e305), some(1e200))
  parts = split(readings, [day])
  expect parts.scores[7] == F64.max_value() and parts.scores[101] == -F64.max_value()
  expect is_within(parts.scores[202], 1e300)
  expect parts.worst_first == [101, 7, 202]
}

test "in a series that's mostly 0, the largest incident comes first" {
  (at_100, at_300) = each((30.0, 8.0), (-30.0, 30.0))
  incidents = with_misses(List.filled(364, some(0.0)), [
    (50, 5.0),
    (100, at_100),
    (200, 500.0),
    (300, at_300),
  ])
  expect split(incidents, [seven_days]).worst_first == [200, 100, 300, 50]
}

test "of two sentinels whose scores overflow, the larger comes first" {
  var readings = twelve_weeks_of(demand).map(reading => reading.map(value => value / 100.0))
  (readings[400], readings[900]) = (some(1e308), some(1.7e308))
  parts = split(readings, [day])
  expect parts.scores[400] == F64.max_value() and parts.scores[900] == F64.max_value()
  expect parts.worst_first == [900, 400]
}

test "scores are finite where tiny readings have rounded the spread to 0" {
  var readings = List.filled(240, some(5e-324))
  readings[50] = 0.0
  parts = split(readings, [day])
  expect parts.spread.all(spread => spread == 0.0)
  for at, score in parts.scores {
    expect score == if at == 50 { -F64.max_value() } else { 0.0 }
  }
}
