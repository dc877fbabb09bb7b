// The least spread, by which a caller says what's ordinary in a series that's mostly silent.
import seasons { Cycle, LeastSpread, Options, split }
import ./samples { day, shop, week }

test "with a least spread, only the wild hour of a shop's two weeks is unusual" {
  var readings = shop(336, closed: 0.0)
  readings[204] = 1400.0
  parts = split(readings, [day, week], Options { least_spread: 5.0 })
  expect parts.unusual == [204] and parts.expected_at(204).is_near(142.0, 15.0)
  expect parts.spread.all(spread => spread >= 5.0)
}

const seven_days = Cycle { name: "week", length: 7 }

// An order of 10 on every fifth day, and one of 500.
fn orders() -> List<F64?> {
  var readings = List.filled_by(364, at => some(if at % 5 == 0 { 10.0 } else { 0.0 }))
  readings[200] = 500.0
  readings
}

test "with a least spread, occasional orders are ordinary, and count toward the trend" {
  parts = split(orders(), [seven_days], Options { least_spread: 4.0 })
  expect parts.unusual == [200] and 1.7 <= parts.trend.sum() / 364.0 <= 2.3
}

test "by default the least spread is 0, and every order is unusual" {
  parts = split(orders(), [seven_days])
  expect parts.unusual == List.filled_by(73, i => 5 * i)
  expect parts == split(orders(), [seven_days], Options { least_spread: 0.0 })
}

test "a least spread that's over every miss is the spread everywhere" {
  least_spread = each(1000.0, F64.max_value())
  parts = split(orders(), [seven_days], Options { least_spread })
  expect parts.unusual == [] and parts.spread.all(spread => spread == least_spread)
}

test "a least spread is finite, and 0 or more" {
  expect LeastSpread.of(each(-1.0, -5e-324, F64.nan(), F64.infinity())) is none
  expect LeastSpread.of(each(0.0, F64.max_value())) is not none
}
