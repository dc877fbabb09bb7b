// Rule 5, with cycles that don't divide each other.
import seasons { Cycle, split }
import ./jumpy { readings_of }
import ./samples { wave }

fn cycles_of(lengths: [Int]) -> List<Cycle> {
  lengths.map(length => Cycle { name: "{length}", length })
}

// Just that reading is listed, and the fit is the one with it missing.
fn expect_resisted(sound: [F64?], lengths: [Int], wild: Int, miss: F64, tolerance: F64) {
  var readings = copy sound
  readings[wild] = sound[wild].map(value => value + miss)
  parts = split(readings, cycles_of(lengths))
  expect parts.unusual == [wild]

  readings[wild] = none
  without = split(readings, cycles_of(lengths))
  for at in 0..sound.size {
    expect parts.expected_at(at).is_near(without.expected_at(at), tolerance)
  }
}

test "a wild reading is resisted in years of days, by week and year" {
  (size, wild, miss) = each((1826, 900, 150.0), (1461, 1460, 400.0), (1461, 0, 400.0))
  days =
    readings_of(size, [], at => 5000.0 + F64(at) / 10.0 + 1000.0 * (wave(at, 7) + wave(at, 365)))
  expect_resisted(days, [7, 365], wild, miss, tolerance: 15.0)
}

test "a wild reading is resisted in five months of days, by week and month" {
  days = readings_of(150, [], at => 5000.0 + F64(at) + 300.0 * (wave(at, 7) + wave(at, 30)))
  expect split(days, cycles_of([7, 30])).unusual == []
  expect_resisted(days, [7, 30], each(22, 7), 150.0, tolerance: 15.0)
}
