// Series in which most positions of a cycle never have a reading, like a shop's closed hours.
import seasons { Cycle, split }
import ./samples { day, is_open, sales, shop, week }

test "eight weeks of a shop are split, though its closed hours are missing" {
  var readings = shop(1344, closed: none)
  readings[684] = 1400.0
  parts = split(readings, [day, week])
  expect parts.unusual == [684]
  for hour in 0..1344 {
    if is_open(hour) { expect parts.expected_at(hour).is_near(sales(hour), 8.0) }
  }

  expect 7.0 <= parts.trend[1185] - parts.trend[177] <= 13.0
}

test "that shop needs three weeks" {
  expect split(shop(336, closed: none), [day, week]) fails :not_covered_twice(Cycle {
    name: "week",
    ..,
  })

  expect split(shop(504, closed: none), [day, week]) succeeds
}

test "in three weeks of that shop, an hour with no sales is unusual" {
  var readings = shop(504, closed: none)
  readings[202] = 0.0
  parts = split(readings, [day, week])
  expect parts.unusual == [202] and parts.expected_at(202).is_near(sales(202), 8.0)
}

// Each x is an observed reading, and each dot a missing one.
fn pictured(picture: Str) -> List<F64?> {
  picture.bytes.map(mark => if mark == 'x' { some(1.0) } else { none })
}

test "a few positions cover a cycle if at least two, and most of them, have three readings" {
  cycles = [Cycle { name: "a", length: 8 }]
  for picture in ["xx......xx......xx", "xxx.....xx......xx"] {
    expect split(pictured(picture), cycles) succeeds
  }

  for picture in ["xx......xx......x", "xxxx....xx......xx", "x.......x.......x.......x"] {
    expect split(pictured(picture), cycles) fails :not_covered_twice(_)
  }
}
