type Level = Int where -1 <= it <= 1
type Run { level: Level?, count: u8 }

// This counts every reading against every other, and takes no median.
fn plainly_dead(stretch: [F64?]) -> F64? {
  observed = stretch.filter_map(reading => reading)
  observed
    .filter(value => 10 * observed.count(other => other == value) >= 9 * observed.size)
    .first()
}

fn readings_in(runs: [Run]) -> List<F64?> {
  runs.first_items(4).flat_map(run => List.filled(Int(run.count), run.level.map(n => F64(n))))
}

test "a stretch is dead just when nine in ten of its observed readings are the same" (
  before: List<Run>,
  after: List<Run>,
) {
  (first, last) = (readings_in(before), readings_in(after))
  expect dead_numbers(first + last, [first.size]) == [plainly_dead(first), plainly_dead(last)]
}

test "exactly nine in ten readings make a stretch dead, but only once there's a cut" {
  stretch: List<F64?> = [none, 7.0, 0.0, 0.0, 0.0, -0.0, -0.0, 0.0, 0.0, 0.0, 0.0]
  expect dead_numbers(stretch + stretch[..10], [11]) == [some(0.0), none]
  expect dead_numbers(stretch, []) == [none]
}
