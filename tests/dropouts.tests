// A series that holds one value above 0, apart from dropouts to exactly 0.
import seasons { split }
import ./samples { day }

const hours: List<Int> = [50, 131, 215, 302, 390, 477, 569, 660]

fn steady_but_for_eight(steady: F64, other: F64) -> List<F64?> {
  List.filled_by(720, at => some(if hours.has(at) { other } else { steady }))
}

test "eight dropouts are listed and bend nothing, whatever the steady value is" {
  steady = each(1.0, 0.001, 0.95, 100.0)
  parts = split(steady_but_for_eight(steady, 0.0), [day])
  expect parts.unusual == hours
  for at in 0..720 { expect parts.expected_at(at).is_near(steady, 0.001 * steady) }
}

test "eight flickers that aren't dropouts from a value above 0 are noise" {
  (steady, other) = each((20.0, 21.0), (0.0, 1.0), (2.0, 1.0), (-1.0, 0.0))
  expect split(steady_but_for_eight(steady, other), [day]).unusual == []
}
