// The rules for jumps, on series whose cycles, gaps, jumps and wild reading are all drawn.
import seasons { split }
import ./helpers/checks { expect_jumps, worst_error }
import ./helpers/jump_draws { DrawnJumps }
import ./helpers/samples { jump, sample, search }

test "a named jump's size changes nothing else" (drawn: DrawnJumps) {
  sample = drawn.sample()
  level = split(sample.readings, sample.cycles, sample.named())
  parts = split(sample.with_jumps(), sample.cycles, sample.named())
  expect_jumps(parts, sample.jumps, tolerance: 7.0)
  expect parts.unusual == []
  expect worst_error(parts.underlying_trend, at => level.underlying_trend[at]) < 0.01
  for i, season in parts.seasons {
    expect worst_error(season.values, at => level.seasons[i].values[at]) < 0.01
  }
}

test "on a straight trend, the search finds just the jumps, from twenty times the noise" (
  drawn: DrawnJumps,
) {
  sample = drawn.sample()
  readings = sample.with_jumps()
  expect split(readings, sample.cycles, search) == split(readings, sample.cycles, sample.named())
}

type Offset = Int where -4 <= it <= 4

test "a wild reading beside a jump is reported, and is no jump itself" (
  drawn: DrawnJumps,
  offset: Offset,
  is_low: Bool,
) {
  sample = DrawnJumps { ..drawn, has_gaps: false }.sample()
  wild = offset + (sample.jumps.first()?.at else 40)
  var readings = sample.with_jumps()
  readings[wild] = if is_low { -1e12 } else { 1e12 }

  named = split(readings, sample.cycles, sample.named())
  expect_jumps(named, sample.jumps, tolerance: 7.0)
  expect named.unusual == [wild]

  found = split(readings, sample.cycles, search)
  moved = sample.jumps.map(real => if real.at == wild { jump(wild + 1, real.size) } else { real })
  expect_jumps(found, moved, tolerance: 7.0)
  expect found.unusual == [wild]
}
