// Jumps cut a series into stretches. These rules say whether it has room for them.

// With fewer observed readings, a stretch's level couldn't outvote its wild ones.
pub const min_readings = 5

// Whether the observed readings span three repeats of a cycle. With two, a jump in one of them
// could as well be part of the pattern.
pub fn has_three_repeats(readings: [F64?], length: Int) -> Bool {
  first = readings.find_where(reading => reading is not none) else return false
  last = readings.find_last_where(reading => reading is not none) else return false
  (last - first + 1) / 3 >= length
}

// Returns the earliest of these positions, which are in order, that's beside a stretch with too few
// observed readings.
pub fn first_crowded(readings: [F64?], positions: [Int]) -> Int? {
  for index, at in positions {
    from = if index > 0 { positions[index - 1] } else { 0 }
    to = if index + 1 < positions.size { positions[index + 1] } else { readings.size }
    if observed(readings, from, at) < min_readings or observed(readings, at, to) < min_readings {
      return at
    }
  }

  none
}

// Returns how many readings are observed in from..to, which may reach outside the series.
pub fn observed(readings: [F64?], from: Int, to: Int) -> Int {
  (start, end) = (max(from, 0), min(to, readings.size))
  if start < end { readings[start..end].count(reading => reading is not none) } else { 0 }
}
