// This file is only here for its proof. The package's users can't import it.
import ./seasons { Cycle, Options }

// Splits a series, and adds its components back together at one position. It returns the trend plus
// the seasons there, and then that plus the remainder.
pub fn add_back(readings: [F64?], cycles: [Cycle], options: Options, at: Size) -> (F64, F64)? {
  require at < readings.size

  claim if succeeds { (result is none) == (readings[at] is none) }

  // The prover only follows rounding in numbers of this size. Larger ones are tested.
  claim if succeeds and result is some((expected, sum)) and readings[at] is some(reading) {
    if reading.abs() <= 1e50 and expected.abs() <= 1e50 {
      (sum - reading).abs() <= 1e-15 * (reading.abs() + expected.abs()) + 1e-50
    }
  }

  parts = seasons.split(readings, cycles, options)
  expected = parts.expected_at(at)
  remainder = try parts.remainder[at]
  reading = try readings[at]
  prove identical(remainder, reading - expected)

  (expected, expected + remainder)
}

// Splits a series, and looks a season up by the name of one of its cycles. It returns what was
// found, and then the season at that cycle's index.
pub fn look_up(
  readings: [F64?],
  cycles: [Cycle],
  options: Options,
  index: Size,
) -> (List<F64>?, List<F64>) {
  require index < cycles.size

  claim if succeeds { result.0 is some(found) and identical(found, result.1) }

  parts = seasons.split(readings, cycles, options)
  (parts.season(cycles[index].name).map(values => copy values), parts.seasons[index].values)
}
