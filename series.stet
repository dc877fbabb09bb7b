// The readings to be fitted, with the settings that every fit of them shares.
import ./cycle { Cycle }

// How many of a cycle's windows vote together on its rough pattern. Wild readings would too often
// be most of a single window, and the passes can't wholly undo a huge error in the start.
const windows_per_vote = 4

pub type Series {
  pub readonly readings: [F64?],
  pub readonly cycles: [Cycle],
  pub readonly trend_window: Int,
  // No reading is weighed by a spread that's under this.
  pub readonly least_spread: F64,
}
  claim can_fit(@readings, @cycles) and @trend_window >= 1

pub fn Series.new(
  readings: [F64?],
  cycles: [Cycle],
  trend_window: Int,
  least_spread: F64,
) -> Series {
  proved require can_fit(readings, cycles) and trend_window >= 1

  Series { readings, cycles, trend_window, least_spread }
}

// Two repeats of the longest cycle keep the trend from following a season, and the lower limit
// keeps it from following the noise when the cycles are very short.
pub fn default_trend_window(cycles: [Cycle]) -> Int {
  proved require every c in cycles { 1 <= c.length <= Size.largest() }

  claim result >= 15
  claim (every c in cycles { 2 * c.length < result })
    and (result == 15 or any c in cycles { result == 2 * c.length + 1 })

  var window = 15
  for c in cycles { window = max(window, 2 * c.length + 1) }
  window
}

pub fn Series.with_readings(self, readings: [F64?]) -> Series {
  proved require can_fit(readings, @cycles)

  Series { ..self, readings }
}

// Returns the readings with some positions missing, if the rest still cover each cycle twice.
pub fn Series.readings_without(self, is_left_out: fn(Size) -> Bool) -> List<F64?>? {
  claim if result is some(rest) { rest.size == @readings.size and can_fit(rest, @cycles) }

  rest = List.filled_by(@readings.size, at => if is_left_out(at) { none } else { @readings[at] })
  for c in @cycles {
    if not cycle.is_covered_twice(rest, c.length) { return none }
    proof cycle.covered_has_pair(rest, c.length)
  }

  rest
}

// How many repeats vote together on a cycle's rough pattern. They span at least the trend's window,
// so that a run of wild readings that's outvoted there is outvoted at each position too.
pub fn Series.voting_repeats(self, c: Cycle) -> Int {
  proved require c.length >= 1

  claim result >= 1

  size = @readings.size
  max(windows_per_vote * min(c.window, size), min(@trend_window, size) / c.length + 2)
}

// A week repeats whatever a day does, so the shorter cycle has to get the first turn.
pub fn Series.shortest_first(self) -> List<Int> {
  claim every index in result { 0 <= index < @cycles.size }

  List.filled_by(@cycles.size, index => index).sorted_by(index => @cycles[index].length)
}

// Whether each cycle fits a whole number of times into the longest.
pub fn Series.has_nested_cycles(self) -> Bool { @cycles.all(c => @longest() % c.length == 0) }

pub fn Series.longest(self) -> Int { cycle.longest(@cycles).length }

pub fn Series.lengths(self) -> List<Int> { @cycles.map(c => c.length) }

pub fn Series.full_weights(self) -> List<F64?> { @readings.map(reading => reading.map(_ => 1.0)) }

pub fn Series.observed(self) -> Size { @readings.count(reading => reading is not none) }

pub spec fn can_fit(readings: [F64?], cycles: [Cycle]) -> Bool {
  cycles.size >= 1 and (any reading in readings { reading is not none }) and every c in cycles {
    1 <= c.length <= readings.size and cycle.has_pair(readings, c.length)
  }
}

// Whether there's a weight for each observed reading, and for no other.
pub spec fn Series.is_matched_by(self, weights: [F64?]) -> Bool {
  weights.size == @readings.size
    and every at, weight in weights { (weight is none) == (@readings[at] is none) }
}
