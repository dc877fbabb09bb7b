// The passes that take turns at estimating each season and the trend, each from what the others
// leave unexplained.
import ./curve { Point }
import ./cycle { Cycle }
import ./loess
import ./season

const passes = 12

// With fewer repeats than this, a line through each position of a cycle would fit the noise, so the
// pattern is only averaged.
const min_repeats_for_line = 6

// How many repeats a change in a pattern is assumed to go on for, past the last reading of it. The
// change comes from so few readings that following it further adds more error than it removes.
const season_reach = 1

// The seasons are in the order of the cycles.
pub data Fit { trend: List<F64>, seasons: List<List<F64>> }

// Fits a trend and a season for each cycle, all of which the readings have to cover twice.
pub fn find(readings: [F64?], cycles: [Cycle]) -> Fit {
  zeros = List.filled(readings.size, 0.0)
  var fit = Fit { trend: zeros, seasons: List.filled(cycles.size, zeros) }
  weights = readings.map(reading => reading.map(_ => 1.0))
  for _ in 0..passes {
    fit.refine(readings, weights, cycles, default_trend_window(cycles))
  }

  fit
}

// Two repeats of the longest cycle keep the trend from following a season, and the lower limit
// keeps it from following the noise when the cycles are very short.
fn default_trend_window(cycles: [Cycle]) -> Int {
  var window = 15
  for c in cycles { window = max(window, 2 * c.length + 1) }
  window
}

// The trend and the seasons added together.
pub fn Fit.total_at(self, at: Size) -> F64 {
  var total = @trend[at]
  for values in @seasons { total += values[at] }
  total
}

// Makes one pass of local regression.
fn Fit.refine(edit self, readings: [F64?], weights: [F64?], cycles: [Cycle], trend_window: Int) {
  observed = readings.count(reading => reading is not none)
  for index in shortest_first(cycles) {
    c = cycles[index]
    shape: loess.Shape = if observed / c.length >= min_repeats_for_line { :line } else { :level }
    @seasons[index] = season.estimate(
      @left_for(@seasons[index], readings),
      weights,
      c.length,
      cycles.map(other => other.length).filter(length => length < c.length),
      (points, size) => loess.smooth(points, size, c.window, shape, season_reach),
    )
  }

  points = weighted_points(@left_for(@trend, readings), weights)
  @trend = loess.smooth(points, readings.size, trend_window, :line, reach: trend_window / 2)
}

// A week repeats whatever a day does, so the shorter cycle has to get the first turn.
fn shortest_first(cycles: [Cycle]) -> List<Int> {
  List.filled_by(cycles.size, index => index).sorted_by(index => cycles[index].length)
}

// Returns the readings less every component but this one. A missing reading gives a 0, which has
// no weight and so is never used.
fn Fit.left_for(self, component: [F64], readings: [F64?]) -> List<F64> {
  List.filled_by(readings.size, at => {
    if readings[at] is some(reading) { reading - @total_at(at) + component[at] } else { 0.0 }
  })
}

fn weighted_points(values: [F64], weights: [F64?]) -> List<Point> {
  var points = List<Point>()
  for at, value in values {
    if weights[at] is some(weight) { points.push(Point { at, value, weight }) }
  }

  points
}
