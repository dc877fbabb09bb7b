// The start of a fit, by medians. A regression would smear a huge reading over its neighbors, and
// then they would all look wild.
import ./components { Components }
import ./curve { Point }
import ./facts { Facts }
import ./gaps
import ./lines
import ./medians
import ./stretches { is_cut_between, stretch_of }

// After the first pass, this many more let the seasons share out the pattern. Until they have, a
// jump's size would take up their error, and in a short series they would then keep it.
const sharing_passes = 2

// This many then measure the jumps too.
const measuring_passes = 2

// Stretches are lined up for at most this many rounds, and by enough values to outvote a wild one.
const max_rounds = 8
const min_overlap = 3

pub fn start(facts: Facts) -> Components {
  claim result.suits(facts)

  var components = first_trend(facts)
  refine_seasons(edit components, facts)
  for _ in 0..sharing_passes {
    refine_trend(edit components, facts)
    refine_seasons(edit components, facts)
  }

  for _ in 0..measuring_passes {
    measure_jumps(edit components, facts)
    refine_trend(edit components, facts)
    refine_seasons(edit components, facts)
  }

  components
}

// Returns a trend, with seasons that are still 0.
fn first_trend(facts: Facts) -> Components {
  claim result.suits(facts)

  zeros = List.filled(facts.series.readings.size, 0.0)
  var components = Components {
    trend: zeros,
    jump_sizes: List.filled(facts.cuts.size, 0.0),
    seasons: List.filled(facts.series.cycles.size, zeros),
  }

  if facts.series.has_nested_cycles() or not facts.cuts.is_empty() {
    components.trend = straight_trend(facts)
    level_stretches(edit components, facts)
  } else {
    refine_trend(edit components, facts)
  }

  components
}

// Returns a straight line through the readings. The medians of blocks would take part of a pattern
// for a slope, and in a short series the misses from that would hide a wild reading. So the slope
// comes from pairs of readings at one position of the longest cycle, between which the patterns
// cancel if the cycles are nested. No pair has a cut between its readings.
fn straight_trend(facts: Facts) -> List<F64> {
  claim result.size == facts.series.readings.size

  (length, points) = (facts.series.longest(), gaps.observed_points(facts.series.readings))
  var slopes = List<F64>(), latest = List<Point?>.filled(length, none)
  for point in points {
    (at, value) = (point.at, point.value)
    if latest[at % length] is some(earlier) and not is_cut_between(earlier.at, at, facts.cuts) {
      slopes.push((value - earlier.value) / F64(at - earlier.at))
    }

    latest[at % length] = point
  }

  slope = if slopes.is_empty() {
    slope_around(facts.series.readings, facts.cuts, length)
  } else {
    medians.median(edit slopes)
  }

  level = lines.level(points, slope, origin: 0, method: :by_medians)
  List.filled_by(facts.series.readings.size, at => level + slope * F64(at))
}

// Returns the slope of values that also repeat after `length`, even if no stretch is that long.
// The pattern's own rises from one position to the next add up to 0. It's 0 if one is unknown.
fn slope_around(values: [F64?], cuts: [Size], length: Size) -> F64 {
  require length >= 1

  rises = gaps.subtract(values, at => if at >= 1 and not is_cut_between(at - 1, at, cuts) {
    values[at - 1]
  } else {
    none
  })

  var total = 0.0
  for rise in medians.by_position(rises, length) { total += rise else return 0.0 }

  total / F64(length)
}

// Moves each stretch of a trend that has no jumps yet to the level of its readings.
fn level_stretches(edit components: Components, facts: Facts) {
  proved require components.suits(facts)

  claim components.suits(facts)

  if facts.cuts.is_empty() { return }
  heights = line_up(components.remainder(facts.series.readings), facts.cuts, facts.series.longest())
  stretches.shift(edit components.trend, facts.cuts, heights)
  components.jump_sizes =
    List.filled_by(components.jump_sizes.size, i => heights[i + 1] - heights[i])
}

// Returns the height of each stretch, in values that otherwise only repeat after `length`. A
// stretch's own median would depend on which part of the pattern it has. So the longest one gives
// the pattern, and each round lines up the stretches that overlap what's known of it.
fn line_up(values: [F64?], cuts: [Size], length: Size) -> List<F64> {
  require length >= 1

  claim result.size == cuts.size + 1

  var counts = List.filled(cuts.size + 1, 0), known = List<F64?>.filled(cuts.size + 1, none)
  for at, value in values {
    if value is not none { counts[stretch_of(at, cuts)] += 1 }
  }

  own = stretches.medians_or_zero(values, cuts)
  if counts.find_max_by(count => count) is some(longest) { known[longest] = own[longest] }
  for _ in 0..max_rounds {
    if not known.has(none) { break }
    leveled = gaps.subtract(values, at => known[stretch_of(at, cuts)])
    pattern = medians.by_position(leveled, length)
    misses = gaps.subtract(values, at => pattern[at % length])
    offered = stretches.medians_by_stretch(misses, cuts, min_overlap)
    for index, edit height in known { height = height else offered[index] }
  }

  List.filled_by(known.size, index => known[index] else own[index])
}

fn measure_jumps(edit components: Components, facts: Facts) {
  proved require components.suits(facts)

  claim components.suits(facts)

  if facts.cuts.is_empty() { return }

  // A whole window on each side outvotes an outage that's too short to go into the trend.
  reach = min(facts.series.trend_window, facts.series.readings.size)
  components.refine_jump_sizes(facts, facts.series.full_weights(), reach, :by_medians)
}

fn refine_trend(edit components: Components, facts: Facts) {
  proved require components.suits(facts)

  claim components.suits(facts)

  // The trend is corrected and not replaced, since a median is only accurate on level ground.
  misses = gaps.observed_points(components.remainder(facts.series.readings))

  // A slope takes two blocks, and outvoting a wild reading takes three readings in each.
  block = max(min(facts.series.trend_window, misses.size / 2), 3)
  correction = medians.smooth_to_ends(misses, components.trend.size, block)
  for at, edit value in components.trend { value += correction[at] }
}

pub fn refine_seasons(edit components: Components, facts: Facts) {
  proved require components.suits(facts)

  claim components.suits(facts)

  weights = facts.series.full_weights()
  for index in facts.series.shortest_first() {
    block = facts.series.voting_repeats(facts.series.cycles[index])
    components.refit_season(index, facts, weights, :by_medians(block))
  }
}

// The rough seasons are too stiff for a pattern that changes, and the regression would ignore the
// readings that show the change. So this takes medians once more, a window at a time. It lets in a
// reading with no weight if those a repeat before and after it have none either, unless it misses
// by more than the seasons' whole swing.
pub fn follow_lasting_changes(edit components: Components, facts: Facts, weights: [F64?]) {
  proved require components.suits(facts) and facts.series.is_matched_by(weights)

  claim components.suits(facts)

  remainder = components.remainder(facts.series.readings)
  swing = components.swing()
  for index in facts.series.shortest_first() {
    c = facts.series.cycles[index]

    // With under two windows of readings, these medians would be the rough ones again.
    if facts.observed_repeats(index) / 2 < c.window { continue }

    votes = List.filled_by(remainder.size, at => remainder[at].map(rest => {
      is_lasting = not has_weight(weights, at - c.length) and not has_weight(weights, at + c.length)
      if has_weight(weights, at) or (is_lasting and rest.abs() <= swing) { 1.0 } else { 0.0 }
    }))

    components.refit_season(index, facts, votes, :by_medians(c.window))
  }
}

fn has_weight(weights: [F64?], at: Int) -> Bool {
  0 <= at < weights.size and weights[at] is some(weight) and weight > 0.0
}
