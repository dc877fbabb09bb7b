// Medians can't share out the patterns of cycles that don't divide each other. Each takes up some
// of the other's error, most readings then fit exactly, and the medians stay where they are. Means
// do get there, but a wild reading would bend them. So no reading may pull harder than a miss of
// `slack` does, which halves on each pass until it's down to the noise.
import ./components { Components, has_overflowed }
import ./cycle
import ./facts { Facts }
import ./regression
import ./rough
import ./spreads
import ./wildness

// Untangling takes at most this many passes. Its slack ends at this many times the upper quartile
// of the misses, and it's done once no miss changes by over this share of that. All three were
// chosen by simulation.
const max_passes = 100
const final_slack = 2.0
const settled = 0.02

// Leaves the components as they were if it overflows. Its sums are longer than the later passes'
// are, and mustn't be what refuses a series.
pub fn seasons(edit components: Components, facts: Facts) {
  proved require components.suits(facts)

  claim components.suits(facts)

  var untangled = copy components
  share_out(edit untangled, facts)
  if not has_overflowed(untangled.remainder(facts.series.readings)) { components = untangled }
}

fn share_out(edit components: Components, facts: Facts) {
  proved require components.suits(facts)

  claim components.suits(facts)

  least = max(spreads.least_miss(components, facts), facts.series.least_spread)
  var slack = components.mean_step(), remainder = components.remainder(facts.series.readings)
  remoteness = wildness.remoteness(remainder, facts.series.trend_window, facts.usual_gap())
  for _ in 0..max_passes {
    invariant components.suits(facts) and cycle.has_same_gaps(remainder, facts.series.readings)

    noise = max(final_slack * wildness.upper_quartile(remainder), least)
    slack = max(slack, noise)

    // An overflow leaves nothing to weigh the readings by.
    if not slack.is_finite() or has_overflowed(remainder) { return }

    weights = List.filled_by(
      remainder.size,
      at => remainder[at].map(rest => wildness.capped_weight(rest, slack * remoteness[at])),
    )

    for index in facts.series.shortest_first() {
      components.refit_season(
        index,
        facts,
        weights,
        :by_means(facts.series.voting_repeats(facts.series.cycles[index])),
      )
    }

    regression.refine_trend(edit components, facts, weights)
    before = replace(edit remainder, components.remainder(facts.series.readings))
    if slack == noise and largest_change(before, remainder) <= settled * noise { break }
    slack /= 2.0
  }

  // Of two readings at a position, the means split a miss between both, and the medians blame one.
  rough.refine_seasons(edit components, facts)
}

fn largest_change(before: [F64?], after: [F64?]) -> F64 {
  require before.size == after.size

  var largest = 0.0
  for at, rest in after {
    if rest is some(new) and before[at] is some(was) { largest = max(largest, (new - was).abs()) }
  }

  largest
}
