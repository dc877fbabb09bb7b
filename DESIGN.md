# How the code is laid out
This is for someone who changes the package. README.md says what it does, and NOTES.md has its rules.

## Words
| Word | What it means here |
|-|-|
| jump | A lasting change of level. It has a position and a size, and is *named* by the caller or *found* by the search. |
| cut | A position where a fit lets the level jump. The fit measures the size. The search tries cuts that may turn out not to be jumps. |
| stretch | The positions between two cuts, or between a cut and an end. |
| edge | An abrupt change of level in readings whose seasons have been taken out. The search proposes a cut at each. |
| trace | A sudden, lasting rise in the remainder of a fit, which suggests a jump that the fit lacks. |
| hold | How many observed readings a level has to last for, beside a found jump. |
| rise, step | A rise is the signed change from an earlier reading. A step is how far a reading is from the one before. Neither means a jump. |
| outage | A time when the meter read one number. The jumps into it and out of it are its *ends*. |
| dead, live | A stretch is dead if nine in ten of its observed readings are one number, and otherwise live. This depends on the cuts. |
| flat | A reading that the search guesses to be an outage's, before it knows the cuts. |
| wild, unusual | A wild reading is one that's really wrong. An unusual one is one that `split` lists. |
| repeat | One pass through a cycle. |
| point | An observed value with its position and weight. |

## One call
`split`, in seasons.stet, checks the input by cycle.stet and stretches.stet, and makes a `Series`. It
gets the cuts and their `Fit` from search.stet, and the scores and lists from wildness.stet.

**A fit** is of one series with given cuts, and fit.stet runs these stages in order. They estimate the
`Components` of components.stet, and spreads.stet weighs the readings between passes.

| Stage | Where |
|-|-|
| Change a steady value with dropouts to percent. | dropouts.stet, fit.stet |
| Work out the closed positions, and the noise that rounding hides. | facts.stet, rounding.stet |
| Measure each stretch from its own median. | leveling.stet |
| Make a rough start by medians. | rough.stet |
| Untangle cycles that don't divide each other, by capped means. | untangle.stet |
| Let in lasting changes of a pattern. | rough.stet |
| Make a dozen passes of local regression, over each season and then the trend. | regression.stet |

season.stet estimates one season, and jump_sizes.stet measures the jumps. outages.stet makes a fit of the
live stretches alone, and then moves the trend to each dead one's number.

**The search** is `find_jumps` in search.stet, which has three stages:
1. It looks as if there were no outages.
2. If flat_runs.stet finds flat readings, it looks again without their seasons or slope.
3. If that doesn't confirm an outage, it keeps the first look's jumps, and fits around any dead stretch.

A look fits the series without its sudden rises (splice.stet), proposes the edges that those seasons leave
(edges.stet, with flat_edges.stet for an outage's), and fits and proposes in turn until they agree. It then
tries any traces (traces.stet).

curve.stet, gaps.stet, lines.stet, loess.stet and medians.stet are plain numerical helpers. proved.stet
holds the claims that take more than one call.

## Tests
A .tests file beside a module tests that module. Those in tests/ call `split` as a user would, and are
named for the rules that they check. They share what's in tests/helpers/: fixed series in samples.tests,
the parts of drawn ones in draws.tests and jump_draws.tests, and expectations in checks.tests. The scripts
in test/ run the largest series, and add the package to a new program.
