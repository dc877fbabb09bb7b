# seasons
Hourly demand rises and falls with the day and the week, which hides whether it's growing. This Stet
package splits such readings into a slow **trend**, a repeating **season** for each cycle, and a
**remainder**, and it lists the readings that are unusual. The readings have to be evenly spaced. Some
may be missing, and wild ones don't bend the result.

## Splitting a series
Add the package to your program with `stet add PATH_TO_THIS_FOLDER local/seasons`. Then give `split`
your readings, with `none` for each missing one, and the number of readings in each cycle. You need at
least two repeats of every cycle.

```stet
import local/seasons { Cycle }

fn main() {
  // Four weeks of daily sales. One day wasn't recorded, and one was mistyped.
  sales: List<F64?> = [
    20.0, 22.0, 21.0, 25.0, 31.0, 44.0, 12.0,
    24.0, 25.0, none, 28.0, 35.0, 47.0, 16.0,
    27.0, 29.0, 28.0, 320.0, 38.0, 51.0, 19.0,
    31.0, 32.0, 32.0, 35.0, 42.0, 54.0, 23.0,
  ]

  parts = seasons.split(sales, [Cycle { name: "week", length: 7 }])
  Console.print("trend: {parts.trend[0].round()} to {parts.trend[27].round()}")  // 24 to 37
  Console.print("unusual: {parts.unusual}")  // [17]
  Console.print("the missing day: {parts.expected_at(9).round()}")  // 25
}
```

demo/main.stet splits hourly demand by both the day and the week. Build it with
`stet build demo/main.stet -o tmp/demo`.

| Part of the result | What it holds |
|-|-|
| `trend` | The slowly changing level at every position, with any jumps. |
| `underlying_trend` | The trend less the jumps so far, which shows the growth. |
| `jumps` | The position (`at`) and the `size` of each jump, in order. A drop is negative. |
| `seasons` | A `name` and `values` for each cycle, in the order given. `season(name)` finds the values. |
| `remainder` | What the trend and the seasons leave of each reading, or `none` where it's missing. |
| `spread` | The usual size of the remainder around each position, as a standard deviation. |
| `scores` | The remainder over the spread, or `none` where the reading is missing. |
| `unusual` | The positions, from 0 and in order, whose remainder is more than `threshold` spreads. |
| `worst_first` | The same positions, by the size of their scores, largest first. |
| `expected_at(position)` | The trend plus the seasons, which is called the fit. It can fill a gap. |

Look through [Limits](#limits) before you rely on an answer, above all if your level jumps or your
meter has outages.

### Looking at the worst readings first
If there's only time to look into a few unusual readings, start at the top of `worst_first`.

```stet
import local/seasons { Cycle }

fn main() {
  // Four weeks of daily sales, with three odd days.
  sales: List<F64?> = [
    20.0, 22.0, 21.0, 25.0, 51.0, 44.0, 12.0,
    24.0, 25.0, 25.0, 28.0, 35.0, 2.0, 16.0,
    27.0, 29.0, 28.0, 320.0, 38.0, 51.0, 19.0,
    31.0, 32.0, 32.0, 35.0, 42.0, 54.0, 23.0,
  ]

  parts = seasons.split(sales, [Cycle { name: "week", length: 7 }])
  Console.print("unusual: {parts.unusual}")  // [4, 12, 17]
  Console.print("worst first: {parts.worst_first}")  // [17, 12, 4]

  scores = parts.worst_first.filter_map(day => parts.scores[day])
  Console.print("their scores: {scores.map(score => score.round())}")  // [650, -102, 44]
}
```

A small miss in a quiet month can outrank a large one in a noisy month. A score that's too large for
an F64 is the largest F64 with its sign, and one that's too small is 0. Among those that are too large,
the larger remainder comes first, which is the usual order in a series that's mostly 0.

### When the level jumps
A replaced meter moves the level for good, and that would pass for growth. Name the jumps that you
know of in `jumps`, turn on the search with `find_jumps`, or do both.

```stet
import local/seasons { Cycle, Options }

fn main() {
  // Four weeks of daily use. The meter was replaced in the third.
  used: List<F64?> = [
    20.0, 22.0, 21.0, 25.0, 31.0, 44.0, 12.0,
    24.0, 25.0, 25.0, 28.0, 35.0, 47.0, 16.0,
    27.0, 29.0, 68.0, 72.0, 78.0, 91.0, 59.0,
    71.0, 72.0, 72.0, 75.0, 82.0, 94.0, 63.0,
  ]

  parts = seasons.split(used, [Cycle { name: "week", length: 7 }], Options { find_jumps: true })
  for jump in parts.jumps {
    Console.print("a jump of {jump.size.round()} on day {jump.at}")  // 40 on day 16
  }

  growth = parts.underlying_trend[27] - parts.underlying_trend[0]
  Console.print("growth without it: {growth.round()}")  // 14
}
```

A jump moves only the level, and the seasons carry on through it. If none is named or found, these
settings change no number. The readings between two jumps, or between a jump and an end, are a
**stretch**.
- Name a jump by the first position with the new level, whose reading may be missing. It always comes
  back, however small it is.
- A found jump is at the first observed reading at the new level, and is over five times the spread
  there. The stretch on each side has at least five observed readings, and more than half a trend
  window of them. A shorter excursion is left to `unusual`, and a longer one is two jumps.

### When a meter is out
A meter that's out often reads one number, such as 0 or -9999. It's safest to pass those readings as
`none`. You can also name the jumps at the outage's two ends, or turn on the search.

Once there's a jump, a stretch is **dead** if at least nine in ten of its observed readings are the same
number, and the others are live. If the live readings alone cover every cycle twice, the seasons and
the growth go through a dead stretch as they would through a gap, or past an end. The trend there
averages its number, and the jumps between two live stretches add up to the change of level.

### When a shop is closed, or most readings are the same
Pass a shop's closed hours as `none`. If it's closed for half of the week or more, it needs three weeks
of readings.

Readings that are mostly the same, such as occasional orders or rain, show no noise. So say what an
ordinary miss is, by setting `least_spread` to **a third of the largest ordinary miss,** or a little
more. If an order of 10 on any day is ordinary, use 4. The orders then count toward the trend, and only
a miss of over 20 can be listed. What repeats goes into the seasons, so if an open hour may be 15 off
its usual sales, use 5, whatever those sales are.

## Settings
| Setting | Default | What it does |
|-|-|-|
| `Cycle.window` | 11 | How many repeats are smoothed together, at least 7. Raise it for a steadier pattern. |
| `Options.trend_window` | Twice the longest cycle plus 1, and at least 15 | How many observed readings are smoothed together. Raise it for a stiffer trend. |
| `Options.threshold` | 5 | How many spreads make a reading unusual. It's above 0, and changes no fit, score or jump. |
| `Options.least_spread` | 0 | No spread is under this, and a reading within three times this of the fit keeps its full weight. It's in the readings' units, finite, and 0 or more. |
| `Options.jumps` | `[]` | The positions where the level is known to jump, in any order. |
| `Options.find_jumps` | `false` | Whether to search for other jumps. |

Your code panics if it sets a `window`, `threshold` or `least_spread` that's out of range, or gives
`expected_at` a position outside the series. So check a number from outside first, as with
`seasons.LeastSpread.of(x)`, which is `none` for a bad one.

## Refusals
`split` fails with a `Problem`, which prints as a sentence, such as
`the readings don't cover the cycle "week" (length 168) twice`.

| Problem | When |
|-|-|
| `not_covered_twice(cycle)` | The readings don't cover that cycle twice, by the rule below. |
| `no_cycles`, `cycle_too_short(cycle)` | There's no cycle, or one has a length under 2. |
| `cycle_repeated(cycle)` | Two cycles share a name or a length. |
| `trend_window_too_short(cycle)` | The trend's window isn't longer than that cycle. |
| `not_finite(position)` | A reading is NaN or infinite. |
| `too_short_for_jumps(cycle)` | A jump is named, and the observed readings span under three of that cycle, which is the longest. |
| `stretch_too_short(position)` | Under five observed readings lie between that named jump and another, or an end. |
| `too_large` | The arithmetic overflows, which takes readings near the limit of an F64. The search, a dead stretch or a score never causes it. |

A cycle is covered twice if the observed readings span at least two cycles, and one of these is true:
- More than half of the cycle's positions have two readings or more.
- At least two positions have three readings or more, and such positions are more than half of those
  that have any reading.

## Limits
None of these gives a warning. Those that you're likeliest to meet come first. By default, half a trend
window is about one repeat of the longest cycle.

### In everyday series
- **The components are added, and not multiplied.** If the swings grow in proportion to the level, or a
  new meter scales the readings, split the logarithms.
- **A jump that's neither named nor found** goes into the trend as a ramp and bends the seasons, and the
  readings on the ramp may be listed. Name it, or turn on the search.
- **An outage of over half a trend window** goes into the trend, and most of it isn't listed. Pass it as
  `none`, name its ends, turn on the search, or raise `trend_window`.
- **An outage that ended under half a trend window ago** spoils the growth, even with the search on. So
  do two outages that close together. Name their ends.
- **A stuck meter isn't noticed** unless it's named. Name both ends of the readings that it repeats.
- **A lone wild reading after a long gap** can set the growth, and not be listed. Pass it as `none` until
  more readings follow it.
- **In a mostly silent series, ordinary readings are listed.** If over three quarters are silent, the
  rest need three repeats and several adjacent positions, or else five repeats, to show their noise.
  With few repeats a few in a hundred are still listed, and so are readings that come at any time, as
  rain does. Set `least_spread`, or pass closed hours as `none`.
- **Too large a `least_spread`** hides wild readings, and lets them bend the fit. It's also only a floor,
  so its fit can have a narrower spread than the default's. Use the smallest value that works.
- **Estimates for closed hours aren't sales,** so add up `expected_at` over the open hours only. A night
  lies on a line from the last open hour to the next, and a closed day gets the usual daily pattern.
  They count toward the trend's level too, so go by how the trend changes. Its default window of 337
  spans over eight weeks of 40 open hours.
- **Whole numbers that are 1 off can be listed,** though there are enough of them to be noise. Set
  `least_spread` to 0.4.
- **A real miss of 1 can be taken for noise,** in a steady series of whole numbers where about 1 in 100
  has it. That includes a sentinel of -1 among zeros, so pass that as `none`. It doesn't include
  dropouts, if most readings are one value above 0 and all the rest are exactly 0.
- **Wild readings have to be outvoted.** They can be taken for the pattern, and sound ones listed, if
  they're half of those at one position of a cycle, or half of those there in four of its windows (22 of
  44 repeats, by default). The same goes for half of a trend window, or a quarter of the series. Huge
  ones then spoil the whole split, so pass a known sentinel as `none`.

### In short series
More readings are the cure for each of these. Until you have them, check the readings by eye.
- **A wild reading can pass as ordinary,** and pull the fit toward it. That happens at 20 or 50 times the
  noise in under about 20 observed readings, or in a short series whose trend bends sharply or jumps.
  It happens at hundreds of times the noise if a long gap parts a dozen readings or fewer. With five to
  nine readings, it can take several thousand times the noise to be sure of being listed.
- **With only two repeats,** the wrong one of a pair can be blamed, since it's the one that's less like
  its neighbors.
- **A sound reading can be listed** in a series of five or so readings, or when cycles that don't divide
  each other have only two or three repeats. In simulations that was up to 1 series in 20 with gaps,
  and 1 in 100 without. With three repeats of cycles that nearly divide, such as 30 and 91, a wild
  reading was also misjudged in up to 2 series in 100.

### In the search
Name the jumps that you know of, and the ends of each outage. If the search reports a false jump, turn
it off and name the real ones.
- **It finds nothing** in a span of under three of the longest cycle, or within half a trend window of an
  end or a named jump. Two jumps as close as that are taken as one, or as an excursion.
- **It can miss a jump** that's under twenty times the noise, lies on a sharp curve, or takes several
  readings to arrive.
- **It can miss a large jump across a very long gap,** such as one of forty times the noise across 1,000
  missing hours.
- **It can miss an outage** whose number is within two or three times the seasons' whole swing of the
  level, or within about three readings' growth of it, which looks like a trend that has run into a
  floor. Given one end, it usually finds the other, but name both in a rounded or mostly silent series.
- **With six repeats or fewer,** it sometimes misses even a large jump, or puts it in the wrong place or
  repeat. In simulations that was about 1 series in 100 with three repeats and gaps, and up to 2 in 100
  of any length when most readings were missing. It also took up to 1 long run of wild readings in 100
  for a jump.
- **It can report a false jump** at a ramp that's only a few readings long and about twenty times the
  noise. In one simulation, noise that wanders also gave one in about 2 series in 100.
- **It can take minutes** on a million readings with thousands of faint jumps or flaky outages. Pass
  flaky readings as `none`, or leave the search off and name the jumps.

### Around an outage that's named or found
Passing the outage's readings as `none` avoids these.
- **Many of a dead stretch's readings may be listed,** since they lack the seasons, and they crowd
  `worst_first`. A wild one among them is listed too, unless it happens to be near the fit.
- **An outage can still bend the seasons and the growth** if it's noisy or less flat than nine in ten, or
  if the live readings don't cover every cycle twice.
- **Growth can be taken for a change of level,** or the other way around, if no live stretch is longer
  than the longest cycle, or if the trend curves unevenly around the outage. An even curve, whose slope
  changes at a steady rate, is followed. But beside a live stretch of under two cycles the seasons can
  take up some of its bend. Beside barely one cycle, that made one growth 7% too high, and 3% with `none`.

### In a jump's size, and at the extremes
- **A size assumes straight growth** for half a trend window on each side, or an even curve across an
  outage or a gap of five readings or more. It's less exact on any other curve, where the growth changes
  at the jump, across a long gap and beside a short stretch, so take it as rough there. If half of a
  short stretch is wild, those readings set its level, so pass them as `none`.
- **Jumps about a repeat apart** can trade part of their size with the growth, even if they're named,
  when cycles that don't divide each other have only about three repeats. Use more repeats.
- **A miss under about 1/200 of the usual step** between readings isn't listed, however little noise
  there is. For a steep running total, split the differences.
- **Rounding can order readings that are equally far off** in `worst_first`, such as a steady value's
  dropouts. Sort them yourself if that order matters.
- **Huge numbers round the rest away,** so pass such sentinels as `none`. A jump of over about 1e15
  times the pattern rounds it out of its readings, and the seasons then come from the others, if those
  cover each cycle twice. A first stretch at over about 1e15 times the growth rounds that out of the
  underlying trend, and a change of level is rounded out of the jumps around such a sentinel. The trend
  over the live stretches keeps both.

## Method and speed
The method is a variant of STL (seasonal-trend decomposition by local regression), so its numbers are
like those of R's `stl` and not equal to them. A reading loses weight if it's over three spreads from
the fit, and all of it at six. DESIGN.md has the rest, for programmers.

Time and memory are proportional to the readings: a million with two cycles take about 6 seconds and
110 MB. Cycles that don't divide each other, such as a week and a year, take up to half as long again.
The search usually takes two to four times as long as one fit, and twice that if it suspects an outage.

## What's proved, and what's only tested
The proofs cover the shape of a split, how its parts follow from each other, and the refusals. **That
the trend, the seasons, the spread and the jumps are the right ones is only tested.** A poor fit keeps
every proved rule too.

These are proved of every call of `split` that returns:
- Both trends, each season, the remainder, the spread and the scores are exactly as long as the
  readings. The seasons have the cycles' names in the order given, and `season(name)` returns that one's
  values, or `none` only if there's no such season.
- The remainder is the reading less the trend and the seasons. Just the observed readings have a
  remainder and a score.
- The components add back to each observed reading, to within 1e-15 × (|reading| + |fit|) + 1e-50. So
  where the fit is huge, as in an outage at 1e20, an ordinary reading can add back to 0. That's proved
  for numbers up to 1e50, and tested for larger ones.
- A missing reading is never unusual. An observed one is unusual exactly when its remainder is over the
  threshold times its spread, and no spread is under `least_spread`. The list is in order, with no
  position twice.
- A score is the remainder over the spread. It's 0 if the remainder is 0, and the largest F64 with its
  sign if the division overflows.
- `worst_first` has each unusual position once, and no other, in order of their scores' size. Those
  whose size is the largest F64 are in order of their remainders' size, and any that still tie are in
  order of position.
- The jumps are in order and inside the series, and every named one is among them. There are others
  only if the search is on and the readings span three of each cycle.

Two rules hold because every call checks them. A split never holds a NaN or an infinity, nor gives one
as the estimate for a missing reading, and fails with `too_large` instead. A found jump is at an observed
reading, is over five times the spread there, and has a long enough stretch on each side, or else it's
dropped.

It's proved that input is refused if it has any problem in the table apart from `too_large`, and that
such a refusal is true of what it names. If several things are wrong, it names the first cycle with a
problem, or else the first reading that isn't finite, or else the longest cycle if it's too long for
jumps, or else the earliest jump beside a short stretch. Any other input is accepted, or refused as
`too_large`.

It's proved that `split` ends, and that no index, division or integer sum in the package can fail. Apart
from running out of memory, it can only panic if every reading loses its weight, which the spread is
meant to prevent, or if a padded pattern has 2^63 values. The proofs take on trust what Stet's own
libraries say of themselves.

Everything else is only tested, mostly on series that are built from known parts:
- That a wild reading is listed and bends nothing is tested on drawn series with a straight trend. The
  miss is at least 1000 times the noise with gaps, or far more with few readings, and at least 40 times
  with cycles that don't divide each other. In long searches with gaps, under 1 draw in 10,000 failed,
  mostly by not listing a miss that was far smaller than the pattern. With only six readings, the trend
  can also be several times the noise off.
- Clusters of wild readings, closed hours, mostly silent series, rounded readings, and dropouts in any
  unit are tested on drawn series.
- Naming and finding jumps is tested on drawn series of 10 to 20 repeats with a straight trend, from 20
  times the noise up. So is that an outage has no say. Outages are also drawn on even curves, and on
  slopes of up to a million times the noise a reading.
- That the trend is the underlying trend plus the jumps so far, that `expected_at` is finite, and that
  only huge readings are refused as `too_large` are tested on drawn series of any shape.
- Smaller misses, other curves, ramps, short series, the settings, the refusals' sentences and the other
  rules in NOTES.md are tested on fixed series. The largest have a million readings.
- test/add.sh adds the package to a new program, and runs each example above.
