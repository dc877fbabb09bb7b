# seasons
Splits evenly spaced readings into a trend, one or more repeating seasons and a remainder, scores each
reading, and lists those that are unusual. Readings may be missing, and wild ones don't bend the
result.

Add it to a program with `stet add PATH_TO_THIS_FOLDER local/seasons`.

```stet
import local/seasons { Cycle }

fn main() {
  // Four weeks of daily sales. One day wasn't recorded, and one was mistyped.
  sales: List<F64?> = [
    20.0, 22.0, 21.0, 25.0, 31.0, 44.0, 12.0,
    24.0, 25.0, none, 28.0, 35.0, 47.0, 16.0,
    27.0, 29.0, 28.0, 320.0, 38.0, 51.0, 19.0,
    31.0, 32.0, 32.0, 35.0, 42.0, 54.0, 23.0,
  ]

  parts = seasons.split(sales, [Cycle { name: "week", length: 7 }])
  Console.print("trend: {parts.trend[0].round()} to {parts.trend[27].round()}")  // 24 to 37
  Console.print("unusual: {parts.unusual}")  // [17]
  Console.print("the missing day: {parts.expected_at(9).round()}")  // 25
}
```

demo/main.stet splits hourly demand by both the day and the week. Build it with
`stet build demo/main.stet -o tmp/demo`.

## Calling it
`split(readings, cycles, options)` takes a `none` for each missing reading, and returns:

| Part | What it holds |
|-|-|
| `trend` | The slowly changing level, at every position. It steps at each jump. |
| `underlying_trend` | The trend less the jumps so far, which shows the growth without them. |
| `jumps` | The position (`at`) and the `size` of each jump that was named or found, in order. |
| `seasons` | A `name` and `values` for each cycle, in the order given. `season(name)` finds one's values. |
| `remainder` | What those leave of each reading, or `none` where it's missing. |
| `spread` | The usual size of the remainder around each position, as a standard deviation. |
| `scores` | How many spreads each reading is above the fit (or below, if negative), or `none` where it's missing. |
| `unusual` | The positions, from 0 and in order, whose remainder is more than `threshold` spreads. |
| `worst_first` | The same positions, by the size of their scores, largest first. |
| `expected_at(position)` | The trend plus the seasons, which can fill a gap. |

| Setting | Default | What it does |
|-|-|-|
| `Cycle.window` | 11 | How many repeats are smoothed together, at least 7. Raise it for a steadier pattern. |
| `Options.trend_window` | Twice the longest cycle plus 1, and at least 15 | How many readings are smoothed together. Raise it for a stiffer trend. |
| `Options.threshold` | 5 | How many spreads make a reading unusual. It's above 0, and doesn't change the fit. |
| `Options.least_spread` | 0 | No spread is under this. It's in the readings' units, finite, and 0 or more. It changes the fit too. |
| `Options.jumps` | `[]` | The positions where the level is known to jump, in any order. |
| `Options.find_jumps` | `false` | Whether to search for other jumps. |

It fails with a `Problem`, which prints as a sentence, such as
`the readings don't cover the cycle "week" (length 168) twice`.

| Problem | When |
|-|-|
| `not_covered_twice(cycle)` | The readings don't cover that cycle twice, by the rule below. |
| `no_cycles`, `cycle_too_short(cycle)` | There's no cycle, or one has a length under 2. |
| `cycle_repeated(cycle)` | Two cycles share a name or a length. |
| `trend_window_too_short(cycle)` | The trend's window isn't longer than that cycle. |
| `not_finite(position)` | A reading is NaN or infinite. |
| `too_short_for_jumps(cycle)` | A jump is named, and the observed readings span under three of that cycle, which is the longest. |
| `stretch_too_short(position)` | Under five observed readings lie between that named jump and another, or an end. |
| `too_large` | The arithmetic overflows, which takes readings near the limit of an F64. |

A cycle is covered twice if the stretch from the first observed reading to the last is at least two
cycles long, and one of these is true:
- More than half of the cycle's positions have two readings or more.
- At least two positions have three readings or more, and such positions are more than half of those
  that have any reading.

### Scores, and the worst first
If there's only time to look into a few unusual readings, start at the top of `worst_first`.

```stet
import local/seasons { Cycle }

fn main() {
  // Four weeks of daily sales, with three odd days.
  sales: List<F64?> = [
    20.0, 22.0, 21.0, 25.0, 51.0, 44.0, 12.0,
    24.0, 25.0, 25.0, 28.0, 35.0, 2.0, 16.0,
    27.0, 29.0, 28.0, 320.0, 38.0, 51.0, 19.0,
    31.0, 32.0, 32.0, 35.0, 42.0, 54.0, 23.0,
  ]

  parts = seasons.split(sales, [Cycle { name: "week", length: 7 }])
  Console.print("unusual: {parts.unusual}")  // [4, 12, 17]
  Console.print("worst first: {parts.worst_first}")  // [17, 12, 4]

  scores = parts.worst_first.filter_map(day => parts.scores[day])
  Console.print("their scores: {scores.map(score => score.round())}")  // [650, -102, 44]
}
```

A score is the remainder over the spread there, so a small miss in a quiet month can outrank a large
one in a noisy month. `least_spread` counts, and `threshold` doesn't. Every observed reading has a
score, whether it's unusual or not, and in a dead stretch too.
- `worst_first` ignores the sign. Of two scores with the same size, the earlier position comes first.
  They have to be exactly the same, so rounding can decide the order of readings that are equally far
  off, such as a steady value's dropouts.
- A score is never NaN or infinite. One that's too large for an F64, as a sentinel of 1e308 can be, is
  the largest F64 with its sign. One that's too small for an F64 is 0.
- Among scores that are too large, the larger remainder comes first, whatever its sign, and of equal
  remainders the earlier position. That's the usual order in a series that's mostly 0.

### Lasting jumps
A replaced meter moves the level for good, and that would pass for growth. Name the jumps that you
know of, turn on the search, or do both.

```stet
import local/seasons { Cycle, Options }

fn main() {
  // Four weeks of daily use. The meter was replaced in the third.
  used: List<F64?> = [
    20.0, 22.0, 21.0, 25.0, 31.0, 44.0, 12.0,
    24.0, 25.0, 25.0, 28.0, 35.0, 47.0, 16.0,
    27.0, 29.0, 68.0, 72.0, 78.0, 91.0, 59.0,
    71.0, 72.0, 72.0, 75.0, 82.0, 94.0, 63.0,
  ]

  parts = seasons.split(used, [Cycle { name: "week", length: 7 }], Options { find_jumps: true })
  for jump in parts.jumps {
    Console.print("a jump of {jump.size.round()} on day {jump.at}")  // 40 on day 16
  }

  growth = parts.underlying_trend[27] - parts.underlying_trend[0]
  Console.print("growth without it: {growth.round()}")  // 14
}
```

A jump moves only the level, and the seasons carry on through it. Its size is negative for a drop. If
none is named or found, every number is as it would be without these settings.
- **A named jump** is at the first position with the new level, whose reading may be missing. It
  always comes back, however small it is.
- **A found jump** is at the first observed reading at the new level, and is over five times the
  spread there. So `least_spread` counts, and `threshold` doesn't. The stretch on each side has at
  least five observed readings, and more than half a trend window of them. A shorter excursion is
  left to `unusual`, and a longer one is two jumps.

Jumps can be missed or mismeasured, so name those that you know of:
- The search finds none in a span of under three of the longest cycle, and none within half a trend
  window of an end or a named jump. Two jumps as close as that are taken as one, or as an excursion.
- A jump of under twenty times the noise may be missed, and so may one on a sharp curve, or one that
  takes several readings to arrive.
- With six repeats or fewer, even a large jump is sometimes missed, or put in the wrong place or the
  wrong repeat. In simulations that was about 1 series in 100 with three repeats and gaps, and up to
  2 in 100 of any length when most readings were missing.
- With so few repeats, a long run of wild readings can look just like a jump and a bent season. Up to
  1 such run in 100 was taken for one.
- The search can miss a large jump across a very long gap, such as one of forty times the noise
  across 1,000 missing hours.
- A ramp that's only a few readings long and about twenty times the noise can be taken for a jump.
  So, rarely, can a level that wanders at random.
- A size assumes that the growth is straight for half a trend window on each side. Across an outage,
  or a gap of five readings or more, it may curve evenly. It's less exact on any other curve, where
  the growth changes at the jump, across a long gap and beside a short stretch. If half of a short
  stretch is wild, those readings set its level.
- If cycles that don't divide each other have only about three repeats, jumps that are about a repeat
  apart can trade part of their size with the growth, even if they're named.
- A meter that scales the readings changes the swings too. Split the logarithms.
- A jump of over about 1e15 times the pattern rounds the pattern out of its readings. The seasons
  then come from the other readings, if those cover each cycle twice.

### Outages
A meter that's out often reads one number, such as 0 or -9999. Name the jumps at its two ends, or
turn on the search. Once there's a jump, a stretch between jumps or beside an end is **dead** if at
least nine in ten of its observed readings are the same number. The others are live.

If the live readings alone cover every cycle twice:
- A dead stretch has no say in the seasons or the growth. They go through it as through a gap, or
  past an end.
- The jumps between two live stretches add up to the change of level from one to the other.
- Over a dead stretch, the trend averages its number.
- Its readings still have a remainder. They lack the seasons, so many may be listed as unusual. A
  wild one among them is listed, unless it happens to be near the trend plus the seasons.

Otherwise it's an ordinary stretch, and can bend the seasons and the growth. **So is an outage that's
noisy, or less flat than nine in ten. Pass such readings as `none`.** That also avoids these limits:
- The search can miss an outage whose number is within two or three times the seasons' whole swing
  of the level, or within about three readings' growth of it, which looks like a trend that has run
  into a floor. If it finds one end, or you name one, it usually finds the other. In a series that's
  rounded or mostly silent, name both.
- If no live stretch is longer than the longest cycle, the growth can be taken for a change of level
  across the outage, or the other way around.
- Where a curve bends unevenly around an outage, the readings can't tell that from a change of level.
  Some of the growth then goes into the jumps, or the other way around. An even curve, whose slope
  changes at a steady rate, is followed. But beside a live stretch of under two cycles the seasons
  can take up some of its bend, most of all if that stretch is barely one cycle long.
- The underlying trend starts at the first stretch's level. If that's a sentinel of over about 1e15
  times the growth, the growth is rounded out of it. A change of level is rounded out of the jumps
  around such a sentinel too. The trend over the live stretches keeps both.

### Closed hours
Pass a shop's closed hours as `none`. If it's closed for half of the week or more, it needs three
weeks of readings. A position that never has a reading is estimated from its neighbors, so a night
lies on a line from the last open hour to the next, and a closed day gets the usual daily pattern.
**Those estimates aren't sales,** so add up `expected_at` over the open hours only. They also count
toward the trend's level, since a season averages 0 over all of its positions. So the trend shows
how sales change, but its level isn't the average of an open hour. The trend's window counts
observed readings, so the default of 337 spans over eight weeks of 40 open hours.

### Mostly silent series
Set `least_spread` when most readings are the same, usually 0, and the ordinary ones among the rest
are listed. That happens with occasional orders, with rain, and with two weeks of a shop whose closed
hours are 0. Such readings show no noise, so you have to say what an ordinary miss is.

A reading within three least spreads of the fit keeps its full weight, and one within `threshold`
least spreads is never unusual. So choose **a third of the largest miss that you'd call ordinary,** or
a little more:
- If an order of 10 on any day is ordinary, use 4. The orders then count toward the trend, and only a
  miss of over 20 can be listed.
- If an open hour may be 15 off its usual sales, use 5. What repeats goes into the seasons, so go by
  the miss, and not by the sales.

Too large a value hides wild readings, and lets them bend the fit. It's only a floor, and the fit that
it gives can have a narrower spread than the default's. To check a number from outside,
use `seasons.LeastSpread.of(x)`, which is `none` unless it's finite and 0 or more.

## How it works
The method is a variant of STL (seasonal-trend decomposition by local regression), so its numbers
are like those of R's `stl` and not equal to them. Medians give a rough start. Then a dozen passes
each smooth the matching positions of every cycle, and then the whole series. Before each pass, a
reading loses weight if it's over three spreads from the fit, and all of it at six. Time and memory
are proportional to the readings: a million with two cycles take about 6 seconds and 110 MB.

Medians can't tell apart the patterns of cycles that don't divide each other, such as a week and a
year. So there the start has some passes of averages too, in which no reading may pull harder than a
limit that shrinks to the noise. A long series then takes up to half as long again.

With jumps, each pass also measures them, as the distance between parallel lines on their two sides,
and smooths the trend without them. The search fits the series with its sudden moves taken out, looks
for edges in what those seasons leave, and fits again to confirm them. That usually takes two to four
fits, however many jumps there are. If there's a dead stretch or a long run of one number, it searches
once more, knowing that those readings have neither the seasons nor the slope.

- The components add up. If the swings grow in proportion to the level, split the logarithms.
- Wild readings have to be outvoted. If half of those at one position of a cycle are wild, or half
  of those there in four of its windows (22 of 44 repeats, by default), they can be taken for its
  pattern. The same goes for half of a trend window, or a quarter of the series. Huge readings that
  win in this way spoil the whole split, so pass a known sentinel as `none`. With only two repeats,
  the one less like its neighbors is blamed.
- A reading is judged against the spread, which is wide where the fit has little to go on: in a
  series of under about 20 observed readings, or a short one whose trend bends sharply or jumps.
  There a reading 20 or 50 times the noise can pass as ordinary, and pull the fit toward it.
  If a long gap parts a dozen readings or fewer, so can one that's hundreds of times the noise, since
  the slope across the gap is so uncertain. With five to nine readings, it can take several thousand
  times the noise to be sure of being listed.
- A sound reading can be called unusual in a series of five or so readings, or when cycles that
  don't divide each other have only two or three repeats. In simulations that was up to 1 series in
  20 with gaps, and 1 in 100 without. With three repeats of cycles that nearly divide each other, such
  as 30 and 91, a wild reading was also misjudged in up to 2 series in 100.
- An outage that lasts over half a trend window goes into the trend, and most of it isn't listed.
  By default that's about one repeat of the longest cycle. Raise `trend_window` to catch longer ones,
  or turn on the search, which reports them as two jumps (see Outages).
- A miss under about 1/200 of the usual step between readings isn't listed, however little noise
  there is. For a steep running total, split the differences.
- If over three quarters of the readings are silent, the rest need three repeats and several adjacent
  positions, or else five repeats, to show their noise. Without that most of them are listed, and
  with few repeats a few in a hundred still are. Readings that come at any time, as rain does,
  are listed too. Set `least_spread`, or pass a shop's closed hours as `none`.
- In a steady series of whole numbers, readings that are 1 off are taken for noise once they're about
  1 in 100. That includes a sentinel of -1 among zeros, but not dropouts. If most readings are one
  value above 0 and the rest are exactly 0, the list is the same whatever that value is.
- Whole numbers that are 1 off can still be listed, though there are enough of them to be noise. Set
  `least_spread` to 0.4.
- A jump that's neither named nor found goes into the trend as a ramp and bends the seasons. The
  readings on that ramp may be called unusual.

## What's proved, and what isn't
The proofs cover the shape of a split, how its parts follow from each other, and the refusals. **That
the trend, the seasons, the spread and the jumps are the right ones is only tested.** A poor fit keeps
every rule below too.

These are proved of every call of `split` that returns:
- Both trends, each season, the remainder, the spread and the scores are exactly as long as the
  readings.
- The remainder is the reading less the trend and the seasons, and is `none` only where the reading
  is missing.
- The components add back to each observed reading, to within 1e-15 × (|reading| + |fit|) + 1e-50. The
  fit is `expected_at` there. So where that's huge, as in an outage at 1e20, an ordinary reading can
  add back to 0. The bound is proved for numbers up to 1e50, and tested for larger ones.
- A missing reading is never unusual. An observed one is unusual exactly when its remainder is over
  the threshold times its spread.
- No spread is under `least_spread`, and a reading whose remainder is within the threshold times that
  is never unusual. How it counts in the fit is only tested.
- `unusual` is in order, and has no position twice.
- Every observed reading has a score, and no missing one does. The score is the remainder over the
  spread. It's 0 if the remainder is 0, and the largest F64 with its sign if the division overflows.
  That the threshold changes no score is only tested.
- `worst_first` has each unusual position once, and no other. No score in it is larger in size than
  one before it. Those whose size is the largest F64 are in order of their remainders' size, largest
  first. Any that still tie are in order of position.
- The seasons have the cycles' names, in the order given. `season(name)` returns the values of the
  one with that name, and `none` only if there's no such season.
- The jumps are in order and inside the series, and every named one is among them. There are others
  only if the search is on and the readings span three of each cycle.
- A found jump is at an observed reading, is over five times the spread there, and has a long enough
  stretch on each side. The search checks that on every call, and drops any that fails. A search that
  missed every jump would keep this rule.

These are proved of its refusals:
- Input is refused if it has any problem in the table above apart from `too_large`, such as a cycle
  that isn't covered twice. That's so with the search on or off.
- Such a refusal is true of the cycle or the position that it names. If several things are wrong, it
  names the first cycle with a problem, or else the first reading that isn't finite, or else the
  longest cycle if it's too long for jumps, or else the earliest jump beside a short stretch. The
  sentence that it prints as is only tested.
- Any other input is accepted, or refused as `too_large`. That only huge readings get that refusal,
  and that the search never causes it, is only tested.

It's proved that `split` ends, and that no index, division or integer sum in the package can fail.
It has two ways left to panic, apart from running out of memory. One is that every reading loses its
weight, which the spread is meant to prevent, and which is only tested. The other is a padded pattern
of 2^63 values. The proofs take on trust what Stet's own libraries say of themselves.

Your own code panics if it gives `expected_at` a position outside the series, or builds a `Cycle` or
`Options` with a `window`, `threshold` or `least_spread` that's out of range. Those aren't a `Problem`,
so check a number from outside first.

A split never holds a NaN or an infinity. Every call checks that, and fails with `too_large` if it
finds one. The scores need no check, since they're proved finite if the rest is. That `expected_at` is
finite is only tested.

The quality of the split is only tested, on series built from known parts:
- That a wild reading is reported and bends nothing is tested on series with a straight trend, whose
  cycles (2 to 24 long, alone or nested), length, gaps and wild reading are drawn. Where each
  position of the cycle has three readings, the miss is at least 1000 times the noise. With fewer,
  it's 1e9 or more, in a series of at least five readings. Under 1 in 10,000 draws failed in long
  searches, each with gaps. Most were a miss far smaller than the pattern that went unreported, with
  two nested cycles or only six readings. With six, the trend can also be several times the noise
  off.
- With six to ten readings, one of them beyond a gap of up to 60, it's tested for a miss of 5000 times
  the noise.
- It's also tested on drawn series of two or three cycles that don't divide each other, with four to nine
  repeats, no gaps, and a miss of at least 40 times the noise.
- Clusters of wild readings, series that are mostly silent and rounded readings are tested on drawn
  series too. So are cycles that are mostly closed, with 20 to 40 open positions.
- That a steady value's dropouts get the same list in any unit is tested on drawn series, with values
  from 1e-308 to 1e303. The fit is the same in each, so only rounding at the threshold could differ.
- Smaller misses, scattered wild readings, curved trends and years of days are tested on fixed
  series, up to twenty years of hourly readings.
- Jumps are tested on drawn series of 10 to 20 repeats with a straight trend, and up to three jumps of
  20, 150 or 1e9 times the noise. The search finds just those, their size changes nothing else, and a
  wild reading beside one is reported. Curves, ramps, excursions, short series and a thousand jumps
  in a million readings are tested on fixed series.
- Outages are tested on those drawn series too, with any start, four numbers from 0 to 3.4e38, and a
  wild reading or a new meter. The split is the one with the outage missing, and the search finds the
  ends of one that's far from the level. Which stretches are dead is compared with a plain count.
- That the search gives the split that naming such an outage would is tested on drawn series of 8 to
  16 repeats, whose straight trend rises or falls by up to a million times the noise a reading.
- That an outage on an even curve changes neither the level nor the growth is tested on drawn series
  with two cycles of live readings on each side, and on fixed ones with less.
- That the trend is the underlying trend plus the jumps so far is tested on drawn series of any shape.
- The defaults, and the other rules in NOTES.md, are tested on fixed series. The smoother is compared
  with its textbook definition.

test/add.sh adds the package to a new program, and runs each example above.
