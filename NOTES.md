# Notes

## Rules that must always hold
1. The trend, the underlying trend, each season, the remainder and the scores are exactly as long as my
   readings. A position has a remainder and a score just if its reading is observed.
2. Within rounding, the trend, the seasons and the remainder add back to each reading that I gave, and
   the trend is the underlying trend plus the jumps so far.
3. A refusal is true of the cycle or the position that it names. A cycle that isn't covered twice, as
   README.md defines that under Refusals, is never accepted.
4. The unusual positions are in order, none is listed twice, and none is a missing reading.
5. Within README.md's limits, a wild reading among sound ones is reported, and doesn't bend the trend or
   the seasons, however large it is, and whether or not my cycles divide each other. Beside a jump it's
   still reported, and doesn't bend the jump's size. It's never taken for a jump, except that with six
   repeats or fewer a long run of them can be.
6. I never get a NaN or an infinity back.
7. Whether my steady reading's dropouts to 0 are reported doesn't depend on its units.
8. No spread is under the least that I set, so a miss within the threshold times that is never unusual.
9. However large a jump is, once it's named or found it bends neither the seasons nor the underlying
   trend, and makes no sound reading unusual. A dead stretch's readings aren't sound.
10. Where the live readings cover every cycle twice, a dead stretch bends neither the seasons nor the
    growth, whatever its number is and at whatever hour it starts. README.md's limits on growth apply: if
    no live stretch is longer than the longest cycle, if a curve bends unevenly around the outage or
    beside a short live stretch, and if the first stretch is dead at a huge sentinel.
11. On a straight trend, however steep, the search finds an outage that's long enough and far from the
    level, at an end or in the middle. README.md says how long under When the level jumps, and under
    Limits how far, and what else can hide its ends.
12. The worst-first list has each unusual position once and no other, and no score in it is larger in
    size than one before it. Of two whose scores are too large to hold, the one farther from the fit
    comes first.
13. The package can be added to a new program without an error.

## Other rules
### Seasons and the trend
- A season averages about 0 over a repeat. What two cycles could both repeat goes to the shorter, so a
  week's season has no daily pattern in it.
- A pattern can grow or shrink steadily once there are six repeats' worth of observed readings. With
  fewer it's only averaged, and such a change stays in the remainder. It goes on for one repeat past the
  first and last readings, and then stops.
- A sudden change at a position of a cycle goes into the pattern once it has lasted one or two of the
  cycle's windows. One that's larger than the seasons' whole swing has to last two to five, or half of
  the series. Until then its readings are unusual, and those near its start may stay so.
- Across a gap the underlying trend is a straight line. Before the first sound reading and after the
  last it keeps its slope for half a window (or half the series, if that's shorter), and is then level.
- A position of a cycle gets a value between its neighbors' if it never has a reading, or if its only
  reading is far outside the rest of the pattern. That reading is then judged against it. Within three
  least spreads isn't far.
- If a cycle is only covered by the second of README.md's two ways, its positions that never have a
  reading are closed. A repeat's worth of readings is then one for each other position, and closed
  positions don't count as a long gap.

### The spread
- It's wider where most readings are noisier: for a time, or at a position of a cycle over four of its
  windows. Noisy readings also widen it for quiet ones in the same trend window, by about as much as
  they could move the trend.
- With under 16 repeats, adjacent positions of a cycle share a wider spread if together they're over
  three times as noisy as the whole series. It can reach a few quiet positions on each side.
- It's wider in a very short series, and at a reading that long gaps cut off from the rest.
- With no noise, it's still about a thousandth of the usual step between readings, and never less than
  rounding error.
- Where most readings tie with the one a repeat earlier (apart from a steady rise), but about 1 in 100
  or more (and at least three) are one unit off, that's usually taken for noise, and the spread is then
  at least a third of the unit. So are six or more lasting steps of one unit, if one comes in every 50
  repeats. As README.md's limits say, whole numbers that are 1 off can still be listed.
- Such steps, or a unit over 1, count as rounding only if the readings take three values in a row on
  that scale. A unit over 1 also has to be at most half of the usual reading.
- Dropouts are never rounding. A series is steady with dropouts if more than half of its observed
  readings are one value above 0, and the rest are exactly 0. It gets the split that it would with 100
  for that value, in its own units. If half or more are 0, it's judged like any other series.

### Jumps and outages
- On a straight trend, the search finds a jump of twenty times the noise, and smooth growth and gradual
  ramps aren't jumps. Both are within README.md's limits, such as the one for a very long gap.
- Two changes of level within half a trend window are found as one jump, at the second, if the level
  after them is a new one. The readings between them stay with the old level.
- The search tries a long run of one number as an outage. If there's no other jump, it's only taken for
  one if it's further from the level than the seasons' whole swing. A trend that runs into a floor and
  stays there isn't an outage.
- The trend's average over a dead stretch counts its missing positions too, and the spread there is what
  it would be in a gap. If fitting around it would overflow, it's an ordinary stretch.
