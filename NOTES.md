# Notes

## Rules that must always hold
1. The trend, the underlying trend, each season and the remainder are exactly as long as my readings.
2. They add back to each reading that I gave, within rounding.
3. A cycle is refused as not covered twice only if this rule says so, and is never accepted if it
   does. The refusal names it. To cover it twice, the stretch from my first observed reading to my
   last is at least two cycles long, and one of these is true:
   - More than half of the cycle's positions have two readings or more.
   - At least two positions have three readings or more, and such positions are more than half of
     those that have any reading.
4. A missing reading is never called unusual.
5. A wild reading among sound ones is reported, and doesn't bend the trend or the seasons, however
   large it is, and whether or not my cycles divide each other. README.md gives the limits, under How
   it works, such as for a handful of readings around a long gap.
6. I never get a NaN or an infinity back.
7. A refusal is true of the cycle or the position that it names.
8. The unusual positions are in order, and none is listed twice.
9. Whether my steady reading's dropouts to 0 are reported doesn't depend on its units.
10. No spread is under the least that I set, so a miss within the threshold times that is never
    unusual.
11. However large a jump is, once it's named or found it bends neither the seasons nor the underlying
    trend, and makes no sound reading unusual. A dead stretch's readings aren't sound.
12. The trend is the underlying trend plus the jumps so far, within rounding.
13. A wild reading is never taken for a jump, except that with six repeats or fewer a long run of
    them can be. Beside a jump, it's still reported, and doesn't bend the jump's size.
14. Where the live readings cover every cycle twice, a dead stretch bends neither the seasons nor the
    growth, whatever its number is and at whatever hour it starts. Once there's a jump, a stretch is
    dead if at least nine in ten of its observed readings are the same number. This is within the
    limits on growth that README.md gives under Outages: if no live stretch is longer than the longest
    cycle, if a curve bends unevenly around the outage or beside a short live stretch, and if the first
    stretch is dead at a huge sentinel.
15. The package can be added to a new program without an error.
16. The scores are exactly as long as my readings, and a position has one just if its reading is
    observed.
17. The worst-first list has each unusual position once and no other, and no score in it is larger in
    size than one before it.
18. On a straight trend, however steep, the search finds an outage that's long enough and far from the
    level, at an end or in the middle. README.md says how long and how far, under Lasting jumps and
    Outages, and which series are too short.
19. Of two unusual readings whose scores are too large to hold, the one farther from the fit comes
    first.

## Other rules
- A cycle's length is a whole number of readings.
- A missing reading has an estimated trend and seasons, and no remainder.
- An outage of over half a trend window may go into the trend, and then isn't listed. The search
  takes it for two jumps, if it's far enough from the level.
- The trend's average over a dead stretch counts its missing positions too. The spread there is what
  it would be in a gap.
- The majority at a position of a cycle wins, even if it's wild. The sound reading is then listed.
- A miss that's tiny beside the usual step between readings isn't listed.
- A season averages about 0 over a repeat. What two cycles could both repeat goes to the shorter, so
  a week's season has no daily pattern in it.
- A pattern can grow or shrink steadily once there are six repeats' worth of observed readings. With
  fewer it's only averaged, and such a change stays in the remainder. It goes on for one repeat past
  the first and last readings, and then stops.
- A sudden change at a position of a cycle goes into the pattern once it has lasted one or two of
  the cycle's windows. One that's larger than the seasons' whole swing has to last two to five, or
  half of the series. Until then its readings are unusual, and those near its start may stay so.
- Across a gap the underlying trend is a straight line. Before the first sound reading and after the
  last it keeps its slope for half a window (or half the series, if that's shorter), and is then
  level.
- A position of a cycle that never has a reading gets a value between its neighbors'. So does one
  whose only reading is far outside the rest of the pattern, and that reading is judged against it.
  Within three least spreads isn't far.
- If only the second way of rule 3 covers a cycle, its positions that never have a reading are closed.
  A repeat's worth of readings is then one for each other position, and closed positions don't count
  as a long gap.
- The spread is wider where most readings are noisier: in a stretch, or at a position of a cycle
  over four of its windows. It's also wider at a reading that long gaps cut off from the rest.
- The spread stays wide in a very short series, so a reading has to be wilder there to be listed.
- With under 16 repeats, adjacent positions of a cycle share a wider spread if together they're over
  three times as noisy as the whole series. It can reach a few quiet positions on each side.
- Noisy readings also widen the spread of quiet ones in the same trend window, by about as much as
  they could move the trend.
- In a series with no noise, the spread is still about a thousandth of the usual step between
  readings, and never less than rounding error.
- Where most readings tie with the one a repeat earlier (apart from a steady rise), but about 1 in
  100 or more (and at least three) are one unit off, that's noise, and the spread is at least a third
  of the unit. So are six or more lasting steps of one unit, if a step comes in every 50 repeats.
  This is within README.md's limit on whole numbers that are 1 off.
- Such steps, or a unit over 1, count as rounding only if the readings take three values in a row on
  that scale. A unit over 1 also has to be at most half of the usual reading.
- Dropouts are never rounding. A series is steady with dropouts if more than half of its observed
  readings are one value above 0, and the rest are exactly 0. It gets the split that it would with
  100 for that value, in its own units. If half or more are 0, it's judged like any other series.
- A least spread is only a floor under its own fit's spread, which may be narrower than the default's.
- A jump moves only the level, exactly at its position, which is the first at the new level. If none
  is named or found, every number is as it would be without jumps.
- A named jump always comes back, however small, and its reading may be missing. After the other
  checks, it's refused if the observed readings span under three of the longest cycle, and then if a
  stretch between jumps has under five observed readings. That names the earliest jump beside one.
- A found jump is at the first observed reading at the new level. It's over five times the spread
  there, whatever the threshold is. The stretch on each side has at least five observed readings, and
  more than half a trend window of them.
- On a straight trend, such a jump of twenty times the noise is found. Smooth growth and gradual
  ramps aren't jumps. Both are within the limits that README.md gives for jumps, such as across a
  very long gap. With six repeats or fewer, the readings can't always tell a jump from a long wild run.
- Two changes of level within half a trend window are found as one jump, at the second, if the level
  after them is a new one. The readings between them stay with the old level.
- Readings that a huge jump has rounded flat have no say in the seasons, if the rest cover each cycle
  twice.
- The search refuses nothing new, and finds nothing in a span of under three of the longest cycle.
- A long run of one number is tried as an outage. If there's no other jump, it's only taken for one if
  it's further from the level than the seasons' whole swing. A trend that runs into a floor and stays
  there isn't an outage.
- A dead stretch causes no refusal. If fitting around it would overflow, it's an ordinary stretch.
- A score is the remainder over the spread there, the least spread included, whatever the threshold
  is. Of two unusual positions whose scores are the same size, the earlier is first, unless rule 19
  decides.
- Scores cause no refusal. A reading that's exactly on the fit scores 0, even where tiny readings have
  rounded the spread to 0.
