# Notes

## Open questions
There are none.

## Rules that must always hold
1. Every pulse that was accepted is reported exactly once, within a minute of the logger's time: in
   one axle, as a bounce, or as unexplained. No pulse is made up. The minute comes first, even where
   waiting longer would let a line of vehicles be cut better.
2. All of a vehicle's axles travel in the same direction, which is the one reported.
3. No two reported axles in one direction, whether of one vehicle or of two, are within `bounce_us`
   of each other on both hoses.
4. A vehicle's class is that of the first row of the team's table that fits it. If none fits, it's
   still counted, with no class.
5. An unclassified vehicle is never reported if it could be cut, at roomy gaps alone, into vehicles
   that each fit a row, or if a line of them with six axles or more could be cut out of it without
   leaving an axle alone. The gap between two neighboring axles is roomy if it's at least 3 m, and
   they reach their first hose at least half a second apart.
6. With the default settings, the pulses that follow 20 s without any give the same vehicles,
   whatever came before.
7. Every vehicle is in the totals once, in the quarter hour when it arrived. No quarter is skipped or
   repeated, and each lies in exactly one reported day.
8. A quarter is never marked reliable if:
   - one hose had failed in it, even if the failure only shows later;
   - a long silence touches it, and no silence is long if `max_silence_us` is 0; or
   - at least two of its pulses, and over a twentieth of those that aren't bounces, are doubtful. A
     pulse is doubtful if it's unexplained, or belongs to an unclassified vehicle with four or more
     axles.
9. A day's counts are the sums of its reliable quarters. No count, mean, peak or speed in a day or
   the summary takes anything from another quarter.
10. No accepted table allows a spacing over `max_spacing_mm`, or has a range that ends under 500 mm.
11. A refused call changes nothing.
12. The counter's memory doesn't grow with the survey's length. A report's size goes by what it has
    in it, so the one that ends an empty spell has all the quarters and days that were waiting.

## Other rules
These are the ones that neither SPEC.md nor README.md gives.

**Settings**
- If there are several reasons to refuse a survey, the first of these is given: the hose gap, an empty
  table, a row with no ranges or with one that's negative or backward, `bounce_us`, `max_spacing_mm`,
  `outage_hits`, `max_jump_us`, the start, a row with a range that ends over `max_spacing_mm`, a row
  with one that ends under 500 mm, `utc_offset_min`, and `max_silence_us`.

**Pulses**
- An oncoming wheel can come within `bounce_us` after a hit, so such a pulse is taken as a wheel if
  it completes a vehicle better. Only the first three after a hit are tried.
- A hose is chattering once it has taken eight hits without falling quiet for longer than
  `bounce_us`. Its further hits are unexplained, until it does, however long that takes.

**Vehicles**
- An axle needs a pulse on each hose, at 5 to 250 km/h. A vehicle takes at most 30 s to cross, and has
  at most 16 axles unless its spacings follow a row of the table.
- A car isn't counted if a hose missed one of its axles. Its pulses are listed as unexplained,
  because three pulses fit a car in either direction. In a slow queue, its other axle may be given
  to the vehicle next to it.
- A follower never overtakes between the hoses. That's only enforced until the leader's back axle is
  1.5 times `max_spacing_mm` past its first hose, which covers any hoses if that limit is 4 m or more.
- Where a queue could be cut in several ways, each vehicle from the front gets as few axles as it
  can, unless it and the next fit a row together.
- An unclassified vehicle that can't be cut entirely is cut together with up to three neighbors in
  its lane, even if they take over 30 s, if that gives several vehicles that each fit a row and keep
  the limits above. Otherwise its longest line of six axles or more is cut out, and then any vehicle
  of the table in what's left.

**Quarters and days**
- Quarters begin at multiples of 15 minutes on the logger's clock.
- If a hose chatters on an empty road, the quiet one is blamed for an outage.
- A pushed pulse's time counts before the pulse does. So a quarter that was due by then is `silent`
  even if that pulse shows an outage, just as it would be after `advance`.
- An unreliable quarter still has its counts, which aren't corrected, and may include false
  vehicles made from noise.
- The hours of an average are compared as exact fractions, so rounding never breaks a tie for its peak.
- A pulse exactly at midnight belongs to the new day, so a survey that ends with one has a last day
  of one microsecond.
