# Notes

## Open questions
1. Is it acceptable that a cut within 30 s can be missed, rarely, in a part of a longer line or while
   both lanes have a line? The front may have been reported before the back is read again, since
   every pulse has to be explained within a minute. We kept the minute.

## Rules that must always hold
1. Every pulse that was accepted is reported exactly once: in one axle, as a bounce, or as
   unexplained. No pulse is made up.
2. All of a vehicle's axles travel in the same direction, which is the one reported.
3. A period when one hose has failed is marked unreliable, even if the failure only shows later.
4. Every vehicle is in the totals once, in the quarter hour when it arrived, and no quarter hour is
   skipped or repeated.
5. A vehicle's class is that of the first row of the team's table that fits it. If none fits, it's
   still counted, with no class.
6. A refused call changes nothing.
7. An unclassified vehicle is never reported if it could be cut, at roomy gaps alone, into vehicles
   that each fit a row, however many they are. The gap between two neighboring axles is roomy if it's
   at least 3 m, and they reach their first hose at least half a second apart.
8. Nor is an unclassified vehicle reported if a line of such vehicles, with six axles or more, could
   be cut out of it at roomy gaps, without leaving an axle alone.
9. A quarter is never marked reliable if at least two of its pulses, and over a twentieth of those
   that aren't bounces, are doubtful. A pulse is doubtful if it's unexplained, or belongs to an
   unclassified vehicle with four or more axles.
10. No accepted table allows a spacing over `max_spacing_mm`, or has a range that ends under 500 mm.
11. No count, mean, peak or speed in a day or the summary takes anything from a quarter that isn't
    reliable.
12. Every quarter lies in exactly one reported day, whose counts are the sums of its reliable
    quarters.
13. The counter's memory doesn't grow with the survey's length. A report's size goes by what it
    has in it, so the one that ends an empty spell has all the quarters and days that were waiting.
14. No quarter that a long silence touches is reliable.
15. With `max_silence_us` at 0, no silence is long, and no report is changed or comes any sooner.
16. With the default settings, the pulses that follow 20 s without any give the same vehicles,
    whatever came before.
17. No two reported axles in one direction, whether of one vehicle or of two, are within `bounce_us`
    of each other on both hoses.

## Other rules
- A hose has failed if it stays silent while the other takes `outage_hits` (8) hits in a row. A
  shorter failure marks a quarter only if it makes it noisy (below).
- A car isn't counted if a hose missed one of its axles. Its pulses are listed as unexplained,
  because three pulses fit a car in either direction. In a slow queue, its other axle may be given
  to the vehicle next to it.
- The road has one lane each way.
- A follower never overtakes between the hoses. That's only enforced until the leader's back axle is
  1.5 times `max_spacing_mm` past its first hose, which covers any hoses if that limit is 4 m or more.
- The logger sends pulses in order of time. One that's out of order is refused.
- An axle needs a pulse on each hose, at 5 to 250 km/h. A vehicle needs two axles.
- Neighboring axles are from 0.5 m to `max_spacing_mm` (13 m) apart, and neither is more than 1.5
  times as fast as the other.
- A vehicle takes at most 30 s to cross, and has at most 16 axles unless its spacings follow a row
  of the table.
- Where a queue could be cut in several ways, each vehicle from the front gets as few axles as it
  can, unless it and the next fit a row together.
- An unclassified vehicle that can't be cut entirely is cut together with its neighbors in the lane,
  at roomy gaps, if that gives several vehicles that each fit a row and keep the limits above. That
  takes in up to three neighbors, or any number if they all pass within 30 s. Otherwise its longest
  line of six axles or more is cut out, and then any vehicle of the table in what's left.
- A pulse within `bounce_us` (20 ms) after a hit on the same hose is a bounce, unless it completes a
  vehicle better, as an oncoming wheel can. Only the first three after a hit are tried as wheels.
  Bounces don't extend that time, or count as hits.
- A hose is chattering once it has taken eight hits without falling quiet for longer than
  `bounce_us`. Its further hits are unexplained, until it does, however long that takes.
- The hoses are 0.1 to 6 m apart, even where that lets a slow queue be read as going the wrong way.
- The table can't be empty, and its ranges include both ends.
- Four reasons to refuse a survey come after all the others, in this order: a row with a range that
  ends over `max_spacing_mm`, a row with one that ends under 500 mm, a bad `utc_offset_min`, and a
  `max_silence_us` that's neither 0 nor from 15 minutes to 7 days.
- A time that's more than `max_jump_us` (7 days) after the last one is refused as garbled. One
  inside that limit is believed.
- An outage runs from when the silent hose was last heard until it's heard again, and every quarter
  that it touches is `hose_failed`, unless it was reported as `silent` before the outage showed. If
  a hose chatters on an empty road, the quiet one is blamed.
- A silence runs from one pulse to the next, on either hose and even if it's a bounce, or from the
  survey's start, or to its end. It's long if it lasts more than `max_silence_us`. Every quarter from
  the one in which it begins to the one in which it ends is then `silent`, unless it's `hose_failed`.
- Once the clock shows that a silence is long, each of its quarters is reported as soon as it has
  ended, its pulses are explained, and the quarter before it has been reported.
- A pushed pulse's time counts before the pulse does. So a quarter that was due by then is `silent`
  even if that pulse shows an outage, just as it would be after `advance`.
- An unreliable quarter still has its counts, which aren't corrected, and may include false
  vehicles made from noise.
- Quarters begin at multiples of 15 minutes on the logger's clock.
- Close slow vehicles that have a class aren't doubtful, even if they were misread.
- Local time is the logger's clock plus `utc_offset_min`, a multiple of 15 from -720 to 840. A day
  runs between local midnights, and is complete just when it has 96 reliable quarters.
- An average weekday or weekend day has totals only if all 96 times of day have a mean, and there's
  an average daily traffic only if both have totals.
- A peak hour is the busiest four reliable quarters in a row, within a day. The earliest wins a tie.
  In an average, the hours are compared as exact fractions, so rounding never breaks a tie.
- The 85th percentile goes by each vehicle's reported `speed_kmh`, rounded to a whole km/h.
- A pulse exactly at midnight belongs to the new day, so a survey that ends with one has a last day
  of one microsecond.
