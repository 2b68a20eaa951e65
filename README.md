# roadtube
A library for C that turns the pulses from two air hoses across a road into vehicles, each with its
direction, speed and class, and into quarter-hour totals, days and the site's average day. Your
program keeps the logger's connection and pushes each pulse. The library reads no clock, file or
network.

## Build it and try it
```sh
stet release roadtube.stet --lib c -o out
cc -O2 -iquote out hosts/c/survey.c out/libroadtube.a -pthread -lm -o out/survey
out/survey 1000 < hosts/c/sample.log
```
hosts/c/survey.c is a whole caller, with a sample class table. It replays a log from hoses 1000 mm
apart, and prints lines like these:
```text
vehicle 2027-01-07 08:03:00.000 A>B 45.0 km/h towing, spacings 2.80 3.60 m
vehicle 2027-01-07 08:03:00.230 B>A 60.0 km/h car, spacings 2.60 m
outage 2027-01-07 08:16:00.301 to 2027-01-07 08:25:00.000 B
quarter 2027-01-07 08:15:00.000 UNRELIABLE (a hose failed)
  A>B 1 at 55.4 km/h, van 1
  B>A 1 at 48.0 km/h, car 1
```
It also prints each day and the final summary, in local time. A second argument gives the offset in
minutes, as in `out/survey 1000 -300`. The other lines stay on the logger's clock. A third gives the
limit on a silence in minutes, as in `out/survey 1000 0 120`, and a quarter that a longer one touches
is printed as `UNRELIABLE (both hoses silent)`.

A bad line, such as one with a zero byte anywhere in it, is reported by its number and skipped, and
makes the exit status 1.

**It trusts its first line's time,** and starts the survey there. If that time is garbled, the survey
gains empty quarters, or the good lines after it are refused as in the past or too far ahead.

## Call it
```c
#include <stdio.h>
#include "roadtube.h"

static void use(roadtube_Report report) {
  for (size_t i = 0; i < report.vehicles.size; i++) printf("%.0f km/h\n", report.vehicles.data[i].speed_kmh);
  roadtube_drop_Report(&report);
}

int main(void) {
  roadtube_SpacingRange wheelbase = {.min_mm = 1800, .max_mm = 3200};
  roadtube_ClassRow car = {.class_id = 2, .spacings = {&wheelbase, 1, 0}};
  roadtube_Settings site = roadtube_default_settings(1000);  // The hoses are 1000 mm apart.
  site.classes = (roadtube_ClassRowList){&car, 1, 0};

  roadtube_CounterOrBadSetting made = roadtube_Counter_new(&site, 0);
  if (made.kind == roadtube_CounterOrBadSetting_failed) return 1;

  roadtube_Pulse pulses[] = {
    {roadtube_Hose_a, 0}, {roadtube_Hose_b, 50000}, {roadtube_Hose_a, 135000}, {roadtube_Hose_b, 185000},
  };
  for (size_t i = 0; i < 4; i++) {
    roadtube_ReportOrBadTime result = roadtube_Counter_push(&made.ok, pulses[i].hose, pulses[i].time_us);
    if (result.kind == roadtube_ReportOrBadTime_ok) use(result.ok);
    else fprintf(stderr, "pulse %zu was refused\n", i);
  }

  use(roadtube_Counter_finish((roadtube_CounterTaken){&made.ok}));  // 72 km/h
}
```
- **No range in your table may end above `max_spacing_mm`,** which is 13 m unless you change it, **or
  under 500 mm.** Otherwise the survey is refused with `bad_class_row` and the index, from 0, of the
  first row that's too long, or else the first that's too short.
- **Times** are microseconds, such as Unix time, and must not go backward.
- **A garbled time is believed if it's ahead by no more than `max_jump_us`,** which is 7 days. The
  quarters that it skips look like an empty road, and are marked reliable unless a hose has failed
  or the silence is long. Real pulses are then refused as `in_the_past`, until the logger's clock
  catches up. If you call `roadtube_Counter_advance` regularly, you can lower `max_jump_us` to a
  little over the longest time between your calls.
- **Each call returns a report** of the vehicles, bounces, unexplained pulses, outages, quarters
  and days that have become certain. Free it with `roadtube_drop_Report`.
- **A vehicle is reported within a minute** of the logger's time. While no pulses come, pass that
  time to `roadtube_Counter_advance`. Do that before you finish too, to say when the survey ended.
- **Look at each quarter's `reliability`** before you use its totals. A quarter is held back until
  both hoses have been heard after it or one is known to have failed, so on an empty road it waits
  for the next vehicle, or for the silence to become long. `roadtube_Counter_failed_hose` tells you
  of a failure while it lasts.
- **If you lose pulses,** as when the connection drops, finish the counter and begin another.
  Otherwise the gap looks like an empty road, unless it's a long silence.
- **Set `max_silence_us`, or both hoses failing at once looks like an empty road,** and those
  quarters are marked reliable. A hose's failure only shows while the other is still being hit.
- **Lay the hoses across one lane each way.** A second lane in one direction loses vehicles: of two
  that cross side by side, one may be lost or the two misread.
- Use a counter from one thread at a time. out/roadtube.h describes every field and setting.

## How a quarter is marked
A pulse is *doubtful* if it's unexplained, or belongs to an unclassified vehicle with four or more
axles, which could be several vehicles run together. All of a vehicle's pulses count in the quarter
when it arrived. A quarter's `reliability` is the first of these that applies.

| Mark | When |
|-|-|
| `hose_failed` | An outage touches it, unless it was reported as `silent` before that showed. |
| `silent` | A long silence touches it. |
| `noisy` | At least two of its pulses, and over a twentieth of those that aren't bounces, are doubtful. |
| `partial` | The survey covered only some of it. |
| `reliable` | Otherwise. |

A quarter's `unexplained` counts only its unexplained pulses, so it can be 0 in a noisy quarter.

**A common long vehicle that your table lacks will mark quarters `noisy` until you give it a row.**
One with four axles among 37 cars is enough.

## Long silences
Set `max_silence_us` to the longest that your road can really be empty. It's 0 by default, which
means no limit. Otherwise it must be from 15 minutes to 7 days, or the survey is refused with
`bad_max_silence`.

A *silence* runs from one pulse to the next, on either hose and even if it's a bounce, or from the
survey's start, or to its end. It's *long* if it lasts more than the limit. It touches every quarter
from the one in which it begins to the one in which it ends. A `silent` quarter keeps its counts, and
adds nothing to its day's figures or the summary.

**To hear of one while it lasts, keep calling `roadtube_Counter_advance`.** The first call that shows
it to be long gives its quarters so far. Each later one comes as it ends, with any day that it ends,
or up to a minute later if it has pulses to explain.

- **A shorter loss still looks like an empty road,** and lowers the averages. So does a longer one,
  if stray pulses break it into short silences.
- **Too low a limit leaves out real quiet spells, which raises the averages.** If it leaves out the
  same time every night, an average has no totals at all.
- **The early report can be held up.** If just one hose was heard in the quarter when the silence
  began, it may yet turn out that the other had failed in the quarter before. Quarters come in order,
  so they all wait until pulses settle that, or the survey ends.
- If a hose was already known to have failed, the quarters are `hose_failed`. If that only shows
  later, as when just one hose is put back, those that were reported stay `silent`, though the outage
  covers them.

## Days and the summary
Set `utc_offset_min` to the minutes that local time is ahead of the logger's clock, which is taken
as Unix time. It's 0 by default, and must be a multiple of 15 from -720 to 840, or the survey is
refused with `bad_utc_offset`. Timestamps stay on the logger's clock, and a peak's `start_min` is in
minutes after local midnight. **Every figure here is from `reliable` quarters alone.**

**A day** runs between local midnights, or less at the survey's ends. It's in a report's `days`
along with its last quarter, or at the finish if the survey ends before midnight. It has each
direction's counts and 85th percentile speed, and the peak hours. It's `complete` just when it has
96 reliable quarters. Don't add up days that aren't, since their counts are low.

**The summary** covers the quarters reported so far, even those of an unfinished day.
`roadtube_Counter_summary` gives it at any time and changes nothing. Free that one with
`roadtube_drop_Summary`. The final one is the `summary` of the finish's report, and is freed with it.

| Field | What it has |
|-|-|
| `weekday`, `weekend` | The average of the local Mondays to Fridays, or Saturdays and Sundays. |
| their `times` | For each of the 96 times of day, how many reliable quarters it has, and their mean count in each direction, or none without any. |
| their `totals` | The sums of those means, in all, by class and unclassified. None unless all 96 times have a mean. |
| their peaks | The peak hours of the means. |
| `average_daily_traffic` | Five weekdays plus two weekend days, divided by seven. None unless both have totals. |
| `a_to_b_speed_85th_kmh`, `b_to_a_speed_85th_kmh` | The 85th percentile over the vehicles of all those quarters. |

**A peak hour** is the four quarters in a row, within one day, with most vehicles in both directions
together. All four must be reliable or, in an average, have a mean. It's a morning hour if it begins
before noon. The earliest wins a tie, and there's none if no such hour has a vehicle.

**The 85th percentile** is the lowest whole km/h that at least 85% of the speeds don't exceed, once
each is rounded to the nearest, halves up. There's none without vehicles. Means aren't rounded.

- **Daylight saving and holidays are ignored.** The offset holds for the whole survey, and a holiday
  on a Monday is averaged as a weekday.
- **The real peak may lie in quarters that were left out.** A slow queue can make its quarters
  `noisy`, and that's likeliest when the road is busiest.
- **Whatever looks like an empty road lowers the averages,** since those quarters are reliable. That
  includes both hoses failing at once, lost pulses, and a garbled time that was believed, unless
  they make a long silence.

## How well it reads traffic
It tries many readings of the pulses at once. It weighs each by how steady the axles' speeds are,
whether the spacings fit your table, and whether a follower would be implausibly close. So a tight
table gives better counts, since two cars at the same speed that fit a row become one vehicle.

With the default settings, the pulses that follow 20 s without any give the same vehicles, whatever
came before.

These figures are from simulated two-way traffic with bounces and millisecond times. It hasn't been
tried on a real logger's data.

| Vehicles an hour each way | Hoses | Counted | With the right class, direction and speed |
|-|-|-:|-:|
| 100 at 50 km/h | 1 m | 100% | 100% |
| 1,200 at 50 or 100 km/h | 1 m | 99.6% | 99% |
| 1,200 at 50 km/h, with 1% of pulses missed | 1 m | 96.8% | 95% |
| 1,200 at 50 km/h, with five bounces to each hit | 1 m | 100% | 99% |
| 800 at 15 km/h | 1 m | 99.6% | 97% |
| 800 at 15 km/h | 4.88 m | 97.5% | 74% |

**A slow queue can be read as going the wrong way,** in a reliable quarter, even when the hoses are
closer together than a car's axles. With hoses 1.5 m apart, 40 identical cars at 6 km/h, with
wheelbases of 2.8 m and gaps of 3.05 m, give 29 vehicles going the wrong way. Lay the hoses about a
meter apart if you can, where that queue is read right.

**Two real axles in one direction that pass within `bounce_us` of each other on both hoses are always
read as one,** since pulses can't tell the second from bounces. That can change the vehicle's class,
or lose it if it has no other axle. With the default of 20 ms, it happens to axles 700 mm apart from
126 km/h. An oncoming wheel within `bounce_us` of a hit can still be read as a wheel.

A week of a car every two seconds, which is 1.5 million pulses, takes about 3 seconds. Noise is
slower. A minute of random pulses takes up to about a second with the default settings. With
`bounce_us` at 1 ms, a minute of 1,000 a second takes about 7 seconds, and 220 MB.

## Slow queues
In a queue, the pulses can't always settle where one vehicle ends, so there's one rule. The gap
between two neighboring axles is *roomy* if it's at least 3 m, and they reach their first hose at
least half a second apart. **An unclassified vehicle is never reported if it could be cut, at roomy
gaps alone, into vehicles that each fit a row of your table.** Nor is one reported that has a line
of such vehicles in it, with six axles or more, unless cutting the line out would leave an axle
alone. A vehicle that fits a row as a whole needn't be cut.

In a line of trucks, every gap can pass for a wheelbase, which leaves an unclassified vehicle at one
end or both. So if an unclassified vehicle and its neighbors in the lane all pass within 30 s, and can
be cut together into vehicles that each fit a row, they're cut so, however many they are. **A line
that takes longer than 30 s can still lose a vehicle, in a reliable quarter,** with its gaps reported
as trucks or vans. So can a shorter one, if both its ends pass for towing cars. And since vehicles
have to be reported within a minute, such a cut can be missed, rarely, in a part of a longer line or
while both lanes have a line.

**Cars are lost once gaps fall below 3 m,** or below half a second, which is 4.2 m at 30 km/h. A gap
runs from one car's back axle to the next one's front axle. These figures are for simulated queues
of ten varied cars at about 10 km/h, with hoses 1 m apart.

| Gaps | Counted |
|-|-:|
| 3.5 to 6 m | 99.9% |
| 3.1 to 4 m | 99.9% |
| 3 to 4 m, of which a few are measured as under 3 m | 99% |
| 2.5 to 6 m | 82% |
| 2.5 to 3.5 m | 42% |

- A gap that isn't roomy usually makes its two cars one unclassified vehicle, and now and then takes
  in up to four more. A missed pulse, or a vehicle that your table lacks, can do much the same. Where
  many gaps are tight, eight cars can become one. Their pulses are then doubtful, and count toward
  marking the quarter `noisy`.
- A real vehicle that your table lacks is cut together with its neighbors too, if every part then fits
  a row. That's rare, and misreads the vehicles around it.
- With gaps under about 4 m, three cars are sometimes read as two with trailers. Those have a class,
  so they don't mark the quarter.
- **A slow long vehicle that your table lacks may be counted as two,** or more, if its parts fit
  rows, or six of its axles in a line do. Some are split at 50 km/h and over too. Add a row for any
  that's common at your site. If it has a spacing of over 13 m, raise `max_spacing_mm` as well, or
  the table is refused.

## What's proved
These hold for any settings and pulses. The proofs are of the Stet source, and trust its compiler.

**It isn't proved that the reported vehicles are the ones that really passed,** or that any are found
at all. That's only tested, as are the formulas for spacing and speed. The rules below go by what was
reported, so even a reliable quarter's count can be wrong. REVIEWS.md has some cases.

**Calls**
- Every call ends, and none panics. Only a lack of memory or a misuse from C, such as an invalid
  `roadtube_Hose`, can abort the process. How long a call takes is only measured.
- A survey is refused just when its start or a setting is outside its limits, or a range in its
  table ends above `max_spacing_mm` or under 500 mm. Which reason or row is named is only tested.
  Once it has begun, its start and settings never change.
- A time is refused just when it's out of range, in the past or too far ahead, and then nothing
  changes. Which reason a refusal gives is only tested.

**Pulses**
- Every accepted pulse is reported exactly once: in one axle, as a bounce or as unexplained. No
  other pulse is reported.
- That happens by the first call whose time is a minute or more after it, or else at the finish.
- A pulse is a *hit* unless it comes at most `bounce_us` after a hit on the same hose. A hit is never
  called a bounce, and only a hit is ever unexplained.

**Vehicles**
- A vehicle has at least two axles, and they all travel in its direction.
- Its spacings are from 0.5 m to `max_spacing_mm`, and no axle is more than 1.5 times as fast as its
  neighbor.
- No two reported axles in one direction, whether of one vehicle or of two, are within `bounce_us` of
  each other on both hoses. Bounces can still be misread in other ways, as REVIEWS.md shows.
- Its class is that of the first row that fits its reported spacings, or none if no row does.
- An unclassified vehicle can't be cut at roomy gaps into vehicles that each fit a row, going by its
  reported spacings and times. Nor can a line of them with six axles or more be cut out of it,
  without leaving an axle alone.
- Cutting a queue into vehicles loses no axle, and adds none. Where the cuts fall is only tested, so
  a line with roomy gaps isn't proved to be counted right.

**Quarters**
- The quarters cover the survey with no gap or overlap. Each one's counts, by direction and class,
  are those of the reported vehicles that arrived in it. It counts its unexplained pulses too.
- Each `by_class` has every class of the table once, and no other. Their order is only tested.
- A hose counts as failed just when the latest `outage_hits` hits (8 by default) were all on the
  other. `roadtube_Counter_failed_hose` then names it. One *outage* is reported for each failure, from
  that hose's hit before (or the survey's start) to its next (or the end).
- A quarter that an outage or a long silence touches is never reliable. It's `hose_failed` for an
  outage and `silent` for a long silence, and no other quarter has those marks. So with no limit, none
  is `silent`. One that both touch is `hose_failed` if the outage was known before the call that
  reports the quarter, and may otherwise have either mark.
- Any other quarter is `noisy`, `partial` or `reliable` just as the table of marks says. So none is
  reliable if at least two of its pulses, and over a twentieth of those that aren't bounces, are
  doubtful.
- Once the clock shows that a silence is long, and the quarters before it have been reported, each of
  its own comes by the first call that's a minute or more after that quarter's end. **How soon those
  earlier quarters come is only tested.** One stray pulse can hold them back for the whole silence.

**Days and the summary**
- The days cover the survey with no gap or overlap, and are divided at each local midnight and
  nowhere else. Every quarter lies in exactly one. A day that ends at midnight comes in the same
  report as its last quarter.
- A day's counts, by direction and class, are the sums of its reliable quarters, and it's complete
  just when it has 96 of those. Its peak hours are the busiest among them, as defined above.
- Each time of an average has the number of reliable quarters reported for that local time and kind
  of day, and their means. Its peak hours begin where the rule says, going by the exact means.
- An average has totals just when all 96 times have a mean, and there's an average daily traffic
  just when both have totals. **The values of the totals, of the average daily traffic and of an
  average's peak hours are only tested,** against a plain model on random surveys.
- A quarter that isn't reliable changes nothing that the summary is made from.
- Each 85th percentile is as defined above, over the vehicles that arrived in reliable quarters. One
  over 250 km/h would be missing, and it's only tested that no vehicle is reported as that fast.
- That the counter's memory doesn't grow is only measured, over a busy week, ten quiet years and ten
  silent ones.

**Also only tested:** the limits of 5 to 250 km/h, 30 s and 16 axles; that neighbors within 30 s
are cut together; that nothing before a pause of 20 s changes the vehicles after it; that bounces
don't change how a lone vehicle is read; that a chattering hose's further hits make no vehicle, and
that random chatter is marked `noisy`; a quarter's mean speed; how soon a quarter is reported if no
long silence touches it; the order of vehicles and pulses in the reports; that calling `advance`
between pulses changes no result; and the C callers. Most of the numbered rules in NOTES.md are also
tried on random traffic, at sites with random settings, and the limits and `advance` on long queues
as well.
