# roadtube
This is a library for C programs that count road traffic with two air hoses, laid across a road a
known distance apart. Each wheel that crosses a hose makes a *pulse*, which a logger stamps with the
time. Your program keeps the logger's connection and pushes each pulse to the library.

The library removes bounces, pairs the pulses into axles, and groups the axles into vehicles, each
with its direction, speed and class. It adds those up by quarter hour, by day and for the site's
average day, and marks the quarters that can't be trusted. It reads no clock, file or network.

Pulses can't always tell what passed, so read [Limits](#limits) before you rely on a count.
[What's proved and what's tested](#whats-proved-and-whats-tested) says how sure each rule is.

## Run a survey
This program counts one car. Save it as example.c, in this folder.
```c
#include <stdio.h>
#include "roadtube.h"

static void print_and_free(roadtube_Report report) {
  for (size_t i = 0; i < report.vehicles.size; i++) {
    roadtube_Vehicle vehicle = report.vehicles.data[i];
    printf("a vehicle at %.0f km/h", vehicle.speed_kmh);
    if (vehicle.class_id.is_some) printf(", of class %d", (int)vehicle.class_id.value);
    printf("\n");
  }
  for (size_t i = 0; i < report.quarters.size; i++) {
    roadtube_Quarter quarter = report.quarters.data[i];
    printf("%s quarter, with %d from A to B\n",
           quarter.reliability == roadtube_Reliability_reliable ? "a reliable" : "an unreliable",
           (int)quarter.a_to_b.vehicles);
  }
  roadtube_drop_Report(&report);
}

static void use(roadtube_ReportOrBadTime result) {
  if (result.kind == roadtube_ReportOrBadTime_ok) print_and_free(result.ok);
  else fprintf(stderr, "a time was refused\n");
}

int main(void) {
  // The hoses are 1000 mm apart. Class 2 has two axles, from 1800 to 3200 mm apart.
  roadtube_SpacingRange wheelbase = {.min_mm = 1800, .max_mm = 3200};
  roadtube_ClassRow car = {.class_id = 2, .spacings = {&wheelbase, 1, 0}};
  roadtube_Settings site = roadtube_default_settings(1000);
  site.classes = (roadtube_ClassRowList){&car, 1, 0};

  // The survey starts at time 0.
  roadtube_CounterOrBadSetting made = roadtube_Counter_new(&site, 0);
  if (made.kind == roadtube_CounterOrBadSetting_failed) return 1;

  use(roadtube_Counter_push(&made.ok, roadtube_Hose_a, 1000000));
  use(roadtube_Counter_push(&made.ok, roadtube_Hose_b, 1050000));
  use(roadtube_Counter_push(&made.ok, roadtube_Hose_a, 1135000));
  use(roadtube_Counter_push(&made.ok, roadtube_Hose_b, 1185000));

  // It ends after 15 minutes.
  use(roadtube_Counter_advance(&made.ok, 900000000));
  print_and_free(roadtube_Counter_finish((roadtube_CounterTaken){&made.ok}));
}
```
Build the library, and then build and run the example.
```sh
stet release roadtube.stet --lib c -o out
cc -O2 -iquote out example.c out/libroadtube.a -pthread -lm -o out/example
out/example
```
It prints this:
```text
a vehicle at 72 km/h, of class 2
a reliable quarter, with 1 from A to B
```
A real survey takes the same steps. The header, out/roadtube.h, describes every field and call.
1. **Make a counter** from your settings and the time when the survey starts. Use it from one thread
   at a time.
2. **Push each pulse** as it comes. Times are in microseconds, such as Unix time, and must not go
   backward. A time that's refused changes nothing.
3. **Pass the logger's time to `roadtube_Counter_advance` while no pulses come.** A vehicle is then
   reported within a minute. Do that before you finish too, to say when the survey ended.
4. **Read the report that each call returns,** and free it with `roadtube_drop_Report`. It has the
   vehicles, bounces, unexplained pulses, outages, quarters and days that have become certain. Look at
   each quarter's `reliability` before you use its totals.
5. **Finish the counter,** which frees it. The last report has all that was left, and the summary.

### Settings
Start from `roadtube_default_settings`, and add your table of classes. A survey is refused if a
setting is outside its range, and the failure names it.

| Setting | Default | Range | Meaning |
|-|-|-|-|
| `hose_gap_mm` | | 100 to 6,000 | The hoses are this far apart. |
| `classes` | | One row or more | Each row has a class, and a range for each spacing between its axles, which includes both ends. The first row that fits a vehicle gives its class. |
| `bounce_us` | 20 ms | 1 ms to 1 s | A pulse this soon after a hit on the same hose is taken for a bounce. Any other pulse is a *hit*. |
| `max_spacing_mm` | 13 m | 500 mm or more | Axles that are further apart are never in one vehicle. |
| `outage_hits` | 8 | 2 or more | A hose has failed if it's silent while the other takes this many hits. |
| `max_jump_us` | 7 days | 1 or more | A time that's further than this after the last one is refused as garbled. |
| `utc_offset_min` | 0 | -720 to 840, in steps of 15 | Local time is this many minutes ahead of the logger's clock, which is taken as Unix time. |
| `max_silence_us` | 0 | 15 minutes to 7 days, or 0 for no limit | The road can really be empty for this long. **Set it, or both hoses failing at once looks like an empty road.** |

No range in your table may end above `max_spacing_mm`, or under 500 mm. Otherwise the survey is refused
with `bad_class_row` and the index, from 0, of the first row that's too long, or else the first that's
too short.

### Replay a log
hosts/c/survey.c is a small caller with a sample table, which replays a log. Each line of a log has a
time, and then `A` or `B` for a pulse, or `-` for the clock alone. Once you've built the library,
this replays a log from hoses 1000 mm apart.
```sh
cc -O2 -iquote out hosts/c/survey.c out/libroadtube.a -pthread -lm -o out/survey
out/survey 1000 < hosts/c/sample.log
```
Its output has lines like these:
```text
vehicle 2027-01-07 08:03:00.000 A>B 45.0 km/h towing, spacings 2.80 3.60 m
vehicle 2027-01-07 08:03:00.230 B>A 60.0 km/h car, spacings 2.60 m
outage 2027-01-07 08:16:00.301 to 2027-01-07 08:25:00.000 B
quarter 2027-01-07 08:15:00.000 UNRELIABLE (a hose failed)
  A>B 1 at 55.4 km/h, van 1
  B>A 1 at 48.0 km/h, car 1
```
It also prints each day and the final summary, in local time. A second argument gives the offset in
minutes, as in `out/survey 1000 -300`. The other lines stay on the logger's clock. A third gives the
limit on a silence in minutes, as in `out/survey 1000 0 120`, and a quarter that a longer one touches
is printed as `UNRELIABLE (both hoses silent)`.

A bad line, such as one with a zero byte anywhere in it, is reported by its number and skipped, and
makes the exit status 1.

## What the reports mean
### Vehicles
The library tries many readings of the pulses at once. It weighs each by how steady the axles' speeds
are, whether the spacings fit your table, and whether a follower would be implausibly close. A vehicle
that fits no row is still counted, as *unclassified*. With the default settings, the pulses that follow
20 s without any give the same vehicles, whatever came before.

In a queue, the pulses can't always settle where one vehicle ends, so there's one rule. The gap
between two neighboring axles is *roomy* if it's at least 3 m, and they reach their first hose at
least half a second apart. An unclassified vehicle is never reported if it could be cut, at roomy
gaps alone, into vehicles that each fit a row of your table. Nor is one reported that has a line
of such vehicles in it, with six axles or more, unless cutting the line out would leave an axle
alone. A vehicle that fits a row as a whole needn't be cut.

In a line of trucks, every gap can pass for a wheelbase, which leaves an unclassified vehicle at one
end or both. So if an unclassified vehicle and its neighbors in the lane all pass within 30 s, and can
be cut together into vehicles that each fit a row, they're cut so, however many they are.

### Quarters
A pulse is *doubtful* if it's unexplained, or belongs to an unclassified vehicle with four or more
axles, which could be several vehicles run together. All of a vehicle's pulses count in the quarter
when it arrived. A quarter's `reliability` is the first of these that applies.

| Mark | When |
|-|-|
| `hose_failed` | An outage touches it, unless it was reported as `silent` before that showed. |
| `silent` | A long silence touches it. |
| `noisy` | At least two of its pulses, and over a twentieth of those that aren't bounces, are doubtful. |
| `partial` | The survey covered only some of it. |
| `reliable` | Otherwise. |

A quarter's `unexplained` counts only its unexplained pulses, so it can be 0 in a noisy quarter.

An *outage* runs from when a failed hose was last heard until it's heard again, and
`roadtube_Counter_failed_hose` tells you of one while it lasts. A quarter is held back until both hoses
have been heard after it or one is known to have failed. So on an empty road it waits for the next
vehicle, or for the silence to become long.

### Long silences
A *silence* runs from one pulse to the next, on either hose and even if it's a bounce, or from the
survey's start, or to its end. It's *long* if it lasts more than `max_silence_us`. It touches every
quarter from the one in which it begins to the one in which it ends. A `silent` quarter keeps its
counts, and adds nothing to its day's figures or the summary.

To hear of one while it lasts, keep calling `roadtube_Counter_advance`. The first call that shows
it to be long gives its quarters so far. Each later one comes as it ends, with any day that it ends,
or up to a minute later if it has pulses to explain.

If a hose was already known to have failed, the quarters are `hose_failed`. If that only shows later,
as when just one hose is put back, those that were reported stay `silent`, though the outage covers
them.

### Days and the summary
Every figure here is from `reliable` quarters alone. Timestamps stay on the logger's clock, and a
peak's `start_min` is in minutes after local midnight.

**A day** runs between local midnights, or less at the survey's ends. It's in a report's `days`
along with its last quarter, or at the finish if the survey ends before midnight. It has each
direction's counts and 85th percentile speed, and the peak hours. It's `complete` just when it has
96 reliable quarters. Don't add up days that aren't, since their counts are low.

**The summary** covers the quarters reported so far, even those of an unfinished day.
`roadtube_Counter_summary` gives it at any time and changes nothing. Free that one with
`roadtube_drop_Summary`. The final one is the `summary` of the finish's report, and is freed with it.

| Field | What it has |
|-|-|
| `weekday`, `weekend` | The average of the local Mondays to Fridays, or Saturdays and Sundays. |
| their `times` | For each of the 96 times of day, how many reliable quarters it has, and their mean count in each direction, or none without any. |
| their `totals` | The sums of those means, in all, by class and unclassified. None unless all 96 times have a mean. |
| their peaks | The peak hours of the means. |
| `average_daily_traffic` | Five weekdays plus two weekend days, divided by seven. None unless both have totals. |
| `a_to_b_speed_85th_kmh`, `b_to_a_speed_85th_kmh` | The 85th percentile over the vehicles of all those quarters. |

**A peak hour** is the four quarters in a row, within one day, with most vehicles in both directions
together. All four must be reliable or, in an average, have a mean. It's a morning hour if it begins
before noon. The earliest wins a tie, and there's none if no such hour has a vehicle.

**The 85th percentile** is the lowest whole km/h that at least 85% of the speeds don't exceed, once
each is rounded to the nearest, halves up. There's none without vehicles. Means aren't rounded.

## Accuracy and speed
These figures are from simulated two-way traffic with bounces and millisecond times.

| Vehicles an hour each way | Hoses | Counted | With the right class, direction and speed |
|-|-|-:|-:|
| 100 at 50 km/h | 1 m | 100% | 100% |
| 1,200 at 50 or 100 km/h | 1 m | 99.6% | 99% |
| 1,200 at 50 km/h, with 1% of pulses missed | 1 m | 96.8% | 95% |
| 1,200 at 50 km/h, with five bounces to each hit | 1 m | 100% | 99% |
| 800 at 15 km/h | 1 m | 99.6% | 97% |
| 800 at 15 km/h | 4.88 m | 97.5% | 74% |

The next ones are for simulated queues of ten varied cars at about 10 km/h, with hoses 1 m apart. A
gap runs from one car's back axle to the next one's front axle.

| Gaps | Counted |
|-|-:|
| 3.5 to 6 m | 99.9% |
| 3.1 to 4 m | 99.9% |
| 3 to 4 m, of which a few are measured as under 3 m | 99% |
| 2.5 to 6 m | 82% |
| 2.5 to 3.5 m | 42% |

A week of a car every two seconds, which is 1.5 million pulses, takes about 3 seconds. Noise is
slower. A minute of random pulses takes up to about a second with the default settings. With
`bounce_us` at 1 ms, a minute of 1,000 a second takes about 7 seconds, and 220 MB.

## Limits
The library hasn't been tried on a real logger's data. These are the ways in which it's known to go
wrong, and several of them leave the quarter marked reliable.

### The site and its settings
- **It needs one lane each way.** A second lane in one direction loses vehicles: of two that cross
  side by side, one may be lost or the two misread.
- **Sound hoses are blamed if `outage_hits` axles can be between them at once,** so lowering it or
  widening the gap is risky. With hoses 6 m apart, a vehicle with eight axles 800 mm apart makes its
  quarter `hose_failed`.
- **A loose table gives worse counts,** since two vehicles at the same speed that fit a row together
  become one.
- **A common long vehicle that your table lacks will mark quarters `noisy`** until you give it a row.
  One with four axles among 37 cars is enough.
- **A slow long vehicle that your table lacks may be counted as two,** or more, if its parts fit
  rows, or six of its axles in a line do. Some are split at 50 km/h and over too. Add a row for any
  that's common at your site. If it has a spacing of over 13 m, raise `max_spacing_mm` as well, or
  the table is refused.

### Bounces and missed pulses
- **Bounces can turn two cars that meet, or a car and a stray pulse, into false motorbikes,** in a
  reliable quarter.
- **A semi with one missed pulse is often counted as two vehicles,** in a reliable quarter.
- **Two real axles in one direction that pass within `bounce_us` of each other on both hoses are always
  read as one,** since pulses can't tell the second from bounces. That can change the vehicle's class,
  or lose it if it has no other axle. With the default of 20 ms, it happens to axles 700 mm apart from
  126 km/h. An oncoming wheel within `bounce_us` of a hit can still be read as a wheel.

### Slow traffic
- **A vehicle under 5 km/h can give a false one, even going the other way.** A semi at 4 km/h has been
  read as a truck in the other lane, in a `noisy` quarter.
- **A slow queue can be read as going the wrong way,** in a reliable quarter, even when the hoses are
  closer together than a car's axles. With hoses 1.5 m apart, 40 identical cars at 6 km/h, with
  wheelbases of 2.8 m and gaps of 3.05 m, give 29 vehicles going the wrong way. Lay the hoses about a
  meter apart if you can, where that queue is read right.
- **Cars are lost once gaps fall below 3 m,** or below half a second, which is 4.2 m at 30 km/h. Such a
  gap usually makes its two cars one unclassified vehicle, and now and then takes in up to four more.
  A missed pulse, or a vehicle that your table lacks, can do much the same. Where many gaps are tight,
  eight cars can become one. Their pulses are then doubtful, and count toward marking the quarter
  `noisy`.
- **With gaps under about 4 m, three cars are sometimes read as two with trailers.** Those have a
  class, so they don't mark the quarter.
- **A line of trucks that takes longer than 30 s can lose a vehicle,** in a reliable quarter, with its
  gaps reported as trucks or vans. So can a shorter one, if both its ends pass for towing cars. And
  since vehicles have to be reported within a minute, a cut within 30 s can be missed, rarely, in a
  part of a longer line or while both lanes have a line.
- **A real vehicle that your table lacks is cut together with its neighbors,** if every part then fits
  a row. That's rare, and misreads the vehicles around it.

### Lost time
- **Both hoses failing at once looks like an empty road,** unless it makes a long silence. A hose's
  failure only shows while the other is still being hit. So a loss that's shorter than `max_silence_us`
  is missed, and so is a longer one if stray pulses break it into short silences.
- **Lost pulses look like an empty road too,** unless they make a long silence. If the connection
  drops, finish the counter and begin another.
- **A garbled time is believed if it's ahead by no more than `max_jump_us`.** The quarters that it
  skips look like an empty road, and are marked reliable unless a hose has failed or the silence is
  long. Real pulses are then refused as `in_the_past`, until the logger's clock catches up. If you call
  `roadtube_Counter_advance` regularly, you can lower `max_jump_us` to a little over the longest time
  between your calls.
- **The early report of a long silence can be held up.** If just one hose was heard in the quarter when
  the silence began, it may yet turn out that the other had failed in the quarter before. Quarters come
  in order, so they all wait until pulses settle that, or the survey ends.

### Averages and peaks
- **Whatever looks like an empty road lowers the averages,** since those quarters are reliable.
- **Too low a `max_silence_us` leaves out real quiet spells, which raises the averages.** If it leaves
  out the same time every night, an average has no totals at all.
- **The real peak may lie in quarters that were left out.** A slow queue can make its quarters
  `noisy`, and that's likeliest when the road is busiest.
- **Daylight saving and holidays are ignored.** The offset holds for the whole survey, and a holiday
  on a Monday is averaged as a weekday.

### The small caller
- **It's for replaying a log.** Its output to a file is buffered, so it gives no early warning.
- **It trusts its first line's time,** and starts the survey there. If that time is garbled, the survey
  gains empty quarters, or the good lines after it are refused as in the past or too far ahead.

## What's proved and what's tested
The rules below are proved for any settings and pulses, except where they say that something is only
tested or measured. The proofs are of the Stet source, and trust its compiler. To check them, run
`stet prove --thorough`, and then `stet test --thorough --scripts` for the tests.

**It isn't proved that the reported vehicles are the ones that really passed,** or that any are found
at all. That's only tested, as are the formulas for spacing and speed. The rules below go by what was
reported, so even a reliable quarter's count can be wrong. [Limits](#limits) has the known cases.

### Calls
- Every call ends, and none panics. Only a lack of memory or a misuse from C, such as an invalid
  `roadtube_Hose`, can abort the process. How long a call takes is only measured.
- A survey is refused just when its start or a setting is outside its limits, or a range in its
  table ends above `max_spacing_mm` or under 500 mm. Which reason or row is named is only tested.
  Once it has begun, its start and settings never change.
- A time is refused just when it's out of range, in the past or too far ahead, and then nothing
  changes. Which reason a refusal gives is only tested.

### Pulses
- Every accepted pulse is reported exactly once: in one axle, as a bounce or as unexplained. No
  other pulse is reported.
- That happens by the first call whose time is a minute or more after it, or else at the finish.
- A pulse is a *hit* unless it comes at most `bounce_us` after a hit on the same hose. A hit is never
  called a bounce, and only a hit is ever unexplained.

### Vehicles
- A vehicle has at least two axles, and they all travel in its direction.
- Its spacings are from 0.5 m to `max_spacing_mm`, and no axle is more than 1.5 times as fast as its
  neighbor.
- No two reported axles in one direction, whether of one vehicle or of two, are within `bounce_us` of
  each other on both hoses. Bounces can still be misread in other ways.
- Its class is that of the first row that fits its reported spacings, or none if no row does.
- An unclassified vehicle can't be cut at roomy gaps into vehicles that each fit a row, going by its
  reported spacings and times. Nor can a line of them with six axles or more be cut out of it,
  without leaving an axle alone.
- Cutting a queue into vehicles loses no axle, and adds none. Where the cuts fall is only tested, so
  a line with roomy gaps isn't proved to be counted right.

### Quarters
- The quarters cover the survey with no gap or overlap. Each one's counts, by direction and class,
  are those of the reported vehicles that arrived in it. It counts its unexplained pulses too.
- Each `by_class` has every class of the table once, and no other. Their order is only tested.
- A hose counts as failed just when the latest `outage_hits` hits (8 by default) were all on the
  other. `roadtube_Counter_failed_hose` then names it. One *outage* is reported for each failure, from
  that hose's hit before (or the survey's start) to its next (or the end).
- A quarter that an outage or a long silence touches is never reliable. It's `hose_failed` for an
  outage and `silent` for a long silence, and no other quarter has those marks. So with no limit, none
  is `silent`. One that both touch is `hose_failed` if the outage was known before the call that
  reports the quarter, and may otherwise have either mark.
- Any other quarter is `noisy`, `partial` or `reliable` just as the table of marks says. So none is
  reliable if at least two of its pulses, and over a twentieth of those that aren't bounces, are
  doubtful.
- Once the clock shows that a silence is long, and the quarters before it have been reported, each of
  its own comes by the first call that's a minute or more after that quarter's end. **How soon those
  earlier quarters come is only tested.** One stray pulse can hold them back for the whole silence.

### Days and the summary
- The days cover the survey with no gap or overlap, and are divided at each local midnight and
  nowhere else. Every quarter lies in exactly one. A day that ends at midnight comes in the same
  report as its last quarter.
- A day's counts, by direction and class, are the sums of its reliable quarters, and it's complete
  just when it has 96 of those. Its peak hours are the busiest among them, as defined above.
- Each time of an average has the number of reliable quarters reported for that local time and kind
  of day, and their means. Its peak hours begin where the rule says, going by the exact means.
- An average has totals just when all 96 times have a mean, and there's an average daily traffic
  just when both have totals. **The values of the totals, of the average daily traffic and of an
  average's peak hours are only tested,** against a plain model on random surveys.
- A quarter that isn't reliable changes nothing that the summary is made from.
- Each 85th percentile is as defined above, over the vehicles that arrived in reliable quarters. One
  over 250 km/h would be missing, and it's only tested that no vehicle is reported as that fast.
- That the counter's memory doesn't grow is only measured, over a busy week, ten quiet years and ten
  silent ones.

### Only tested
- The limits of 5 to 250 km/h, 30 s and 16 axles are kept.
- Neighbors within 30 s are cut together.
- Nothing before a pause of 20 s changes the vehicles after it.
- Bounces don't change how a lone vehicle is read.
- A chattering hose's further hits make no vehicle, and random chatter is marked `noisy`.
- A quarter's mean speed is that of its vehicles.
- A quarter that no long silence touches is reported as soon as [Quarters](#quarters) says.
- Vehicles and pulses are reported in order.
- Calling `advance` between pulses changes no result.
- The C callers and the example above work as described.

Most of the numbered rules in NOTES.md are also tried on random traffic, at sites with random
settings. The limits on a vehicle and the rule on `advance` are tried on long queues as well.
