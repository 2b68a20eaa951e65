# Reviews
Each review is left as it was written. The first one's three bugs, and the second one's bugs 1 and 3,
have since been fixed, and the two questions in NOTES.md were settled with no change.

## 2027-01-08, at a2f9c32
I found three bugs, all in how pulses become vehicles, and none in the new long silences. Unless a
case says otherwise, it's run through hosts/c/survey.c with hoses 1 m apart, in a survey from 0 to
900 s, and vehicles go from A to B. A car has a wheelbase of 2.7 m, and goes at 50 km/h.

### Bugs
**1. A line of trucks with roomy gaps loses one, in a reliable quarter.**
- Input: a car at 1 s, and then five trucks at 6 km/h, with wheelbases of 7 m and gaps of 6 m. The
  first gives A at 27.0 s, B at 27.6, A at 31.2 and B at 31.8, and the others follow every 7.8 s.
- Right: a car and five trucks. Without the car, which is long gone, the same pulses give five trucks.
  NOTES.md says that an unclassified vehicle is cut together with up to three neighbors if every part
  then fits a row, and these four would make the five trucks.
- Got: the car and four vehicles, in a `reliable` quarter: an unclassified one (7 and 6 m), two
  trucks of 6 m, which are really the gaps, and another unclassified one (6 and 7 m).
- With wheelbases varied by up to 0.3 m, gaps by 0.5 m and speeds by 2%, 68 of 200 lines were misread
  after the car, and none without it. Longer lines need no car: twelve such trucks at 30 km/h with
  gaps of 5 m give eleven vehicles. Six of 5.5 m at 9 km/h with gaps of 3.5 m give three vans, a
  towing car and an unclassified vehicle. Those quarters are reliable too.

**2. A car with a missed pulse becomes a false vehicle if its hits bounce.**
- Input: a car at 120 km/h whose last pulse is missed, which leaves A at 1.000 s, B at 1.030 and A at
  1.081. Each has one bounce, 16 ms later.
- Right: no vehicle, three unexplained pulses, three bounces and a `noisy` quarter. NOTES.md says
  that such a car isn't counted and its pulses are unexplained, as they are without the bounces.
- Got: an unclassified vehicle of 0.53 m, whose back axle is the front one's bounces, and one
  unexplained pulse, in a `reliable` quarter. With hoses 3 m apart and bounces of 9 ms, a car of 2.3 m
  at 50 km/h likewise becomes a vehicle at 214 km/h.

**3. Hoses that never stop chattering give a new vehicle every 30 s.**
- Input: 20,000 pulses on A, every 15 ms from 1 s, and one on B 5 ms after each.
- Right: no vehicle after 1.3 s. NOTES.md says that once a hose has taken eight hits without falling
  quiet, its further hits are unexplained until it does.
- Got: ten vehicles, at 1 s, 31 s, 61 s and so on. The quarter is `noisy`, so they reach no day's
  figures.

### Gaps for the owner to decide
The first three vary case 1 of the ticket on long silences, whose limit is 2 hours and whose average
weekday is 96.
- **One stray pulse stops the early warning** (question 1 in NOTES.md). Lose Tuesday from 10:00 to
  22:00, but for one pulse on A at 10:05, and advance every minute. The first `silent` quarter comes
  at 22:01, when traffic is back, and not at 12:06. A last car that straddles a quarter's end can do
  the same: one held back 62 hours, until the finish. The marks are right, but nobody would drive out.
- **Stray pulses can hide a long loss.** Lose Tuesday from 06:00, but for one pulse every 100 minutes,
  on A and B in turn. Every quarter is reliable, Tuesday is `complete`, and the average is 60. A clean
  loss of 105 minutes, which is within the limit, gives 92.5.
- **An outage that shows late leaves its first quarters `silent`** (question 2). I saw no harm, and
  the average stays 96.
- **A semi with one missed pulse is often counted as two.** With spacings of 3.8, 1.3, 9 and 1.3 m at
  50 km/h, missing any pulse of its first three axles gives two vehicles, such as two motorbikes, in a
  reliable quarter. NOTES.md only speaks of cars.
- Already settled, and as README.md says: the queue that's read the wrong way, a tandem within
  `bounce_us`, two cars side by side, and a garbled time that's believed. All stay reliable.

### What else I tried
- 128,000 lone vehicles of every row, at 5 to 110 km/h, with hoses 0.1 to 6 m apart: clean, with each
  pulse twice, with bounces, and changing speed. Only nine were misread, all while changing speed.
- Oncoming pairs at each millisecond of overlap, and drawn queues in one and both directions. Alike
  vehicles that meet at the same speed are sometimes misread. No vehicle in the queues broke the limit
  of 30 s or 16 axles.
- 1,500 drawn surveys with silences and outages at the edges of the limit and of quarters, against my
  own model of the marks, with and without `advance`. Twenty surveys of three weeks at drawn offsets,
  against the true average daily traffic and 85th percentile. All agreed.
- The edges of speed and time, extreme settings, a week on one hose, and ten minutes of noise. None
  panicked, and the slowest that I timed took 2 s.
- The small caller on a log that's empty, cut short, given twice or has CRLF, and on a full disk.

## 2027-01-08, second review, at 76f91ea
I found three more bugs. Two make up a vehicle from bounces, in a reliable quarter, and one is in the
small caller. The cases are set up as in the review above, whose bugs are still open.

### Bugs
**1. A car that meets another is counted twice, if a third passed 30 s before.**
- Input: a car at 1 s. Then one from A to B at 60 km/h, which gives A at 30.950 s, B at 31.010, A at
  31.112 and B at 31.172. It meets one at 50 km/h, which gives B at 30.985, A at 31.057, B at 31.179
  and A at 31.251. Each of those eight pulses has one bounce, 15 ms later. None is missed.
- Right: three cars, of which one goes from B to A. SPEC.md says that bounces are removed, and each is
  within `bounce_us` of its wheel. That's the answer without the bounces, or with the first car at 2 s.
- Got: four cars in a `reliable` quarter, and no unexplained pulse. The car from B to A is reported at
  30.985 s and again at 31.000 s, so two cars in one lane are 0.2 m apart.
- A truck of 4.5 and 1.3 m at 30.950 s and 50 km/h, which meets a car at 31.032 s and 60 km/h, with
  bounces of 10 ms, likewise gains a motorbike on top of its own back axles.
- It's rare. A drawn day of 37,338 vehicles gave 37,350 with bounces of 10 ms, and 37,339 without.

**2. One stray pulse and a car's bounces become an oncoming motorbike.**
- Input: a stray pulse on B at 1.885 s, and a car that gives A at 2.0000 s, B at 2.0720, A at 2.1944
  and B at 2.2664. Each of the car's pulses has one bounce, 8 ms later.
- Right: one car of 2.7 m at 50 km/h, four bounces and one unexplained pulse. Without the bounces, it
  gives that car and that unexplained pulse. Three of the motorbike's four pulses are the car's.
- Got: a motorbike from B to A at 31.4 km/h, and a car of 3.04 m at 56.2 km/h, in a `reliable`
  quarter with no unexplained pulse.
- The stray has to fall within a few milliseconds for a car, and a few tens for a towing car. One of
  2.8 and 3.6 m at 2 s and 50 km/h, with the same bounces and a stray on A at 2.720 s, becomes a car
  with no trailer and an oncoming motorbike.

**3. The small caller loses the rest of a line after a zero byte, and says nothing.**
- Input, as in a log that was carried on after a power cut:
  `printf '0 -\n1000000 A\n1072000 B\n1194400 A\0001266400 B\n900000000 -\n' | out/survey 1000`
- Right: line 4 is reported as bad and the exit status is 1, as the top of survey.c says, and as it is
  with a space in place of the zero byte.
- Got: no message and status 0. The pulse on B is listed nowhere, so the car is lost.

### Gaps for the owner to decide
- **A low `outage_hits` is accepted, and blames sound hoses.** With 300 mixed vehicles an hour each
  way and no fault, a setting of 3 marked 38 of 40 quarters `hose_failed`. With hoses 3 m apart, 5
  marked all 40. The default of 8 marked none. README.md doesn't warn against lowering it.
- **Bounces can spoil both of two cars that meet.** One from B to A at 1.000 s and 100 km/h, and one
  from A to B at 1.052 s and 90 km/h, are read right. With bounces of 15 ms they're motorbikes at 53
  and 51 km/h, in a reliable quarter. Those bounces spoiled 34 of 468 timings that were otherwise right.
- **The small caller holds back the early warning if its output goes to a file.** Fed a live clock
  with a limit of 120 minutes, it had written no `silent` quarter after 12 hours of silence. All 48
  came when its input ended. README.md only offers it for replaying a log.
- As README.md says, two vehicles that fit a row together become one. At 20 km/h, a three-axle truck
  and a motorbike a full 2 s behind it are a semi, in a reliable quarter.

### What else I tried
- 55,000 vehicles of two-way traffic with millisecond times, and hoses 0.1 to 6 m apart. Swapping the
  hoses, or the order of pulses with the same time, changed no vehicle's time or class.
- Every pair of nine kinds of vehicle, 0.7 to 3 s apart at 20 to 110 km/h, and lines of one kind.
  Lines at 3 and 4 km/h were never reliable.
- Bounces that outlast `bounce_us`. When common they add up to 41%, but no such quarter was reliable.
  Lone vehicles were read right with `bounce_us` up to 1 s, if their axles were further apart than that.
- From C, eight counters at once, each moved through 3,000 threads, with refused calls among the good
  ones. I also dropped or finished 30,000 counters, freed a table after `new`, and ran README.md's
  example. The counts were right, and memory stayed near 4 MB.
- A table of 10,000 rows (2 s), the largest `max_spacing_mm`, a million pulses at one instant (4 s),
  every pulse 1,000 times (5.7 million, 18 s), and noise at many rates. None panicked.
- I read the code for days, averages, peaks and speeds, and saw nothing wrong.
