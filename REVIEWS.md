# Reviews

## 2027-01-08, at a2f9c32
I found three bugs, all in how pulses become vehicles, and none in the new long silences. Unless a
case says otherwise, it's run through hosts/c/survey.c with hoses 1 m apart, in a survey from 0 to
900 s, and vehicles go from A to B. A car has a wheelbase of 2.7 m, and goes at 50 km/h.

### Bugs
**1. A line of trucks with roomy gaps loses one, in a reliable quarter.**
- Input: a car at 1 s, and then five trucks at 6 km/h, with wheelbases of 7 m and gaps of 6 m. The
  first gives A at 27.0 s, B at 27.6, A at 31.2 and B at 31.8, and the others follow every 7.8 s.
- Right: a car and five trucks. Without the car, which is long gone, the same pulses give five trucks.
  NOTES.md says that an unclassified vehicle is cut together with up to three neighbors if every part
  then fits a row, and these four would make the five trucks.
- Got: the car and four vehicles, in a `reliable` quarter: an unclassified one (7 and 6 m), two
  trucks of 6 m, which are really the gaps, and another unclassified one (6 and 7 m).
- With wheelbases varied by up to 0.3 m, gaps by 0.5 m and speeds by 2%, 68 of 200 lines were misread
  after the car, and none without it. Longer lines need no car: twelve such trucks at 30 km/h with
  gaps of 5 m give eleven vehicles. Six of 5.5 m at 9 km/h with gaps of 3.5 m give three vans, a
  towing car and an unclassified vehicle. Those quarters are reliable too.

**2. A car with a missed pulse becomes a false vehicle if its hits bounce.**
- Input: a car at 120 km/h whose last pulse is missed, which leaves A at 1.000 s, B at 1.030 and A at
  1.081. Each has one bounce, 16 ms later.
- Right: no vehicle, three unexplained pulses, three bounces and a `noisy` quarter. NOTES.md says
  that such a car isn't counted and its pulses are unexplained, as they are without the bounces.
- Got: an unclassified vehicle of 0.53 m, whose back axle is the front one's bounces, and one
  unexplained pulse, in a `reliable` quarter. With hoses 3 m apart and bounces of 9 ms, a car of 2.3 m
  at 50 km/h likewise becomes a vehicle at 214 km/h.

**3. Hoses that never stop chattering give a new vehicle every 30 s.**
- Input: 20,000 pulses on A, every 15 ms from 1 s, and one on B 5 ms after each.
- Right: no vehicle after 1.3 s. NOTES.md says that once a hose has taken eight hits without falling
  quiet, its further hits are unexplained until it does.
- Got: ten vehicles, at 1 s, 31 s, 61 s and so on. The quarter is `noisy`, so they reach no day's
  figures.

### Gaps for the owner to decide
The first three vary case 1 of the ticket on long silences, whose limit is 2 hours and whose average
weekday is 96.
- **One stray pulse stops the early warning** (question 1 in NOTES.md). Lose Tuesday from 10:00 to
  22:00, but for one pulse on A at 10:05, and advance every minute. The first `silent` quarter comes
  at 22:01, when traffic is back, and not at 12:06. A last car that straddles a quarter's end can do
  the same: one held back 62 hours, until the finish. The marks are right, but nobody would drive out.
- **Stray pulses can hide a long loss.** Lose Tuesday from 06:00, but for one pulse every 100 minutes,
  on A and B in turn. Every quarter is reliable, Tuesday is `complete`, and the average is 60. A clean
  loss of 105 minutes, which is within the limit, gives 92.5.
- **An outage that shows late leaves its first quarters `silent`** (question 2). I saw no harm, and
  the average stays 96.
- **A semi with one missed pulse is often counted as two.** With spacings of 3.8, 1.3, 9 and 1.3 m at
  50 km/h, missing any pulse of its first three axles gives two vehicles, such as two motorbikes, in a
  reliable quarter. NOTES.md only speaks of cars.
- Already settled, and as README.md says: the queue that's read the wrong way, a tandem within
  `bounce_us`, two cars side by side, and a garbled time that's believed. All stay reliable.

### What else I tried
- 128,000 lone vehicles of every row, at 5 to 110 km/h, with hoses 0.1 to 6 m apart: clean, with each
  pulse twice, with bounces, and changing speed. Only nine were misread, all while changing speed.
- Oncoming pairs at each millisecond of overlap, and drawn queues in one and both directions. Alike
  vehicles that meet at the same speed are sometimes misread. No vehicle in the queues broke the limit
  of 30 s or 16 axles.
- 1,500 drawn surveys with silences and outages at the edges of the limit and of quarters, against my
  own model of the marks, with and without `advance`. Twenty surveys of three weeks at drawn offsets,
  against the true average daily traffic and 85th percentile. All agreed.
- The edges of speed and time, extreme settings, a week on one hose, and ten minutes of noise. None
  panicked, and the slowest that I timed took 2 s.
- The small caller on a log that's empty, cut short, given twice or has CRLF, and on a full disk.
