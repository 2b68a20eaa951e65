// Spells with no pulse on either hose, and the quarters that they touch.

import ../roadtube { Report }
import ../src/pulses { Pulse }
import ../src/samples {
  Trip, cars, day, felt_by, hour, minute, monday, pulses_of, tuesday, usual_site,
}
import ../src/settings { Settings }
import ../src/totals { Reliability }
import ./surveys { Call, Log, Ticks }

const site = Settings { ..usual_site, max_silence_us: 2 * hour }

const each_minute = Ticks.at_intervals(minute)

// From a car's first pulse to its last.
const crossing_us = 266_400

fn on_monday(hours: Int, minutes: Int = 0) -> Int { monday + hours * hour + minutes * minute }

fn on_tuesday(hours: Int, minutes: Int = 0) -> Int { on_monday(hours, minutes) + day }

fn two_days(stream: [Pulse]) -> Log {
  Log { stream, site, start_us: monday, until_us: tuesday + day }
}

fn monday_from_eight(stream: [Pulse], until_us: Int) -> Log {
  Log { stream, site, start_us: on_monday(8), until_us }
}

fn Report.marks(self) -> List<Reliability> { @quarters.map(quarter => quarter.reliability) }

// Each mark, so many times.
fn runs(counts: [(Int, Reliability)]) -> List<Reliability> {
  counts.flat_map(((count, mark)) => List.filled(count, mark))
}

// One car a quarter, except on Tuesday from 10:00 to 14:00.
fn lost_morning() -> List<Pulse> {
  pulses_of(cars(1, monday, on_tuesday(10)) + cars(1, on_tuesday(14), tuesday + day))
}

test "a long silence's quarters keep their counts, and add nothing to the day or the summary" {
  run = two_days(lost_morning()).survey()
  expect run.marks() == runs([(96 + 39, :reliable), (18, :silent), (39, :reliable)])

  silent = run.quarters.filter(quarter => quarter.reliability is :silent)
  expect silent[0].from_us == on_tuesday(9, 45) and silent[17].to_us == on_tuesday(14, 15)
  expect silent.map(quarter => quarter.a_to_b.vehicles) == [1] + List.filled(16, 0) + [1]
  expect run.days.map(each => (each.reliable_quarters, each.a_to_b.vehicles))
    == [(96, 96), (78, 78)]
  expect run.summary?.weekday.totals?.a_to_b.vehicles == 96.0
}

test "with no limit, a silence looks like an empty road" {
  run = Log { ..two_days(lost_morning()), site: usual_site }.survey()
  expect run.marks() == runs([(192, :reliable)])
  expect run.summary?.weekday.totals?.a_to_b.vehicles == 88.0
}

test "a quarter is silent rather than noisy" {
  strays = [
    Pulse { hose: :a, time_us: on_tuesday(9, 50) },
    Pulse { hose: :b, time_us: on_tuesday(9, 51) },
  ]

  quarter = two_days(lost_morning() + strays).survey().quarters[96 + 39]
  expect quarter.from_us == on_tuesday(9, 45)
  expect quarter.unexplained == 2 and quarter.reliability is :silent
}

// Monday from 08:00 to 10:15, with a car at 08:01 and another this long after its last pulse.
fn two_cars(apart_us: Int) -> Log {
  times_us = [on_monday(8, 1), on_monday(8, 1) + crossing_us + apart_us]
  stream = pulses_of(times_us.map(time_us => Trip { time_us }))
  monday_from_eight(stream, on_monday(10, 15))
}

test "a silence is long only if it lasts more than the limit" {
  expect two_cars(2 * hour).survey().marks() == runs([(9, :reliable)])
  expect two_cars(2 * hour + 1).survey().marks() == runs([(9, :silent)])
}

test "a silence begins at a bounce, if that's the last pulse" {
  (late_us, mark) = each((0, Reliability.reliable), (1, Reliability.silent))
  var log = two_cars(2 * hour + 5000 + late_us)
  log.stream.push(Pulse { hose: :b, time_us: on_monday(8, 1) + crossing_us + 5000 })
  expect log.survey().marks() == runs([(9, mark)])
}

test "a silence may run from the survey's start to its end, and is silent rather than partial" {
  log = monday_from_eight([], on_monday(10))
  expect log.survey().marks() == runs([(8, :reliable)])
  expect Log { ..log, until_us: on_monday(10, 5) }.survey().marks() == runs([(9, :silent)])
}

test "a pulse just as the quarter turns begins or ends a silence in the new quarter" {
  (early_us, before) = each((0, 1), (1, 0))
  stream = [
    Pulse { hose: :a, time_us: on_monday(8, 15) - early_us },
    Pulse { hose: :b, time_us: on_monday(11) - early_us },
  ]

  expect monday_from_eight(stream, on_monday(11, 30)).survey().marks()
    == runs([(before, :reliable), (12, :silent), (2 - before, :reliable)])
}

// One car a quarter between these hours.
fn monday_cars(from_hour: Int, to_hour: Int) -> List<Trip> {
  cars(1, on_monday(from_hour), on_monday(to_hour))
}

test "a silence that begins in an outage leaves its quarters hose_failed" {
  log = monday_from_eight(felt_by(each(:a, :b), monday_cars(8, 9)), on_monday(12))
  expect log.survey().marks() == runs([(16, :hose_failed)])
}

test "both hoses being off for 18 hours doesn't lower a week's average daily traffic" {
  (off_us, to_us) = (on_tuesday(4), monday + 7 * day)
  stream = pulses_of(cars(2, monday, off_us) + cars(2, off_us + 18 * hour, to_us))
  run = Log { stream, site, start_us: monday, until_us: to_us }.survey()
  expect run.summary?.average_daily_traffic?.a_to_b == 192.0
}

// The time of the call that gave each quarter, for those that begin between these times.
fn reported_at(calls: [Call], from_us: Int, to_us: Int) -> List<Int> {
  calls.flat_map(call => {
    call.report.quarters
      .filter(quarter => from_us <= quarter.from_us < to_us)
      .map(_ => call.time_us)
  })
}

test "once a silence is long, each of its quarters is reported as it ends" {
  log = two_days(lost_morning())
  expect reported_at(log.calls(each_minute), on_tuesday(9, 45), on_tuesday(14, 15))
    == List.filled(8, on_tuesday(11, 47)) + List.filled_by(10, at => on_tuesday(12, 15 * at))
  expect log.survey(each_minute) == log.survey()
}

test "a silence's quarters come with the day that they end" {
  log = Log { stream: pulses_of(monday_cars(0, 20)), site, start_us: monday, until_us: tuesday }
  reports = log.calls().map(call => call.report)
  [advanced, finished] = reports.last_items(2) else panic("two calls")
  expect advanced.quarters.map(quarter => quarter.reliability) == runs([(17, :silent)])
  expect advanced.quarters[0].from_us == on_monday(19, 45)
  expect advanced.days.map(each => (each.from_us, each.reliable_quarters, each.a_to_b.vehicles))
    == [(monday, 79, 79)]
  expect finished.quarters == [] and finished.days == []
}

test "a silence's last quarter waits for a car that's on the hoses as it ends" {
  stream = pulses_of([Trip { time_us: on_monday(11) - 1 }])
  log = monday_from_eight(stream, on_monday(11, 15))
  run = log.survey(each_minute)
  expect run.marks() == runs([(12, :silent), (1, :reliable)])
  expect run.quarters[11].a_to_b.vehicles == 1
  expect reported_at(log.calls(each_minute), on_monday(10, 45), on_monday(11)) == [on_monday(11, 1)]
}

test "an outage that only shows after a long silence leaves its quarters silent" {
  stream = pulses_of(monday_cars(8, 9)) + felt_by(:a, monday_cars(12, 14))
  run = monday_from_eight(stream, on_monday(14)).survey(each(:no_ticks, each_minute))
  expect run.marks() == runs([(3, :reliable), (14, :silent), (7, :hose_failed)])
  expect run.outages.map(outage => outage.from_us) == [on_monday(8, 46) + crossing_us]
}

test "a pulse that ends a silence and shows an outage gives the same marks as after advance" {
  strays = List.filled_by(7, at => Pulse { hose: :a, time_us: on_monday(8, 2 + at) })
  stream =
    pulses_of(cars(1, on_monday(8), on_monday(8, 15))) + strays + felt_by(:a, monday_cars(11, 12))
  run = monday_from_eight(stream, on_monday(12)).survey(each(:no_ticks, each_minute))
  expect run.marks() == runs([(12, :silent), (4, :hose_failed)])
}

test "a silence's quarters wait behind one that may yet have had a failed hose" {
  // B is last heard at 08:01, and A at 08:16. At noon, A comes back with or without B.
  (later, expected) = each(
    (felt_by(:a, monday_cars(12, 13)), runs([(20, :hose_failed)])),
    (pulses_of(monday_cars(12, 13)), runs([(1, :reliable), (16, :silent), (3, :reliable)])),
  )

  stream = pulses_of([Trip { time_us: on_monday(8, 1) }])
    + [Pulse { hose: :a, time_us: on_monday(8, 16) }]
    + later
  log = monday_from_eight(stream, on_monday(13))
  ticks = each(Ticks.no_ticks, each_minute)
  expect log.survey(ticks).marks() == expected
  expect reported_at(log.calls(ticks), on_monday(8), on_monday(13))
    .all(time_us => time_us > on_monday(12))
}
