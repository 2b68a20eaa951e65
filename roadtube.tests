import random
import ./src/samples {
  Trip, car, class_table, day, delayed, felt_by, minute, pulses_of, second, semi, usual_site,
}
import ./src/totals { Reliability }
import ./tests/surveys { Log, joined, survey }

test "a car is reported a minute after it arrived" {
  var counter = Counter.new(usual_site, 0)
  for pulse in pulses_of([Trip { time_us: second }]) {
    expect counter.push(pulse.hose, pulse.time_us) == joined([])
  }

  expect counter.advance(61 * second - 1) == joined([])
  expect counter.advance(61 * second).vehicles.map(vehicle => vehicle.class_id) == [car]
  expect counter.finish().vehicles == []
}

test "a car that follows a pause of 20 s gets a minute of its own" {
  (time_us, reported_s) = each((21_266_400, [61, 82]), (21_266_399, [61, 61]))
  log = Log { stream: pulses_of([Trip {}, Trip { time_us }]), until_us: 15 * minute }
  calls = log.calls(:at_intervals(second))
  expect calls.flat_map(call => call.report.vehicles.map(_ => call.time_us))
    == reported_s.map(seconds => seconds * second)
}

test "a slow truck stays whole wherever the backlog is cut" {
  stray = Pulse { hose: :a, time_us: 0 }
  trip = Trip {
    time_us: each(10..35) * 2 * second,
    kmh: 6.0,
    spacings_mm: [3800, 1300, 9000, 1300],
  }

  report = survey(pulses_of([trip]) + [stray])
  expect report.vehicles.map(vehicle => vehicle.class_id) == [semi]
  expect report.unexplained == [stray]
}

test "a vehicle may take 30 s to cross and no more, wherever the backlog is cut" {
  rows = class_table + [samples.row(9, List.filled(5, (9000, 11_000)))]

  // At 6 km/h, 30 s is 50 m, of which the hoses take one.
  (last_mm, is_whole) = each((9000, true), (9001, false))
  trip = Trip {
    time_us: each(10 * second, 30 * second - 1, 30 * second, 31 * second, 59 * second),
    kmh: 6.0,
    spacings_mm: List.filled(4, 10_000) + [last_mm],
  }

  stray = Pulse { hose: :a, time_us: 0 }
  report = survey(pulses_of([trip]) + [stray], Settings { ..usual_site, classes: rows })
  expect report.vehicles.any(vehicle => vehicle.axles == trip.axles()) == is_whole
}

test "a vehicle stays whole across a pause of 20 s, if max_spacing_mm allows one" {
  trip = Trip { kmh: 5.0, spacings_mm: [30_000] }
  at_site = Settings {
    ..usual_site,
    classes: [samples.row(9, [(0, 30_000)])],
    max_spacing_mm: 30_000,
  }

  expect survey(pulses_of([trip]), at_site).vehicles.map(vehicle => vehicle.axles) == [trip.axles()]
}

test "a car is counted from 5 to 250 km/h" {
  (kmh, count) = each((4.99, 0), (5.0, 1), (250.0, 1), (250.1, 0))
  expect survey(pulses_of([Trip { kmh, direction: each(:a_to_b, :b_to_a) }])).vehicles.size == count
}

test "two axles make a vehicle from 0.5 to 13 m apart" {
  (spacing_mm, count) = each((499, 0), (500, 1), (13_000, 1), (13_001, 0))
  expect survey(pulses_of([Trip { spacings_mm: [spacing_mm] }])).vehicles.size == count
}

test "the time may jump by a whole week" {
  var counter = Counter.new(usual_site, second)
  expect counter.advance(second + 7 * day) succeeds
  expect counter.finish().quarters.size == 7 * 24 * 4 + 1
}

test "a garbled time a day ahead is believed, unless max_jump_us was lowered" {
  var counter = Counter.new(usual_site, 0)
  quarters = counter.push(:a, day).quarters
  expect counter.push(:b, second) fails :in_the_past
  expect (quarters + counter.finish().quarters).map(quarter => quarter.reliability)
    == List.filled(96, Reliability.reliable) + [:partial]

  var wary = Counter.new(Settings { ..usual_site, max_jump_us: 60 * minute }, 0)
  expect wary.push(:a, day) fails :too_far_ahead
  expect wary.push(:b, second) succeeds
}

test "a bad time is refused, and changes nothing" {
  expect Counter.new(usual_site, each(-1, (1 << 59) + 1)) fails :bad_start
  expect Counter.new(Settings { ..usual_site, hose_gap_mm: 0 }, 0) fails :bad_hose_gap

  var counter = Counter.new(usual_site, 5 * second)
  expect counter.push(:a, 4 * second) fails :in_the_past
  _ = counter.push(:a, 6 * second)
  expect counter.push(:b, 6 * second - 1) fails :in_the_past
  expect counter.advance(6 * second - 1) fails :in_the_past
  expect counter.push(:b, each(-1, Int.max_value())) fails :out_of_range
  expect counter.push(:b, 6 * second + 7 * day + 1) fails :too_far_ahead
  expect counter.finish().unexplained == [Pulse { hose: :a, time_us: 6 * second }]
}

test "a quarter hour is totaled by direction and class" {
  trips = [
    Trip { time_us: 1 * minute, kmh: 36.0 },
    Trip { time_us: 2 * minute, kmh: 72.0 },
    Trip { time_us: 3 * minute, kmh: 72.0, spacings_mm: [8000] },
    Trip { time_us: 4 * minute, kmh: 36.0, spacings_mm: [2700, 3500], direction: :b_to_a },
  ]

  [quarter] = survey(pulses_of(trips) + [Pulse { hose: :a, time_us: 5 * minute }]).quarters
    else panic("one quarter")
  expect quarter.a_to_b.vehicles == 3 and quarter.a_to_b.unclassified == 1
  expect quarter.a_to_b.mean_speed_kmh == 60.0
  expect quarter.a_to_b.by_class.map(count => (count.class_id, count.vehicles))
    == [(1, 0), (2, 2), (3, 0), (4, 0), (5, 0), (6, 0)]
  expect quarter.b_to_a.by_class.map(count => count.vehicles) == [0, 0, 0, 1, 0, 0]
  expect quarter.b_to_a.vehicles == 1 and quarter.unexplained == 1
}

test "a car that's on the hoses as the quarter turns is counted when it arrived" {
  (time_us, counts) = each((15 * minute - 1, [1, 0]), (15 * minute, [0, 1]))
  quarters = survey(pulses_of([Trip { time_us }])).quarters
  expect quarters.map(quarter => quarter.a_to_b.vehicles) == counts
}

test "quarters follow the clock from the start to the end, even when they're empty" {
  var counter = Counter.new(usual_site, 10 * minute)
  (end_us, last) = each((45 * minute, List<(Int, Int)>()), (50 * minute, [(45, 50)]))
  quarters = counter.advance(end_us).quarters + counter.finish().quarters

  expect quarters.map(quarter => (quarter.from_us / minute, quarter.to_us / minute))
    == [(10, 15), (15, 30), (30, 45)] + last
  expect quarters.all(quarter => quarter.a_to_b.mean_speed_kmh is none)
}

test "a pulse at the last moment of a survey is in its totals" {
  quarters = survey([Pulse { hose: :b, time_us: 15 * minute }]).quarters
  expect quarters.map(quarter => quarter.unexplained) == [0, 1]
  expect survey([]).quarters == []
}

test "a survey can run to the end of time" {
  var counter = Counter.new(usual_site, (1 << 59) - 1)
  _ = counter.push(:a, 1 << 59)
  expect counter.finish().quarters.map(quarter => quarter.unexplained) == [1]
}

// A car every so often for an hour and a bit, with one hose dead between two times.
fn cars_with_outage(every_us: Int, dead: Hose, from_us: Int, to_us: Int) -> List<Pulse> {
  trips = List.filled_by(62 * minute / every_us + 1, at => Trip { time_us: at * every_us + second })
  pulses_of(trips).filter(pulse => pulse.hose != dead or not from_us <= pulse.time_us < to_us)
}

fn first_hour(report: Report) -> List<Reliability> {
  report.quarters[..4].map(quarter => quarter.reliability)
}

test "the quarters in which a hose was dead are marked, and no others" {
  (hose, lag_us) = each((Hose.a, 0), (Hose.b, 72_000))
  report = survey(cars_with_outage(minute, hose, 25 * minute, 35 * minute))

  expect first_hour(report) == [:reliable, :hose_failed, :hose_failed, :reliable]
  expect report.outages == [
    Outage {
      hose,
      from_us: 24 * minute + 1_194_400 + lag_us,
      to_us: 35 * minute + second + lag_us,
    },
  ]
  expect report.unexplained.size == 20
}

test "a quarter is marked even if the failure only shows after it has ended" {
  report = survey(cars_with_outage(minute, :b, 14 * minute, 20 * minute))
  expect first_hour(report) == [:hose_failed, :hose_failed, :reliable, :reliable]
}

test "a hose that never works is reported while the survey runs, and when it ends" {
  var counter = Counter.new(usual_site, 0), reports = List<Report>()
  for at, pulse in cars_with_outage(minute, :a, 0, 99 * minute) {
    reports.push(counter.push(pulse.hose, pulse.time_us))
    expect counter.failed_hose() == if at >= 7 { some(:a) } else { none }
  }

  so_far = joined(reports)
  expect so_far.quarters.size == 4 and so_far.outages == []

  reports.push(counter.advance(70 * minute))
  reports.push(counter.finish())
  all = joined(reports)
  expect all.quarters.map(quarter => quarter.reliability) == List.filled(5, :hose_failed)
  expect all.outages == [Outage { hose: :a, from_us: 0, to_us: 70 * minute }]
}

test "a failure that's too short for an outage still marks a quiet quarter" {
  report = survey(cars_with_outage(10 * minute, :b, 19 * minute, 21 * minute))
  expect first_hour(report) == [:reliable, :noisy, :reliable, :reliable]
  expect report.outages == []
}

test "a hose that feels only some wheels marks its quarters" {
  var felt = List<Pulse>()
  for at, pulse in cars_with_outage(minute, :b, 0, 0) {
    if at % 6 != 1 { felt.push(pulse) }
  }

  expect first_hour(survey(felt)) == List.filled(4, :noisy)
}

test "an empty road is reliable, and a quarter that's cut short says so" {
  var counter = Counter.new(usual_site, 10 * minute)
  expect counter.advance(40 * minute).quarters == []
  expect counter.finish().quarters.map(quarter => quarter.reliability)
    == [:partial, :reliable, :partial]
}

// The first arrives at 10 s, and the rest are 8 s apart.
fn steady_cars(count: Size) -> List<Trip> {
  List.filled_by(count, at => Trip { time_us: (10 + 8 * at) * second })
}

fn whole_quarter(all_pulses: [Pulse]) -> Quarter {
  [quarter] = survey(all_pulses, until_us: 15 * minute).quarters else panic("one quarter")
  quarter
}

test "hoses that are hit in strict turn for five minutes mark their quarter" {
  chatter =
    List.filled_by(3000, at => Pulse { hose: Hose.all[at % 2], time_us: second + at * 100_000 })
  expect whole_quarter(chatter).reliability is :noisy
}

test "a hose that misses every sixth car marks its quarter" {
  var felt = List<Pulse>()
  for at, trip in steady_cars(100) {
    felt.extend(if at % 6 == 0 { felt_by(:a, [trip]) } else { pulses_of([trip]) })
  }

  quarter = whole_quarter(felt)
  expect felt.size == 366 and quarter.unexplained == 34 and quarter.a_to_b.vehicles == 83
  expect quarter.a_to_b.by_class.any(count => count.class_id == car and count.vehicles == 83)
  expect quarter.reliability is :noisy
}

test "a quarter is noisy from just over a twentieth, and bounces don't count" {
  (is_towing, expected) = each((false, Reliability.noisy), (true, Reliability.reliable))
  var trips = steady_cars(9)
  if is_towing { trips[8].spacings_mm = [2700, 3500] }
  hits = pulses_of(trips) + felt_by(:a, [Trip { time_us: 850 * second }])

  quarter = whole_quarter(if each(false, true) { hits + delayed(hits, 5000) } else { hits })
  expect quarter.reliability == expected and quarter.unexplained == 2
}

// It has four axles and no class.
fn odd_vehicle(time_us: Time) -> Trip { Trip { time_us, spacings_mm: [2000, 2000, 2000] } }

const lone_pulse = Pulse { hose: :a, time_us: 850 * second }

test "the pulses of a long unclassified vehicle are doubtful, but not unexplained" {
  (car_count, expected) = each((37, Reliability.noisy), (38, Reliability.reliable))
  quarter = whole_quarter(pulses_of(steady_cars(car_count) + [odd_vehicle(850 * second)]))
  expect quarter.reliability == expected and quarter.unexplained == 0
}

test "the two kinds of doubtful pulse add up" {
  quarter = whole_quarter(pulses_of(steady_cars(40) + [odd_vehicle(830 * second)]) + [lone_pulse])
  expect quarter.reliability is :noisy and quarter.unexplained == 1
}

test "a short unclassified vehicle, a long one with a class, or one stray pulse marks nothing" {
  trip = Trip { spacings_mm: each([2000, 2000], [3800, 1300, 9000, 1300]) }
  expect whole_quarter(pulses_of([trip])).reliability is :reliable
  expect whole_quarter(pulses_of(steady_cars(1)) + [lone_pulse]).reliability is :reliable
}

test "a doubtful vehicle marks just the quarter when it arrived, even a partial one" {
  trips = [odd_vehicle(899_800_000), Trip { time_us: 1000 * second }]
  report = survey(pulses_of(trips), start_us: each(0, 800 * second), until_us: 30 * minute)
  expect report.quarters.map(quarter => quarter.reliability) == [:noisy, :reliable]
}

// This goes by what really passed, and not by the rule for the mark.
test "dropouts and a tight queue can't leave a reliable quarter badly short" (seed: Int) {
  var rng = random.new(seed), felt = List<Pulse>()
  (free_count, miss_chance) = (rng.between(0, 85), 0.3 * rng.float())
  for trip in steady_cars(free_count) {
    hose = Hose.all[rng.below(2)]
    felt.extend(if rng.chance(miss_chance) { felt_by(hose, [trip]) } else { pulses_of([trip]) })
  }

  queued_count = if rng.chance(0.5) { rng.between(2, 30) } else { 0 }
  lead = Trip { time_us: 12 * minute, kmh: 6.0 + 14.0 * rng.float() }
  gap_mm = rng.between(2000, 2990)
  for at in 0..queued_count {
    felt.extend(pulses_of([Trip { ..lead, time_us: lead.time_after(at * (2700 + gap_mm)) }]))
  }

  // It may lack a tenth, and one car more, since three close cars fit two rows for towing exactly.
  quarter = whole_quarter(felt)
  passed = free_count + queued_count
  lost = passed - quarter.a_to_b.vehicles
  if quarter.reliability is :reliable { expect lost <= passed / 10 + 1 }
  if lost == 0 { expect quarter.reliability is :reliable }
}
