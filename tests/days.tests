// Whole days of traffic, and what's reported of them.

import ../roadtube { Counter, Report }
import ../src/averages { AverageDay, AveragePeakHour, AverageQuarter, MeanTraffic }
import ../src/calendar { Summary }
import ../src/days { Day, PeakHour }
import ../src/pulses { Pulse }
import ../src/samples { Trip, car, cars, class_table, pulses_of, van }
import ../src/settings { Settings }

const minute = 60_000_000
const hour = 60 * minute
const day = 24 * hour

// 4 January 2027.
const monday = 1_799_020_800_000_000
const tuesday = monday + day
const saturday = monday + 5 * day

const site = Settings { hose_gap_mm: 1000, classes: class_table }

// Each call's report, of which the last is the finish's.
data Survey { reports: List<Report> }

fn survey(log: [Pulse], from_us: Int, to_us: Int, utc_offset_min: Int = 0) -> Survey {
  var counter = Counter.new(Settings { ..site, utc_offset_min }, from_us), reports = List<Report>()
  for pulse in log.sorted_by(pulse => pulse.time_us) {
    reports.push(counter.push(pulse.hose, pulse.time_us))
  }

  reports.push(counter.advance(to_us))
  reports.push(counter.finish())
  Survey { reports }
}

fn Survey.days(self) -> List<Day> { @reports.flat_map(report => report.days) }

fn Survey.spans(self) -> List<(Int, Int)> { @days().map(each => (each.from_us, each.to_us)) }

// Each day's reliable quarters, whether it's complete, and its vehicles from A to B.
fn Survey.counts(self) -> List<(Int, Bool, Int)> {
  @days().map(each => (each.reliable_quarters, each.complete, each.a_to_b.vehicles))
}

fn peak(hours: Int, minutes: Int, vehicles: Int) -> PeakHour? {
  PeakHour { start_min: 60 * hours + minutes, vehicles }
}

fn Survey.peaks(self) -> List<(PeakHour?, PeakHour?)> {
  @days().map(each => (each.morning_peak, each.afternoon_peak))
}

fn rush_hour() -> Survey {
  trips = cars(1, monday, monday + 8 * hour)
    + cars(4, monday + 8 * hour, monday + 9 * hour)
    + cars(1, monday + 9 * hour, tuesday)
    + [20, 21].map(past => Trip {
      time_us: monday + 17 * hour + past * minute,
      direction: :b_to_a,
      spacings_mm: [3600],
    })

  survey(pulses_of(trips), monday, tuesday)
}

test "a whole day is totaled by direction and class" {
  [only] = rush_hour().days() else panic("one day")
  expect (only.from_us, only.to_us, only.reliable_quarters, only.complete)
    == (monday, tuesday, 96, true)
  expect only.a_to_b.vehicles == 108 and only.b_to_a.vehicles == 2
  expect only.a_to_b.by_class.map(count => (count.class_id, count.vehicles))
    == [(1, 0), (car, 108), (3, 0), (4, 0), (5, 0), (6, 0)]
  expect only.b_to_a.by_class.map(count => (count.class_id, count.vehicles))
    == [(1, 0), (2, 0), (van, 2), (4, 0), (5, 0), (6, 0)]
  expect only.a_to_b.unclassified == 0 and only.b_to_a.unclassified == 0
}

// B is silent on Tuesday from 10:00 to 11:00.
fn hour_without_b() -> Survey {
  log = pulses_of(cars(1, monday, tuesday) + cars(3, tuesday, tuesday + day)).filter(pulse => {
    pulse.hose is :a or not tuesday + 10 * hour <= pulse.time_us < tuesday + 11 * hour
  })

  survey(log, monday, tuesday + day)
}

test "a day leaves out the quarters when a hose had failed" {
  run = hour_without_b()
  failed = run.reports
    .flat_map(report => report.quarters)
    .filter(quarter => quarter.reliability is :hose_failed)
  expect failed.map(quarter => (quarter.from_us - tuesday) / minute)
    == [585, 600, 615, 630, 645, 660]
  expect run.counts() == [(96, true, 96), (90, false, 270)]
}

// From Monday 12:05 until so many minutes past noon on Tuesday.
fn noon_to_noon(end_min: Int) -> Survey {
  trips = cars(1, monday + 12 * hour + 15 * minute, tuesday + 12 * hour + 15 * minute)
  end_us = tuesday + 12 * hour + end_min * minute
  survey(pulses_of(trips), monday + 12 * hour + 5 * minute, end_us)
}

test "the days at a survey's ends are short, and leave out its partial quarters" {
  run = noon_to_noon(5)
  expect run.spans() == [(tuesday - 715 * minute, tuesday), (tuesday, tuesday + 725 * minute)]
  expect run.counts() == [(47, false, 47), (48, false, 48)]
  expect noon_to_noon(15).counts() == [(47, false, 47), (49, false, 49)]
}

fn western_saturday() -> Survey {
  survey(pulses_of(cars(1, saturday, saturday + day)), saturday, saturday + day, -300)
}

test "days end at local midnight, even before 1970" {
  run = western_saturday()
  expect run.spans() == [(saturday, saturday + 5 * hour), (saturday + 5 * hour, saturday + day)]
  expect run.counts() == [(20, false, 20), (76, false, 76)]
  expect survey([], 0, day, -300).spans() == [(0, 5 * hour), (5 * hour, day)]
}

fn around_midnight() -> List<Pulse> {
  times_us = [monday + 710 * minute, monday + 755 * minute, tuesday - 100_000, tuesday + 5 * minute]
  pulses_of(times_us.map(time_us => Trip { time_us }))
}

test "a day comes with its last quarter, and has the car that was on the hoses at midnight" {
  run = survey(around_midnight(), monday, tuesday + day)
  expect run.counts() == [(96, true, 3), (96, true, 1)]
  for report in run.reports {
    expect report.days.map(each => each.to_us)
      == report.quarters.map(quarter => quarter.to_us).filter(to_us => to_us % day == 0)
  }
}

test "a day that ends early comes at the finish, even if its last quarter came before" {
  log = List.filled_by(8, at => Pulse { hose: :a, time_us: monday + at * minute })
  last = survey(log, monday, monday + hour).reports.last() else panic("it finished")
  expect last.quarters == [] and last.days.map(each => each.to_us) == [monday + hour]
}

test "a survey that ends at its start has no days, and a pulse at midnight begins one" {
  expect survey([], monday, monday).days() == []
  expect survey([Pulse { hose: :a, time_us: tuesday }], monday, tuesday).spans()
    == [(monday, tuesday), (tuesday, tuesday + 1)]
}

test "a day's peaks count both directions, and the earliest hour wins a tie" {
  expect rush_hour().peaks() == [(peak(8, 0, 16), peak(16, 30, 6))]
  expect hour_without_b().peaks()[1] == (peak(0, 0, 12), peak(12, 0, 12))
}

test "a short day has peaks only among its whole hours, in local time" {
  expect noon_to_noon(5).peaks() == [(none, peak(12, 15, 4)), (peak(0, 0, 4), none)]
  expect western_saturday().peaks() == [(none, peak(19, 0, 4)), (peak(0, 0, 4), peak(12, 0, 4))]
}

test "a morning peak may run past noon, but no peak crosses midnight" {
  expect survey(around_midnight(), monday, tuesday + day).peaks()
    == [(peak(11, 45, 2), peak(12, 0, 1)), (peak(0, 0, 1), none)]
}

// Monday has 17 cars at 40 km/h from 08:00, and Tuesday a few at 80 km/h.
fn slow_then_fast(fast_count: Size, strays: [Pulse] = []) -> Survey {
  slow = List.filled_by(17, at => Trip { time_us: monday + 8 * hour + at * minute, kmh: 40.0 })
  fast = List.filled_by(fast_count, at => {
    Trip { time_us: tuesday + 8 * hour + at * minute, kmh: 80.0 }
  })

  survey(pulses_of(slow + fast) + strays, monday, tuesday + day)
}

fn strays_on_tuesday() -> List<Pulse> {
  [10, 11].map(past => Pulse { hose: :a, time_us: tuesday + 8 * hour + past * minute })
}

fn Survey.speeds(self) -> List<(Int?, Int?)> {
  @days().map(each => (each.a_to_b.speed_85th_kmh, each.b_to_a.speed_85th_kmh))
}

test "each day and direction has its own 85th percentile speed" {
  expect rush_hour().speeds() == [(50, 50)]
  expect slow_then_fast(3).speeds() == [(40, none), (80, none)]
}

test "a noisy quarter gives its day no vehicles, speed or peak" {
  run = slow_then_fast(4, strays_on_tuesday())
  expect run.counts() == [(96, true, 17), (95, false, 0)]
  expect run.speeds()[1] == (none, none) and run.peaks()[1] == (none, none)
}

fn Survey.summary(self) -> Summary { @reports.last()?.summary else panic("the finish gives one") }

fn totals(average: AverageDay) -> (F64, F64)? {
  average.totals.map(both => (both.a_to_b.vehicles, both.b_to_a.vehicles))
}

// The quarters of the day, from 0 to 95, that have a mean.
fn times_with_means(average: AverageDay) -> List<Int> {
  numbers(0, 96).filter(time => average.times[time].mean is not none)
}

fn numbers(from: Int, to: Int) -> List<Int> { List.filled_by(to - from, at => from + at) }

const no_average = AverageDay {
  times: List.filled(96, AverageQuarter { reliable_quarters: 0, mean: none }),
  totals: none,
  morning_peak: none,
  afternoon_peak: none,
}

test "one whole weekday is the average weekday, and gives the weekend nothing" {
  summary = rush_hour().summary()
  expect totals(summary.weekday) == (108.0, 2.0) and summary.weekend == no_average

  both = summary.weekday.totals else panic("it has totals")
  expect both.a_to_b.by_class.map(mean => (mean.class_id, mean.vehicles))
    == [(1, 0.0), (car, 108.0), (3, 0.0), (4, 0.0), (5, 0.0), (6, 0.0)]
  expect both.b_to_a.by_class.map(mean => mean.vehicles) == [0.0, 0.0, 2.0, 0.0, 0.0, 0.0]
  expect both.a_to_b.unclassified == 0.0 and both.b_to_a.unclassified == 0.0
}

test "each time of day is averaged over its own reliable quarters" {
  weekday = hour_without_b().summary().weekday
  for time, average in weekday.times {
    count = if 39 <= time < 45 { 1 } else { 2 }
    mean = MeanTraffic { a_to_b: F64(count), b_to_a: 0.0 }
    expect average == AverageQuarter { reliable_quarters: count, mean }
  }

  expect totals(weekday) == (186.0, 0.0)
  expect totals(slow_then_fast(4, strays_on_tuesday()).summary().weekday) == (16.0, 0.0)
}

test "an average has totals just when every time has a mean, even with no complete day" {
  weekday = noon_to_noon(5).summary().weekday
  expect times_with_means(weekday) == numbers(0, 48) + numbers(49, 96) and weekday.totals is none
  expect totals(noon_to_noon(15).summary().weekday) == (96.0, 0.0)
}

test "weekdays and times of day are local" {
  summary = western_saturday().summary()
  expect times_with_means(summary.weekday) == numbers(76, 96)
  expect times_with_means(summary.weekend) == numbers(0, 76)
  expect totals(survey([], 0, day, -300).summary().weekday) == (0.0, 0.0)
}

test "the summary can be asked for at any time, and covers the quarters reported by then" {
  var counter = Counter.new(site, monday), reported = 0
  for pulse in around_midnight() {
    report = counter.push(pulse.hose, pulse.time_us)
    reported += report.quarters.size
    weekday = counter.summary().weekday
    expect weekday.times.map(average => average.reliable_quarters)
      == List.filled_by(96, time => Int(time < reported))
    expect report.summary is none
    if not report.days.is_empty() { expect totals(weekday) == (3.0, 0.0) }
  }

  expect reported == 96
  _ = counter.advance(tuesday + day)
  final = counter.finish().summary else panic("the finish gives one")
  expect totals(final.weekday) == (2.0, 0.0)
  expect final == survey(around_midnight(), monday, tuesday + day).summary()
}

test "a survey that ends at its start has no means" {
  summary = survey([], monday, monday).summary()
  expect summary.weekday == no_average and summary.weekend == no_average
}

fn mean_peak(hours: Int, minutes: Int, vehicles: F64) -> AveragePeakHour? {
  AveragePeakHour { start_min: 60 * hours + minutes, vehicles }
}

fn Survey.weekday_peaks(self) -> (AveragePeakHour?, AveragePeakHour?) {
  weekday = @summary().weekday
  (weekday.morning_peak, weekday.afternoon_peak)
}

test "an average's peaks come from its means, even if it has no totals" {
  expect rush_hour().weekday_peaks() == (mean_peak(8, 0, 16.0), mean_peak(16, 30, 6.0))
  expect hour_without_b().weekday_peaks() == (mean_peak(0, 0, 8.0), mean_peak(12, 0, 8.0))
  expect western_saturday().weekday_peaks() == (none, mean_peak(19, 0, 4.0))
  expect survey([], 0, day, -300).weekday_peaks() == (none, none)
}

test "the average daily traffic is five weekdays and two weekend days, however many there were" {
  (sunday, next_monday) = (saturday + day, saturday + 2 * day)
  end_us = each(next_monday, next_monday + day)
  trips = cars(1, monday, saturday)
    + cars(2, saturday, sunday)
    + cars(4, sunday, next_monday)
    + cars(1, next_monday, end_us)

  summary = survey(pulses_of(trips), monday, end_us).summary()
  expect totals(summary.weekday) == (96.0, 0.0) and totals(summary.weekend) == (288.0, 0.0)
  expect summary.average_daily_traffic == MeanTraffic { a_to_b: 1056.0 / 7.0, b_to_a: 0.0 }
}

test "there's no average daily traffic without both a weekday and a weekend day" {
  expect rush_hour().summary().average_daily_traffic is none
  expect survey([], saturday, saturday + 2 * day).summary().average_daily_traffic is none
}

test "a hose that's off for 18 hours doesn't lower a week's average daily traffic" {
  (off_us, end_us) = (tuesday + 4 * hour, monday + 7 * day)
  log = pulses_of(cars(2, monday, end_us)).filter(pulse => {
    pulse.hose is :a or not off_us <= pulse.time_us < off_us + 18 * hour
  })

  expect survey(log, monday, end_us).summary().average_daily_traffic?.a_to_b == 192.0
}

test "the summary's 85th percentile is over the vehicles of all its reliable quarters" {
  (run, kmh) = each(
    (slow_then_fast(3), 40),
    (slow_then_fast(4), 80),
    (slow_then_fast(4, strays_on_tuesday()), 40),
  )

  expect run.summary().a_to_b_speed_85th_kmh == kmh and run.summary().b_to_a_speed_85th_kmh is none
}
