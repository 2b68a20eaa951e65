// Whole days of traffic, and what's reported of them.

import ../roadtube { Counter, Report }
import ../src/averages { AverageDay, AveragePeakHour, AverageQuarter, MeanTraffic }
import ../src/calendar { Summary }
import ../src/days { PeakHour }
import ../src/pulses { Pulse }
import ../src/samples {
  Trip, car, cars, day, hour, minute, monday, pulses_of, tuesday, usual_site, van,
}
import ../src/settings { Settings }
import ./surveys { Log, joined, survey }

const saturday = monday + 5 * day

fn Report.spans(self) -> List<(Int, Int)> { @days.map(each => (each.from_us, each.to_us)) }

// Each day's reliable quarters, whether it's complete, and its vehicles from A to B.
fn Report.counts(self) -> List<(Int, Bool, Int)> {
  @days.map(each => (each.reliable_quarters, each.complete, each.a_to_b.vehicles))
}

fn peak(hours: Int, minutes: Int, vehicles: Int) -> PeakHour? {
  PeakHour { start_min: 60 * hours + minutes, vehicles }
}

fn Report.peaks(self) -> List<(PeakHour?, PeakHour?)> {
  @days.map(each => (each.morning_peak, each.afternoon_peak))
}

fn rush_hour() -> Report {
  trips = cars(1, monday, monday + 8 * hour)
    + cars(4, monday + 8 * hour, monday + 9 * hour)
    + cars(1, monday + 9 * hour, tuesday)
    + [20, 21].map(past => Trip {
      time_us: monday + 17 * hour + past * minute,
      direction: :b_to_a,
      spacings_mm: [3600],
    })

  survey(pulses_of(trips), usual_site, monday, tuesday)
}

test "a whole day is totaled by direction and class" {
  [only] = rush_hour().days else panic("one day")
  expect (only.from_us, only.to_us, only.reliable_quarters, only.complete)
    == (monday, tuesday, 96, true)
  expect only.a_to_b.vehicles == 108 and only.b_to_a.vehicles == 2
  expect only.a_to_b.by_class.map(count => (count.class_id, count.vehicles))
    == [(1, 0), (car, 108), (3, 0), (4, 0), (5, 0), (6, 0)]
  expect only.b_to_a.by_class.map(count => (count.class_id, count.vehicles))
    == [(1, 0), (2, 0), (van, 2), (4, 0), (5, 0), (6, 0)]
  expect only.a_to_b.unclassified == 0 and only.b_to_a.unclassified == 0
}

// B is silent on Tuesday from 10:00 to 11:00.
fn hour_without_b() -> Report {
  log = pulses_of(cars(1, monday, tuesday) + cars(3, tuesday, tuesday + day)).filter(pulse => {
    pulse.hose is :a or not tuesday + 10 * hour <= pulse.time_us < tuesday + 11 * hour
  })

  survey(log, usual_site, monday, tuesday + day)
}

test "a day leaves out the quarters when a hose had failed" {
  run = hour_without_b()
  failed = run.quarters.filter(quarter => quarter.reliability is :hose_failed)
  expect failed.map(quarter => (quarter.from_us - tuesday) / minute)
    == [585, 600, 615, 630, 645, 660]
  expect run.counts() == [(96, true, 96), (90, false, 270)]
}

// From Monday 12:05 until so many minutes past noon on Tuesday.
fn noon_to_noon(end_min: Int) -> Report {
  trips = cars(1, monday + 12 * hour + 15 * minute, tuesday + 12 * hour + 15 * minute)
  end_us = tuesday + 12 * hour + end_min * minute
  survey(pulses_of(trips), usual_site, monday + 12 * hour + 5 * minute, end_us)
}

test "the days at a survey's ends are short, and leave out its partial quarters" {
  run = noon_to_noon(5)
  expect run.spans() == [(tuesday - 715 * minute, tuesday), (tuesday, tuesday + 725 * minute)]
  expect run.counts() == [(47, false, 47), (48, false, 48)]
  expect noon_to_noon(15).counts() == [(47, false, 47), (49, false, 49)]
}

const western_site = Settings { ..usual_site, utc_offset_min: -300 }

fn western_saturday() -> Report {
  survey(pulses_of(cars(1, saturday, saturday + day)), western_site, saturday, saturday + day)
}

test "days end at local midnight, even before 1970" {
  run = western_saturday()
  expect run.spans() == [(saturday, saturday + 5 * hour), (saturday + 5 * hour, saturday + day)]
  expect run.counts() == [(20, false, 20), (76, false, 76)]
  expect survey([], western_site, 0, day).spans() == [(0, 5 * hour), (5 * hour, day)]
}

fn around_midnight() -> List<Pulse> {
  times_us = [monday + 710 * minute, monday + 755 * minute, tuesday - 100_000, tuesday + 5 * minute]
  pulses_of(times_us.map(time_us => Trip { time_us }))
}

test "a day comes with its last quarter, and has the car that was on the hoses at midnight" {
  log = Log { stream: around_midnight(), start_us: monday, until_us: tuesday + day }
  reports = log.calls().map(call => call.report)
  expect joined(reports).counts() == [(96, true, 3), (96, true, 1)]
  for report in reports {
    expect report.days.map(each => each.to_us)
      == report.quarters.map(quarter => quarter.to_us).filter(to_us => to_us % day == 0)
  }
}

test "a day that ends early comes at the finish, even if its last quarter came before" {
  stream = List.filled_by(8, at => Pulse { hose: :a, time_us: monday + at * minute })
  log = Log { stream, start_us: monday, until_us: monday + hour }
  last = log.calls().last()?.report else panic("it finished")
  expect last.quarters == [] and last.days.map(each => each.to_us) == [monday + hour]
}

test "a survey that ends at its start has no days, and a pulse at midnight begins one" {
  expect survey([], usual_site, monday, monday).days == []
  expect survey([Pulse { hose: :a, time_us: tuesday }], usual_site, monday, tuesday).spans()
    == [(monday, tuesday), (tuesday, tuesday + 1)]
}

test "a day's peaks count both directions, and the earliest hour wins a tie" {
  expect rush_hour().peaks() == [(peak(8, 0, 16), peak(16, 30, 6))]
  expect hour_without_b().peaks()[1] == (peak(0, 0, 12), peak(12, 0, 12))
}

test "a short day has peaks only among its whole hours, in local time" {
  expect noon_to_noon(5).peaks() == [(none, peak(12, 15, 4)), (peak(0, 0, 4), none)]
  expect western_saturday().peaks() == [(none, peak(19, 0, 4)), (peak(0, 0, 4), peak(12, 0, 4))]
}

test "a morning peak may run past noon, but no peak crosses midnight" {
  expect survey(around_midnight(), usual_site, monday, tuesday + day).peaks()
    == [(peak(11, 45, 2), peak(12, 0, 1)), (peak(0, 0, 1), none)]
}

// Monday has 17 cars at 40 km/h from 08:00, and Tuesday a few at 80 km/h.
fn slow_then_fast(fast_count: Size, strays: [Pulse] = []) -> Report {
  slow = List.filled_by(17, at => Trip { time_us: monday + 8 * hour + at * minute, kmh: 40.0 })
  fast = List.filled_by(fast_count, at => {
    Trip { time_us: tuesday + 8 * hour + at * minute, kmh: 80.0 }
  })

  survey(pulses_of(slow + fast) + strays, usual_site, monday, tuesday + day)
}

fn strays_on_tuesday() -> List<Pulse> {
  [10, 11].map(past => Pulse { hose: :a, time_us: tuesday + 8 * hour + past * minute })
}

fn Report.speeds(self) -> List<(Int?, Int?)> {
  @days.map(each => (each.a_to_b.speed_85th_kmh, each.b_to_a.speed_85th_kmh))
}

test "each day and direction has its own 85th percentile speed" {
  expect rush_hour().speeds() == [(50, 50)]
  expect slow_then_fast(3).speeds() == [(40, none), (80, none)]
}

test "a noisy quarter gives its day no vehicles, speed or peak" {
  run = slow_then_fast(4, strays_on_tuesday())
  expect run.counts() == [(96, true, 17), (95, false, 0)]
  expect run.speeds()[1] == (none, none) and run.peaks()[1] == (none, none)
}

fn Report.final_summary(self) -> Summary { @summary else panic("the finish gives one") }

fn totals(average: AverageDay) -> (F64, F64)? {
  average.totals.map(both => (both.a_to_b.vehicles, both.b_to_a.vehicles))
}

// The quarters of the day, from 0 to 95, that have a mean.
fn times_with_means(average: AverageDay) -> List<Int> {
  numbers(0, 96).filter(time => average.times[time].mean is not none)
}

fn numbers(from: Int, to: Int) -> List<Int> { List.filled_by(to - from, at => from + at) }

const no_average = AverageDay {
  times: List.filled(96, AverageQuarter { reliable_quarters: 0, mean: none }),
  totals: none,
  morning_peak: none,
  afternoon_peak: none,
}

test "one whole weekday is the average weekday, and gives the weekend nothing" {
  summary = rush_hour().final_summary()
  expect totals(summary.weekday) == (108.0, 2.0) and summary.weekend == no_average

  both = summary.weekday.totals else panic("it has totals")
  expect both.a_to_b.by_class.map(mean => (mean.class_id, mean.vehicles))
    == [(1, 0.0), (car, 108.0), (3, 0.0), (4, 0.0), (5, 0.0), (6, 0.0)]
  expect both.b_to_a.by_class.map(mean => mean.vehicles) == [0.0, 0.0, 2.0, 0.0, 0.0, 0.0]
  expect both.a_to_b.unclassified == 0.0 and both.b_to_a.unclassified == 0.0
}

test "each time of day is averaged over its own reliable quarters" {
  weekday = hour_without_b().final_summary().weekday
  for time, average in weekday.times {
    count = if 39 <= time < 45 { 1 } else { 2 }
    mean = MeanTraffic { a_to_b: F64(count), b_to_a: 0.0 }
    expect average == AverageQuarter { reliable_quarters: count, mean }
  }

  expect totals(weekday) == (186.0, 0.0)
  expect totals(slow_then_fast(4, strays_on_tuesday()).final_summary().weekday) == (16.0, 0.0)
}

test "an average has totals just when every time has a mean, even with no complete day" {
  weekday = noon_to_noon(5).final_summary().weekday
  expect times_with_means(weekday) == numbers(0, 48) + numbers(49, 96) and weekday.totals is none
  expect totals(noon_to_noon(15).final_summary().weekday) == (96.0, 0.0)
}

test "weekdays and times of day are local" {
  summary = western_saturday().final_summary()
  expect times_with_means(summary.weekday) == numbers(76, 96)
  expect times_with_means(summary.weekend) == numbers(0, 76)
  expect totals(survey([], western_site, 0, day).final_summary().weekday) == (0.0, 0.0)
}

test "the summary can be asked for at any time, and covers the quarters reported by then" {
  var counter = Counter.new(usual_site, monday), reported = 0
  for pulse in around_midnight() {
    report = counter.push(pulse.hose, pulse.time_us)
    reported += report.quarters.size
    weekday = counter.summary().weekday
    expect weekday.times.map(average => average.reliable_quarters)
      == List.filled_by(96, time => Int(time < reported))
    expect report.summary is none
    if not report.days.is_empty() { expect totals(weekday) == (3.0, 0.0) }
  }

  expect reported == 96
  _ = counter.advance(tuesday + day)
  final = counter.finish().summary else panic("the finish gives one")
  expect totals(final.weekday) == (2.0, 0.0)
  expect final == survey(around_midnight(), usual_site, monday, tuesday + day).final_summary()
}

test "a survey that ends at its start has no means" {
  summary = survey([], usual_site, monday, monday).final_summary()
  expect summary.weekday == no_average and summary.weekend == no_average
}

fn mean_peak(hours: Int, minutes: Int, vehicles: F64) -> AveragePeakHour? {
  AveragePeakHour { start_min: 60 * hours + minutes, vehicles }
}

fn Report.weekday_peaks(self) -> (AveragePeakHour?, AveragePeakHour?) {
  weekday = @final_summary().weekday
  (weekday.morning_peak, weekday.afternoon_peak)
}

test "an average's peaks come from its means, even if it has no totals" {
  expect rush_hour().weekday_peaks() == (mean_peak(8, 0, 16.0), mean_peak(16, 30, 6.0))
  expect hour_without_b().weekday_peaks() == (mean_peak(0, 0, 8.0), mean_peak(12, 0, 8.0))
  expect western_saturday().weekday_peaks() == (none, mean_peak(19, 0, 4.0))
  expect survey([], western_site, 0, day).weekday_peaks() == (none, none)
}

test "the average daily traffic is five weekdays and two weekend days, however many there were" {
  (sunday, next_monday) = (saturday + day, saturday + 2 * day)
  end_us = each(next_monday, next_monday + day)
  trips = cars(1, monday, saturday)
    + cars(2, saturday, sunday)
    + cars(4, sunday, next_monday)
    + cars(1, next_monday, end_us)

  summary = survey(pulses_of(trips), usual_site, monday, end_us).final_summary()
  expect totals(summary.weekday) == (96.0, 0.0) and totals(summary.weekend) == (288.0, 0.0)
  expect summary.average_daily_traffic == MeanTraffic { a_to_b: 1056.0 / 7.0, b_to_a: 0.0 }
}

test "there's no average daily traffic without both a weekday and a weekend day" {
  expect rush_hour().final_summary().average_daily_traffic is none
  expect survey([], usual_site, saturday, saturday + 2 * day).final_summary().average_daily_traffic
    is none
}

test "a hose that's off for 18 hours doesn't lower a week's average daily traffic" {
  (off_us, end_us) = (tuesday + 4 * hour, monday + 7 * day)
  log = pulses_of(cars(2, monday, end_us)).filter(pulse => {
    pulse.hose is :a or not off_us <= pulse.time_us < off_us + 18 * hour
  })

  expect survey(log, usual_site, monday, end_us).final_summary().average_daily_traffic?.a_to_b
    == 192.0
}

test "the summary's 85th percentile is over the vehicles of all its reliable quarters" {
  (run, kmh) = each(
    (slow_then_fast(3), 40),
    (slow_then_fast(4), 80),
    (slow_then_fast(4, strays_on_tuesday()), 40),
  )

  expect run.final_summary().a_to_b_speed_85th_kmh == kmh
    and run.final_summary().b_to_a_speed_85th_kmh is none
}
