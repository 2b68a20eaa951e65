// Compares the days and the summary with a slow, plain model, on drawn surveys of up to twelve
// days. The model starts from the reported quarters and vehicles, and has nothing else of the
// library's.

import random
import ../roadtube { Counter, Report }
import ../src/averages { AverageDay }
import ../src/calendar { Summary }
import ../src/days { Day }
import ../src/pulses { Direction, Hose, Pulse }
import ../src/samples { Trip, class_table, minute, pulses_of }
import ../src/settings { Settings }
import ../src/totals { Quarter }
import ../src/vehicles { Vehicle }
import ./surveys { Log }

const day_us = 24 * 60 * minute

// A quiet road, so that hours often tie. It has noisy quarters, and spells with one hose dead. Half
// of the sites have a limit, which some of their pauses may exceed.
fn log_for(seed: Int) -> Log {
  var rng = random.new(seed)
  site = Settings {
    hose_gap_mm: 1000,
    classes: rng.sample(class_table, 6),
    utc_offset_min: 15 * rng.between(-48, 56),
    max_silence_us: if rng.chance(0.5) { 0 } else { rng.between(15, 400) * minute },
  }

  base_us = [0, 1_799_020_800_000_000, (1 << 59) - 30 * day_us][rng.below(3)]
  start_us = base_us + if rng.chance(0.3) { 0 } else { rng.below(7 * 288) * 5 * minute }
  end_us = start_us + rng.below([2, 12][rng.below(2)] * 288) * 5 * minute
  longest_pause_min = rng.between(20, 400)

  var stream = List<Pulse>(), time_us = start_us, dead: Hose? = none
  while time_us < end_us {
    if rng.chance(if dead is none { 0.01 } else { 0.2 }) {
      dead = if dead is none { rng.choice(Hose.all) } else { none }
    }

    trip = Trip {
      time_us,
      kmh: if rng.chance(0.1) { 62.5 } else { 10.0 + 100.0 * rng.float() },
      direction: Direction.all[rng.below(2)],
      spacings_mm: [[2700], [2700], [3600], [8000], [2700, 3500], [2000, 2000, 2000]][rng.below(6)],
    }

    stream.extend(pulses_of([trip]).filter(pulse => pulse.hose != dead))
    time_us += minute * rng.between(1, if rng.chance(0.5) { 10 } else { longest_pause_min })
  }

  Log { site, start_us, stream: stream.filter(pulse => pulse.time_us < end_us), until_us: end_us }
}

// A quarter with its vehicles, and where it falls in local time.
data Entry { quarter: Quarter, vehicles: List<Vehicle>, day: Int, time: Int }

fn entries_of(reports: [Report], site: Settings) -> List<Entry> {
  all = reports.flat_map(report => report.vehicles)
  reports.flat_map(report => report.quarters).map(quarter => {
    local_us = quarter.from_us + site.utc_offset_min * minute
    Entry {
      quarter,
      vehicles: all.filter(vehicle => quarter.from_us <= vehicle.time_us < quarter.to_us),
      day: local_us.floor_div(day_us),
      time: local_us.floor_mod(day_us) / (15 * minute),
    }
  })
}

fn reliable_among(entries: [Entry]) -> List<Entry> {
  entries.filter(entry => entry.quarter.reliability is :reliable)
}

fn going(direction: Direction, entries: [Entry]) -> List<Vehicle> {
  entries.flat_map(entry => entry.vehicles).filter(vehicle => vehicle.direction == direction)
}

fn percentile(vehicles: [Vehicle]) -> Int? {
  speeds = vehicles.map(vehicle => vehicle.speed_kmh.round().to_int() else panic("a speed"))
  speeds.sorted().get((85 * speeds.size).ceil_div(100) - 1)
}

// Any count of days up to 13 divides this, so a mean in these units is exact.
const unit = 360_360

// For each time of day, the mean number of the vehicles that match, in units.
fn means(entries: [Entry], matches: fn(Vehicle) -> Bool) -> List<Int?> {
  var counts = [0; 96], sums = [0; 96]
  for entry in entries {
    counts[entry.time] += 1
    sums[entry.time] += entry.vehicles.count(matches)
  }

  List.filled_by(96, at => if counts[at] == 0 { none } else { some(unit * sums[at] / counts[at]) })
}

fn total(parts: [Int?]) -> Int? {
  if parts.has(none) { none } else { parts.filter_map(part => part).sum() }
}

// The peak's minutes after midnight, and its vehicles in units.
fn peak(entries: [Entry], is_morning: Bool) -> (Int, Int)? {
  both = means(entries, _ => true)
  var hours = List<(Int, Int)>()
  for at in 0..=92 {
    if (15 * at < 12 * 60) == is_morning and total(both[at..at + 4]) is some(sum) and sum > 0 {
      hours.push((15 * at, sum))
    }
  }

  hours.sorted_by(((start_min, sum)) => (-sum, start_min)).first()
}

fn class_ids(site: Settings) -> List<Int> { Set.of(site.classes.map(row => row.class_id)).keys() }

fn expect_day(day: Day, entries: [Entry], site: Settings) {
  expect day.from_us == entries[0].quarter.from_us and day.to_us == entries.last()?.quarter.to_us

  reliable = reliable_among(entries)
  expect day.reliable_quarters == reliable.size and day.complete == (reliable.size == 96)
  for (direction, flow) in [(Direction.a_to_b, day.a_to_b), (Direction.b_to_a, day.b_to_a)] {
    passed = going(direction, reliable)
    expect flow.vehicles == passed.size and flow.speed_85th_kmh == percentile(passed)
    expect flow.unclassified == passed.count(vehicle => vehicle.class_id is none)
    expect flow.by_class.map(count => (count.class_id, count.vehicles))
      == class_ids(site).map(id => (id, passed.count(vehicle => vehicle.class_id == id)))
  }

  for (is_morning, hour) in [(true, day.morning_peak), (false, day.afternoon_peak)] {
    expect hour.map(found => (found.start_min, found.vehicles * unit)) == peak(reliable, is_morning)
  }
}

fn is_near(actual: F64?, units: Int?) -> Bool {
  exact = units else return actual is none
  actual is some(value) and (value - F64(exact) / F64(unit)).abs() < 1e-9
}

fn expect_average(average: AverageDay, entries: [Entry], site: Settings) {
  expect average.times.map(at => at.reliable_quarters)
    == List.filled_by(96, time => entries.count(entry => entry.time == time))

  for direction in Direction.all {
    expected = means(entries, vehicle => vehicle.direction == direction)
    for time, at in average.times {
      mean = if direction is :a_to_b { at.mean?.a_to_b } else { at.mean?.b_to_a }
      expect is_near(mean, expected[time])
    }

    totals = if direction is :a_to_b { average.totals?.a_to_b } else { average.totals?.b_to_a }
    expect is_near(totals?.vehicles, total(expected))
    flow = totals else continue
    expect flow.by_class.map(mean => mean.class_id) == class_ids(site)
    by_class = flow.by_class.map(mean => (some(mean.class_id), mean.vehicles))
    for (id, vehicles) in by_class + [(none, flow.unclassified)] {
      parts = means(entries, vehicle => vehicle.direction == direction and vehicle.class_id == id)
      expect is_near(vehicles, total(parts))
    }
  }

  for (is_morning, hour) in [(true, average.morning_peak), (false, average.afternoon_peak)] {
    expected = peak(entries, is_morning)
    expect hour?.start_min == expected?.0 and is_near(hour?.vehicles, expected?.1)
  }
}

// Day 2 was Saturday 3 January 1970.
fn is_weekend(entry: Entry) -> Bool { (entry.day - 2).floor_mod(7) < 2 }

fn expect_summary(summary: Summary, reports: [Report], site: Settings) {
  reliable = reliable_among(entries_of(reports, site))
  (work, rest) = (reliable.filter(entry => not is_weekend(entry)), reliable.filter(is_weekend))
  expect_average(summary.weekday, work, site)
  expect_average(summary.weekend, rest, site)

  daily = summary.average_daily_traffic
  for (direction, traffic, kmh) in [
    (Direction.a_to_b, daily?.a_to_b, summary.a_to_b_speed_85th_kmh),
    (Direction.b_to_a, daily?.b_to_a, summary.b_to_a_speed_85th_kmh),
  ] {
    week = [work, work, work, work, work, rest, rest].map(entries => {
      total(means(entries, vehicle => vehicle.direction == direction))
    })

    expect is_near(traffic.map(mean => 7.0 * mean), total(week))
    expect kmh == percentile(going(direction, reliable))
  }
}

test "the days and the summaries are those of the reliable quarters" (seed: Int) {
  log = log_for(seed)
  var counter = Counter.new(log.site, log.start_us), reports = List<Report>()
  for at, pulse in log.stream {
    reports.push(counter.push(pulse.hose, pulse.time_us))
    if at == log.stream.size * 2 / 3 { expect_summary(counter.summary(), reports, log.site) }
  }

  for time_us in (log.stream.last()?.time_us else log.start_us)..log.end_us() by day_us {
    reports.push(counter.advance(time_us))
  }

  reports.push(counter.advance(log.end_us()))
  reports.push(counter.finish())
  final = reports.last()?.summary else panic("the finish gives one")
  expect_summary(final, reports, log.site)

  days = reports.flat_map(report => report.days)
  entries = entries_of(reports, log.site)
  by_day = entries.chunks_by(entry => entry.day)
  expect days.size == by_day.size
  for at, day in days { expect_day(day, by_day[at], log.site) }
}
