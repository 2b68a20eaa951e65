import ./src/samples { Trip, car, class_table, pulses_of, semi }

const site = Settings { hose_gap_mm: 1000, classes: class_table }
const second = 1_000_000

fn Report.empty() -> Report { Report { vehicles: [], bounces: [], unexplained: [] } }

fn Report.add(edit self, more: Report) {
  @vehicles.extend(more.vehicles)
  @bounces.extend(more.bounces)
  @unexplained.extend(more.unexplained)
}

// Runs a whole survey that starts at time 0, and joins its reports.
fn survey(all_pulses: [Pulse]) -> Report {
  var counter = Counter.new(site, 0), all = Report.empty()
  for pulse in all_pulses.sorted_by(pulse => pulse.time_us) {
    all.add(counter.push(pulse.hose, pulse.time_us))
  }

  all.add(counter.finish())
  all
}

fn delayed(originals: [Pulse], delay_us: Int) -> List<Pulse> {
  originals.map(pulse => Pulse { ..pulse, time_us: pulse.time_us + delay_us })
}

test "a car is reported a minute after it arrived" {
  var counter = Counter.new(site, 0)
  for pulse in pulses_of([Trip { time_us: second }]) {
    expect counter.push(pulse.hose, pulse.time_us) == Report.empty()
  }

  expect counter.advance(61 * second - 1) == Report.empty()
  expect counter.advance(61 * second).vehicles.map(vehicle => vehicle.class_id) == [car]
  expect counter.finish() == Report.empty()
}

test "bounces are removed, even if every pulse has one" {
  trip = Trip { kmh: each(10.0, 50.0, 130.0), spacings_mm: each([2700], [3800, 1300, 9000, 1300]) }
  bounces = delayed(pulses_of([trip]), each(0, 5000, 20_000))

  report = survey(pulses_of([trip]) + bounces)
  expect report.vehicles.map(vehicle => vehicle.axles) == [trip.axles()]
  expect report.bounces == bounces and report.unexplained == []
}

test "a hose that chatters isn't one long bounce" {
  report = survey([0, 15_000, 20_001, 30_000].map(time_us => Pulse { hose: :a, time_us }))
  expect report.unexplained.map(pulse => pulse.time_us) == [0, 20_001]
  expect report.bounces.map(pulse => pulse.time_us) == [15_000, 30_000]
}

test "an oncoming wheel that looks like a bounce still gets its axle" {
  near = Trip {}
  oncoming = Trip { time_us: near.axles()[1].b_us + 8000, kmh: 70.0, direction: :b_to_a }

  report = survey(pulses_of([near, oncoming]))
  expect report.vehicles.map(vehicle => vehicle.axles) == [near.axles(), oncoming.axles()]
  expect report.bounces == []
}

test "a slow truck stays whole wherever the backlog is cut" {
  stray = Pulse { hose: :a, time_us: 0 }
  trip = Trip {
    time_us: each(10..35) * 2 * second,
    kmh: 6.0,
    spacings_mm: [3800, 1300, 9000, 1300],
  }

  report = survey(pulses_of([trip]) + [stray])
  expect report.vehicles.map(vehicle => vehicle.class_id) == [semi]
  expect report.unexplained == [stray]
}

test "a bad time is refused, and changes nothing" {
  expect Counter.new(site, each(-1, (1 << 59) + 1)) fails :bad_start
  expect Counter.new(Settings { ..site, hose_gap_mm: 0 }, 0) fails :bad_hose_gap

  var counter = Counter.new(site, 5 * second)
  expect counter.push(:a, 4 * second) fails :in_the_past
  _ = counter.push(:a, 6 * second)
  expect counter.push(:b, 6 * second - 1) fails :in_the_past
  expect counter.advance(6 * second - 1) fails :in_the_past
  expect counter.push(:b, each(-1, Int.max_value())) fails :out_of_range
  expect counter.finish().unexplained == [Pulse { hose: :a, time_us: 6 * second }]
}
