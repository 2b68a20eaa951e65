// Tries the rules of NOTES.md on streams of pulses that no real road would make. What's expected is
// worked out from the whole stream, with nothing of the library's.

import random
import ../roadtube { Counter, Report }
import ../src/pulses { Direction, Hose, Pulse }
import ../src/samples { Trip, class_table, pulses_of }
import ../src/settings { Settings }

const site = Settings { hose_gap_mm: 1000, classes: class_table, outage_hits: 4 }
const start_us = 600_000_000
const quarter_us = 900_000_000

// These fall on and beside the library's own limits.
const pauses_us = [
  0, 1, 20_000, 20_001, 72_000, 194_400, 720_000, 30_000_000, 60_000_000, 300_000_000,
]

// A mix of vehicles, which may overlap, with stray pulses and ties, and spells with one hose dead.
fn random_stream(edit rng: random.Rng) -> List<Pulse> {
  var stream = List<Pulse>(), time_us = start_us, dead: Hose? = none
  for _ in 0..rng.below(150) {
    time_us += pauses_us[rng.below(pauses_us.size)]
    if rng.chance(0.1) {
      dead = if dead is none { rng.choice(Hose.all) } else { none }
    }

    trip = Trip {
      time_us,
      kmh: 4.0 + 100.0 * rng.float(),
      direction: Direction.all[rng.below(2)],
      spacings_mm: List.filled_by(rng.between(1, 4), _ => rng.between(400, 9000)),
    }

    made = if rng.chance(0.4) {
      pulses_of([trip])
    } else {
      [Pulse { hose: Hose.all[rng.below(2)], time_us }]
    }

    stream.extend(made.filter(pulse => pulse.hose != dead))
  }

  stream.sorted_by(pulse => pulse.time_us)
}

// Before each pulse, it calls `advance` this many times.
fn survey(stream: [Pulse], advances: Int = 0) -> Report {
  var counter = Counter.new(site, start_us), reports = List<Report>(), now = start_us
  for pulse in stream {
    for step in 1..=advances {
      reports.push(counter.advance(now + (pulse.time_us - now) * step / advances))
    }

    reports.push(counter.push(pulse.hose, pulse.time_us))
    now = pulse.time_us
  }

  reports.push(counter.finish())
  Report {
    vehicles: reports.flat_map(report => report.vehicles),
    bounces: reports.flat_map(report => report.bounces),
    unexplained: reports.flat_map(report => report.unexplained),
    outages: reports.flat_map(report => report.outages),
    quarters: reports.flat_map(report => report.quarters),
  }
}

fn stream_for(seed: Int) -> List<Pulse> {
  var rng = random.new(seed)
  random_stream(edit rng)
}

fn in_order(stream: [Pulse]) -> List<Pulse> {
  stream.sorted_by(pulse => (pulse.time_us, Int(pulse.hose)))
}

test "every pulse is reported exactly once" (seed: Int) {
  stream = stream_for(seed)
  report = survey(stream)
  in_axles = report.vehicles.flat_map(vehicle => vehicle.axles).flat_map(axle => {
    [Pulse { hose: :a, time_us: axle.a_us }, Pulse { hose: :b, time_us: axle.b_us }]
  })

  expect in_order(in_axles + report.bounces + report.unexplained) == in_order(stream)
}

test "a bounce comes just after another pulse on its hose" (seed: Int) {
  stream = stream_for(seed)
  for bounce in survey(stream).bounces {
    expect stream.count(
      pulse => pulse.hose == bounce.hose and 0 <= bounce.time_us - pulse.time_us <= 20_000
    ) >= 2
  }
}

test "vehicles come in order, and each has axles that go its way at consistent speeds" (seed: Int) {
  vehicles = survey(stream_for(seed)).vehicles
  expect vehicles.map(vehicle => vehicle.time_us).is_sorted()

  for vehicle in vehicles {
    sign = if vehicle.direction is :a_to_b { 1 } else { -1 }
    transits_us = vehicle.axles.map(axle => sign * (axle.b_us - axle.a_us))
    expect transits_us.size >= 2 and transits_us.all(transit_us => 14_400 <= transit_us <= 720_000)
    expect vehicle.spacings_mm.all(spacing => 500 <= spacing <= 13_000)
    for at in 1..transits_us.size {
      expect 2 * max(transits_us[at - 1], transits_us[at])
        <= 3 * min(transits_us[at - 1], transits_us[at])
    }
  }
}

test "the quarters cover the survey, and count what was reported in them" (seed: Int) {
  stream = stream_for(seed)
  report = survey(stream)

  var from_us = start_us
  end_us = stream.last().map(pulse => pulse.time_us + 1) else start_us
  for quarter in report.quarters {
    expect quarter.from_us == from_us
    expect quarter.to_us == min(from_us - from_us % quarter_us + quarter_us, end_us)
    expect quarter.unexplained
      == report.unexplained.count(pulse => from_us <= pulse.time_us < quarter.to_us)

    for (direction, flow) in [
      (Direction.a_to_b, quarter.a_to_b),
      (Direction.b_to_a, quarter.b_to_a),
    ] {
      passed = report.vehicles.filter(vehicle => {
        vehicle.direction == direction and from_us <= vehicle.time_us < quarter.to_us
      })

      expect flow.vehicles == passed.size
      expect flow.vehicles == flow.unclassified + flow.by_class.sum(count => count.vehicles)
      for count in flow.by_class {
        expect count.vehicles == passed.count(vehicle => vehicle.class_id == count.class_id)
      }
    }

    from_us = quarter.to_us
  }

  expect from_us == end_us
}

// Each time that a hose was silent through enough hits on the other, as (from_us, to_us).
fn silences(stream: [Pulse]) -> List<(Int, Int)> {
  var hits = List<Pulse>(), found = List<(Int, Int)>()
  for pulse in stream {
    if not hits.any(hit => hit.hose == pulse.hose and pulse.time_us - hit.time_us <= 20_000) {
      hits.push(pulse)
    }
  }

  runs = hits.chunks_by(hit => hit.hose)
  for at, run in runs {
    if run.size < site.outage_hits { continue }
    from_us = if at == 0 { start_us } else { runs[at - 1][runs[at - 1].size - 1].time_us }
    to_us = if at + 1 == runs.size {
      stream[stream.size - 1].time_us + 1
    } else {
      runs[at + 1][0].time_us
    }

    found.push((from_us, to_us))
  }

  found
}

test "a quarter is marked as failed just when it overlaps a hose's silence" (seed: Int) {
  stream = stream_for(seed)
  report = survey(stream)
  expected = silences(stream)

  expect report.outages.map(outage => (outage.from_us, outage.to_us)) == expected
  for quarter in report.quarters {
    overlaps =
      expected.any(((from_us, to_us)) => from_us < quarter.to_us and quarter.from_us <= to_us)
    expect (quarter.reliability is :hose_failed) == overlaps
  }
}

test "calling advance between pulses changes no result" (seed: Int) {
  stream = stream_for(seed)
  expect survey(stream, advances: 3) == survey(stream)
}
