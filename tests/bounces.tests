// Runs the counter on hoses that bounce or chatter, which mustn't add vehicles.

import random
import ../roadtube { Report }
import ../src/pulses { Direction, Hose, Pulse }
import ../src/samples {
  Trip, car, class_table, delayed, early_cars, pulses_of, second, truck, usual_site,
}
import ../src/settings { Settings }
import ../src/watch { Outage }
import ./surveys { survey }

const quarter_us = 900 * second

test "bounces are removed, even if every pulse has one" {
  trip = Trip { kmh: each(10.0, 50.0, 130.0), spacings_mm: each([2700], [3800, 1300, 9000, 1300]) }
  bounces = delayed(pulses_of([trip]), each(0, 5000, 20_000))

  report = survey(pulses_of([trip]) + bounces)
  expect report.vehicles.map(vehicle => vehicle.axles) == [trip.axles()]
  expect report.bounces == bounces and report.unexplained == []
}

test "a vehicle is read right though every hit bounces many times" {
  (trip, bounce_count, apart_us) = each(
    (Trip { kmh: 24.0, spacings_mm: [3823, 7806, 1310, 1310] }, 8, 2000),
    (Trip { kmh: 46.0, spacings_mm: [2333] }, 16, 1200),
  )

  hits = pulses_of([trip], 3000)
  bounces = List.filled_by(bounce_count, at => delayed(hits, apart_us * (at + 1))).flatten()
  report = survey(hits + bounces, Settings { ..usual_site, hose_gap_mm: 3000 })
  expect report.vehicles.map(vehicle => vehicle.axles) == [trip.axles(3000)]
}

test "bounces change nothing about a lone vehicle, however many there are" (seed: Int) {
  var rng = random.new(seed)
  row = class_table[rng.below(class_table.size)]
  trip = Trip {
    kmh: 6.0 + 94.0 * rng.float(),
    direction: Direction.all[rng.below(2)],
    spacings_mm: row.spacings.map(range => rng.between(range.min_mm, range.max_mm)),
  }

  at_site = Settings { ..usual_site, hose_gap_mm: rng.between(100, 6000) }
  hits = pulses_of([trip], at_site.hose_gap_mm)
  most = rng.between(1, 30)
  var bounces = List<Pulse>()
  for hit in hits {
    for _ in 0..rng.between(0, most) { bounces.extend(delayed([hit], rng.between(0, 20_000))) }
  }

  report = survey(hits + bounces, at_site)
  expect report.vehicles == survey(hits, at_site).vehicles and report.unexplained == []
}

test "an oncoming wheel that looks like a bounce still gets its axle" {
  near = Trip {}
  oncoming = Trip { time_us: near.axles()[1].b_us + 8000, kmh: 70.0, direction: :b_to_a }

  report = survey(pulses_of([near, oncoming]))
  expect report.vehicles.map(vehicle => vehicle.axles) == [near.axles(), oncoming.axles()]
  expect report.bounces == []
}

test "bounces don't count toward an outage" {
  hits = List.filled_by(7, at => Pulse { hose: :a, time_us: at * second })
  expect survey(hits + delayed(hits, 5000)).outages == []
}

fn hits_at(hose: Hose, times_ms: [Int]) -> List<Pulse> {
  times_ms.map(time_ms => Pulse { hose, time_us: 1000 * time_ms })
}

// Each pulse, and its repeat this much later.
fn bouncing(hits: [Pulse], delay_us: Int) -> List<Pulse> {
  hits.flat_map(hit => [hit, Pulse { ..hit, time_us: hit.time_us + delay_us }])
}

test "a car that meets another is counted once, though a third passed 30 s before" {
  early_count = each(1, 6)
  meeting =
    hits_at(:a, [30_950, 31_057, 31_112, 31_251]) + hits_at(:b, [30_985, 31_010, 31_172, 31_179])

  stream = pulses_of(early_cars(early_count)) + bouncing(meeting, 15_000)
  found = survey(stream, until_us: quarter_us).vehicles
  expect found.map(vehicle => vehicle.class_id) == List<Int?>.filled(early_count + 2, car)
  expect found.filter(vehicle => vehicle.direction is :b_to_a).map(vehicle => vehicle.time_us)
    == [30_985_000]
}

test "a truck that meets a car gains no motorbike" {
  meeting = pulses_of([
    Trip { time_us: 30_950_000, spacings_mm: [4500, 1300] },
    Trip { time_us: 31_032_000, kmh: 60.0, direction: :b_to_a },
  ])

  stream = pulses_of(early_cars(6)) + bouncing(meeting, 10_000)
  found = survey(stream, until_us: quarter_us).vehicles
  expect found.map(vehicle => vehicle.class_id) == [car, car, car, car, car, car, truck, car]
}

fn expect_no_vehicle(report: Report) {
  expect report.vehicles == [] and report.unexplained.size == 3 and report.bounces.size == 3
  expect report.quarters.map(quarter => quarter.reliability) == [:noisy]
}

test "a fast car with a missed pulse is no vehicle, though its hits bounce" {
  hits = hits_at(:a, [1000, 1081]) + hits_at(:b, [1030])
  expect_no_vehicle(survey(bouncing(hits, 16_000), until_us: quarter_us))
}

test "nor is a car with any pulse missed, on hoses 3 m apart" {
  var hits = pulses_of([Trip { spacings_mm: [2300] }], 3000)
  hits.remove(each(0..4))
  site = Settings { ..usual_site, hose_gap_mm: 3000 }
  expect_no_vehicle(survey(bouncing(hits, 9000), site, until_us: quarter_us))
}

test "two axles are read as one just when they pass within bounce_us, as README.md says" {
  (kmh, axle_count, bounce_count) = each((126.0, 3, 2), (125.0, 4, 0))
  trip = Trip { kmh, direction: each(Direction.all), spacings_mm: [2700, 3500, 700] }
  report = survey(pulses_of([trip]), until_us: quarter_us)
  expect report.vehicles.map(vehicle => vehicle.axles.size) == [axle_count]
  expect report.bounces.size == bounce_count and report.unexplained == []
}

test "a hose that chatters isn't one long bounce" {
  report = survey([0, 15_000, 20_001, 30_000].map(time_us => Pulse { hose: :a, time_us }))
  expect report.unexplained.map(pulse => pulse.time_us) == [0, 20_001]
  expect report.bounces.map(pulse => pulse.time_us) == [15_000, 30_000]
}

test "a hose that chatters between two cars gets the quiet one blamed" {
  trips = [Trip {}, Trip { time_us: 20 * second }]
  chatter = hits_at(:a, List.filled_by(40, at => 10_000 + 15 * at))

  report = survey(pulses_of(trips) + chatter, until_us: quarter_us)
  expect report.vehicles.map(vehicle => vehicle.axles) == trips.map(trip => trip.axles())
  expect report.unexplained.size == 20 and report.bounces.size == 20
  expect report.outages == [Outage { hose: :b, from_us: 1_266_400, to_us: 20_072_000 }]
  expect report.quarters.map(quarter => quarter.reliability) == [:hose_failed]
}

test "hoses that chatter for five minutes give no vehicle after their first few hits" {
  chatter = List.filled_by(20_000, at => second + at * 15_000).flat_map(time_us => {
    [Pulse { hose: :a, time_us }, Pulse { hose: :b, time_us: time_us + 5000 }]
  })

  trip = Trip { time_us: 400 * second }
  report = survey(chatter + pulses_of([trip]), until_us: quarter_us)
  axles = report.vehicles.flat_map(vehicle => vehicle.axles)
  expect axles.filter(axle => axle.exit_us() > 1_300_000) == trip.axles()
  expect report.vehicles.last()?.class_id == car
  expect report.quarters.map(quarter => quarter.reliability) == [:noisy]
}
