// Runs the counter on hoses that bounce or chatter, which mustn't add vehicles.

import ../roadtube { Report }
import ../src/pulses { Direction, Hose, Pulse }
import ../src/samples { Trip, car, early_cars, pulses_of, second, truck, usual_site }
import ../src/settings { Settings }
import ./surveys { survey }

const quarter_us = 900 * second

fn hits_at(hose: Hose, times_ms: [Int]) -> List<Pulse> {
  times_ms.map(time_ms => Pulse { hose, time_us: 1000 * time_ms })
}

// Each pulse, and its repeat this much later.
fn bouncing(hits: [Pulse], delay_us: Int) -> List<Pulse> {
  hits.flat_map(hit => [hit, Pulse { ..hit, time_us: hit.time_us + delay_us }])
}

test "a car that meets another is counted once, though a third passed 30 s before" {
  early_count = each(1, 6)
  meeting =
    hits_at(:a, [30_950, 31_057, 31_112, 31_251]) + hits_at(:b, [30_985, 31_010, 31_172, 31_179])

  stream = pulses_of(early_cars(early_count)) + bouncing(meeting, 15_000)
  found = survey(stream, until_us: quarter_us).vehicles
  expect found.map(vehicle => vehicle.class_id) == List<Int?>.filled(early_count + 2, car)
  expect found.filter(vehicle => vehicle.direction is :b_to_a).map(vehicle => vehicle.time_us)
    == [30_985_000]
}

test "a truck that meets a car gains no motorbike" {
  meeting = pulses_of([
    Trip { time_us: 30_950_000, spacings_mm: [4500, 1300] },
    Trip { time_us: 31_032_000, kmh: 60.0, direction: :b_to_a },
  ])

  stream = pulses_of(early_cars(6)) + bouncing(meeting, 10_000)
  found = survey(stream, until_us: quarter_us).vehicles
  expect found.map(vehicle => vehicle.class_id) == [car, car, car, car, car, car, truck, car]
}

fn expect_no_vehicle(report: Report) {
  expect report.vehicles == [] and report.unexplained.size == 3 and report.bounces.size == 3
  expect report.quarters.map(quarter => quarter.reliability) == [:noisy]
}

test "a fast car with a missed pulse is no vehicle, though its hits bounce" {
  hits = hits_at(:a, [1000, 1081]) + hits_at(:b, [1030])
  expect_no_vehicle(survey(bouncing(hits, 16_000), until_us: quarter_us))
}

test "nor is a car with any pulse missed, on hoses 3 m apart" {
  var hits = pulses_of([Trip { spacings_mm: [2300] }], 3000)
  hits.remove(each(0..4))
  site = Settings { ..usual_site, hose_gap_mm: 3000 }
  expect_no_vehicle(survey(bouncing(hits, 9000), site, until_us: quarter_us))
}

test "two axles are read as one just when they pass within bounce_us, as README.md says" {
  (kmh, axle_count, bounce_count) = each((126.0, 3, 2), (125.0, 4, 0))
  trip = Trip { kmh, direction: each(Direction.all), spacings_mm: [2700, 3500, 700] }
  report = survey(pulses_of([trip]), until_us: quarter_us)
  expect report.vehicles.map(vehicle => vehicle.axles.size) == [axle_count]
  expect report.bounces.size == bounce_count and report.unexplained == []
}

test "hoses that chatter for five minutes give no vehicle after their first few hits" {
  chatter = List.filled_by(20_000, at => second + at * 15_000).flat_map(time_us => {
    [Pulse { hose: :a, time_us }, Pulse { hose: :b, time_us: time_us + 5000 }]
  })

  trip = Trip { time_us: 400 * second }
  report = survey(chatter + pulses_of([trip]), until_us: quarter_us)
  axles = report.vehicles.flat_map(vehicle => vehicle.axles)
  expect axles.filter(axle => axle.exit_us() > 1_300_000) == trip.axles()
  expect report.vehicles.last()?.class_id == car
  expect report.quarters.map(quarter => quarter.reliability) == [:noisy]
}
