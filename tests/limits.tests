// The wrong answers that README.md warns of, which stay unfixed. If one of these changes, so must
// its line there.

import ../roadtube { Report }
import ../src/pulses { Pulse }
import ../src/samples { Trip, bike, car, delayed, pulses_of, second, truck, usual_site }
import ../src/settings { Settings }
import ../src/totals { Reliability }
import ./surveys { survey }

const quarter_us = 900 * second

fn Report.classes(self) -> List<Int?> { @vehicles.map(vehicle => vehicle.class_id) }

fn Report.only_mark(self) -> Reliability {
  [quarter] = @quarters else panic("one quarter")
  quarter.reliability
}

test "bounces can turn two cars that meet into motorbikes, in a reliable quarter" {
  trips = [Trip { kmh: 100.0, direction: :b_to_a }, Trip { time_us: 1_052_000, kmh: 90.0 }]
  hits = pulses_of(trips)
  clean = survey(hits, until_us: quarter_us)
  expect clean.vehicles.map(vehicle => vehicle.axles) == trips.map(trip => trip.axles())
  expect clean.classes() == [car, car]

  bounced = survey(hits + delayed(hits, 15_000), until_us: quarter_us)
  expect bounced.classes() == [bike, bike] and bounced.only_mark() is :reliable
}

test "bounces can make a motorbike of a car and a stray pulse, in a reliable quarter" {
  (trip, stray) = (Trip { time_us: 2 * second }, Pulse { hose: :b, time_us: 1_885_000 })
  hits = pulses_of([trip])
  clean = survey(hits + [stray], until_us: quarter_us)
  expect clean.vehicles.map(vehicle => vehicle.axles) == [trip.axles()]
  expect clean.classes() == [car] and clean.unexplained == [stray]

  bounced = survey(hits + [stray] + delayed(hits, 8000), until_us: quarter_us)
  expect bounced.classes() == [bike, car] and bounced.only_mark() is :reliable
  expect bounced.vehicles.map(vehicle => vehicle.direction) == [:b_to_a, :a_to_b]
}

test "a semi with one missed pulse is often counted as two, in a reliable quarter" {
  (trip, at) = (Trip { spacings_mm: [3800, 1300, 9000, 1300] }, each(0..5))
  axle = trip.axles()[at]
  missed = each(Pulse { hose: :a, time_us: axle.a_us }, Pulse { hose: :b, time_us: axle.b_us })

  report = survey(pulses_of([trip]).filter(pulse => pulse != missed), until_us: quarter_us)
  expect report.unexplained.size == 1
  if at < 3 {
    expect report.vehicles.size == 2 and report.only_mark() is :reliable
  } else {
    expect report.classes() == [none] and report.vehicles[0].axles.size == 4
    expect report.only_mark() is :noisy
  }
}

test "sound hoses are blamed if outage_hits axles can be between them at once" {
  (axle_count, outage_hits, has_outage) = each((8, 8, true), (7, 8, false), (8, 20, false))
  trip = Trip { spacings_mm: List.filled(axle_count - 1, 800) }
  site = Settings { ..usual_site, hose_gap_mm: 6000, outage_hits }

  report = survey(pulses_of([trip], 6000), site, until_us: quarter_us)
  expect report.vehicles.map(vehicle => vehicle.axles) == [trip.axles(6000)]
  expect report.classes() == [none] and report.outages.is_empty() == not has_outage
  expect report.only_mark() == if has_outage { Reliability.hose_failed } else { :noisy }
}

test "a vehicle under 5 km/h can give a false one, even going the other way" {
  trip = Trip { kmh: 4.0, spacings_mm: [3700, 6000, 1310, 1310] }
  report = survey(pulses_of([trip]), until_us: quarter_us)
  expect report.classes() == [truck] and report.vehicles[0].direction is :b_to_a
  expect report.unexplained.size == 6 and report.only_mark() is :noisy
}
