// Runs the counter on simulated two-way traffic, and compares what it finds with what really
// passed.

import random
import ../src/pulses { Direction, Pulse }
import ../src/samples { Trip, bike, car, pulses_of, semi, towing, truck, usual_site, van }
import ../src/settings { Settings }
import ../src/vehicles { Vehicle }
import ./surveys { survey }

data Road {
  vehicles_per_hour_each_way: F64,
  kmh: F64,
  hose_gap_mm: Int = 1000,
  // The chance that a hose doesn't feel a wheel.
  miss_chance: F64 = 0.0,
  // The chance that a hit bounces, and how many times it then does.
  bounce_chance: F64 = 0.2,
  bounce_count: Int = 1,
}

data Passage { trip: Trip, class_id: Int }

// Each is out of 1,000 real vehicles.
data Score { counted: Int, read_right: Int }

const vehicles_each_way = 500

fn random_shape(edit rng: random.Rng) -> (Int, List<Int>) {
  match rng.below(100) {
    0..=2 => (bike, [rng.between(1200, 1600)])
    3..=71 => (car, [rng.between(2300, 3050)])
    72..=83 => (van, [rng.between(3350, 4050)])
    84..=87 => (towing, [rng.between(2500, 3500), rng.between(2500, 5000)])
    88..=89 => (towing, [rng.between(2500, 3500), rng.between(3000, 5000), rng.between(750, 1000)])
    90..=93 => (truck, [rng.between(4400, 7000)])
    94..=96 => (truck, [rng.between(3500, 6000), 1350])
    97..=98 => (semi, [rng.between(3400, 4000), rng.between(5000, 8000), 1310, 1310])
    else => (semi, [rng.between(3400, 5500), 1350, rng.between(7000, 10_500), 1250])
  }
}

// Vehicles arrive at random. One that catches up follows at about the speed of the one in front.
fn random_lane(edit rng: random.Rng, road: Road, direction: Direction) -> List<Passage> {
  var lane = List<Passage>(), arrival_us = 1_000_000
  for _ in 0..vehicles_each_way {
    arrival_us += micros(-(1.0 - rng.float()).ln() * 3600.0 / road.vehicles_per_hour_each_way)
    (class_id, spacings_mm) = random_shape(edit rng)
    var trip = Trip {
      time_us: arrival_us,
      kmh: road.kmh * (0.75 + 0.5 * rng.float()),
      acceleration: (rng.float() - 0.5) * min(road.kmh / 50.0, 1.5),
      direction,
      spacings_mm,
    }

    if lane.last() is some(leader) {
      clear_us = leader.trip.time_after(leader.trip.spacings_mm.sum() + 2000)
      earliest_us = clear_us + micros(0.5 + 1.5 * rng.float())
      if trip.time_us < earliest_us {
        trip.time_us = earliest_us
        trip.kmh = min(leader.trip.kmh * (1.0 + 0.03 * rng.normal()), 1.25 * road.kmh)
      }
    }

    lane.push(Passage { trip, class_id })
  }

  lane
}

fn micros(seconds: F64) -> Int { (seconds * 1_000_000.0).to_int() else panic("a short time") }

// The logger counts whole milliseconds, and two wheels that hit a hose within 3 ms make one pulse.
fn logged(edit rng: random.Rng, road: Road, passages: [Passage]) -> List<Pulse> {
  var log = List<Pulse>(), last_us = [0, 0]
  for pulse in pulses_of(passages.map(passage => passage.trip), road.hose_gap_mm) {
    if rng.chance(road.miss_chance) or pulse.time_us - last_us[Int(pulse.hose)] < 3000 { continue }
    last_us[Int(pulse.hose)] = pulse.time_us
    time_us = pulse.time_us / 1000 * 1000
    log.push(Pulse { ..pulse, time_us })
    if not rng.chance(road.bounce_chance) { continue }
    for _ in 0..road.bounce_count {
      log.push(Pulse { ..pulse, time_us: time_us + 1000 * rng.between(4, 16) })
    }
  }

  log.sorted_by(pulse => pulse.time_us)
}

fn is_read_right(passage: Passage, vehicle: Vehicle) -> Bool {
  (vehicle.time_us - passage.trip.time_us).abs() < 20_000
    and vehicle.direction == passage.trip.direction
    and vehicle.class_id == passage.class_id
    and vehicle.axles.size == passage.trip.spacings_mm.size + 1
    and (vehicle.speed_kmh / passage.trip.kmh - 1.0).abs() < 0.15
}

fn score(road: Road, seed: Int) -> Score {
  var rng = random.new(seed)
  passages = Direction.all.flat_map(direction => random_lane(edit rng, road, direction))

  site = Settings { ..usual_site, hose_gap_mm: road.hose_gap_mm }
  found = survey(logged(edit rng, road, passages), site).vehicles
  read_right = passages.count(passage => {
    near = found.partition_point(vehicle => vehicle.time_us <= passage.trip.time_us - 20_000)
    found[near..].first_items(2).any(vehicle => is_read_right(passage, vehicle))
  })

  Score { counted: found.size, read_right }
}

// Expects the count to be within 1%, and this many of the 1,000 vehicles to have the right time,
// direction, axle count, class and speed.
fn expect_accuracy(road: Road, at_least: Int) {
  result = score(road, each(1, 2))
  expect (result.counted - 1000).abs() <= 10
  expect result.read_right >= at_least
}

test "a quiet street" {
  expect_accuracy(Road { vehicles_per_hour_each_way: 100.0, kmh: 50.0 }, 990)
}

test "a busy road, in town or in the country" {
  expect_accuracy(Road { vehicles_per_hour_each_way: 1200.0, kmh: each(50.0, 100.0) }, 980)
}

test "a slow queue each way" {
  expect_accuracy(Road { vehicles_per_hour_each_way: 800.0, kmh: 15.0 }, 950)
}

test "hoses that are close together or far apart" {
  set_time_limit(120s)
  road = Road { vehicles_per_hour_each_way: 600.0, kmh: 50.0, hose_gap_mm: each(500, 3000, 4880) }
  expect_accuracy(road, 970)
}

test "hoses that miss one wheel in a hundred lose some cars, but don't make any up" {
  road = Road { vehicles_per_hour_each_way: 600.0, kmh: 50.0, miss_chance: 0.01 }
  result = score(road, each(1, 2))
  expect 950 <= result.counted <= 1000
  expect result.read_right >= result.counted - 25
}

test "hoses that bounce several times at every hit" {
  set_time_limit(120s)
  (kmh, hose_gap_mm, at_least) = each((50.0, 1000, 970), (15.0, 1000, 950), (20.0, 3000, 900))
  road = Road {
    vehicles_per_hour_each_way: 600.0,
    kmh,
    hose_gap_mm,
    bounce_chance: 1.0,
    bounce_count: each(3, 12),
  }

  expect score(road, 1).read_right >= at_least
}
