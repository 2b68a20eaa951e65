import ./samples { Trip, car, class_table, semi }

test "a car at 20 m/s, worked out by hand" {
  axles: List<Axle> = [Axle { a_us: 50_000, b_us: 0 }, Axle { a_us: 185_000, b_us: 135_000 }]
  expect measure(axles, 1000, class_table) == Vehicle {
    time_us: 0,
    direction: :b_to_a,
    speed_kmh: 72.0,
    class_id: car,
    axles,
    spacings_mm: [2700],
  }
}

test "the speed is the mean of the axles' own, and a spacing is to the nearest millimeter" {
  // They go at 72 and 90 km/h, so the spacings are 2700.45 and 2700.675 mm.
  (a_us, spacing) = each((125_020, 2700), (125_030, 2701))
  axles: List<Axle> = [Axle { a_us: 0, b_us: 50_000 }, Axle { a_us, b_us: a_us + 40_000 }]
  vehicle = measure(axles, 1000, class_table)
  expect vehicle.speed_kmh == 81.0 and vehicle.spacings_mm == [spacing]
}

test "spacings are right to a centimeter while a vehicle brakes or speeds up" {
  trip = Trip {
    direction: each(Direction.all),
    kmh: 45.0,
    acceleration: each(-2.0, 0.0, 2.0),
    spacings_mm: [3800, 1300, 9000, 1300],
  }

  gap_mm = each(300, 1000, 3000)

  vehicle = measure(trip.axles(gap_mm), gap_mm, class_table)
  expect vehicle.direction == trip.direction and vehicle.class_id == semi
  for at, spacing in trip.spacings_mm { expect (vehicle.spacings_mm[at] - spacing).abs() <= 10 }
}
