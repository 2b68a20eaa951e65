import ./lines { vehicles_in }
import ./pulses { Direction }
import ./samples { Trip, usual_site }

// The spacings of each vehicle that one group of axles is cut into.
fn shapes_in(spacings_mm: [Int], kmh: F64 = 9.0) -> List<List<Int>> {
  vehicles_in([Trip { kmh, spacings_mm }.axles()], usual_site).map(vehicle => vehicle.spacings_mm)
}

test "a gap is roomy from 3 m" {
  expect shapes_in([2700, 3000, 2700]) == [[2700], [2700]]
  expect shapes_in([2700, 2999, 2700]) == [[2700, 2999, 2700]]
}

test "a gap is roomy from half a second, at the first hose" {
  direction = each(Direction.all)
  (delay_us, kmh, count) = each((500_000, 37.0, 2), (499_999, 35.0, 1))
  leader = Trip { kmh: 36.0, direction }
  follower = Trip { time_us: leader.time_after(2700) + delay_us, kmh, direction }
  expect vehicles_in([leader.axles() + follower.axles()], usual_site).size == count
}

test "a vehicle isn't cut just because a car or two could be cut out of it" {
  expect shapes_in([2700, 4300, 2700, 6500]).size == 1
  expect shapes_in([8000, 4300, 2700]).size == 1
  expect shapes_in([8000, 6000, 2700, 6000, 2700]).size == 1
}

test "a queue of six axles is cut out, and then so is any vehicle in the rest" {
  three_cars = [2700, 6000, 2700, 6000, 2700]
  expect shapes_in([8000, 6000] + three_cars) == [[8000], [2700], [2700], [2700]]
  expect shapes_in([2700, 6000, 8000, 6000] + three_cars + [6000, 8000, 6000, 2700])
    == [[2700], [8000], [2700], [2700], [2700], [8000], [2700]]
}

test "an axle that would be left alone stays with its neighbor" {
  four_cars = [2700, 6000, 2700, 6000, 2700, 6000, 2700]
  expect shapes_in([6000] + four_cars) == [[6000, 2700], [2700], [2700], [2700]]
  expect shapes_in(four_cars + [6000]) == [[2700], [2700], [2700], [2700, 6000]]
}

test "a vehicle that fits a row stays whole, alone or in a queue" {
  expect shapes_in([3800, 1300, 9000, 1300]).size == 1
  expect shapes_in([3800, 1300, 9000, 1300, 4300, 2700]) == [[3800, 1300, 9000, 1300], [2700]]
  expect shapes_in([2700, 3500, 4300, 2700]) == [[2700, 3500], [2700]]
}

test "a vehicle isn't given a trailer if it needn't have one" {
  expect shapes_in([3050, 4000, 3050, 4000, 3050]) == [[3050], [3050], [3050]]
  expect shapes_in([2700, 4300, 4500, 1300]) == [[2700], [4500, 1300]]
}
