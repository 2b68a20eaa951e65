// Runs the counter on slow queues, whose gaps are no longer than a truck's wheelbase.

import random
import ../src/classes
import ../src/pulses { Axle, Direction }
import ../src/samples {
  Trip, car, class_table, early_cars, pulses_of, second, semi, towing, truck, usual_site,
}
import ../src/settings { Settings }
import ../src/vehicles { Vehicle }
import ./surveys { survey }

const slow = Trip { time_us: second, kmh: 9.0 }

fn classes_of(trips: [Trip]) -> List<Int?> {
  survey(pulses_of(trips)).vehicles.map(vehicle => vehicle.class_id)
}

// Whether each vehicle is reported with exactly its own pulses.
fn is_read_right(trips: [Trip]) -> Bool {
  survey(pulses_of(trips)).vehicles.map(vehicle => vehicle.axles) == trips.map(trip => trip.axles())
}

fn cars(count: Size) -> List<List<Int>> { List.filled(count, [2700]) }

// Vehicles of these shapes, which go as `lead` does, with the same gap behind each.
fn queue(shapes: [List<Int>], lead: Trip = slow, gap_mm: Int = 4300) -> List<Trip> {
  var trips = List<Trip>(), behind_mm = 0
  for spacings_mm in shapes {
    trips.push(Trip { ..lead, time_us: lead.time_after(behind_mm), spacings_mm })
    behind_mm += spacings_mm.sum() + gap_mm
  }

  trips
}

test "eight cars at 9 km/h are eight cars" {
  trips = queue(cars(8))
  expect pulses_of(trips)[..5].map(pulse => pulse.time_us / 1000) == [1000, 1400, 2080, 2480, 3800]

  report = survey(pulses_of(trips))
  expect report.vehicles.size == 8 and report.unexplained == []
  for vehicle in report.vehicles {
    expect vehicle.class_id == car and vehicle.direction is :a_to_b
    expect vehicle.speed_kmh == 9.0 and vehicle.spacings_mm == [2700]
  }
}

test "a queue of 2 to 40 cars is that many cars, in either direction" {
  expect is_read_right(queue(cars(each(2..=40)), Trip { ..slow, direction: each(Direction.all) }))
}

test "forty cars at 30 km/h are forty cars" {
  expect is_read_right(queue(cars(40), Trip { kmh: 30.0 }, 5600))
}

test "a car in a queue keeps its trailer" {
  expect classes_of(queue(cars(3) + [[2700, 3500]] + cars(3)))
    == [car, car, car, towing, car, car, car]
}

test "a truck that's longer than the gaps doesn't hide the cars around it" {
  ahead = each(0..25)
  expect is_read_right(queue(cars(ahead) + [[5000]] + cars(24 - ahead)))
}

test "a missed pulse loses its own car, and at most two more" {
  var log = pulses_of(queue(cars(24)))
  log.remove(each(0..log.size))
  expect 21 <= survey(log).vehicles.size <= 23
}

test "a vehicle that the table lacks hides at most three of the cars around it" {
  ahead = each(0..25)
  trips = queue(cars(ahead) + [[8000]] + cars(24 - ahead))
  expect 22 <= survey(pulses_of(trips)).vehicles.size <= 25
}

test "two cars that are too close don't hide the cars around them" {
  ahead = each(0..23)
  trips = queue(cars(ahead) + [[2700, 2800, 2700]] + cars(22 - ahead))
  expect 23 <= survey(pulses_of(trips)).vehicles.size <= 24
}

test "a crawling queue that the search breaks inside a semi keeps its cars" {
  shapes = [3803, 2804, 2333, 2569, 4047, 2441, 2953, 2792, 3654].map(mm => List.filled(1, mm))
    + [[4169, 7286, 1419, 1412], [2891], [2991], [2836], [2842], [4156, 1320], [2446], [2597]]
  expect survey(pulses_of(queue(shapes, Trip { kmh: 6.4984 }, 3161))).vehicles.size == 17
}

test "each car of a queue is counted in the quarter when it arrived" {
  trips = queue(cars(8), Trip { ..slow, time_us: 890 * second })
  quarters = survey(pulses_of(trips), until_us: 1800 * second).quarters
  expect quarters.map(quarter => quarter.to_us / second) == [900, 1800]
  for quarter in quarters {
    expect quarter.reliability is :reliable and quarter.a_to_b.vehicles == 4
    expect quarter.a_to_b.by_class.any(count => count.class_id == car and count.vehicles == 4)
  }
}

test "a tight queue that's run together marks its quarter" {
  report = survey(pulses_of(queue(cars(24), gap_mm: 2800)), until_us: 900 * second)
  expect report.vehicles.map(vehicle => vehicle.class_id) == [none, none, none]
  expect report.unexplained == []
  expect report.quarters.map(quarter => quarter.reliability) == [:noisy]
}

test "a slow long vehicle stays whole if it fits a row, or if its parts don't" {
  expect classes_of(queue([[3800, 1300, 9000, 1300]])) == [semi]
  expect classes_of(queue([[2700, 6500]])) == [none]
}

test "hoses 1.5 m apart can reverse a slow queue, as README.md says" {
  (hose_gap_mm, wrong_way) = each((1000, 0), (1500, 29))
  lead = Trip { kmh: 6.0, spacings_mm: [2800] }
  trips = List.filled_by(40, at => Trip { ..lead, time_us: lead.time_after(at * (2800 + 3050)) })
  report = survey(pulses_of(trips, hose_gap_mm), Settings { ..usual_site, hose_gap_mm })
  expect report.vehicles.count(vehicle => vehicle.direction is :b_to_a) == wrong_way
}

fn trucks(count: Size, wheelbase_mm: Int) -> List<List<Int>> { List.filled(count, [wheelbase_mm]) }

test "five slow trucks are five trucks, though a car passed over 20 s before" {
  line = queue(trucks(5, 7000), Trip { time_us: 27 * second, kmh: 6.0 }, 6000)
  expect pulses_of(line)[..5].map(pulse => pulse.time_us / 100_000) == [270, 276, 312, 318, 348]

  trips = [Trip { time_us: each(0..=6) * second }] + line
  report = survey(pulses_of(trips), until_us: 900 * second)
  expect report.vehicles.map(vehicle => vehicle.spacings_mm) == cars(1) + trucks(5, 7000)
  expect report.vehicles.map(vehicle => vehicle.class_id)
    == [car, truck, truck, truck, truck, truck]
  expect report.quarters.map(quarter => quarter.reliability) == [:reliable]
}

test "a line of trucks that passes within 30 s loses none, alone or behind cars" {
  (count, wheelbase_mm, kmh, gap_mm) =
    each((12, 7000, 30.0, 5000), (20, 7000, 30.0, 5000), (6, 5500, 9.0, 3500), (8, 5500, 9.0, 3500))

  direction = each(Direction.all)
  (ahead, time_us) = each((List<Trip>(), second), (early_cars(5, direction), 27 * second))
  line = queue(trucks(count, wheelbase_mm), Trip { time_us, kmh, direction }, gap_mm)
  expect is_read_right(ahead + line)
  expect classes_of(ahead + line)[ahead.size..].all(class_id => class_id == truck)
}

// How many vehicles are counted in 100 queues of ten varied cars, at about 10 km/h.
fn counted_of_1000(min_gap_mm: Int, max_gap_mm: Int, seed: Int) -> Int {
  var rng = random.new(seed), trips = List<Trip>()
  for number in 0..100 {
    var time_us = second + number * 90 * second
    for _ in 0..10 {
      trip = Trip { time_us, kmh: 9.8 + 0.4 * rng.float(), spacings_mm: [rng.between(2300, 3050)] }
      time_us = trip.time_after(trip.spacings_mm.sum() + rng.between(min_gap_mm, max_gap_mm))
      trips.push(trip)
    }
  }

  survey(pulses_of(trips)).vehicles.size
}

test "nearly all of 1,000 varied cars in queues are counted" {
  counted = counted_of_1000(3500, 6000, each(1, 2))
  expect 950 <= counted <= 1000
}

test "cars are counted down to gaps of 3 m, as README.md says" {
  (min_gap_mm, at_least) = each((3100, 995), (3000, 950))
  expect at_least <= counted_of_1000(min_gap_mm, 4000, each(1, 2, 3)) <= 1000
}

// Most are cars, and the rest have any shape that the table allows.
fn random_shapes(edit rng: random.Rng) -> List<List<Int>> {
  List.filled_by(rng.between(1, 40), _ => {
    if rng.chance(0.7) { return [rng.between(2300, 3050)] }
    row = class_table[rng.below(class_table.size)]
    row.spacings.map(range => rng.between(range.min_mm, range.max_mm))
  })
}

// Its gaps may or may not be roomy.
fn random_queue(edit rng: random.Rng, direction: Direction) -> List<Trip> {
  shapes = random_shapes(edit rng)
  lead = Trip { time_us: rng.below(10 * second), kmh: 5.0 + 25.0 * rng.float(), direction }
  queue(shapes, lead, rng.between(2800, 5500))
}

fn is_roomy(vehicle: Vehicle, at: Int) -> Bool {
  delay_us = vehicle.axles[at + 1].entry_us() - vehicle.axles[at].entry_us()
  vehicle.spacings_mm[at] >= 3000 and delay_us >= second / 2
}

// Tries every way of cutting the axles from `front` to `last` at roomy gaps, into vehicles of the
// table.
fn can_be_cut(vehicle: Vehicle, front: Int, last: Int) -> Bool {
  for back in front + 1..=last {
    if classes.classify(class_table, vehicle.spacings_mm[front..back]) is none { continue }
    if back == last { return true }
    if is_roomy(vehicle, back) and can_be_cut(vehicle, back + 1, last) { return true }
  }

  false
}

// Tries the whole vehicle, and every run of six axles or more that leaves no axle alone.
fn has_queue(vehicle: Vehicle) -> Bool {
  size = vehicle.axles.size
  for front in 0..size {
    for last in front + 5..size {
      is_clear_ahead = front == 0 or (front >= 2 and is_roomy(vehicle, front - 1))
      is_clear_behind = last == size - 1 or (last < size - 2 and is_roomy(vehicle, last))
      if is_clear_ahead and is_clear_behind and can_be_cut(vehicle, front, last) { return true }
    }
  }

  can_be_cut(vehicle, 0, size - 1)
}

test "queues are reported in order, and never in an unclassified vehicle" (seed: Int) {
  var rng = random.new(seed)
  directions = Direction.all[..rng.between(1, 2)]
  var log = pulses_of(directions.flat_map(direction => random_queue(edit rng, direction)))
  for _ in 0..rng.below(3) {
    missed = rng.below(log.size)
    log.remove(missed)
  }

  found = survey(log).vehicles
  expect found.map(vehicle => vehicle.time_us).is_sorted()
  expect not found.any(vehicle => vehicle.class_id is none and has_queue(vehicle))
}

// This measures accuracy, as tests/traffic.tests does, so its seeds are fixed.
test "100 queues of the table's vehicles, with roomy gaps, leave nothing unclassified" {
  var rng = random.new(each(0..100))
  shapes = random_shapes(edit rng)
  trips = queue(shapes, Trip { kmh: 6.0 + 14.0 * rng.float() }, rng.between(3000, 5500))
  report = survey(pulses_of(trips))
  expect report.vehicles.all(vehicle => vehicle.class_id is not none) and report.unexplained == []
}

// Vehicles that each follow the last at a roomy gap, for as long as all pass within 30 s.
fn roomy_line(edit rng: random.Rng, shapes: [List<Int>], lead: Trip) -> List<Trip> {
  min_gap_mm = max(3050, (lead.kmh * 145.0).to_int() else panic("a low speed"))
  usual_gap_mm = rng.between(min_gap_mm, 7000)
  var line = List<Trip>(), behind_mm = 0
  for spacings_mm in shapes {
    behind_mm += spacings_mm.sum()
    if lead.time_after(behind_mm + 1000) - lead.time_us > 30 * second { break }
    line.push(Trip { ..lead, time_us: lead.time_after(behind_mm - spacings_mm.sum()), spacings_mm })
    behind_mm += usual_gap_mm + rng.below(500)
  }

  line
}

fn random_lead(edit rng: random.Rng) -> Trip {
  Trip {
    time_us: rng.between(23 * second, 62 * second),
    kmh: 6.0 + 30.0 * rng.float(),
    direction: Direction.all[rng.below(2)],
  }
}

// This goes by what really passed, and not by the rule for cutting.
test "any line of trucks with roomy gaps is read right, if it passes within 30 s" (seed: Int) {
  var rng = random.new(seed)
  (lead, wheelbase_mm) = (random_lead(edit rng), rng.between(4300, 7100))
  shapes = List.filled_by(rng.between(2, 30), _ => List.filled(1, wheelbase_mm + rng.below(300)))
  ahead = early_cars(rng.between(0, 5), lead.direction)
  expect is_read_right(ahead + roomy_line(edit rng, shapes, lead))
}

// Whether these vehicles of one lane, if taken together, could be cut into several of the table.
fn can_be_cut_together(neighbors: [Vehicle]) -> Bool {
  axles: List<Axle> = neighbors.flat_map(vehicle => vehicle.axles)
  joined = vehicles.measure(axles, usual_site.hose_gap_mm, class_table)
  joined.class_id is none and can_be_cut(joined, 0, axles.size - 1)
}

test "no unclassified vehicle could be cut together with its neighbors within 30 s" (seed: Int) {
  var rng = random.new(seed)
  lead = random_lead(edit rng)

  // Most are long enough to pass for a gap, and a few aren't in the table.
  shapes = List<List<Int>>.filled_by(rng.between(2, 30), _ => match rng.below(20) {
    0 => [8000]
    1..=3 => random_shapes(edit rng)[0]
    else => [rng.between(3300, 7400)]
  })

  expect_nothing_left_to_cut(early_cars(5, lead.direction) + roomy_line(edit rng, shapes, lead))
}

// Each vehicle is its time of arrival and its spacings.
fn line_at(kmh: F64, arrivals: [(Int, List<Int>)]) -> List<Trip> {
  arrivals.map(((time_us, spacings_mm)) => Trip { time_us, kmh, spacings_mm })
}

fn line_with_a_semi() -> List<Trip> {
  line_at(26.31290479433393, [
    (27_753_232, [3733]),
    (28_876_209, [3958]),
    (30_086_475, [3340, 6667, 1111, 1792]),
    (32_528_896, [5987]),
    (34_015_254, [6282]),
    (35_488_205, [8000]),
    (37_259_959, [3361]),
    (38_350_785, [6976]),
    (39_962_329, [3652]),
    (41_135_381, [6089]),
    (42_609_836, [6581]),
    (44_167_201, [2733]),
    (45_217_940, [4030]),
    (46_394_959, [4831]),
    (47_674_590, [6852]),
    (49_267_254, [5805]),
    (50_702_169, [8000]),
    (52_423_165, [3856]),
    (53_590_197, [8000]),
  ])
}

fn line_with_a_tandem() -> List<Trip> {
  line_at(35.6230942467127, [
    (24_589_333, [3327]),
    (25_500_169, [5975]),
    (26_690_330, [5080]),
    (27_760_130, [4199]),
    (28_741_201, [5099, 1412]),
    (29_970_067, [5795]),
    (31_115_863, [5851]),
    (32_295_210, [5138]),
    (33_367_638, [7384]),
    (34_659_261, [4085]),
    (35_640_130, [7269]),
    (36_954_794, [2459]),
    (37_785_997, [6516]),
    (39_008_597, [8000]),
    (40_396_730, [3418]),
    (41_291_397, [2924]),
    (42_162_315, [4658]),
    (43_176_736, [2797]),
    (44_028_352, [8000]),
    (45_412_746, [3575]),
    (46_363_601, [2747]),
  ])
}

// The test above once drew these lines. Each has vehicles that the table lacks, and is passing 30 s
// after the first car, where a search would end if it didn't wait for them.
test "a line's front isn't reported from one reading of it, and its back from another" {
  expect_nothing_left_to_cut(early_cars(5) + each(line_with_a_semi(), line_with_a_tandem()))
}

// The trips are all in one direction.
fn expect_nothing_left_to_cut(trips: [Trip]) {
  found = survey(pulses_of(trips)).vehicles
  lane = found.filter(vehicle => vehicle.direction == trips[0].direction)
  for first in 0..lane.size {
    for last in first..lane.size {
      neighbors = lane[first..last + 1]
      is_brief = lane[last].axles.all(axle => axle.exit_us() - lane[first].time_us <= 30 * second)
      if is_brief and neighbors.any(vehicle => vehicle.class_id is none) {
        expect not can_be_cut_together(neighbors)
      }
    }
  }
}
