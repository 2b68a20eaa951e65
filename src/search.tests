import ./pulses { Pulse }
import ./samples { Trip, class_table, pulses_of }

const empty_road = Lanes.new(20_000)

fn as_hits(pulses: [Pulse]) -> List<Signal> {
  pulses.map(pulse => Signal { pulse, is_echo: false, could_be_wheel: true })
}

fn find(pulses: [Pulse], hose_gap_mm: Int = 1000) -> List<List<Axle>> {
  signals = as_hits(pulses.sorted_by(pulse => pulse.time_us))
  find_vehicles(signals, empty_road, Settings { hose_gap_mm, classes: class_table })
}

// Whether each vehicle is found with exactly its own pulses.
fn is_read_right(trips: [Trip], hose_gap_mm: Int = 1000) -> Bool {
  find(pulses_of(trips, hose_gap_mm), hose_gap_mm) == trips.map(trip => trip.axles(hose_gap_mm))
}

// A car with this much road between the leader's last axle and its own first.
fn behind(leader: Trip, distance_mm: Int, kmh: F64) -> Trip {
  Trip { time_us: leader.time_after(leader.spacings_mm.sum() + distance_mm), kmh }
}

const shapes: List<List<Int>> = [
  [1400],
  [2700],
  [2700, 3500],
  [2900, 4000, 800],
  [4500, 1300],
  [3800, 1300, 9000, 1300],
  [3600, 6000, 1300, 1300],
]

test "a lone vehicle is found at any speed, even when the hoses are further apart than its axles" {
  trip = Trip {
    direction: each(Direction.all),
    kmh: each(6.0, 50.0, 130.0),
    spacings_mm: shapes[each(0..shapes.size)],
  }

  expect is_read_right([trip], each(100, 1000, 4880))
}

test "a vehicle that isn't in the table stays whole" {
  expect is_read_right([Trip { spacings_mm: [1900, 3000, 1400, 1400, 5000, 1400, 1400] }])
  expect is_read_right([Trip { spacings_mm: [8000] }])
  expect is_read_right([Trip { spacings_mm: [2700, 6500] }])
}

test "a vehicle that brakes hard stays whole" {
  expect is_read_right([
    Trip { kmh: 60.0, acceleration: -4.0, spacings_mm: shapes[each(0..shapes.size)] },
  ])
}

test "a close follower isn't a trailer, even at exactly the same speed" {
  (kmh, distance_mm) = each((10.0, 3500), (30.0, 5000), (50.0, 8000), (80.0, 12_000))
  leader = Trip { kmh }
  expect is_read_right([leader, behind(leader, distance_mm, kmh)])
}

test "a follower can't overtake between the hoses" {
  leader = Trip { kmh: 20.0 }
  (kmh, is_possible) = each((38.0, true), (42.0, false))
  expect is_read_right([leader, behind(leader, 3000, kmh)], 6000) == is_possible
}

test "where the table allows either, speed tells a trailer from a follower" {
  rows = class_table + [samples.row(9, [(2200, 3200), (2200, 9000), (2200, 3200)])]
  leader = Trip { kmh: 50.0 }
  (kmh, vehicle_count) = each((50.0, 1), (56.0, 2))

  signals = as_hits(pulses_of([leader, behind(leader, 8000, kmh)]))
  expect find_vehicles(signals, empty_road, Settings { hose_gap_mm: 1000, classes: rows }).size
    == vehicle_count
}

test "a line of identical cars is read as cars" {
  trips = List.filled_by(8, at => Trip { time_us: at * 1_000_000 })
  expect is_read_right(trips, each(500, 1000, 3000))
}

test "an oncoming car is told apart from a trailer, wherever they meet" {
  towing = Trip { kmh: 50.0, spacings_mm: [2700, 3500] }
  oncoming = Trip { time_us: 1_003_000 + 10_000 * each(0..60), kmh: 64.0, direction: :b_to_a }
  expect is_read_right([towing, oncoming])
}

test "a stray pulse in the middle of a car is left out" {
  stray = Pulse {
    hose: each(:a, :b),
    time_us: each(950_000, 1_030_000, 1_130_000, 1_230_000, 1_400_000),
  }

  expect find(pulses_of([Trip {}]) + [stray]) == [Trip {}.axles()]
}

test "three pulses, or one axle, make no vehicle" {
  var pulses = pulses_of([Trip {}])
  expect find(pulses[..2]) == []
  pulses.remove(each(0..4))
  expect find(pulses) == []
}

test "a vehicle has more than 16 axles only if the table says so" {
  axle_count = each(16, 17)
  trip = Trip { spacings_mm: List.filled(axle_count - 1, 1500) }
  expect is_read_right([trip]) == (axle_count == 16)

  rows = [samples.row(9, List.filled(axle_count - 1, (1400, 1600)))]
  signals = as_hits(pulses_of([trip]))
  expect find_vehicles(signals, empty_road, Settings { hose_gap_mm: 1000, classes: rows })
    == [trip.axles()]
}
