// Finds the 85th percentile speed of any number of vehicles, in a fixed amount of memory.

import ./pairings { max_speed_kmh }
import ./pulses { Direction }
import ./vehicles { Vehicle }

// The speeds in one direction. An i128 can't overflow, however long the survey is.
data Spread {
  vehicles: i128,
  // For each whole km/h from 0 to max_speed_kmh, the vehicles whose rounded speed is at most that.
  within: List<i128>,
}

spec fn count_going(direction: Direction, all: [Vehicle]) -> Int {
  all.count(vehicle => vehicle.direction == direction)
}

spec fn count_within(limit: Int, direction: Direction, all: [Vehicle]) -> Int {
  if not 0 <= limit <= 250 { return 0 }
  all.count(vehicle => vehicle.direction == direction and vehicle.speed_kmh < F64(limit) + 0.5)
}

spec fn Spread.is_of(self, direction: Direction, all: [Vehicle]) -> Bool {
  @vehicles == count_going(direction, all)
    and @within.size == 251
    and every limit in 0..251 { @within[limit] == count_within(limit, direction, all) }
}

// It's the lowest whole km/h, up to 250, that at least 85% of the rounded speeds don't exceed.
pub spec fn is_85th(kmh: Int?, direction: Direction, all: [Vehicle]) -> Bool {
  opaque
  total = count_going(direction, all)
  if total == 0 { return kmh is none }
  (if kmh is some(limit) { 100 * count_within(limit, direction, all) >= 85 * total })
    and every lower in 0..(kmh else 251) { 100 * count_within(lower, direction, all) < 85 * total }
}

fn spread_of(passed: [Vehicle], direction: Direction) -> Spread {
  claim result.is_of(direction, passed)

  var speeds_kmh = List<F64>()
  for at, vehicle in passed {
    invariant every limit in 0..251 {
      speeds_kmh.count(kmh => kmh < F64(limit) + 0.5)
        == count_within(limit, direction, passed[..at])
    }

    if vehicle.direction == direction { speeds_kmh.push(vehicle.speed_kmh) }
  }

  Spread {
    vehicles: speeds_kmh.size,
    // A half rounds up, so it's over the limit.
    within: List.filled_by(max_speed_kmh + 1, limit => {
      i128(speeds_kmh.count(kmh => kmh < F64(limit) + 0.5))
    }),
  }
}

fn Spread.add(edit self, more: Spread) {
  proved require @within.size == 251 and more.within.size == 251
  proved require every count in [@vehicles, more.vehicles] { 0 <= count <= 1 << 100 }
  proved require every limit in 0..251 {
    0 <= @within[limit] <= 1 << 100 and 0 <= more.within[limit] <= 1 << 100
  }

  claim @vehicles == old @vehicles + more.vehicles and @within.size == 251
  claim every limit in 0..251 { @within[limit] == (old @within)[limit] + more.within[limit] }

  @vehicles += more.vehicles
  for limit in 0..=max_speed_kmh { @within[limit] += more.within[limit] }
}

pub type Speeds {
  a_to_b: Spread,
  b_to_a: Spread,
  // The vehicles that they're of, which only the claims use.
  pub readonly counted: ProofOnly<List<Vehicle>>,
}
  claim @a_to_b.is_of(:a_to_b, @counted) and @b_to_a.is_of(:b_to_a, @counted)
  claim @counted.size <= 1 << 100

pub fn Speeds.new(passed: [Vehicle]) -> Speeds {
  claim identical(result.counted, passed)

  Speeds {
    a_to_b: spread_of(passed, :a_to_b),
    b_to_a: spread_of(passed, :b_to_a),
    counted: proof_only(passed),
  }
}

pub fn Speeds.add(edit self, more: Speeds) {
  proved require @counted.size + more.counted.size <= 1 << 100
  claim identical(@counted, old @counted + more.counted)

  @counted = proof_only(@counted + more.counted)
  @a_to_b.add(more.a_to_b)
  @b_to_a.add(more.b_to_a)
}

// The lowest whole km/h that at least 85% of the vehicles don't exceed, or none without any.
pub fn Speeds.percentile_85(self, direction: Direction) -> Int? {
  claim is_85th(result, direction, @counted)

  spread = if direction is :a_to_b { @a_to_b } else { @b_to_a }
  if spread.vehicles == 0 { return none }
  spread.within.find_where(vehicles => 100 * vehicles >= 85 * spread.vehicles)
}
