// Finds the 85th percentile speed of any number of vehicles, in a fixed amount of memory.

import ./pairings { max_speed_kmh }
import ./pulses { Direction }
import ./vehicles { Vehicle }

// The speeds in one direction. An i128 can't overflow, however long the survey is.
data Spread {
  vehicles: i128,
  // For each whole km/h from 0 to max_speed_kmh, the vehicles whose rounded speed is at most that.
  within: List<i128>,
}

fn spread_of(passed: [Vehicle], direction: Direction) -> Spread {
  speeds_kmh = passed.filter_map(vehicle => {
    if vehicle.direction == direction { vehicle.speed_kmh } else { none }
  })

  Spread {
    vehicles: speeds_kmh.size,
    // A half rounds up, so it's over the limit.
    within: List.filled_by(max_speed_kmh + 1, limit => {
      i128(speeds_kmh.count(kmh => kmh < F64(limit) + 0.5))
    }),
  }
}

fn Spread.add(edit self, more: Spread) {
  @vehicles += more.vehicles
  for limit in 0..=max_speed_kmh { @within[limit] += more.within[limit] }
}

pub type Speeds { a_to_b: Spread, b_to_a: Spread }

pub fn Speeds.new(passed: [Vehicle]) -> Speeds {
  Speeds { a_to_b: spread_of(passed, :a_to_b), b_to_a: spread_of(passed, :b_to_a) }
}

pub fn Speeds.add(edit self, more: Speeds) {
  @a_to_b.add(more.a_to_b)
  @b_to_a.add(more.b_to_a)
}

// The lowest whole km/h that at least 85% of the vehicles don't exceed, or none without any.
pub fn Speeds.percentile_85(self, direction: Direction) -> Int? {
  spread = if direction is :a_to_b { @a_to_b } else { @b_to_a }
  if spread.vehicles == 0 { return none }
  spread.within.find_where(vehicles => 100 * vehicles >= 85 * spread.vehicles)
}
