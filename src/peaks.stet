// Finds the peak hours of a day, or of an average day.

import ./fractions { Fraction }
import ./local_time { TimeOfDay }

pub const quarters_per_hour = 4

// The reliable quarters at one time of day, and all their vehicles in both directions. A single day
// has at most one such quarter.
pub data Load { quarters: Int, vehicles: i128 }

// The times of day when a peak hour may begin. The afternoon's last hour ends at midnight.
pub table HalfOfDay | first: TimeOfDay | last: TimeOfDay {
  morning           | 0                | 47
  afternoon         | 48               | 92
}

// Returns when the hour begins whose four means add up to most, or none if no hour with four means
// has a vehicle. There's a load for each time of day.
pub fn busiest_hour(loads: [Load], half: HalfOfDay) -> TimeOfDay? {
  var busiest: TimeOfDay? = none, most = Fraction {}
  for start in half.first..=half.last {
    if hour_total(loads, start) is some(total) and total.exceeds(most) {
      (busiest, most) = (start, total)
    }
  }

  busiest
}

fn hour_total(loads: [Load], start: TimeOfDay) -> Fraction? {
  var total = Fraction {}
  for load in loads[start..start + quarters_per_hour] {
    if load.quarters == 0 { return none }
    total = total.plus(load.vehicles, load.quarters)
  }

  total
}
