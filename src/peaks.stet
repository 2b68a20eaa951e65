// Finds the peak hours of a day, or of an average day.

import ./fractions { Fraction }
import ./local_time { TimeOfDay, place_in_day }
import ./totals { Quarter }

pub const quarters_per_hour = 4

// The reliable quarters at one time of day, and all their vehicles in both directions. A single day
// has at most one such quarter.
pub data Load { quarters: Int, vehicles: i128 }

// The times of day when a peak hour may begin. The afternoon's last hour ends at midnight.
pub table HalfOfDay | first: TimeOfDay | last: TimeOfDay {
  morning           | 0                | 47
  afternoon         | 48               | 92
}

// It's small enough for an hour's total to be exact. No survey has as many as 2^30 quarters.
pub spec fn Load.is_in_range(self) -> Bool {
  0 <= @quarters <= 1 << 30 and 0 <= @vehicles <= 1 << 100
}

// In these, `n` has the number of quarters at each time of day, and `v` their vehicles. The hour
// from `at` has v[at] / n[at] + … + v[at + 3] / n[at + 3] vehicles, which is its top / its bottom.
spec fn hour_top(n: [Int], v: [Int], at: Int) -> Int {
  opaque
  if not (0 <= at and at + 4 <= min(n.size, v.size)) { return 0 }
  v[at] * n[at + 1] * n[at + 2] * n[at + 3]
    + n[at] * v[at + 1] * n[at + 2] * n[at + 3]
    + n[at] * n[at + 1] * v[at + 2] * n[at + 3]
    + n[at] * n[at + 1] * n[at + 2] * v[at + 3]
}

spec fn hour_bottom(n: [Int], at: Int) -> Int {
  opaque
  if not (0 <= at and at + 4 <= n.size) { return 0 }
  n[at] * n[at + 1] * n[at + 2] * n[at + 3]
}

spec fn is_busier(n: [Int], v: [Int], at: Int, other: Int) -> Bool {
  opaque
  hour_top(n, v, at) * hour_bottom(n, other) > hour_top(n, v, other) * hour_bottom(n, at)
}

spec fn has_four_means(n: [Int], at: Int) -> Bool {
  0 <= at and at + 4 <= n.size and every time in at..at + 4 { n[time] > 0 }
}

spec fn could_be_peak(n: [Int], v: [Int], at: Int, half: HalfOfDay) -> Bool {
  has_four_means(n, at) and (15 * at < 12 * 60) == (half is :morning) and hour_top(n, v, at) > 0
}

// It's the earliest of the busiest hours, or none if no hour could be the peak.
pub spec fn is_peak(start: Int?, n: [Int], v: [Int], half: HalfOfDay) -> Bool {
  opaque
  (if start is some(peak) { could_be_peak(n, v, peak, half) }) and every at in 0..96 {
    if could_be_peak(n, v, at, half) {
      start is some(peak)
        and if at < peak { is_busier(n, v, peak, at) } else { not is_busier(n, v, at, peak) }
    }
  }
}

pub spec fn at_time(quarters: [Quarter], time: Int, offset: Int) -> [Quarter] {
  quarters.filter(quarter => place_in_day(quarter.from_us, offset) == time)
}

pub spec fn vehicles_at(quarters: [Quarter], time: Int, offset: Int) -> Int {
  at_time(quarters, time, offset).sum(quarter => quarter.a_to_b.vehicles + quarter.b_to_a.vehicles)
}

// For each time of day, how many of these quarters are at it, and how many vehicles those have.
pub spec fn quarters_by_time(quarters: [Quarter], offset: Int) -> [Int] {
  range_list(0, 96).map(time => at_time(quarters, time, offset).size)
}

pub spec fn vehicles_by_time(quarters: [Quarter], offset: Int) -> [Int] {
  range_list(0, 96).map(time => vehicles_at(quarters, time, offset))
}

pub spec fn quarters_in(loads: [Load]) -> [Int] { loads.map(load => load.quarters) }
pub spec fn vehicles_in(loads: [Load]) -> [Int] { loads.map(load => load.vehicles) }

// Returns when the hour begins whose four means add up to most, or none if no hour with four means
// has a vehicle. There's a load for each time of day.
pub fn busiest_hour(loads: [Load], half: HalfOfDay) -> TimeOfDay? {
  proved require loads.size == 96 and every load in loads { load.is_in_range() }
  claim is_peak(result, quarters_in(loads), vehicles_in(loads), half)
  claim if result is some(start) { start <= 92 }

  spec n = quarters_in(loads)
  spec v = vehicles_in(loads)
  var busiest: TimeOfDay? = none, most = Fraction {}
  for start in half.first..half.last + 1 {
    invariant match busiest {
      some(peak) => peak < start
        and could_be_peak(n, v, peak, half)
        and most.top() == hour_top(n, v, peak)
        and most.parts == hour_bottom(n, peak)
      none => most.top() == 0 and most.parts == 1
    }

    invariant every at in 0..start {
      if could_be_peak(n, v, at, half) {
        busiest is some(peak)
          and if at < peak { is_busier(n, v, peak, at) } else { not is_busier(n, v, at, peak) }
      }
    }

    if hour_total(loads, start) is some(total) and total.exceeds(most) {
      prove if busiest is not none {
        every at in 0..start {
          if could_be_peak(n, v, at, half) { is_busier(n, v, start, at) }
        }
      } by {
        if busiest is some(peak) { beats_the_rest(n, v, start, peak) }
      }

      (busiest, most) = (start, total)
    }
  }

  busiest
}

proof fn beats_the_rest(n: [Int], v: [Int], start: Int, peak: Int) {
  require has_four_means(n, start) and has_four_means(n, peak) and is_busier(n, v, start, peak)
  claim every at in 0..96 {
    if has_four_means(n, at) and (is_busier(n, v, peak, at) or not is_busier(n, v, at, peak)) {
      is_busier(n, v, start, at)
    }
  }
}

fn hour_total(loads: [Load], start: TimeOfDay) -> Fraction? {
  proved require start + 4 <= loads.size and every load in loads { load.is_in_range() }
  claim (result is not none) == has_four_means(quarters_in(loads), start)
  claim if result is some(total) {
    total.top() == hour_top(quarters_in(loads), vehicles_in(loads), start)
      and total.parts == hour_bottom(quarters_in(loads), start)
  }

  hour = loads[start..start + quarters_per_hour]
  if hour.any(load => load.quarters == 0) { return none }
  Fraction {}
    .plus(hour[0].vehicles, hour[0].quarters)
    .plus(hour[1].vehicles, hour[1].quarters)
    .plus(hour[2].vehicles, hour[2].quarters)
    .plus(hour[3].vehicles, hour[3].quarters)
}
