// Works out an average day, one time of day at a time. So a quarter that's left out doesn't count
// as an empty road.

import ./local_time { TimeOfDay, quarter_min, quarters_per_day }
import ./peaks { HalfOfDay, Load, busiest_hour, quarters_per_hour }
import ./pulses { Direction }
import ./totals { Flow, Quarter }

// A mean number of vehicles in each direction. No mean is rounded.
pub data MeanTraffic { a_to_b: F64, b_to_a: F64 }

// One local time of day. It has no mean if it has no reliable quarters.
pub data AverageQuarter { reliable_quarters: Int, mean: MeanTraffic? }

pub data ClassMean { class_id: Int, vehicles: F64 }

// The sums of the 96 means in one direction.
pub data AverageFlow {
  vehicles: F64,
  // Each class of the table once, in the table's order, even if it had no vehicles.
  by_class: List<ClassMean>,
  unclassified: F64,
}

pub data AverageTotals { a_to_b: AverageFlow, b_to_a: AverageFlow }

// The four times in a row whose means add up to most. The earliest wins a tie.
pub data AveragePeakHour {
  // When it begins, in minutes after local midnight.
  start_min: Int,
  // In both directions together.
  vehicles: F64,
}

pub data AverageDay {
  // The 96 local times of day, from midnight.
  times: List<AverageQuarter>,
  // None unless every time has a mean.
  totals: AverageTotals?,
  // A morning hour is one that begins before noon. Each is none if no such hour had a vehicle.
  morning_peak: AveragePeakHour?,
  afternoon_peak: AveragePeakHour?,
}

// An i128 can't overflow, however long the survey is.
data FlowSums { vehicles: i128 = 0, by_class: List<i128>, unclassified: i128 = 0 }

fn FlowSums.add(edit self, flow: Flow) {
  @vehicles += flow.vehicles
  for at in 0..@by_class.size { @by_class[at] += flow.by_class[at].vehicles }
  @unclassified += flow.unclassified
}

// The quarters at one time of day, added up.
data Sums { quarters: Int = 0, a_to_b: FlowSums, b_to_a: FlowSums }

fn Sums.flow(self, direction: Direction) -> read FlowSums {
  if direction is :a_to_b { @a_to_b } else { @b_to_a }
}

fn Sums.vehicles(self) -> i128 { @a_to_b.vehicles + @b_to_a.vehicles }

fn Sums.mean_of(self, vehicles: i128) -> F64 { F64(vehicles) / F64(@quarters) }

fn Sums.average(self) -> AverageQuarter {
  if @quarters == 0 { return AverageQuarter { reliable_quarters: 0, mean: none } }
  mean = MeanTraffic { a_to_b: @mean_of(@a_to_b.vehicles), b_to_a: @mean_of(@b_to_a.vehicles) }
  AverageQuarter { reliable_quarters: @quarters, mean }
}

// The sums for each time of day, over any number of days.
pub type Profile { class_ids: List<Int>, times: List<Sums> }

pub fn Profile.new(class_ids: [Int]) -> Profile {
  empty = FlowSums { by_class: List.filled(class_ids.size, i128(0)) }
  Profile { class_ids, times: List.filled(quarters_per_day, Sums { a_to_b: empty, b_to_a: empty }) }
}

pub fn Profile.add(edit self, time: TimeOfDay, quarter: Quarter) {
  edit sums = @times[time]
  sums.quarters += 1
  sums.a_to_b.add(quarter.a_to_b)
  sums.b_to_a.add(quarter.b_to_a)
}

pub fn Profile.average(self) -> AverageDay {
  AverageDay {
    times: @times.map(sums => sums.average()),
    totals: @totals(),
    morning_peak: @peak_hour(:morning),
    afternoon_peak: @peak_hour(:afternoon),
  }
}

fn Profile.peak_hour(self, half: HalfOfDay) -> AveragePeakHour? {
  loads = @times.map(sums => Load { quarters: sums.quarters, vehicles: sums.vehicles() })
  start = try busiest_hour(loads, half)
  AveragePeakHour {
    start_min: start * quarter_min,
    vehicles: sum_of_means(@times[start..start + quarters_per_hour], sums => sums.vehicles()),
  }
}

fn Profile.totals(self) -> AverageTotals? {
  if @times.any(sums => sums.quarters == 0) { return none }
  AverageTotals { a_to_b: @total_flow(:a_to_b), b_to_a: @total_flow(:b_to_a) }
}

fn Profile.total_flow(self, direction: Direction) -> AverageFlow {
  AverageFlow {
    vehicles: sum_of_means(@times, sums => sums.flow(direction).vehicles),
    by_class: List.filled_by(@class_ids.size, at => {
      vehicles = sum_of_means(@times, sums => sums.flow(direction).by_class[at])
      ClassMean { class_id: @class_ids[at], vehicles }
    }),
    unclassified: sum_of_means(@times, sums => sums.flow(direction).unclassified),
  }
}

fn sum_of_means(times: [Sums], vehicles_in: fn(Sums) -> i128) -> F64 {
  var total = 0.0
  for sums in times { total += sums.mean_of(vehicles_in(sums)) }

  total
}

// The average of a week with five such weekdays and two such weekend days.
pub fn daily_traffic(weekday: AverageDay, weekend: AverageDay) -> MeanTraffic? {
  (work, rest) = (try weekday.totals, try weekend.totals)
  MeanTraffic {
    a_to_b: (5.0 * work.a_to_b.vehicles + 2.0 * rest.a_to_b.vehicles) / 7.0,
    b_to_a: (5.0 * work.b_to_a.vehicles + 2.0 * rest.b_to_a.vehicles) / 7.0,
  }
}
