// Works out an average day, one time of day at a time. So a quarter that's left out doesn't count
// as an empty road.

import ./local_time { UtcOffset, quarter_min, quarters_per_day, time_of_day }
import ./peaks { HalfOfDay, Load, at_time, busiest_hour, quarters_per_hour }
import ./pulses { Direction }
import ./totals { Flow, Quarter }

// A mean number of vehicles in each direction. No mean is rounded.
pub data MeanTraffic { a_to_b: F64, b_to_a: F64 }

// One local time of day. It has no mean if it has no reliable quarters.
pub data AverageQuarter { reliable_quarters: Int, mean: MeanTraffic? }

pub data ClassMean { class_id: Int, vehicles: F64 }

// The sums of the 96 means in one direction.
pub data AverageFlow {
  vehicles: F64,
  // Each class of the table once, in the table's order, even if it had no vehicles.
  by_class: List<ClassMean>,
  unclassified: F64,
}

pub data AverageTotals { a_to_b: AverageFlow, b_to_a: AverageFlow }

// The four times in a row whose means add up to most. The earliest wins a tie.
pub data AveragePeakHour {
  // When it begins, in minutes after local midnight.
  start_min: Int,
  // In both directions together.
  vehicles: F64,
}

pub data AverageDay {
  // The 96 local times of day, from midnight.
  times: List<AverageQuarter>,
  // None unless every time has a mean.
  totals: AverageTotals?,
  // A morning hour is one that begins before noon. Each is none if no such hour had a vehicle.
  morning_peak: AveragePeakHour?,
  afternoon_peak: AveragePeakHour?,
}

// Its means are of these quarters, its peaks begin where those are busiest, and it has totals just
// when there's a quarter for every time.
pub spec fn AverageDay.averages(self, reliable: [Quarter], offset: Int) -> Bool {
  opaque
  @times.size == 96
    and (every time, average in @times { average.averages(at_time(reliable, time, offset)) })
    and (@totals is not none) == (every time in 0..96 { at_time(reliable, time, offset).size > 0 })
    and is_peak_of(@morning_peak, reliable, :morning, offset)
    and is_peak_of(@afternoon_peak, reliable, :afternoon, offset)
}

spec fn AverageQuarter.averages(self, quarters: [Quarter]) -> Bool {
  @reliable_quarters == quarters.size and match @mean {
    some(mean) => quarters.size > 0
      and is_mean(mean.a_to_b, vehicles_going(:a_to_b, quarters), @reliable_quarters)
      and is_mean(mean.b_to_a, vehicles_going(:b_to_a, quarters), @reliable_quarters)
    none => quarters.size == 0
  }
}

spec fn is_mean(mean: F64, vehicles: Int, quarters: Int) -> Bool {
  0 <= vehicles <= 1 << 78
    and 0 <= quarters <= 1 << 30
    and identical(mean, F64(vehicles) / F64(quarters))
}

spec fn vehicles_going(direction: Direction, quarters: [Quarter]) -> Int {
  quarters.sum(quarter => quarter.flow(direction).vehicles)
}

spec fn is_peak_of(
  peak: AveragePeakHour?,
  reliable: [Quarter],
  half: HalfOfDay,
  offset: Int,
) -> Bool {
  start = peak.map(hour => hour.start_min / 15)
  peaks.is_peak(
    start,
    peaks.quarters_by_time(reliable, offset),
    peaks.vehicles_by_time(reliable, offset),
    half,
  ) and if peak is some(hour) { hour.start_min % 15 == 0 }
}

// An i128 can't overflow, however long the survey is.
data FlowSums { vehicles: i128 = 0, by_class: List<i128>, unclassified: i128 = 0 }

spec fn FlowSums.could_be_of(self, quarters: Int, class_count: Int) -> Bool {
  0 <= @vehicles <= quarters * (1 << 48)
    and 0 <= @unclassified <= quarters * (1 << 48)
    and @by_class.size == class_count
    and every count in @by_class { 0 <= count <= quarters * (1 << 48) }
}

fn FlowSums.add(edit self, flow: Flow) {
  proved require @could_be_of(1 << 30, flow.by_class.size)
  proved require every count in flow.by_class { 0 <= count.vehicles <= 1 << 48 }
  proved require 0 <= flow.vehicles <= 1 << 48 and 0 <= flow.unclassified <= 1 << 48
  claim @vehicles == old @vehicles + flow.vehicles
  claim @unclassified == old @unclassified + flow.unclassified
  claim @by_class.size == flow.by_class.size
    and every at, count in @by_class { count == (old @by_class)[at] + flow.by_class[at].vehicles }

  @vehicles += flow.vehicles
  for at in 0..@by_class.size { @by_class[at] += flow.by_class[at].vehicles }
  @unclassified += flow.unclassified
}

// The quarters at one time of day, added up.
data Sums { quarters: Int = 0, a_to_b: FlowSums, b_to_a: FlowSums }

spec fn Sums.is_of(self, quarters: [Quarter]) -> Bool {
  @quarters == quarters.size
    and @a_to_b.vehicles == vehicles_going(:a_to_b, quarters)
    and @b_to_a.vehicles == vehicles_going(:b_to_a, quarters)
}

spec fn Sums.is_in_range(self, class_count: Int) -> Bool {
  0 <= @quarters <= 1 << 30
    and @a_to_b.could_be_of(@quarters, class_count)
    and @b_to_a.could_be_of(@quarters, class_count)
}

fn Sums.flow(self, direction: Direction) -> read FlowSums {
  if direction is :a_to_b { @a_to_b } else { @b_to_a }
}

fn Sums.vehicles(self) -> i128 {
  proved require 0 <= @a_to_b.vehicles <= 1 << 78 and 0 <= @b_to_a.vehicles <= 1 << 78

  @a_to_b.vehicles + @b_to_a.vehicles
}

fn Sums.mean_of(self, vehicles: i128) -> F64 { F64(vehicles) / F64(@quarters) }

fn Sums.average(self) -> AverageQuarter {
  if @quarters == 0 { return AverageQuarter { reliable_quarters: 0, mean: none } }
  mean = MeanTraffic { a_to_b: @mean_of(@a_to_b.vehicles), b_to_a: @mean_of(@b_to_a.vehicles) }
  AverageQuarter { reliable_quarters: @quarters, mean }
}

// The sums for each time of day, over any number of days.
pub type Profile {
  pub readonly offset: UtcOffset,
  pub readonly class_ids: List<Int>,
  times: List<Sums>,
  // The quarters that it's of, which only the claims use.
  pub readonly added: ProofOnly<List<Quarter>> = proof_only([]),
}
  claim @times.size == 96 and every sums in @times { sums.is_in_range(@class_ids.size) }
  claim every time, sums in @times { sums.is_of(at_time(@added, time, @offset)) }

pub fn Profile.new(offset: UtcOffset, class_ids: [Int]) -> Profile {
  claim result.offset == offset and result.class_ids == class_ids and result.added.size == 0

  empty = FlowSums { by_class: List.filled(class_ids.size, i128(0)) }
  times = List.filled(quarters_per_day, Sums { a_to_b: empty, b_to_a: empty })
  Profile { offset, class_ids, times }
}

pub fn Profile.add(edit self, quarter: Quarter) {
  proved require quarter.can_be_added(@class_ids) and @added.size < 1 << 30
  claim identical(@added, old @added + [quarter])
  claim @offset == old @offset and @class_ids == old @class_ids

  @added = proof_only(@added + [quarter])
  edit sums = @times[time_of_day(quarter.from_us, @offset)]
  sums.quarters += 1
  sums.a_to_b.add(quarter.a_to_b)
  sums.b_to_a.add(quarter.b_to_a)
}

pub fn Profile.average(self) -> AverageDay {
  claim result.averages(@added, @offset)

  AverageDay {
    times: @times.map(sums => sums.average()),
    totals: @totals(),
    morning_peak: @peak_hour(:morning),
    afternoon_peak: @peak_hour(:afternoon),
  }
}

fn Profile.peak_hour(self, half: HalfOfDay) -> AveragePeakHour? {
  claim is_peak_of(result, @added, half, @offset)

  loads = @times.map(sums => Load { quarters: sums.quarters, vehicles: sums.vehicles() })
  prove peaks.quarters_in(loads) == peaks.quarters_by_time(@added, @offset)
  prove peaks.vehicles_in(loads) == peaks.vehicles_by_time(@added, @offset)
  start = try busiest_hour(loads, half)
  AveragePeakHour {
    start_min: start * quarter_min,
    vehicles: sum_of_means(@times[start..start + quarters_per_hour], sums => sums.vehicles()),
  }
}

fn Profile.totals(self) -> AverageTotals? {
  claim (result is not none) == every time in 0..96 { at_time(@added, time, @offset).size > 0 }

  if @times.any(sums => sums.quarters == 0) { return none }
  AverageTotals { a_to_b: @total_flow(:a_to_b), b_to_a: @total_flow(:b_to_a) }
}

fn Profile.total_flow(self, direction: Direction) -> AverageFlow {
  AverageFlow {
    vehicles: sum_of_means(@times, sums => sums.flow(direction).vehicles),
    by_class: List.filled_by(@class_ids.size, at => {
      vehicles = sum_of_means(@times, sums => sums.flow(direction).by_class[at])
      ClassMean { class_id: @class_ids[at], vehicles }
    }),
    unclassified: sum_of_means(@times, sums => sums.flow(direction).unclassified),
  }
}

fn sum_of_means(times: [Sums], vehicles_in: fn(Sums) -> i128) -> F64 {
  var total = 0.0
  for sums in times { total += sums.mean_of(vehicles_in(sums)) }

  total
}

// The average of a week with five such weekdays and two such weekend days.
pub fn daily_traffic(weekday: AverageDay, weekend: AverageDay) -> MeanTraffic? {
  claim (result is not none) == (weekday.totals is not none and weekend.totals is not none)

  (work, rest) = (try weekday.totals, try weekend.totals)
  MeanTraffic {
    a_to_b: (5.0 * work.a_to_b.vehicles + 2.0 * rest.a_to_b.vehicles) / 7.0,
    b_to_a: (5.0 * work.b_to_a.vehicles + 2.0 * rest.b_to_a.vehicles) / 7.0,
  }
}
