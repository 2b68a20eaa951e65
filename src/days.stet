// Adds up a local day from its reliable quarters.

import ./local_time { UtcOffset, quarter_min, quarters_per_day, time_of_day }
import ./peaks { HalfOfDay, Load, busiest_hour, quarters_per_hour }
import ./pulses { Direction }
import ./speeds { Speeds, is_85th }
import ./totals { ClassCount, Quarter }
import ./vehicles { Vehicle }

// A day's traffic in one direction.
pub data DayFlow {
  vehicles: Int,
  // Each class of the table once, in the table's order, even if it had no vehicles.
  by_class: List<ClassCount>,
  unclassified: Int,
  // The 85th percentile, or none if there were no vehicles.
  speed_85th_kmh: Int?,
}

// The busiest four reliable quarters in a row. The earliest wins a tie.
pub data PeakHour {
  // When it begins, in minutes after local midnight.
  start_min: Int,
  // In both directions together.
  vehicles: Int,
}

// All of a day's figures are from its reliable quarters alone, so they're low unless it's complete.
pub data Day {
  // The time that's covered on the logger's clock, which includes from_us and not to_us. It runs
  // between local midnights, or less at the start and end of the survey.
  from_us: Int,
  to_us: Int,
  reliable_quarters: Int,
  // All 96 of its quarters were reliable.
  complete: Bool,
  a_to_b: DayFlow,
  b_to_a: DayFlow,
  // A morning hour is one that begins before noon. Each is none if no such hour had a vehicle.
  morning_peak: PeakHour?,
  afternoon_peak: PeakHour?,
}

// Its counts are the sums of these quarters, and its peaks are theirs.
pub spec fn Day.adds_up(self, reliable: [Quarter], class_ids: [Int], offset: Int) -> Bool {
  opaque
  @reliable_quarters == reliable.size
    and @complete == (reliable.size == 96)
    and @a_to_b.adds_up(reliable, :a_to_b, class_ids)
    and @b_to_a.adds_up(reliable, :b_to_a, class_ids)
    and is_peak_of(@morning_peak, reliable, :morning, offset)
    and is_peak_of(@afternoon_peak, reliable, :afternoon, offset)
}

spec fn DayFlow.adds_up(self, reliable: [Quarter], direction: Direction, class_ids: [Int]) -> Bool {
  @vehicles == reliable.sum(quarter => quarter.flow(direction).vehicles)
    and @unclassified == reliable.sum(quarter => quarter.flow(direction).unclassified)
    and @by_class.size == class_ids.size
    and every at, entry in @by_class {
      entry.class_id == class_ids[at]
        and entry.vehicles == reliable.sum(quarter => quarter.flow(direction).in_class(at))
    }
}

spec fn is_peak_of(peak: PeakHour?, reliable: [Quarter], half: HalfOfDay, offset: Int) -> Bool {
  vehicles = peaks.vehicles_by_time(reliable, offset)
  start = peak.map(hour => hour.start_min / 15)
  peaks.is_peak(start, peaks.quarters_by_time(reliable, offset), vehicles, half)
    and if peak is some(hour) {
      at = hour.start_min / 15
      hour.start_min % 15 == 0 and 0 <= at <= 92 and hour.vehicles == vehicles[at..at + 4].sum()
    }
}

pub spec fn Day.has_speeds_of(self, passed: [Vehicle]) -> Bool {
  is_85th(@a_to_b.speed_85th_kmh, :a_to_b, passed)
    and is_85th(@b_to_a.speed_85th_kmh, :b_to_a, passed)
}

pub fn add_up(
  from_us: Int,
  to_us: Int,
  reliable: [Quarter],
  speeds: Speeds,
  class_ids: [Int],
  offset: UtcOffset,
) -> Day {
  proved require reliable.size <= 96
    and every quarter in reliable { quarter.can_be_added(class_ids) }
  claim result.from_us == from_us and result.to_us == to_us
  claim result.adds_up(reliable, class_ids, offset) and result.has_speeds_of(speeds.counted)

  Day {
    from_us,
    to_us,
    reliable_quarters: reliable.size,
    complete: reliable.size == quarters_per_day,
    a_to_b: day_flow(reliable, speeds, :a_to_b, class_ids),
    b_to_a: day_flow(reliable, speeds, :b_to_a, class_ids),
    morning_peak: peak_hour(reliable, :morning, offset),
    afternoon_peak: peak_hour(reliable, :afternoon, offset),
  }
}

fn day_flow(
  reliable: [Quarter],
  speeds: Speeds,
  direction: Direction,
  class_ids: [Int],
) -> DayFlow {
  proved require reliable.size <= 96
    and every quarter in reliable { quarter.can_be_added(class_ids) }
  claim result.adds_up(reliable, direction, class_ids)
  claim is_85th(result.speed_85th_kmh, direction, speeds.counted)

  DayFlow {
    vehicles: reliable.sum(quarter => quarter.flow(direction).vehicles),
    by_class: List.filled_by(class_ids.size, at => {
      proof sum_bounds(reliable, quarter => quarter.flow(direction).in_class(at), 0, 1 << 48)
      vehicles = reliable.sum(quarter => quarter.flow(direction).by_class[at].vehicles)
      ClassCount { class_id: class_ids[at], vehicles }
    }),
    unclassified: reliable.sum(quarter => quarter.flow(direction).unclassified),
    speed_85th_kmh: speeds.percentile_85(direction),
  }
}

fn peak_hour(reliable: [Quarter], half: HalfOfDay, offset: UtcOffset) -> PeakHour? {
  proved require reliable.size <= 96 and every quarter in reliable {
    0 <= quarter.a_to_b.vehicles <= 1 << 48 and 0 <= quarter.b_to_a.vehicles <= 1 << 48
  }

  claim is_peak_of(result, reliable, half, offset)

  var loads = List.filled(quarters_per_day, Load { quarters: 0, vehicles: 0 })
  for at, quarter in reliable {
    invariant loads.size == 96 and every time, load in loads {
      load.quarters == peaks.at_time(reliable[..at], time, offset).size
        and load.vehicles == peaks.vehicles_at(reliable[..at], time, offset)
        and 0 <= load.vehicles <= at << 49
    }

    edit load = loads[time_of_day(quarter.from_us, offset)]
    load.quarters += 1
    load.vehicles += quarter.a_to_b.vehicles + quarter.b_to_a.vehicles
  }

  prove peaks.quarters_in(loads) == peaks.quarters_by_time(reliable, offset)
  prove peaks.vehicles_in(loads) == peaks.vehicles_by_time(reliable, offset)
  prove every load in loads { 0 <= load.vehicles <= 96 << 49 }

  start = try busiest_hour(loads, half)
  hour = loads[start..start + quarters_per_hour]
  proof sum_bounds(hour, load => load.vehicles, 0, 96 << 49)
  PeakHour { start_min: start * quarter_min, vehicles: Int(hour.sum(load => load.vehicles)) }
}
