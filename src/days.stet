// Adds up a local day from its reliable quarters.

import ./local_time { UtcOffset, quarter_min, quarters_per_day, time_of_day }
import ./peaks { HalfOfDay, Load, busiest_hour, quarters_per_hour }
import ./pulses { Direction }
import ./speeds { Speeds }
import ./totals { ClassCount, Quarter }

// A day's traffic in one direction.
pub data DayFlow {
  vehicles: Int,
  // Each class of the table once, in the table's order, even if it had no vehicles.
  by_class: List<ClassCount>,
  unclassified: Int,
  // The 85th percentile, or none if there were no vehicles.
  speed_85th_kmh: Int?,
}

// The busiest four reliable quarters in a row. The earliest wins a tie.
pub data PeakHour {
  // When it begins, in minutes after local midnight.
  start_min: Int,
  // In both directions together.
  vehicles: Int,
}

// All of a day's figures are from its reliable quarters alone, so they're low unless it's complete.
pub data Day {
  // The time that's covered on the logger's clock, which includes from_us and not to_us. It runs
  // between local midnights, or less at the start and end of the survey.
  from_us: Int,
  to_us: Int,
  reliable_quarters: Int,
  // All 96 of its quarters were reliable.
  complete: Bool,
  a_to_b: DayFlow,
  b_to_a: DayFlow,
  // A morning hour is one that begins before noon. Each is none if no such hour had a vehicle.
  morning_peak: PeakHour?,
  afternoon_peak: PeakHour?,
}

pub fn add_up(
  from_us: Int,
  to_us: Int,
  reliable: [Quarter],
  speeds: Speeds,
  class_ids: [Int],
  offset: UtcOffset,
) -> Day {
  Day {
    from_us,
    to_us,
    reliable_quarters: reliable.size,
    complete: reliable.size == quarters_per_day,
    a_to_b: day_flow(reliable, speeds, :a_to_b, class_ids),
    b_to_a: day_flow(reliable, speeds, :b_to_a, class_ids),
    morning_peak: peak_hour(reliable, :morning, offset),
    afternoon_peak: peak_hour(reliable, :afternoon, offset),
  }
}

fn day_flow(
  reliable: [Quarter],
  speeds: Speeds,
  direction: Direction,
  class_ids: [Int],
) -> DayFlow {
  DayFlow {
    vehicles: reliable.sum(quarter => quarter.flow(direction).vehicles),
    by_class: List.filled_by(class_ids.size, at => {
      vehicles = reliable.sum(quarter => quarter.flow(direction).by_class[at].vehicles)
      ClassCount { class_id: class_ids[at], vehicles }
    }),
    unclassified: reliable.sum(quarter => quarter.flow(direction).unclassified),
    speed_85th_kmh: speeds.percentile_85(direction),
  }
}

fn peak_hour(reliable: [Quarter], half: HalfOfDay, offset: UtcOffset) -> PeakHour? {
  loads = List.filled_by(quarters_per_day, time => {
    then = reliable.filter(quarter => time_of_day(quarter.from_us, offset) == time)
    Load { quarters: then.size, vehicles: then.sum(quarter => quarter.vehicles()) }
  })

  start = try busiest_hour(loads, half)
  PeakHour {
    start_min: start * quarter_min,
    vehicles: Int(loads[start..start + quarters_per_hour].sum(load => load.vehicles)),
  }
}
