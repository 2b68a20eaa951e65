// Adds up a local day from its reliable quarters.

import ./local_time { quarters_per_day }
import ./pulses { Direction }
import ./totals { ClassCount, Quarter }

// A day's traffic in one direction.
pub data DayFlow {
  vehicles: Int,
  // Each class of the table once, in the table's order, even if it had no vehicles.
  by_class: List<ClassCount>,
  unclassified: Int,
}

// All of a day's figures are from its reliable quarters alone, so they're low unless it's complete.
pub data Day {
  // The time that's covered on the logger's clock, which includes from_us and not to_us. It runs
  // between local midnights, or less at the start and end of the survey.
  from_us: Int,
  to_us: Int,
  reliable_quarters: Int,
  // All 96 of its quarters were reliable.
  complete: Bool,
  a_to_b: DayFlow,
  b_to_a: DayFlow,
}

pub fn add_up(from_us: Int, to_us: Int, reliable: [Quarter], class_ids: [Int]) -> Day {
  Day {
    from_us,
    to_us,
    reliable_quarters: reliable.size,
    complete: reliable.size == quarters_per_day,
    a_to_b: day_flow(reliable, :a_to_b, class_ids),
    b_to_a: day_flow(reliable, :b_to_a, class_ids),
  }
}

fn day_flow(reliable: [Quarter], direction: Direction, class_ids: [Int]) -> DayFlow {
  DayFlow {
    vehicles: reliable.sum(quarter => quarter.flow(direction).vehicles),
    by_class: List.filled_by(class_ids.size, at => {
      vehicles = reliable.sum(quarter => quarter.flow(direction).by_class[at].vehicles)
      ClassCount { class_id: class_ids[at], vehicles }
    }),
    unclassified: reliable.sum(quarter => quarter.flow(direction).unclassified),
  }
}
