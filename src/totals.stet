// Adds up each quarter hour.

import ./classes { ClassRow }
import ./pulses { Direction, Pulse, Time }
import ./vehicles { Vehicle }

export const quarter_us = 900_000_000

pub data ClassCount { class_id: Int, vehicles: Int }

// The traffic in one direction.
pub data Flow {
  vehicles: Int,
  // Each class of the table once, in the table's order, even if it had no vehicles.
  by_class: List<ClassCount>,
  unclassified: Int,
  // None if there were no vehicles.
  mean_speed_kmh: F64?,
}

// Whether a quarter's totals can be used. If several of these apply, the first is given.
//   hose_failed: it overlaps an outage.
//   noisy: over a tenth of its hits are unexplained, as with a hose that works only now and then.
//   partial: the survey covered only some of the quarter hour.
pub type Reliability = hose_failed | noisy | partial | reliable

// A vehicle is counted in the quarter hour of its time_us.
pub data Quarter {
  // The time that's covered, which includes from_us and not to_us. It's a quarter hour by the
  // clock, or less at the start and end of the survey.
  from_us: Int,
  to_us: Int,
  reliability: Reliability,
  a_to_b: Flow,
  b_to_a: Flow,
  unexplained: Int,
}

// What has been found, but isn't in a Quarter yet.
pub type Totals {
  // Where the next Quarter begins.
  pub readonly from_us: Int,
  vehicles: List<Vehicle> = [],
  unexplained: List<Pulse> = [],
}

pub fn Totals.new(start_us: Time) -> Totals { Totals { from_us: start_us } }

pub fn Totals.add(edit self, vehicles: [Vehicle], unexplained: [Pulse]) {
  @vehicles.extend(vehicles)
  @unexplained.extend(unexplained)
}

// The end of the quarter hour that this time is in.
pub fn quarter_end(time_us: Int) -> Int { (time_us / quarter_us + 1) * quarter_us }

// Ends the next Quarter at to_us. Everything before then has to have been added.
pub fn Totals.close(edit self, to_us: Int, has_outage: Bool, rows: [ClassRow]) -> Quarter {
  passed = @vehicles.filter(vehicle => vehicle.time_us < to_us)
  unexplained = @unexplained.count(pulse => pulse.time_us < to_us)
  axles = passed.sum(vehicle => vehicle.axles.size)
  quarter = Quarter {
    from_us: @from_us,
    to_us,
    reliability: reliability(has_outage, axles, unexplained, to_us - @from_us),
    a_to_b: flow(passed, :a_to_b, rows),
    b_to_a: flow(passed, :b_to_a, rows),
    unexplained,
  }

  @from_us = to_us
  @vehicles.retain(vehicle => vehicle.time_us >= to_us)
  @unexplained.retain(pulse => pulse.time_us >= to_us)
  quarter
}

fn reliability(has_outage: Bool, axles: Int, unexplained: Int, covered_us: Int) -> Reliability {
  if has_outage { return :hose_failed }

  // One stray pulse can't be a lost vehicle, however quiet the road is.
  if unexplained >= 2 and 10 * unexplained > 2 * axles + unexplained { return :noisy }
  if covered_us < quarter_us { :partial } else { :reliable }
}

fn flow(passed: [Vehicle], direction: Direction, rows: [ClassRow]) -> Flow {
  vehicles = passed.filter(vehicle => vehicle.direction == direction)
  var class_ids = List<Int>(), total_kmh = 0.0
  for row in rows { class_ids.push_unique(row.class_id) }
  for vehicle in vehicles { total_kmh += vehicle.speed_kmh }

  Flow {
    vehicles: vehicles.size,
    by_class: class_ids.map(class_id => {
      ClassCount { class_id, vehicles: vehicles.count(vehicle => vehicle.class_id == class_id) }
    }),
    unclassified: vehicles.count(vehicle => vehicle.class_id is none),
    mean_speed_kmh: if vehicles.is_empty() { none } else { total_kmh / F64(vehicles.size) },
  }
}
