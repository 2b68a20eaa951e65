// Adds up each quarter hour.

import ./classes { ClassRow }
import ./pulses { Direction, Pulse, Time }
import ./speeds { Speeds }
import ./vehicles { Vehicle }

export const quarter_us = 900_000_000

pub data ClassCount { class_id: Int, vehicles: Int }

// The traffic in one direction.
pub data Flow {
  vehicles: Int,
  // Each class of the table once, in the table's order, even if it had no vehicles.
  by_class: List<ClassCount>,
  unclassified: Int,
  // None if there were no vehicles.
  mean_speed_kmh: F64?,
}

// Whether a quarter's totals can be used. If several of these apply, the first is given.
//   hose_failed: it overlaps an outage. One that was reported as silent before that showed stays so.
//   silent: it's touched by a silence on both hoses that lasted more than max_silence_us.
//   noisy: at least two of its pulses, and over a twentieth of those that aren't bounces, are
//     doubtful. That means unexplained, or in an unclassified vehicle with four or more axles.
//   partial: the survey covered only some of the quarter hour.
// A new mark goes last, so that the others keep their numbers in C.
pub type Reliability = hose_failed | noisy | partial | reliable | silent

// What went wrong with the hoses in a quarter, which its own pulses can't show.
pub data Faults { has_outage: Bool, has_silence: Bool }

// A vehicle is counted in the quarter hour of its time_us.
pub data Quarter {
  // The time that's covered, which includes from_us and not to_us. It's a quarter hour by the
  // clock, or less at the start and end of the survey.
  from_us: Int,
  to_us: Int,
  reliability: Reliability,
  a_to_b: Flow,
  b_to_a: Flow,
  unexplained: Int,
}

pub fn Quarter.flow(self, direction: Direction) -> read Flow {
  if direction is :a_to_b { @a_to_b } else { @b_to_a }
}

// The count of the class at this place in by_class.
pub spec fn Flow.in_class(self, at: Int) -> Int {
  if 0 <= at < @by_class.size { @by_class[at].vehicles } else { 0 }
}

// It lists these classes in this order, and each count is one that a list could hold.
pub spec fn Flow.can_be_added(self, class_ids: [Int]) -> Bool {
  0 <= @vehicles <= 1 << 48
    and 0 <= @unclassified <= 1 << 48
    and @by_class.size == class_ids.size
    and every at, entry in @by_class {
      entry.class_id == class_ids[at] and 0 <= entry.vehicles <= 1 << 48
    }
}

pub spec fn Quarter.can_be_added(self, class_ids: [Int]) -> Bool {
  @a_to_b.can_be_added(class_ids) and @b_to_a.can_be_added(class_ids)
}

spec fn arrivals(all: [Vehicle], direction: Direction, from_us: Int, to_us: Int) -> [Vehicle] {
  all.filter(vehicle => vehicle.direction == direction and from_us <= vehicle.time_us < to_us)
}

spec fn is_count_of(totals: Flow, passed: [Vehicle]) -> Bool {
  opaque
  totals.vehicles == passed.size
    and totals.unclassified == passed.count(vehicle => vehicle.class_id is none)
    and every entry in totals.by_class {
      entry.vehicles == passed.count(vehicle => vehicle.class_id == entry.class_id)
    }
}

// The quarter counts just those of these vehicles that arrived in it.
pub spec fn Quarter.counts(self, all: [Vehicle]) -> Bool {
  is_count_of(@a_to_b, arrivals(all, :a_to_b, @from_us, @to_us))
    and is_count_of(@b_to_a, arrivals(all, :b_to_a, @from_us, @to_us))
}

spec fn pulses_in(passed: [Vehicle]) -> Int { passed.sum(vehicle => 2 * vehicle.axles.size) }

// The quarter counts its unexplained pulses. Unless a hose failed or both were silent, it has the
// mark that they, its vehicles and its length call for.
pub spec fn Quarter.is_rated_by(self, all: [Vehicle], strays: [Pulse]) -> Bool {
  passed = all.filter(vehicle => @from_us <= vehicle.time_us < @to_us)
  doubtful = @unexplained
    + pulses_in(passed.filter(vehicle => vehicle.class_id is none and vehicle.axles.size >= 4))
  is_noisy = doubtful >= 2 and 20 * doubtful > @unexplained + pulses_in(passed)
  is_whole = @to_us - @from_us == 15 * 60 * 1_000_000
  @unexplained == strays.count(pulse => @from_us <= pulse.time_us < @to_us) and match @reliability {
    :hose_failed | :silent => true
    :noisy => is_noisy
    :partial => not is_noisy and not is_whole
    :reliable => not is_noisy and is_whole
  }
}

// It has each class of the table once, and no other.
spec fn is_class_list(class_ids: [Int], rows: [ClassRow]) -> Bool {
  every class_id: Int {
    class_ids.count_of(class_id) == Int(rows.any(row => row.class_id == class_id))
  }
}

spec fn Flow.has_classes_of(self, rows: [ClassRow]) -> Bool {
  is_class_list(@by_class.map(entry => entry.class_id), rows)
}

pub spec fn Quarter.has_classes_of(self, rows: [ClassRow]) -> Bool {
  @a_to_b.has_classes_of(rows) and @b_to_a.has_classes_of(rows)
}

// The quarters go from start_us to end_us with no gap or overlap, and each stays within one quarter
// hour of the clock.
pub spec fn covers(quarters: [Quarter], start_us: Int, end_us: Int) -> Bool {
  if quarters.size == 0 { return start_us == end_us }
  quarters[0].from_us == start_us
    and quarters[quarters.size - 1].to_us == end_us
    and (every at in 1..quarters.size {
      quarters[at].from_us == quarters[at - 1].to_us and quarters[at].from_us % quarter_us == 0
    })
    and every quarter in quarters {
      quarter.from_us < quarter.to_us
        and quarter.from_us / quarter_us == (quarter.to_us - 1) / quarter_us
    }
}

// Those of the vehicles that arrived in one of these quarters that's reliable, quarter by quarter.
pub spec fn in_reliable(quarters: [Quarter], all: [Vehicle]) -> [Vehicle] {
  last = quarters.last() else return []
  before = in_reliable(quarters[..quarters.size - 1], all)
  if last.reliability is not :reliable { return before }
  before + all.filter(vehicle => last.from_us <= vehicle.time_us < last.to_us)
}

// What has been found, but isn't in a Quarter yet.
pub type Totals {
  // Where the next Quarter begins.
  pub readonly from_us: Int,
  vehicles: List<Vehicle> = [],
  unexplained: List<Pulse> = [],
  // The whole survey so far, which only the claims use.
  pub readonly start_us: ProofOnly<Time>,
  pub readonly added: ProofOnly<List<Vehicle>> = proof_only([]),
  pub readonly strays: ProofOnly<List<Pulse>> = proof_only([]),
  pub readonly closed: ProofOnly<List<Quarter>> = proof_only([]),
}
  // The quarters so far cover the survey from its start, and count every vehicle that was added.
  claim @start_us <= @from_us and covers(@closed, @start_us, @from_us)
  claim every quarter in @closed { quarter.to_us <= @from_us and quarter.counts(@added) }
  claim every vehicle in @added { @start_us <= vehicle.time_us }
  claim identical(@vehicles, @added.filter(vehicle => vehicle.time_us >= @from_us))
  claim every quarter in @closed { quarter.is_rated_by(@added, @strays) }
  claim @unexplained == @strays.filter(pulse => pulse.time_us >= @from_us)

pub fn Totals.new(start_us: Time) -> Totals {
  Totals { from_us: start_us, start_us: proof_only(start_us) }
}

pub fn Totals.add(edit self, vehicles: [Vehicle], unexplained: [Pulse]) {
  // Nothing comes too late for its quarter.
  proved require every vehicle in vehicles { vehicle.time_us >= @from_us }
  proved require every pulse in unexplained { pulse.time_us >= @from_us }
  claim @strays == old @strays + unexplained
  claim identical(@added, old @added + vehicles) and identical(@closed, old @closed)
  claim @from_us == old @from_us and @start_us == old @start_us
  claim identical(in_reliable(@closed, @added), in_reliable(old @closed, old @added))

  proof later_vehicles_are_outside(@closed, @added, vehicles, @from_us)
  @added = proof_only(@added + vehicles)
  @strays = proof_only(@strays + unexplained)
  @vehicles.extend(vehicles)
  @unexplained.extend(unexplained)
}

// The end of the quarter hour that this time is in.
pub fn quarter_end(time_us: Time) -> Int { (time_us / quarter_us + 1) * quarter_us }

// The speeds in the next Quarter, if it ends at to_us.
pub fn Totals.speeds_before(self, to_us: Int) -> Speeds {
  claim identical(result.counted, @added.filter(vehicle => @from_us <= vehicle.time_us < to_us))
  claim result.counted.size <= 1 << 48

  proof periods_combine(@added, @strays, @from_us, to_us)
  Speeds.new(@vehicles.filter(vehicle => vehicle.time_us < to_us))
}

// Ends the next Quarter at to_us. Everything before then has to have been added.
pub fn Totals.close(edit self, to_us: Int, faults: Faults, rows: [ClassRow]) -> Quarter {
  proved require @from_us < to_us and @from_us / quarter_us == (to_us - 1) / quarter_us
  proved require @closed.size == 0 or @from_us % quarter_us == 0
  claim identical(@closed, old @closed + [result]) and identical(@added, old @added)
  claim result.from_us == old @from_us and result.to_us == to_us and @from_us == to_us
  claim (result.reliability is :hose_failed) == faults.has_outage
  claim (result.reliability is :silent) == (faults.has_silence and not faults.has_outage)
  claim result.has_classes_of(rows) and result.can_be_added(class_ids_of(rows))
  claim if result.reliability is :reliable { to_us - result.from_us == quarter_us }
  claim @start_us == old @start_us and @strays == old @strays

  prove identical(
    @vehicles.filter(vehicle => vehicle.time_us >= to_us),
    @added.filter(vehicle => vehicle.time_us >= to_us),
  ) by {
    later_filter_wins(@added, @strays, @from_us, to_us)
  }

  prove @unexplained.filter(pulse => pulse.time_us >= to_us)
      == @strays.filter(pulse => pulse.time_us >= to_us) by {
    later_filter_wins(@added, @strays, @from_us, to_us)
  }

  passed = @vehicles.filter(vehicle => vehicle.time_us < to_us)
  unexplained = @unexplained.count(pulse => pulse.time_us < to_us)
  pulse_count = unexplained + count_pulses(passed)
  doubtful = unexplained + count_pulses(passed.filter(vehicle => could_be_several(vehicle)))

  quarter = Quarter {
    from_us: @from_us,
    to_us,
    reliability: reliability(faults, pulse_count, doubtful, to_us - @from_us),
    a_to_b: flow(passed, :a_to_b, rows),
    b_to_a: flow(passed, :b_to_a, rows),
    unexplained,
  }

  prove identical(
    passed,
    @added
      .filter(vehicle => vehicle.time_us >= @from_us)
      .filter(vehicle => vehicle.time_us < to_us),
  )
  proof filters_combine(@added, :a_to_b, @from_us, to_us)
  proof filters_combine(@added, :b_to_a, @from_us, to_us)
  prove identical(
    passed.filter(vehicle => vehicle.direction == :a_to_b),
    arrivals(@added, :a_to_b, @from_us, to_us),
  )
  prove identical(
    passed.filter(vehicle => vehicle.direction == :b_to_a),
    arrivals(@added, :b_to_a, @from_us, to_us),
  )
  prove quarter.counts(@added)
  proof periods_combine(@added, @strays, @from_us, to_us)
  prove identical(passed, @added.filter(vehicle => @from_us <= vehicle.time_us < to_us))
  prove unexplained == @strays.count(pulse => @from_us <= pulse.time_us < to_us)
  prove to_us - @from_us <= quarter_us
  prove quarter.is_rated_by(@added, @strays)

  @from_us = to_us
  @closed = proof_only(@closed + [quarter])
  @vehicles.retain(vehicle => vehicle.time_us >= to_us)
  @unexplained.retain(pulse => pulse.time_us >= to_us)
  quarter
}

proof fn later_vehicles_are_outside(
  quarters: [Quarter],
  all: [Vehicle],
  later: [Vehicle],
  from_us: Int,
) {
  require every quarter in quarters { quarter.to_us <= from_us }
  require every vehicle in later { vehicle.time_us >= from_us }
  claim identical(in_reliable(quarters, all + later), in_reliable(quarters, all))

  if quarters.size > 0 {
    later_vehicles_are_outside(quarters[..quarters.size - 1], all, later, from_us)
  }
}

proof fn filters_combine(all: [Vehicle], direction: Direction, from_us: Int, to_us: Int) {
  claim identical(
    arrivals(all, direction, from_us, to_us),
    all
      .filter(vehicle => vehicle.time_us >= from_us)
      .filter(vehicle => vehicle.time_us < to_us)
      .filter(vehicle => vehicle.direction == direction),
  )
}

proof fn periods_combine(all: [Vehicle], strays: [Pulse], from_us: Int, to_us: Int) {
  claim identical(
    all.filter(vehicle => from_us <= vehicle.time_us < to_us),
    all.filter(vehicle => vehicle.time_us >= from_us).filter(vehicle => vehicle.time_us < to_us),
  )
  claim strays.count(pulse => from_us <= pulse.time_us < to_us)
    == strays.filter(pulse => pulse.time_us >= from_us).count(pulse => pulse.time_us < to_us)
}

proof fn later_filter_wins(all: [Vehicle], strays: [Pulse], from_us: Int, to_us: Int) {
  require from_us <= to_us
  claim identical(
    all.filter(vehicle => vehicle.time_us >= from_us).filter(vehicle => vehicle.time_us >= to_us),
    all.filter(vehicle => vehicle.time_us >= to_us),
  )
  claim strays.filter(pulse => pulse.time_us >= from_us).filter(pulse => pulse.time_us >= to_us)
    == strays.filter(pulse => pulse.time_us >= to_us)
}

// Four axles are enough for two vehicles that were run together.
fn could_be_several(vehicle: Vehicle) -> Bool {
  vehicle.class_id is none and vehicle.axles.size >= 4
}

// An i128 can't overflow, however long the lists are.
fn count_pulses(passed: [Vehicle]) -> i128 {
  claim result == pulses_in(passed) and 0 <= result <= 1 << 113

  var count: i128 = 0
  for vehicle in passed { count += 2 * vehicle.axles.size }

  count
}

// Bounces are in neither count.
fn reliability(faults: Faults, pulse_count: i128, doubtful: i128, covered_us: Int) -> Reliability {
  proved require doubtful <= 1 << 114

  if faults.has_outage { return :hose_failed }
  if faults.has_silence { return :silent }

  // One stray pulse can't be a lost vehicle, however quiet the road is.
  if doubtful >= 2 and 20 * doubtful > pulse_count { return :noisy }
  if covered_us < quarter_us { :partial } else { :reliable }
}

fn flow(passed: [Vehicle], direction: Direction, rows: [ClassRow]) -> Flow {
  claim is_count_of(result, passed.filter(vehicle => vehicle.direction == direction))
  claim result.has_classes_of(rows) and result.can_be_added(class_ids_of(rows))

  vehicles = passed.filter(vehicle => vehicle.direction == direction)
  var total_kmh = 0.0
  for vehicle in vehicles { total_kmh += vehicle.speed_kmh }

  Flow {
    vehicles: vehicles.size,
    by_class: class_ids_of(rows).map(class_id => {
      ClassCount { class_id, vehicles: vehicles.count(vehicle => vehicle.class_id == class_id) }
    }),
    unclassified: vehicles.count(vehicle => vehicle.class_id is none),
    mean_speed_kmh: if vehicles.is_empty() { none } else { total_kmh / F64(vehicles.size) },
  }
}

pub fn class_ids_of(rows: [ClassRow]) -> List<Int> {
  claim is_class_list(result, rows)

  var class_ids = List<Int>()
  for row in rows { class_ids.push_unique(row.class_id) }

  class_ids
}
