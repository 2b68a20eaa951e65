// Samples that the tests share.

import ./classes { ClassRow, SpacingRange }
import ./pulses { Axle, Direction, Hose, Pulse, Time }
import ./settings { Settings }

pub const second = 1_000_000
pub const minute = 60 * second
pub const hour = 60 * minute
pub const day = 24 * hour

// 4 January 2027.
pub const monday = 1_799_020_800_000_000
pub const tuesday = monday + day

pub const bike = 1
pub const car = 2
pub const van = 3
pub const towing = 4
pub const truck = 5
pub const semi = 6

pub fn row(class_id: Int, ranges: [(Int, Int)]) -> ClassRow {
  ClassRow { class_id, spacings: ranges.map(((min_mm, max_mm)) => SpacingRange { min_mm, max_mm }) }
}

pub const class_table: List<ClassRow> = [
  row(bike, [(900, 1800)]),
  row(car, [(1800, 3200)]),
  row(van, [(3200, 4200)]),
  row(towing, [(2200, 4200), (2200, 5500)]),
  row(towing, [(2200, 4200), (2200, 5500), (600, 1200)]),
  row(truck, [(4200, 7500)]),
  row(truck, [(3000, 6500), (1000, 1800)]),
  row(semi, [(3000, 4500), (4500, 9000), (1000, 1800), (1000, 1800)]),
  row(semi, [(3000, 6000), (1000, 1800), (5000, 11_500), (1000, 1800)]),
]

pub const usual_site = Settings { hose_gap_mm: 1000, classes: class_table }

// These rows, with their ranges cut down to suit a site's max_spacing_mm.
pub fn limited_to(max_spacing_mm: Int, rows: [ClassRow]) -> List<ClassRow> {
  rows.map(wide => {
    row(wide.class_id, wide.spacings.map(range => {
      (min(range.min_mm, max_spacing_mm), min(range.max_mm, max_spacing_mm))
    }))
  })
}

// A vehicle as it really was, from which the tests work out what the hoses would feel.
pub data Trip {
  // When the front axle reaches its first hose, and its speed then.
  time_us: Time = 1_000_000,
  kmh: F64 = 50.0,
  // In meters per second per second.
  acceleration: F64 = 0.0,
  direction: Direction = :a_to_b,
  spacings_mm: List<Int> = [2700],
}

// When the vehicle has gone this far.
pub fn Trip.time_after(self, distance_mm: Int) -> Time {
  meters = F64(distance_mm) / 1000.0
  first_speed = @kmh / 3.6
  last_speed = (first_speed * first_speed + 2.0 * @acceleration * meters).sqrt()
  micros = 2_000_000.0 * meters / (first_speed + last_speed)
  @time_us + (micros.round().to_int() else panic("it stops on the hoses"))
}

pub fn Trip.axles(self, hose_gap_mm: Int = 1000) -> List<Axle> {
  List.filled_by(@spacings_mm.size + 1, at => {
    behind_mm = @spacings_mm[..at].sum()
    entry_us = @time_after(behind_mm)
    exit_us = @time_after(behind_mm + hose_gap_mm)
    match @direction {
      :a_to_b => Axle { a_us: entry_us, b_us: exit_us }
      :b_to_a => Axle { a_us: exit_us, b_us: entry_us }
    }
  })
}

// So many cars in each quarter between these times, a minute apart from a minute into it.
pub fn cars(each_quarter: Int, from_us: Int, to_us: Int) -> List<Trip> {
  var trips = List<Trip>()
  for quarter_us in from_us..to_us by 15 * minute {
    for number in 1..=each_quarter { trips.push(Trip { time_us: quarter_us + number * minute }) }
  }

  trips
}

// A car every 5 s from 1 s, so that the road isn't empty for long before what a test is about.
pub fn early_cars(count: Size, direction: Direction = :a_to_b) -> List<Trip> {
  List.filled_by(count, at => Trip { time_us: (1 + 5 * at) * second, direction })
}

// What the logger would send, in order.
pub fn pulses_of(trips: [Trip], hose_gap_mm: Int = 1000) -> List<Pulse> {
  var pulses = List<Pulse>()
  for trip in trips {
    for axle in trip.axles(hose_gap_mm) {
      pulses.extend([
        Pulse { hose: :a, time_us: axle.a_us },
        Pulse { hose: :b, time_us: axle.b_us },
      ])
    }
  }

  pulses.sorted_by(pulse => pulse.time_us)
}

// What it would send if only this hose felt them.
pub fn felt_by(hose: Hose, trips: [Trip]) -> List<Pulse> {
  pulses_of(trips).filter(pulse => pulse.hose == hose)
}

pub fn delayed(originals: [Pulse], delay_us: Int) -> List<Pulse> {
  originals.map(pulse => Pulse { ..pulse, time_us: pulse.time_us + delay_us })
}
