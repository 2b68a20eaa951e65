// Works out a vehicle's speed, spacings and class from its axles.

import ./classes { ClassRow }
import ./pulses { Axle, Direction, Time, is_one_way }
import ./settings { Settings }

pub data Vehicle {
  // When the front axle reached its first hose.
  time_us: Time,
  direction: Direction,
  // The mean of its axles' speeds.
  speed_kmh: F64,
  // None if no row of the table fits.
  class_id: Int?,
  // From front to back.
  axles: List<Axle>,
  // The distance from each axle to the next.
  spacings_mm: List<Int>,
}

// What holds of every vehicle that's reported. A queue is never passed off as one with no class, or
// as part of one if it has six axles or more.
pub spec fn Vehicle.is_sound(self, site: Settings) -> Bool {
  @is_well_formed(site.classes)
    and @hangs_together(site)
    and not (@class_id is none and @hides_queue(6, site.classes))
}

// Each axle could follow the one before it, and each spacing is the one between its own two axles.
pub spec fn Vehicle.hangs_together(self, site: Settings) -> Bool {
  is_chain(@axles, site) and @is_measured(site.hose_gap_mm)
}

pub spec fn Vehicle.is_measured(self, hose_gap_mm: Int) -> Bool {
  @spacings_mm.size == @axles.size - 1 and every at, spacing in @spacings_mm {
    spacing_mm(@axles[at], @axles[at + 1], hose_gap_mm) == spacing
  }
}

pub spec fn is_chain(axles: [Axle], site: Settings) -> Bool {
  every at in 0..axles.size - 1 { are_neighbors(axles[at], axles[at + 1], site) }
}

// The back axle is later on both hoses, from 0.5 m to the site's limit behind, and neither is more
// than 1.5 times as fast as the other.
pub spec fn are_neighbors(front: Axle, back: Axle, site: Settings) -> Bool {
  opaque
  front.a_us < back.a_us
    and front.b_us < back.b_us
    and F64(max(front.transit_us(), back.transit_us()))
      <= 1.5 * F64(min(front.transit_us(), back.transit_us()))
    and spacing_mm(front, back, site.hose_gap_mm) is some(spacing)
    and 500 <= spacing <= site.max_spacing_mm
}

// It has several axles, each of which crossed the hoses in the order that `direction` says. It has
// the time of its front axle, and the table's class for its spacings.
pub spec fn Vehicle.is_well_formed(self, rows: [ClassRow]) -> Bool {
  @axles.size >= 2
    and (every axle in @axles {
      if @direction is :a_to_b { axle.a_us < axle.b_us } else { axle.b_us < axle.a_us }
    })
    and @time_us == min(@axles[0].a_us, @axles[0].b_us)
    and @spacings_mm.size == @axles.size - 1
    and classes.is_class_of(@class_id, rows, @spacings_mm)
}

// Whether it's a queue, or one of at least this many axles could be cut out of it.
pub spec fn Vehicle.hides_queue(self, min_axles: Int, rows: [ClassRow]) -> Bool {
  any last in 0..@axles.size { @hides_queue_to(last, min_axles, rows) }
}

// Whether such a queue ends with axle number `last`.
pub spec fn Vehicle.hides_queue_to(self, last: Int, min_axles: Int, rows: [ClassRow]) -> Bool {
  (last == @axles.size - 1 or @can_cut_behind(last)) and any front in 0..last {
    (front == 0 or @can_cut_behind(front - 1))
      and last + 1 - front >= min(min_axles, @axles.size)
      and @is_queue(front, last, rows)
  }
}

// The gap is roomy, and neither side of it is a lone axle, which wouldn't be a vehicle.
pub spec fn Vehicle.can_cut_behind(self, at: Int) -> Bool {
  1 <= at < @spacings_mm.size - 1 and @spacings_mm.size < @axles.size and @has_room_behind(at)
}

// Whether the axles from number `front` to `last` are one or more vehicles that each fit a row,
// with roomy gaps between them.
pub spec fn Vehicle.is_queue(self, front: Int, last: Int, rows: [ClassRow]) -> Bool {
  decreases last - front

  0 <= front and last <= @spacings_mm.size < @axles.size and any back in front + 1..=last {
    classes.is_listed(rows, @spacings_mm[front..back])
      and (back == last or (@has_room_behind(back) and @is_queue(back + 1, last, rows)))
  }
}

pub spec fn Vehicle.has_room_behind(self, at: Int) -> Bool {
  @spacings_mm[at] >= 3000 and @axles[at + 1].entry_us() - @axles[at].entry_us() >= 500_000
}

pub spec fn axles_of(all: [Vehicle]) -> [Axle] { all.flat_map(vehicle => vehicle.axles) }

pub fn Vehicle.back(self) -> Axle {
  require @axles.size >= 1

  @axles[@axles.size - 1]
}

pub fn speed_kmh(axle: Axle, hose_gap_mm: Int) -> F64 {
  3600.0 * F64(hose_gap_mm) / F64(axle.transit_us())
}

// The time between two axles passing the midpoint of the hoses, times the mean of their speeds.
// That stays right for a vehicle that's steadily speeding up or braking. Returns none if the
// distance is too great for an Int.
pub fn spacing_mm(front: Axle, back: Axle, hose_gap_mm: Int) -> Int? {
  delay_us = F64((back.a_us - front.a_us) + (back.b_us - front.b_us)) / 2.0
  mean_kmh = (speed_kmh(front, hose_gap_mm) + speed_kmh(back, hose_gap_mm)) / 2.0
  (delay_us * mean_kmh / 3600.0).round().to_int()
}

pub fn measure(take axles: List<Axle>, hose_gap_mm: Int, rows: [ClassRow]) -> Vehicle {
  require axles.size >= 2
  proved require every at in 0..axles.size - 1 {
    spacing_mm(axles[at], axles[at + 1], hose_gap_mm) is not none
  }

  claim result.axles == old axles and result.is_measured(hose_gap_mm)
  claim if is_one_way(result.axles) { result.is_well_formed(rows) }

  spacings_mm = List.filled_by(axles.size - 1, at => {
    spacing_mm(axles[at], axles[at + 1], hose_gap_mm) else never
  })

  assemble(axles, spacings_mm, hose_gap_mm, rows)
}

// The vehicle that its axles from `front` to `back` would be on their own.
pub fn Vehicle.part(self, front: Size, back: Size, hose_gap_mm: Int, rows: [ClassRow]) -> Vehicle {
  proved require @is_well_formed(rows) and front < back < @axles.size
  claim result.is_well_formed(rows)
  claim result.axles == @axles[front..back + 1] and result.spacings_mm == @spacings_mm[front..back]
  claim (result.class_id is not none) == classes.is_listed(rows, @spacings_mm[front..back])

  assemble(@axles[front..back + 1], @spacings_mm[front..back], hose_gap_mm, rows)
}

fn assemble(
  take axles: List<Axle>,
  take spacings_mm: List<Int>,
  hose_gap_mm: Int,
  rows: [ClassRow],
) -> Vehicle {
  require axles.size >= 2

  var total_kmh = 0.0
  for axle in axles { total_kmh += speed_kmh(axle, hose_gap_mm) }

  Vehicle {
    time_us: axles[0].entry_us(),
    direction: axles[0].direction(),
    speed_kmh: total_kmh / F64(axles.size),
    class_id: classes.classify(rows, spacings_mm),
    axles,
    spacings_mm,
  }
}
