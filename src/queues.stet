// Cuts a queue that the search took for one long vehicle into the vehicles that it's made of.
//
// The search charges for each vehicle, but only once for a shape that isn't in the table, so it
// runs the vehicles of a slow queue together. Charging more for a long shape doesn't help, since it
// then reads three cars as two with trailers, and breaks up real vehicles that the table lacks.

import ./classes { ClassRow }
import ./settings { Settings }
import ./vehicles { Vehicle, axles_of }

const min_roomy_mm = 3000
const min_roomy_us = 500_000

// A real vehicle that the table lacks may have a part that fits a row, but seldom this much of it.
const min_queue_axles = 6

// Whether it has a class, or can be cut into vehicles that do.
pub fn can_classify(vehicle: Vehicle, rows: [ClassRow]) -> Bool {
  proved require vehicle.is_well_formed(rows)

  vehicle.class_id is not none or plan_cuts(vehicle, vehicle.axles.size - 1, rows)[0] is not none
}

// Leaves the vehicle whole if it has a class, or has no queue in it.
pub fn cut(whole: Vehicle, site: Settings) -> List<Vehicle> {
  proved require whole.is_well_formed(site.classes) and whole.hangs_together(site)
  claim every vehicle in result { vehicle.is_sound(site) }
  claim axles_of(result) == whole.axles

  last = whole.axles.size - 1
  var parts = List<Vehicle>(), front = 0, back = last, min_axles = min_queue_axles
  while front < last {
    decreases (last - front, back)

    // The parts so far have just the axles ahead of `front`, and no axle is left alone.
    invariant axles_of(parts) == whole.axles[..front]
    invariant 0 <= front < back or front == last + 1
    invariant back == last or back < last - 1
    invariant min_axles <= 6 and every part in parts { part.is_sound(site) }

    next = whole.part(front, back, site.hose_gap_mm, site.classes)
    if first_cut(next, min_axles, site.classes) is some(at) {
      back = front + at

      // Now that it's known to be a queue, even one vehicle is worth cutting out of the rest.
      min_axles = 2
    } else {
      parts.push(next)
      (front, back) = (back + 1, last)
    }
  }

  parts
}

// Finds the longest queue in a vehicle with no class, and returns the axle that's ahead of the
// first cut that it calls for.
fn first_cut(whole: Vehicle, min_axles: Size, rows: [ClassRow]) -> Size? {
  proved require whole.is_well_formed(rows)
  claim if result is some(at) { 1 <= at < whole.axles.size - 2 }
  claim if result is none {
    not (whole.class_id is none and whole.hides_queue(min_axles, rows))
  }

  if whole.class_id is not none { return none }
  size = whole.axles.size
  var chosen: Size? = none, axles_needed = min(min_axles, size)
  for last in reverse 0..size {
    invariant if chosen is none {
      axles_needed == min(min_axles, size)
        and every tried in last..size { not whole.hides_queue_to(tried, min_axles, rows) }
    }

    if last + 1 < axles_needed or (last < size - 1 and not can_part(whole, last)) { continue }
    backs = plan_cuts(whole, last, rows)
    front = first_front(whole, backs) else continue
    if last + 1 - front < axles_needed { continue }
    chosen = if front == 0 { backs[0] } else { front - 1 }
    axles_needed = last + 2 - front
  }

  chosen
}

// The first axle at which a planned queue could be parted from what's ahead of it.
fn first_front(whole: Vehicle, backs: [Size?]) -> Size? {
  proved require whole.spacings_mm.size == whole.axles.size - 1

  for front, back in backs {
    if back is not none and (front == 0 or can_part(whole, front - 1)) { return front }
  }

  none
}

// Whether the vehicle could be cut in two behind this axle.
fn can_part(whole: Vehicle, at: Size) -> Bool {
  proved require whole.spacings_mm.size == whole.axles.size - 1

  1 <= at < whole.axles.size - 2 and is_roomy(whole, at)
}

// For each axle up to `last`, returns the last axle of the vehicle that it would be the front of,
// or none if the axles from there to `last` can't be cut into vehicles of the table.
pub fn plan_cuts(whole: Vehicle, last: Size, rows: [ClassRow]) -> List<Size?> {
  proved require last <= whole.spacings_mm.size < whole.axles.size
  claim result.size == last + 1
  claim every front in 0..=last { is_right_plan(result[front], whole, front, last, rows) }

  var backs: List<Size?> = List.filled(last + 1, none)
  for front in reverse 0..backs.size {
    // It plans from the back, since each plan rests on those behind it.
    invariant every later in front..=last { is_right_plan(backs[later], whole, later, last, rows) }

    backs[front] = choose_back(whole, front, backs, rows)
  }

  backs
}

// Plans for one axle, given the plans for those behind it.
fn choose_back(whole: Vehicle, front: Size, backs: [Size?], rows: [ClassRow]) -> Size? {
  proved require 1 <= backs.size <= whole.spacings_mm.size + 1 <= whole.axles.size
  proved require every at in front + 1..backs.size {
    is_right_plan(backs[at], whole, at, backs.size - 1, rows)
  }

  claim is_right_plan(result, whole, front, backs.size - 1, rows)

  last = backs.size - 1
  var chosen: Size? = none
  for back in front + 1..=last {
    invariant chosen is none or is_right_plan(chosen, whole, front, last, rows)
    invariant if chosen is none {
      not any tried in front + 1..back {
        classes.is_listed(rows, whole.spacings_mm[front..tried])
          and (tried == last or (whole.has_room_behind(tried) and backs[tried + 1] is not none))
      }
    }

    if rows.all(row => row.spacings.size < back - front) { break }
    can_end = back == last or (is_roomy(whole, back) and backs[back + 1] is not none)
    if not can_end or classes.classify(rows, whole.spacings_mm[front..back]) is none { continue }

    // The shortest vehicle is the likeliest, unless it and the next fit a row together. So cars
    // don't become trailers, and a semi doesn't become a truck and a motorbike.
    if chosen is some(shorter) and backs[shorter + 1] != back { continue }
    chosen = back
  }

  chosen
}

spec fn is_right_plan(
  chosen: Size?,
  whole: Vehicle,
  front: Int,
  last: Int,
  rows: [ClassRow],
) -> Bool {
  back = chosen else return not whole.is_queue(front, last, rows)
  0 <= front < back <= last <= whole.spacings_mm.size < whole.axles.size
    and classes.is_listed(rows, whole.spacings_mm[front..back])
    and (back == last or (whole.has_room_behind(back) and whole.is_queue(back + 1, last, rows)))
}

// Whether the gap behind this axle could be the road between two vehicles.
fn is_roomy(vehicle: Vehicle, at: Size) -> Bool {
  proved require at < vehicle.spacings_mm.size < vehicle.axles.size

  delay_us = vehicle.axles[at + 1].entry_us() - vehicle.axles[at].entry_us()
  vehicle.spacings_mm[at] >= min_roomy_mm and delay_us >= min_roomy_us
}
