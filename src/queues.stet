// Cuts a queue that the search took for one long vehicle into the vehicles that it's made of.
//
// The search charges for each vehicle, but only once for a shape that isn't in the table, so it
// runs the vehicles of a slow queue together. Charging more for a long shape doesn't help, since it
// then reads three cars as two with trailers, and breaks up real vehicles that the table lacks.

import ./axle_counts
import ./classes { ClassRow }
import ./pairings { spacing_behind }
import ./pulses { Axle, Direction, is_one_way }
import ./search { max_crossing_us }
import ./settings { Settings }
import ./vehicles { Vehicle, axles_of, is_chain }

const min_roomy_mm = 3000
const min_roomy_us = 500_000

// A real vehicle that the table lacks may have a part that fits a row, but seldom this much of it.
const min_queue_axles = 6

// No more are joined if they take over max_crossing_us together, since the end of such a line may
// be out of the search's sight.
const max_joined = 4

// Returns the vehicles that the search's groups of axles make, in the order that they arrived.
pub fn vehicles_in(take groups: List<List<Axle>>, site: Settings) -> List<Vehicle> {
  proved require every axles in groups {
    axles.size >= 2 and is_one_way(axles) and is_chain(axles, site)
  }

  claim every vehicle in result { vehicle.is_sound(site) }
  claim is_permutation(axles_of(result), (old groups).flat_map(axles => axles))

  var wholes = List<Vehicle>()
  for at, axles in take groups {
    invariant is_permutation(axles_of(wholes), (old groups)[..at].flat_map(group => group))

    direction = axles[0].direction()
    wholes.push(vehicles.measure(axles, site.hose_gap_mm, site.classes))
    rejoin_latest(edit wholes, direction, site)
  }

  var found = List<Vehicle>()
  spec uncut = wholes
  for at, whole in take wholes {
    invariant axles_of(found) == axles_of(uncut[..at])

    found.append(cut(whole, site))
  }

  // Each line that's cut again has one of these in it, and leaves none.
  for _ in 0..found.count(vehicle => vehicle.class_id is none) {
    invariant is_permutation(axles_of(found), axles_of(uncut))

    if not recut_a_line(edit found, site) { break }
  }

  // Oncoming vehicles may have arrived between those of a queue.
  spec unsorted = found
  found.sort_by(vehicle => vehicle.time_us)
  proof axle_counts.order_keeps_axles(found, unsorted)
  found
}

// The search may break a long queue in the middle of a truck, so that what's left can't be cut.
// This joins the last few vehicles in one direction again, if together they can be.
fn rejoin_latest(edit wholes: List<Vehicle>, direction: Direction, site: Settings) {
  proved require every whole in wholes {
    whole.is_well_formed(site.classes) and whole.hangs_together(site)
  }

  claim every whole in wholes {
    whole.is_well_formed(site.classes) and whole.hangs_together(site)
  }

  claim is_permutation(axles_of(wholes), axles_of(old wholes))

  var first = wholes.size, is_needed = false
  for _ in 0..max_joined {
    first = wholes[..first].find_last_where(whole => whole.direction == direction) else return
    is_needed = is_needed or not can_classify(wholes[first], site.classes)
    if not is_needed { continue }

    joined = join(wholes[first..].filter(whole => whole.direction == direction), site) else return
    if is_line(cut(joined, site)) {
      proof axle_counts.lanes_keep_axles(wholes[first..], direction)
      prove axles_of(wholes) == axles_of(wholes[..first]) + axles_of(wholes[first..])
      oncoming = wholes.split_off(first).into_filtered(whole => whole.direction != direction)
      wholes.push(joined)
      wholes.append(oncoming)
      return
    }
  }
}

// The search may take every gap in a line of trucks for a wheelbase, so that only its ends have no
// class. This cuts the first such line again, and returns whether there was one.
fn recut_a_line(edit found: List<Vehicle>, site: Settings) -> Bool {
  proved require every vehicle in found { vehicle.is_sound(site) }
  claim every vehicle in found { vehicle.is_sound(site) }
  claim is_permutation(axles_of(found), axles_of(old found))

  for last in 0..found.size {
    direction = found[last].direction
    for first in line_starts(found[..last + 1], site) {
      stretch = found[first..last + 1]
      joined = join(stretch.filter(other => other.direction == direction), site) else continue
      parts = cut(joined, site)
      if not is_line(parts) { continue }

      oncoming = stretch.filter(other => other.direction != direction)
      proof axle_counts.swap_keeps_axles(found, first, last + 1, parts, direction)
      found = found[..first] + parts + oncoming + found[last + 1..]
      return true
    }
  }

  false
}

// Returns where a line that ends with the last of these vehicles could begin, nearest first. It has
// to take in an unclassified vehicle, and be one that can be cut into vehicles of the table.
fn line_starts(found: [Vehicle], site: Settings) -> List<Size> {
  proved require found.size >= 1 and every vehicle in found { vehicle.is_sound(site) }
  claim every at in result { at < found.size }

  lane = close_neighbors(found, site)
  last_needed = lane.find_last_where(at => found[at].class_id is none) else return []

  // One plan serves for them all, where cutting each in turn would be slow on a hose that chatters.
  pieces = lane.map(at => found[at])
  joined = join(pieces, site) else return []
  backs = plan_cuts(joined, joined.axles.size - 1, site.classes)
  var starts = List<Size>(), front = 0
  for number in 0..last_needed + 1 {
    invariant front == axles_of(pieces[..number]).size

    prove axles_of(pieces)
      == axles_of(pieces[..number]) + pieces[number].axles + axles_of(pieces[number + 1..])
    if backs[front] is not none { starts.insert(0, lane[number]) }
    front += pieces[number].axles.size
  }

  starts
}

// The indexes, in order, of the last vehicle and as many of those ahead of it in its lane as could
// be joined to it, and all pass within max_crossing_us.
fn close_neighbors(found: [Vehicle], site: Settings) -> List<Size> {
  proved require found.size >= 1 and every vehicle in found { vehicle.axles.size >= 1 }
  claim result.size >= 1 and every at in result { at < found.size }

  var lane: List<Size> = [found.size - 1]
  latest = found[found.size - 1]
  end_us = latest.back().exit_us()
  for at, ahead in reverse found[..found.size - 1] {
    if ahead.direction != latest.direction { continue }
    if end_us - ahead.time_us > max_crossing_us { break }
    if not can_join(ahead, found[lane[0]], site) { break }
    lane.insert(0, at)
  }

  lane
}

// When the line that's passing in this lane at time_us began, if it has an unclassified vehicle and
// takes no more than max_crossing_us. The vehicles are in the order that they arrived.
pub fn unclear_line_at(
  time_us: Int,
  direction: Direction,
  found: [Vehicle],
  site: Settings,
) -> Int? {
  proved require every vehicle in found { vehicle.axles.size >= 1 }

  if found.all(vehicle => vehicle.class_id is not none) { return none }
  lane = found.filter(vehicle => vehicle.direction == direction)
  var first = 0
  for last, vehicle in lane {
    if lane.get(last + 1) is some(next) and can_join(vehicle, next, site) { continue }
    if vehicle.time_us < time_us {
      first = last + 1
      continue
    }

    start_us = lane[first].time_us
    is_brief = vehicle.back().exit_us() - start_us <= max_crossing_us
    is_unclear = lane[first..last + 1].any(member => member.class_id is none)
    return if is_brief and is_unclear and start_us < time_us { start_us } else { none }
  }

  none
}

fn can_join(ahead: Vehicle, behind: Vehicle, site: Settings) -> Bool {
  proved require ahead.axles.size >= 1 and behind.axles.size >= 1

  spacing_behind(ahead.back(), behind.axles[0], site) is not none
}

// Whether these are several vehicles that each have a class, and cross in time.
fn is_line(parts: [Vehicle]) -> Bool {
  parts.size >= 2 and parts.all(part => part.class_id is not none and crosses_in_time(part))
}

// Whether it has a class, or can be cut into vehicles that do.
fn can_classify(vehicle: Vehicle, rows: [ClassRow]) -> Bool {
  proved require vehicle.is_well_formed(rows)

  vehicle.class_id is not none or plan_cuts(vehicle, vehicle.axles.size - 1, rows)[0] is not none
}

// Returns none if an axle couldn't be in the same vehicle as the one before it.
fn join(pieces: [Vehicle], site: Settings) -> Vehicle? {
  proved require pieces.size >= 1 and pieces[0].is_well_formed(site.classes)
  proved require pieces[0].hangs_together(site)
  claim if result is some(whole) {
    whole.is_well_formed(site.classes) and whole.hangs_together(site)
  }

  claim if result is some(whole) { whole.axles == axles_of(pieces) }

  var axles = copy pieces[0].axles
  for axle in pieces[1..].flat_map(piece => piece.axles) {
    invariant axles.size >= 2 and is_one_way(axles) and is_chain(axles, site)

    if spacing_behind(axles[axles.size - 1], axle, site) is none { return none }
    axles.push(axle)
  }

  vehicles.measure(axles, site.hose_gap_mm, site.classes)
}

fn crosses_in_time(vehicle: Vehicle) -> Bool {
  vehicle.axles.all(axle => axle.exit_us() - vehicle.time_us <= max_crossing_us)
}

// Leaves the vehicle whole if it has a class, or has no queue in it.
fn cut(whole: Vehicle, site: Settings) -> List<Vehicle> {
  proved require whole.is_well_formed(site.classes) and whole.hangs_together(site)
  claim every vehicle in result { vehicle.is_sound(site) }
  claim axles_of(result) == whole.axles

  last = whole.axles.size - 1
  var parts = List<Vehicle>(), front = 0, back = last, min_axles = min_queue_axles
  while front < last {
    decreases (last - front, back)

    // The parts so far have just the axles ahead of `front`, and no axle is left alone.
    invariant axles_of(parts) == whole.axles[..front]
    invariant 0 <= front < back or front == last + 1
    invariant back == last or back < last - 1
    invariant min_axles <= 6 and every part in parts { part.is_sound(site) }

    next = whole.part(front, back, site.hose_gap_mm, site.classes)
    if first_cut(next, min_axles, site.classes) is some(at) {
      back = front + at

      // Now that it's known to be a queue, even one vehicle is worth cutting out of the rest.
      min_axles = 2
    } else {
      parts.push(next)
      (front, back) = (back + 1, last)
    }
  }

  parts
}

// Finds the longest queue in a vehicle with no class, and returns the axle that's ahead of the
// first cut that it calls for.
fn first_cut(whole: Vehicle, min_axles: Size, rows: [ClassRow]) -> Size? {
  proved require whole.is_well_formed(rows)
  claim if result is some(at) { 1 <= at < whole.axles.size - 2 }
  claim if result is none {
    not (whole.class_id is none and whole.hides_queue(min_axles, rows))
  }

  if whole.class_id is not none { return none }
  size = whole.axles.size
  var chosen: Size? = none, axles_needed = min(min_axles, size)
  for last in reverse 0..size {
    invariant if chosen is none {
      axles_needed == min(min_axles, size)
        and every tried in last..size { not whole.hides_queue_to(tried, min_axles, rows) }
    }

    if last + 1 < axles_needed or (last < size - 1 and not can_part(whole, last)) { continue }
    backs = plan_cuts(whole, last, rows)
    front = first_front(whole, backs) else continue
    if last + 1 - front < axles_needed { continue }
    chosen = if front == 0 { backs[0] } else { front - 1 }
    axles_needed = last + 2 - front
  }

  chosen
}

// The first axle at which a planned queue could be parted from what's ahead of it.
fn first_front(whole: Vehicle, backs: [Size?]) -> Size? {
  proved require whole.spacings_mm.size == whole.axles.size - 1

  for front, back in backs {
    if back is not none and (front == 0 or can_part(whole, front - 1)) { return front }
  }

  none
}

// Whether the vehicle could be cut in two behind this axle.
fn can_part(whole: Vehicle, at: Size) -> Bool {
  proved require whole.spacings_mm.size == whole.axles.size - 1

  1 <= at < whole.axles.size - 2 and is_roomy(whole, at)
}

// For each axle up to `last`, returns the last axle of the vehicle that it would be the front of,
// or none if the axles from there to `last` can't be cut into vehicles of the table.
fn plan_cuts(whole: Vehicle, last: Size, rows: [ClassRow]) -> List<Size?> {
  proved require last <= whole.spacings_mm.size < whole.axles.size
  claim result.size == last + 1
  claim every front in 0..=last { is_right_plan(result[front], whole, front, last, rows) }

  var backs: List<Size?> = List.filled(last + 1, none)
  for front in reverse 0..backs.size {
    // It plans from the back, since each plan rests on those behind it.
    invariant every later in front..=last { is_right_plan(backs[later], whole, later, last, rows) }

    backs[front] = choose_back(whole, front, backs, rows)
  }

  backs
}

// Plans for one axle, given the plans for those behind it.
fn choose_back(whole: Vehicle, front: Size, backs: [Size?], rows: [ClassRow]) -> Size? {
  proved require 1 <= backs.size <= whole.spacings_mm.size + 1 <= whole.axles.size
  proved require every at in front + 1..backs.size {
    is_right_plan(backs[at], whole, at, backs.size - 1, rows)
  }

  claim is_right_plan(result, whole, front, backs.size - 1, rows)

  last = backs.size - 1
  var chosen: Size? = none
  for back in front + 1..=last {
    invariant chosen is none or is_right_plan(chosen, whole, front, last, rows)
    invariant if chosen is none {
      not any tried in front + 1..back {
        classes.is_listed(rows, whole.spacings_mm[front..tried])
          and (tried == last or (whole.has_room_behind(tried) and backs[tried + 1] is not none))
      }
    }

    if rows.all(row => row.spacings.size < back - front) { break }
    can_end = back == last or (is_roomy(whole, back) and backs[back + 1] is not none)
    if not can_end or classes.classify(rows, whole.spacings_mm[front..back]) is none { continue }

    // The shortest vehicle is the likeliest, unless it and the next fit a row together. So cars
    // don't become trailers, and a semi doesn't become a truck and a motorbike.
    if chosen is some(shorter) and backs[shorter + 1] != back { continue }
    chosen = back
  }

  chosen
}

spec fn is_right_plan(
  chosen: Size?,
  whole: Vehicle,
  front: Int,
  last: Int,
  rows: [ClassRow],
) -> Bool {
  back = chosen else return not whole.is_queue(front, last, rows)
  0 <= front < back <= last <= whole.spacings_mm.size < whole.axles.size
    and classes.is_listed(rows, whole.spacings_mm[front..back])
    and (back == last or (whole.has_room_behind(back) and whole.is_queue(back + 1, last, rows)))
}

// Whether the gap behind this axle could be the road between two vehicles.
fn is_roomy(vehicle: Vehicle, at: Size) -> Bool {
  proved require at < vehicle.spacings_mm.size < vehicle.axles.size

  delay_us = vehicle.axles[at + 1].entry_us() - vehicle.axles[at].entry_us()
  vehicle.spacings_mm[at] >= min_roomy_mm and delay_us >= min_roomy_us
}
