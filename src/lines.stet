// Makes vehicles of the search's groups of axles. The search may have parted a line of vehicles in
// the wrong places, so neighbors in a lane are joined wherever `queues` can then cut them into
// vehicles that all have a class.
//
// That's tried twice, and neither try covers the other.
// - Before anything is cut, `rejoin_latest` joins a few groups, however long they take to pass. It
//   mends a slow queue that the search broke inside a vehicle, which may last for minutes.
// - Afterward, `recut_a_line` joins any number of vehicles, but only within max_crossing_us. It
//   mends a line of trucks that was misread from end to end, and what's left over from the cuts.

import ./axle_counts
import ./pairings { spacing_behind }
import ./pulses { Axle, Direction, is_one_way }
import ./queues { can_classify, cut, plan_cuts }
import ./search { max_crossing_us }
import ./settings { Settings }
import ./vehicles { Vehicle, axles_of, is_chain }

// No more are joined if they take over max_crossing_us together, since the end of such a line may
// be out of the search's sight.
const max_joined = 4

// Returns the vehicles that the search's groups of axles make, in the order that they arrived.
pub fn vehicles_in(take groups: List<List<Axle>>, site: Settings) -> List<Vehicle> {
  proved require every axles in groups {
    axles.size >= 2 and is_one_way(axles) and is_chain(axles, site)
  }

  claim every vehicle in result { vehicle.is_sound(site) }
  claim is_permutation(axles_of(result), (old groups).flat_map(axles => axles))

  var wholes = List<Vehicle>()
  for at, axles in take groups {
    invariant is_permutation(axles_of(wholes), (old groups)[..at].flat_map(group => group))

    direction = axles[0].direction()
    wholes.push(vehicles.measure(axles, site.hose_gap_mm, site.classes))
    rejoin_latest(edit wholes, direction, site)
  }

  var found = List<Vehicle>()
  spec uncut = wholes
  for at, whole in take wholes {
    invariant axles_of(found) == axles_of(uncut[..at])

    found.append(cut(whole, site))
  }

  // Each line that's cut again has one of these in it, and leaves none.
  for _ in 0..found.count(vehicle => vehicle.class_id is none) {
    invariant is_permutation(axles_of(found), axles_of(uncut))

    if not recut_a_line(edit found, site) { break }
  }

  // Oncoming vehicles may have arrived between those of a queue.
  spec unsorted = found
  found.sort_by(vehicle => vehicle.time_us)
  proof axle_counts.order_keeps_axles(found, unsorted)
  found
}

// The search may break a long queue in the middle of a truck, so that what's left can't be cut.
// This joins the last few vehicles in one direction again, if together they can be.
fn rejoin_latest(edit wholes: List<Vehicle>, direction: Direction, site: Settings) {
  proved require every whole in wholes {
    whole.is_well_formed(site.classes) and whole.hangs_together(site)
  }

  claim every whole in wholes {
    whole.is_well_formed(site.classes) and whole.hangs_together(site)
  }

  claim is_permutation(axles_of(wholes), axles_of(old wholes))

  var first = wholes.size, is_needed = false
  for _ in 0..max_joined {
    first = wholes[..first].find_last_where(whole => whole.direction == direction) else return
    is_needed = is_needed or not can_classify(wholes[first], site.classes)
    if not is_needed { continue }

    joined = join(wholes[first..].filter(whole => whole.direction == direction), site) else return
    if is_line(cut(joined, site)) {
      proof axle_counts.lanes_keep_axles(wholes[first..], direction)
      prove axles_of(wholes) == axles_of(wholes[..first]) + axles_of(wholes[first..])
      oncoming = wholes.split_off(first).into_filtered(whole => whole.direction != direction)
      wholes.push(joined)
      wholes.append(oncoming)
      return
    }
  }
}

// The search may take every gap in a line of trucks for a wheelbase, so that only its ends have no
// class. This cuts the first such line again, and returns whether there was one.
fn recut_a_line(edit found: List<Vehicle>, site: Settings) -> Bool {
  proved require every vehicle in found { vehicle.is_sound(site) }
  claim every vehicle in found { vehicle.is_sound(site) }
  claim is_permutation(axles_of(found), axles_of(old found))

  for last in 0..found.size {
    direction = found[last].direction
    for first in line_starts(found[..last + 1], site) {
      stretch = found[first..last + 1]
      joined = join(stretch.filter(other => other.direction == direction), site) else continue
      parts = cut(joined, site)
      if not is_line(parts) { continue }

      oncoming = stretch.filter(other => other.direction != direction)
      proof axle_counts.swap_keeps_axles(found, first, last + 1, parts, direction)
      found = found[..first] + parts + oncoming + found[last + 1..]
      return true
    }
  }

  false
}

// Returns where a line that ends with the last of these vehicles could begin, nearest first. It has
// to take in an unclassified vehicle, and be one that can be cut into vehicles of the table.
fn line_starts(found: [Vehicle], site: Settings) -> List<Size> {
  proved require found.size >= 1 and every vehicle in found { vehicle.is_sound(site) }
  claim every at in result { at < found.size }

  lane = close_neighbors(found, site)
  last_needed = lane.find_last_where(at => found[at].class_id is none) else return []

  // One plan serves for them all, where cutting each in turn would be slow on a hose that chatters.
  pieces = lane.map(at => found[at])
  joined = join(pieces, site) else return []
  backs = plan_cuts(joined, joined.axles.size - 1, site.classes)
  var starts = List<Size>(), front = 0
  for number in 0..last_needed + 1 {
    invariant front == axles_of(pieces[..number]).size

    prove axles_of(pieces)
      == axles_of(pieces[..number]) + pieces[number].axles + axles_of(pieces[number + 1..])
    if backs[front] is not none { starts.insert(0, lane[number]) }
    front += pieces[number].axles.size
  }

  starts
}

// The indexes, in order, of the last vehicle and as many of those ahead of it in its lane as could
// be joined to it, and all pass within max_crossing_us.
pub fn close_neighbors(found: [Vehicle], site: Settings) -> List<Size> {
  proved require found.size >= 1 and every vehicle in found { vehicle.axles.size >= 1 }
  claim result.size >= 1 and every at in result { at < found.size }

  var lane: List<Size> = [found.size - 1]
  latest = found[found.size - 1]
  end_us = latest.back().exit_us()
  for at, ahead in reverse found[..found.size - 1] {
    if ahead.direction != latest.direction { continue }
    if end_us - ahead.time_us > max_crossing_us { break }
    if not can_join(ahead, found[lane[0]], site) { break }
    lane.insert(0, at)
  }

  lane
}

pub fn can_join(ahead: Vehicle, behind: Vehicle, site: Settings) -> Bool {
  proved require ahead.axles.size >= 1 and behind.axles.size >= 1

  spacing_behind(ahead.back(), behind.axles[0], site) is not none
}

// Whether these are several vehicles that each have a class, and cross in time.
fn is_line(parts: [Vehicle]) -> Bool {
  parts.size >= 2 and parts.all(part => part.class_id is not none and crosses_in_time(part))
}

// Returns none if an axle couldn't be in the same vehicle as the one before it.
fn join(pieces: [Vehicle], site: Settings) -> Vehicle? {
  proved require pieces.size >= 1 and pieces[0].is_well_formed(site.classes)
  proved require pieces[0].hangs_together(site)
  claim if result is some(whole) {
    whole.is_well_formed(site.classes) and whole.hangs_together(site)
  }

  claim if result is some(whole) { whole.axles == axles_of(pieces) }

  var axles = copy pieces[0].axles
  for axle in pieces[1..].flat_map(piece => piece.axles) {
    invariant axles.size >= 2 and is_one_way(axles) and is_chain(axles, site)

    if spacing_behind(axles[axles.size - 1], axle, site) is none { return none }
    axles.push(axle)
  }

  vehicles.measure(axles, site.hose_gap_mm, site.classes)
}

fn crosses_in_time(vehicle: Vehicle) -> Bool {
  vehicle.axles.all(axle => axle.exit_us() - vehicle.time_us <= max_crossing_us)
}
