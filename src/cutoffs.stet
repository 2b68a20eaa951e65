// Chooses where a search ends: which signals it looks at, and how much of what it finds is reported
// now. The rest waits for the next search, which sees more of what followed.

import ./lines { can_join, close_neighbors }
import ./pairings
import ./pulses { Direction, Signal, is_in_order }
import ./search { max_crossing_us }
import ./settings { Settings }
import ./vehicles { Vehicle }

// The pulses that follow a pause this long are read as if none had come before, unless the site's
// max_spacing_mm is so large that a vehicle could span it.
const fresh_start_us = 20_000_000

// How long the slowest axle takes to go a millimeter.
const slowest_us_per_mm = 3600 / pairings.min_speed_kmh

// How many of the signals come before the first long pause. A search needs no others.
pub fn count_before_pause(signals: [Signal], site: Settings) -> Size {
  claim min(signals.size, 1) <= result <= signals.size
  claim result == signals.size or signals[result - 1].pulse.time_us < signals[result].pulse.time_us

  for at in 1..signals.size {
    pause_us = signals[at].pulse.time_us - signals[at - 1].pulse.time_us
    if pause_us >= fresh_start_us and pause_us / slowest_us_per_mm > site.max_spacing_mm {
      return at
    }
  }

  signals.size
}

// Where the pulses that one search explains end.
pub fn next_cutoff_us(signals: [Signal], proposed: [Vehicle], site: Settings) -> Int {
  proved require signals.size >= 1 and is_in_order(signals)
  proved require every vehicle in proposed { vehicle.axles.size >= 1 }
  claim result > signals[0].pulse.time_us

  oldest_us = signals[0].pulse.time_us
  latest_us = oldest_us + max_crossing_us
  var cutoff_us = latest_us

  // What follows a long pause gets a whole minute of its own.
  if signals.get(count_before_pause(signals, site)) is some(next) {
    cutoff_us = min(cutoff_us, next.pulse.time_us)
  }

  // So does a short line that's unclear. If its front were reported now, the next search might
  // find a way to cut it all when that's too late.
  for direction in Direction.all {
    start_us = unclear_line_at(latest_us, direction, proposed, site) else continue
    if start_us > oldest_us { cutoff_us = min(cutoff_us, start_us) }
  }

  cutoff_us
}

// When the line that's passing in this lane at time_us began, if it has an unclassified vehicle and
// takes no more than max_crossing_us. The vehicles are in the order that they arrived.
fn unclear_line_at(time_us: Int, direction: Direction, found: [Vehicle], site: Settings) -> Int? {
  proved require every vehicle in found { vehicle.axles.size >= 1 }

  if found.all(vehicle => vehicle.class_id is not none) { return none }
  lane = found.filter(vehicle => vehicle.direction == direction)
  var last = try lane.find_where(vehicle => vehicle.time_us >= time_us)
  while last + 1 < lane.size and can_join(lane[last], lane[last + 1], site) { last += 1 }

  // If one more could be joined at the front, the whole line takes too long.
  first = close_neighbors(lane[..last + 1], site)[0]
  if first > 0 and can_join(lane[first - 1], lane[first], site) { return none }

  is_unclear = lane[first..last + 1].any(vehicle => vehicle.class_id is none)
  if is_unclear and lane[first].time_us < time_us { lane[first].time_us } else { none }
}
