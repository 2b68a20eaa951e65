// Finds the likeliest way to pair pulses into axles and group those into vehicles.
//
// No pulse can be judged alone. A then B may be one axle, or two vehicles arriving from opposite
// sides, and a third axle may be a trailer or the front of the next car. So this is a beam search.
// It goes through the pulses in order with a few dozen readings of them, continues each reading in
// every way that it can, and keeps the cheapest.

import ./costs
import ./pairings { Pairing, all_pairings, is_long_gone, spacing_behind }
import ./pulses { Axle, Direction, Signal, Time }
import ./settings { Settings }

// The longest that one vehicle may take from its first pulse to its last.
export const max_crossing_us = 30_000_000

// These bound the work for each pulse, even when a hose chatters.
const max_readings = 32
const max_cost_behind = 25.0

// An axle that a reading chose. The first of a vehicle is its front.
data Choice { axle: Axle, is_front: Bool }

// Readings share their pasts, so each choice links to the one before it by an index.
data Link { choice: Choice, previous: Size? }

// The latest vehicle in one direction, which may still get more axles.
data Track {
  front: Axle,
  back: Axle,
  spacings_mm: List<Int>,
  // What the reading still has to pay if the vehicle gets no more axles.
  cost_to_end: F64,
  paid_for_shape: F64,
}

data Reading {
  cost: F64,
  // The later signals that its axles have already used, as indexes in rising order.
  reserved: List<Size>,
  // One for each direction.
  tracks: [Track?; 2],
  last_link: Size?,
}

// Returns each vehicle's axles, in the order that the vehicles arrived. The signals are in order.
pub fn find_vehicles(signals: [Signal], site: Settings) -> List<List<Axle>> {
  claim every axles in result { axles.size >= 2 and is_one_way(axles) }

  group(best_choices(signals, site)).into_filtered(axles => axles.size >= 2)
}

pub spec fn is_one_way(axles: [Axle]) -> Bool {
  every axle in axles { axle.direction() == axles[0].direction() }
}

fn group(choices: [Choice]) -> List<List<Axle>> {
  claim every axles in result { axles.size >= 1 and is_one_way(axles) }

  var groups = List<List<Axle>>()
  for choice in choices {
    if choice.is_front {
      groups.push([choice.axle])
    } else {
      latest = groups.find_last_where(axles => axles[0].direction() == choice.axle.direction())
        else panic("a vehicle's front axle is chosen first")
      groups[latest].push(choice.axle)
    }
  }

  groups
}

fn best_choices(signals: [Signal], site: Settings) -> List<Choice> {
  var links = List<Link>()
  var readings: List<Reading> = [
    Reading { cost: 0.0, reserved: [], tracks: [none, none], last_link: none },
  ]

  for at, options in all_pairings(signals, site) {
    var next = List<Reading>()
    for edit reading in readings { reading.end_distant_tracks(signals[at].pulse.time_us, site) }
    for reading in take readings {
      branch(reading, at, signals[at], options, site, edit links, edit next)
    }

    readings = cheapest(next)
  }

  for edit reading in readings {
    for direction in Direction.all { reading.end_track(direction) }
  }

  best = readings.min_by(reading => reading.cost) else panic("the cheapest reading is always kept")
  var choices = List<Choice>(), link = best.last_link
  while link is some(at) {
    choices.push(links[at].choice)
    link = links[at].previous
  }

  choices.reverse()
  choices
}

// Adds each way of continuing the reading with signal number `at`: as the next axle of a vehicle,
// as the front of a new one, or in no new axle.
fn branch(
  take reading: Reading,
  at: Size,
  signal: Signal,
  options: [Pairing],
  site: Settings,
  edit links: List<Link>,
  edit next: List<Reading>,
) {
  if reading.reserved.first() == at {
    reading.reserved.remove(0)
  } else {
    for pairing in options {
      if reading.reserved.has(pairing.partner) { continue }
      if reading.with_next_axle(pairing, site, edit links) is some(longer) { next.push(longer) }
      if reading.with_front_axle(pairing, site, edit links) is some(another) { next.push(another) }
    }

    // Paying here, as each signal is reached, means that all readings have paid for the same ones.
    // Otherwise those that had claimed distant partners would look better than they are.
    reading.cost += costs.leaving_out(signal)
  }

  next.push(reading)
}

fn Reading.with_next_axle(
  self,
  pairing: Pairing,
  site: Settings,
  edit links: List<Link>,
) -> Reading? {
  axle = pairing.axle
  track = try @tracks[Int(axle.direction())]
  spacing = try spacing_behind(track.back, axle, site)
  if axle.exit_us() - track.front.entry_us() > max_crossing_us { return none }

  spacings_mm = track.spacings_mm + [spacing]
  paid_for_shape = costs.shape_so_far(site.classes, spacings_mm)
  cost_to_end = costs.final_shape(site.classes, spacings_mm) - paid_for_shape

  var longer = self
  longer.cost += costs.speed_change(track.front, track.back, axle, site.hose_gap_mm)
  longer.cost += paid_for_shape - track.paid_for_shape
  longer.tracks[Int(axle.direction())] = Track {
    front: track.front,
    back: axle,
    spacings_mm,
    cost_to_end,
    paid_for_shape,
  }

  longer.choose(pairing, false, site, edit links)
  longer
}

fn Reading.with_front_axle(
  self,
  pairing: Pairing,
  site: Settings,
  edit links: List<Link>,
) -> Reading? {
  if not pairing.could_be_front { return none }
  axle = pairing.axle
  var following = 0.0
  if @tracks[Int(axle.direction())] is some(leader) {
    // The vehicle in front has to be whole, and can't be overtaken between the hoses.
    if leader.spacings_mm.is_empty() or axle.exit_us() <= leader.back.exit_us() { return none }
    following = costs.following(leader.back, axle, site.hose_gap_mm)
  }

  var another = self
  another.end_track(axle.direction())
  another.cost += costs.vehicle + following
  another.tracks[Int(axle.direction())] = Track {
    front: axle,
    back: axle,
    spacings_mm: [],
    cost_to_end: pairing.cost_if_alone,
    paid_for_shape: 0.0,
  }

  another.choose(pairing, true, site, edit links)
  another
}

// Does what's the same for every axle that a reading chooses.
fn Reading.choose(
  edit self,
  pairing: Pairing,
  is_front: Bool,
  site: Settings,
  edit links: List<Link>,
) {
  axle = pairing.axle
  @cost += costs.slowness(axle, site.hose_gap_mm)
  if @tracks[1 - Int(axle.direction())] is some(oncoming)
      and oncoming.back.exit_us() > axle.entry_us() {
    @cost += costs.crossing
  }

  @reserved.insert(@reserved.count(other => other < pairing.partner), pairing.partner)
  links.push(Link { choice: Choice { axle, is_front }, previous: @last_link })
  @last_link = links.size - 1
}

fn Reading.end_track(edit self, direction: Direction) {
  if @tracks[Int(direction)].take() is some(track) { @cost += track.cost_to_end }
}

fn Reading.end_distant_tracks(edit self, now: Time, site: Settings) {
  for direction in Direction.all {
    if @tracks[Int(direction)] is some(track) and is_long_gone(track.back, now, site) {
      @end_track(direction)
    }
  }
}

// Of readings that differ only in what's over and done with, just the cheapest can win.
fn cheapest(take readings: List<Reading>) -> List<Reading> {
  readings.sort_by(reading => reading.cost)
  var kept = List<Reading>()
  for reading in take readings {
    if kept.first() is some(best) and reading.cost > best.cost + max_cost_behind { break }
    if kept.any(other => other.reserved == reading.reserved and other.tracks == reading.tracks) {
      continue
    }

    kept.push(reading)
    if kept.size == max_readings { break }
  }

  kept
}
