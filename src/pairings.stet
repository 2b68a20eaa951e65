// Lists the pairs of pulses that could be an axle, and says which axles could be neighbors.

import ./costs
import ./pulses { Axle, Signal, Time }
import ./settings { Settings, min_spacing_mm }
import ./vehicles { are_neighbors, spacing_mm, speed_kmh }

// An axle is only recognized between these speeds.
export const min_speed_kmh = 5
export const max_speed_kmh = 250

// One axle is never more than this many times as fast as its neighbor.
const max_speed_ratio = 1.5

// This bounds the work for each pulse, even when a hose chatters.
const max_partners = 16

// An axle that a signal could begin, with the index of the signal that would end it.
pub data Pairing {
  axle: Axle,
  partner: Size,
  // What any reading pays for choosing it.
  cost: F64,
  cost_if_alone: F64,
  could_be_front: Bool = false,
}

// Its axle is made of signal number `first`, and of its partner, which comes later.
pub spec fn Pairing.begins_at(self, first: Int, signals: [Signal]) -> Bool {
  0 <= first < @partner < signals.size
    and signals[first].pulse.hose != signals[@partner].pulse.hose
    and @axle.has(signals[first].pulse)
    and @axle.has(signals[@partner].pulse)
}

// Returns the axles that each signal could begin.
pub fn all_pairings(signals: [Signal], site: Settings) -> List<List<Pairing>> {
  claim result.size == signals.size
  claim every first, options in result {
    every pairing in options { pairing.begins_at(first, signals) }
  }

  var all = List.filled_by(signals.size, at => pairings_from(signals, at, site.hose_gap_mm))
  for at in 0..all.size {
    for choice in 0..all[at].size {
      all[at][choice].could_be_front = has_next_axle(all[at][choice].axle, all[at + 1..], site)
    }
  }

  all
}

// Most false axles have nothing that could follow them, and would only crowd out better readings.
fn has_next_axle(front: Axle, later: [List<Pairing>], site: Settings) -> Bool {
  for pairings in later {
    for pairing in pairings {
      if is_long_gone(front, pairing.axle.entry_us(), site) { return false }
      if spacing_behind(front, pairing.axle, site) is not none { return true }
    }
  }

  false
}

// Returns the distance between two axles, or none if they can't be neighbors in one vehicle.
pub fn spacing_behind(front: Axle, back: Axle, site: Settings) -> Int? {
  claim (result is not none)
    == (back.direction() == front.direction() and are_neighbors(front, back, site))

  if back.direction() != front.direction() { return none }
  if back.a_us <= front.a_us or back.b_us <= front.b_us { return none }
  (front_us, back_us) = (front.transit_us(), back.transit_us())
  if F64(max(front_us, back_us)) > max_speed_ratio * F64(min(front_us, back_us)) { return none }

  spacing = try spacing_mm(front, back, site.hose_gap_mm)
  if min_spacing_mm <= spacing <= site.max_spacing_mm { spacing } else { none }
}

// Whether it's too late for this axle to have another behind it, even if the vehicle is braking.
pub fn is_long_gone(axle: Axle, now: Time, site: Settings) -> Bool {
  gone_mm = F64(now - axle.entry_us()) * speed_kmh(axle, site.hose_gap_mm) / 3600.0
  gone_mm > max_speed_ratio * F64(site.max_spacing_mm)
}

fn pairings_from(signals: [Signal], first: Size, hose_gap_mm: Int) -> List<Pairing> {
  require first < signals.size
  claim every pairing in result { pairing.begins_at(first, signals) }

  entry = signals[first].pulse
  var pairings = List<Pairing>(), hit_count = 0
  for partner in first + 1..signals.size {
    exit = signals[partner].pulse
    if exit.time_us == entry.time_us { continue }
    axle = match entry.hose {
      :a => Axle { a_us: entry.time_us, b_us: exit.time_us }
      :b => Axle { a_us: exit.time_us, b_us: entry.time_us }
    }

    kmh = speed_kmh(axle, hose_gap_mm)
    if kmh < F64(min_speed_kmh) or hit_count == max_partners { break }
    if exit.hose == entry.hose or kmh > F64(max_speed_kmh) { continue }

    // Echoes take no hit's place.
    if not signals[partner].is_echo {
      hit_count += 1
    } else if pairings.size >= max_partners {
      continue
    }

    // A lone axle isn't a vehicle, so its pulses would be left out after all.
    cost_if_alone = costs.leaving_out(signals[first]) + costs.leaving_out(signals[partner])
    pairings.push(Pairing {
      axle,
      partner,
      cost: costs.slowness(axle, hose_gap_mm) + costs.deposit(signals[partner]),
      cost_if_alone,
    })
  }

  pairings
}
