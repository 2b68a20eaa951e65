// Holds each pulse until enough has come after it to tell what it was, and then hands it out: in a
// vehicle, as a bounce or as unexplained. Other modules only propose vehicles and a cutoff. It's
// this one that takes pulses off the list, so that each goes to just one place.

import ./cutoffs { next_cutoff_us }
import ./findings { Findings }
import ./lanes { Lanes }
import ./proposals { due_are_in_file, propose_vehicles }
import ./pulses { Axle, Hose, Pulse, Signal, Time, copies_as, copies_of, is_in_order, uses_of }
import ./search { max_crossing_us }
import ./settings { Settings }
import ./spells { Spell }
import ./vehicles { Vehicle, axles_of }

part backlog_terms

// A pulse is explained at most this long after it happened. That's time for a vehicle to begin
// within max_crossing_us of the oldest pulse, and then to finish.
export const max_delay_us = 2 * max_crossing_us

pub type Backlog {
  // Oldest first.
  pub readonly signals: List<Signal> = [],
  // One for each hose. A spell can outlast its signals, so it's followed as they come.
  pub readonly spells: [Spell; 2] = [Spell.new(), Spell.new()],
  // The axles that were reported, whose bounces may still be among the signals.
  pub readonly lanes: Lanes,
}
  claim is_in_order(@signals)

pub fn Backlog.new(bounce_us: Int) -> Backlog {
  proved require bounce_us >= 0

  Backlog { lanes: Lanes.new(bounce_us) }
}

pub fn Backlog.oldest_us(self) -> Time? { @signals.first()?.pulse.time_us }

pub spec fn Backlog.last_hit_us(self, hose: Hose) -> Time? { @spells[Int(hose)].last_hit_us }

// Returns whether the pulse is an echo.
pub fn Backlog.add(edit self, pulse: Pulse) -> Bool {
  proved require every signal in @signals { signal.pulse.time_us <= pulse.time_us }
  claim @signals.last() is some(last)
    and last.pulse == pulse
    and last.is_echo == result
    and @signals == old @signals + [last]
  claim result
    == ((old self).last_hit_us(pulse.hose) is some(hit_us)
      and pulse.time_us - hit_us <= @lanes.bounce_us)
  claim every hose: Hose {
    @last_hit_us(hose)
      == if hose == pulse.hose and not result {
        some(pulse.time_us)
      } else {
        (old self).last_hit_us(hose)
      }
  }

  claim identical(@lanes, old @lanes)

  signal = @spells[Int(pulse.hose)].hear(pulse, @lanes.bounce_us)
  @signals.push(signal)
  signal.is_echo
}

// Explains what it can, given that every pulse before `now` has been added. Call this before adding
// each pulse. Then each search sees the same pulses, however often it's called in between.
pub fn Backlog.settle(edit self, now: Int, site: Settings) -> Findings {
  claim identical(@spells, old @spells) and @lanes.bounce_us == old @lanes.bounce_us
  claim @lanes.axles == old @lanes.axles + axles_of(result.vehicles)
  claim every pulse: Pulse {
    result.mentions(pulse) + copies_of(pulse, @signals) == copies_of(pulse, old @signals)
  }

  claim every pulse: Pulse, is_echo: Bool {
    result.lists(pulse, is_echo) + copies_as(pulse, is_echo, @signals)
      <= copies_as(pulse, is_echo, old @signals)
  }

  claim every vehicle in result.vehicles { vehicle.is_sound(site) }
  claim every signal in @signals { (old @signals).has(signal) }
  claim every vehicle in result.vehicles { begins_in(vehicle, old @signals) }
  claim @signals.is_empty() or now < @signals[0].pulse.time_us + max_delay_us

  var found = Findings {}
  while @signals.first() is some(oldest) and oldest.pulse.time_us + max_delay_us <= now {
    decreases if @signals.is_empty() {
      0
    } else {
      pulses.max_time_us + 1 - @signals[0].pulse.time_us
    }

    // Each search goes on from all that the earlier ones reported.
    invariant @lanes.axles == old @lanes.axles + axles_of(found.vehicles)

    settle_oldest(site, edit @signals, edit @lanes, edit found)
  }

  prove every vehicle in found.vehicles { begins_in(vehicle, old @signals) } by {
    is_not_made_up(vehicle, found, old @signals, site)
  }

  found
}

// Explains the pulses before the next cutoff, and the rest of each vehicle that had begun by then.
fn settle_oldest(
  site: Settings,
  edit signals: List<Signal>,
  edit lanes: Lanes,
  edit found: Findings,
) {
  proved require signals.size >= 1 and is_in_order(signals)
  claim is_handed_out(found, signals, old found, old signals)
  claim lanes.bounce_us == old lanes.bounce_us
  claim (old found.vehicles).is_prefix_of(found.vehicles)
    and lanes.axles == old lanes.axles + axles_of(found.vehicles[old found.vehicles.size..])
  claim if every vehicle in old found.vehicles { vehicle.is_sound(site) } {
    every vehicle in found.vehicles { vehicle.is_sound(site) }
  }

  // No vehicle is dropped, which would only show as more unexplained pulses.
  spec offered = propose_vehicles(old signals, old lanes, site)
  spec due_us = next_cutoff_us(old signals, offered, site)
  claim identical(
    found.vehicles,
    old found.vehicles + offered.filter(vehicle => vehicle.time_us < due_us),
  )
  claim every signal in signals {
    signal.pulse.time_us >= due_us > (old signals)[0].pulse.time_us
  }

  proposed = propose_vehicles(signals, lanes, site)
  cutoff_us = next_cutoff_us(signals, proposed, site)
  spec with_later = proposed
  due = proposed.into_filtered(vehicle => vehicle.time_us < cutoff_us)
  proof due_are_in_file(lanes, with_later, cutoff_us)
  lanes.add_all(due.flat_map(vehicle => vehicle.axles))
  hand_out_vehicles(due, edit signals, edit found)
  hand_out_rest(cutoff_us, edit signals, edit found)
}

fn hand_out_vehicles(take due: List<Vehicle>, edit signals: List<Signal>, edit found: Findings) {
  proved require every pulse: Pulse {
    due.sum(vehicle => uses_of(pulse, vehicle.axles)) <= copies_of(pulse, signals)
  }

  claim is_handed_out(found, signals, old found, old signals)
  claim identical(found.vehicles, old found.vehicles + old due)

  spec all = due
  for at, vehicle in take due {
    invariant identical(found.vehicles, old found.vehicles + all[..at])
    invariant every pulse: Pulse {
      all[at..].sum(later => uses_of(pulse, later.axles)) <= copies_of(pulse, signals)
    }

    invariant is_handed_out(found, signals, old found, old signals)

    remove_axles(edit signals, vehicle.axles)
    found.vehicles.push(vehicle)
  }
}

// What's before the cutoff, and in no vehicle, is a bounce or unexplained.
fn hand_out_rest(cutoff_us: Int, edit signals: List<Signal>, edit found: Findings) {
  claim is_handed_out(found, signals, old found, old signals)
  claim identical(found.vehicles, old found.vehicles)
  claim every signal in signals { signal.pulse.time_us >= cutoff_us }

  for at, signal in signals {
    invariant every pulse: Pulse {
      found.mentions(pulse) - (old found).mentions(pulse)
        == if pulse.time_us < cutoff_us { copies_of(pulse, signals[..at]) } else { 0 }
    }

    invariant every pulse: Pulse, is_echo: Bool {
      found.lists(pulse, is_echo) - (old found).lists(pulse, is_echo)
        == if pulse.time_us < cutoff_us { copies_as(pulse, is_echo, signals[..at]) } else { 0 }
    }

    if signal.pulse.time_us >= cutoff_us { continue }
    if signal.is_echo {
      found.bounces.push(signal.pulse)
    } else {
      found.unexplained.push(signal.pulse)
    }
  }

  signals.retain(signal => signal.pulse.time_us >= cutoff_us)
}

fn remove_axles(edit signals: List<Signal>, axles: [Axle]) {
  proved require every pulse: Pulse { uses_of(pulse, axles) <= copies_of(pulse, signals) }
  claim are_left_from(signals, old signals)
  claim every pulse: Pulse {
    copies_of(pulse, signals) + uses_of(pulse, axles) == copies_of(pulse, old signals)
  }

  for axle in axles {
    remove_pulse(edit signals, Pulse { hose: :a, time_us: axle.a_us })
    remove_pulse(edit signals, Pulse { hose: :b, time_us: axle.b_us })
  }
}

fn remove_pulse(edit signals: List<Signal>, used: Pulse) {
  proved require copies_of(used, signals) >= 1
  claim are_left_from(signals, old signals)
  claim every pulse: Pulse {
    copies_of(pulse, signals) + Int(pulse == used) == copies_of(pulse, old signals)
  }

  at = signals.find_where(signal => signal.pulse == used) else never
  signals.remove(at)
}
