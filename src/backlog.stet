// Holds each pulse until enough has come after it to tell what it was. The search only proposes
// vehicles. It's this module that hands pulses out, so that each goes to just one place.

import ./pulses { Axle, Pulse, Signal, Time }
import ./search { max_crossing_us }
import ./settings { Settings }
import ./vehicles { Vehicle }

// A pulse is explained at most this long after it happened. That's time for a vehicle to begin
// within max_crossing_us of the oldest pulse, and then to finish.
export const max_delay_us = 2 * max_crossing_us

pub data Findings {
  vehicles: List<Vehicle> = [],
  bounces: List<Pulse> = [],
  unexplained: List<Pulse> = [],
}

pub type Backlog {
  // Oldest first.
  signals: List<Signal> = [],
  // For each hose, its latest pulse that wasn't an echo.
  last_hit_us: [Time?; 2] = [none, none],
}

pub fn Backlog.new() -> Backlog { Backlog {} }

pub fn Backlog.oldest_us(self) -> Time? { @signals.first()?.pulse.time_us }

pub fn Backlog.newest_us(self) -> Time? { @signals.last()?.pulse.time_us }

// Returns whether the pulse is an echo. The time for echoes starts at a hit and isn't extended by
// them, so a hose that chatters can't pass as one long bounce.
pub fn Backlog.add(edit self, pulse: Pulse, bounce_us: Int) -> Bool {
  is_echo = @last_hit_us[Int(pulse.hose)] is some(hit_us) and pulse.time_us - hit_us <= bounce_us
  if not is_echo { @last_hit_us[Int(pulse.hose)] = pulse.time_us }
  @signals.push(Signal { pulse, is_echo })
  is_echo
}

// Explains what it can, given that every pulse before `now` has been added. Call this before adding
// each pulse. Then each search sees the same pulses, however often it's called in between.
pub fn Backlog.settle(edit self, now: Int, site: Settings) -> Findings {
  var found = Findings {}
  while @signals.first() is some(oldest) and oldest.pulse.time_us + max_delay_us <= now {
    settle_before(oldest.pulse.time_us + max_crossing_us, site, edit @signals, edit found)
  }

  found
}

// Explains the pulses before the cutoff, and the rest of each vehicle that had begun by then.
fn settle_before(cutoff_us: Int, site: Settings, edit signals: List<Signal>, edit found: Findings) {
  for axles in take search.find_vehicles(signals, site) {
    if axles[0].entry_us() >= cutoff_us { continue }
    for axle in axles {
      remove_pulse(edit signals, Pulse { hose: :a, time_us: axle.a_us })
      remove_pulse(edit signals, Pulse { hose: :b, time_us: axle.b_us })
    }

    found.vehicles.push(vehicles.measure(axles, site.hose_gap_mm, site.classes))
  }

  var later = List<Signal>()
  for signal in signals {
    if signal.pulse.time_us >= cutoff_us {
      later.push(signal)
    } else if signal.is_echo {
      found.bounces.push(signal.pulse)
    } else {
      found.unexplained.push(signal.pulse)
    }
  }

  signals = later
}

fn remove_pulse(edit signals: List<Signal>, pulse: Pulse) {
  at = signals.find_where(signal => signal.pulse == pulse)
    else panic("the search only uses the pulses that it's given, and each just once")
  signals.remove(at)
}
