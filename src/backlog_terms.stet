// The terms in which the backlog's claims are stated, and a lemma. None of this runs.

part of backlog

// Whether the vehicle arrived at the time of one of these signals.
pub spec fn begins_in(vehicle: Vehicle, signals: [Signal]) -> Bool {
  any signal in signals { signal.pulse.time_us == vehicle.time_us }
}

// These are some of the earlier signals, still in order, and no hit has become an echo or back.
spec fn are_left_from(signals: [Signal], earlier: [Signal]) -> Bool {
  (if is_in_order(earlier) { is_in_order(signals) })
    and (every signal in signals { earlier.has(signal) })
    and every pulse: Pulse, is_echo: Bool {
      copies_as(pulse, is_echo, signals) <= copies_as(pulse, is_echo, earlier)
    }
}

// The findings have gained just the pulses that the signals have lost. Only an echo has become a
// bounce, and only a hit unexplained.
spec fn is_handed_out(
  found: Findings,
  signals: [Signal],
  old_found: Findings,
  old_signals: [Signal],
) -> Bool {
  are_left_from(signals, old_signals)
    and (every pulse: Pulse {
      found.mentions(pulse) + copies_of(pulse, signals)
        == old_found.mentions(pulse) + copies_of(pulse, old_signals)
    })
    and every pulse: Pulse, is_echo: Bool {
      found.lists(pulse, is_echo) + copies_as(pulse, is_echo, signals)
        <= old_found.lists(pulse, is_echo) + copies_as(pulse, is_echo, old_signals)
    }
}

proof fn is_not_made_up(vehicle: Vehicle, found: Findings, signals: [Signal], site: Settings) {
  require any each_one in found.vehicles { identical(each_one, vehicle) }
  require vehicle.is_sound(site)
  require every pulse: Pulse { found.mentions(pulse) <= copies_of(pulse, signals) }
  claim begins_in(vehicle, signals)

  first = Pulse {
    hose: if vehicle.direction is :a_to_b { :a } else { :b },
    time_us: vehicle.time_us,
  }

  prove uses_of(first, vehicle.axles) >= 1
}
