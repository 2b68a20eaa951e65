// What pulses turned out to be, and the terms in which the claims count them. A Report has the same
// three lists, so the terms take those.

import ./pulses { Pulse, Signal, copies_as, uses_of }
import ./vehicles { Vehicle }

pub data Findings {
  vehicles: List<Vehicle> = [],
  bounces: List<Pulse> = [],
  unexplained: List<Pulse> = [],
}

// How often the pulse is there, whether in an axle or not.
pub spec fn mentions_of(
  pulse: Pulse,
  passed: [Vehicle],
  bounces: [Pulse],
  unexplained: [Pulse],
) -> Int {
  passed.sum(vehicle => uses_of(pulse, vehicle.axles))
    + bounces.count_of(pulse)
    + unexplained.count_of(pulse)
}

// How often it's listed as being in no axle: an echo as a bounce, and a hit as unexplained.
pub spec fn listings_of(
  pulse: Pulse,
  is_echo: Bool,
  bounces: [Pulse],
  unexplained: [Pulse],
) -> Int {
  if is_echo { bounces.count_of(pulse) } else { unexplained.count_of(pulse) }
}

pub spec fn Findings.mentions(self, pulse: Pulse) -> Int {
  mentions_of(pulse, @vehicles, @bounces, @unexplained)
}

pub spec fn Findings.lists(self, pulse: Pulse, is_echo: Bool) -> Int {
  listings_of(pulse, is_echo, @bounces, @unexplained)
}

// What's listed no more often than it's among the signals is one of them.
pub proof fn listed_are_among(found: Findings, signals: [Signal]) {
  require every pulse: Pulse, is_echo: Bool {
    found.lists(pulse, is_echo) <= copies_as(pulse, is_echo, signals)
  }

  claim every pulse in found.bounces {
    any signal in signals { signal.pulse == pulse and signal.is_echo }
  }

  claim every pulse in found.unexplained {
    any signal in signals { signal.pulse == pulse }
  }
}
