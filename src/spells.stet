// Tells which of a hose's pulses could be wheels. The rest would crowd out the real axles with near
// copies of them, or make vehicles of its chatter.

import ./pulses { Time }

// Only the first few echoes of a hit can be wheels, and the first few hits of a spell.
const max_echoes = 3
const max_hits = 8

// The pulses on a hose since it was last quiet for longer than a bounce. The echoes are those of
// its latest hit. Each count stops once it's over its limit, since a spell may never end.
pub type Spell { last_us: Time = 0, hits: Int = 0, echoes: Int = 0 }

pub fn Spell.new() -> Spell { Spell {} }

// Takes the hose's next pulse, and returns whether it could be a wheel.
pub fn Spell.hear(edit self, time_us: Time, is_echo: Bool, bounce_us: Int) -> Bool {
  if time_us - @last_us > bounce_us { self = Spell {} }
  @last_us = time_us
  if is_echo {
    @echoes = min(@echoes, max_echoes) + 1
  } else {
    @hits = min(@hits, max_hits) + 1
    @echoes = 0
  }

  @hits <= max_hits and @echoes <= max_echoes
}
