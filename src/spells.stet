// Tells a hose's hits from its echoes, and which of them could be wheels. The rest would crowd out
// the real axles with near copies of them, or make vehicles of its chatter.

import ./pulses { Pulse, Signal, Time }

// Only the first few echoes of a hit can be wheels, and the first few hits of a spell.
const max_echoes = 3
const max_hits = 8

// The pulses on a hose since it was last quiet for longer than a bounce. The echoes are those of
// its latest hit. Each count stops once it's over its limit, since a spell may never end.
pub type Spell {
  last_us: Time = 0,
  // Its latest pulse that wasn't an echo.
  pub readonly last_hit_us: Time? = none,
  hits: Int = 0,
  echoes: Int = 0,
}

pub fn Spell.new() -> Spell { Spell {} }

// Takes the hose's next pulse. The time for echoes starts at a hit and isn't extended by them, so a
// hose that chatters can't pass as one long bounce.
pub fn Spell.hear(edit self, pulse: Pulse, bounce_us: Int) -> Signal {
  claim result.pulse == pulse
  claim result.is_echo == (old @last_hit_us is some(hit_us) and pulse.time_us - hit_us <= bounce_us)
  claim @last_hit_us == if result.is_echo { old @last_hit_us } else { some(pulse.time_us) }

  is_echo = @last_hit_us is some(hit_us) and pulse.time_us - hit_us <= bounce_us
  if is_echo {
    @echoes = min(@echoes, max_echoes) + 1
  } else {
    is_new_spell = pulse.time_us - @last_us > bounce_us
    @hits = if is_new_spell { 1 } else { min(@hits, max_hits) + 1 }
    @echoes = 0
    @last_hit_us = pulse.time_us
  }

  @last_us = pulse.time_us
  Signal { pulse, is_echo, could_be_wheel: @hits <= max_hits and @echoes <= max_echoes }
}
