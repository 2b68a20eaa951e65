// Pulses, and the axles that pairs of them make.

export const max_time_us = 1 << 59

// Microseconds on the logger's clock, whose zero falls on a quarter hour, as Unix time's does.
pub type Time = Int where 0 <= it <= max_time_us

pub type Hose = a | b
pub type Direction = a_to_b | b_to_a

pub data Pulse { hose: Hose, time_us: Time }

// When one axle crossed each hose.
pub data Axle { a_us: Time, b_us: Time } where a_us != b_us

pub fn Axle.direction(self) -> Direction {
  claim (result is :b_to_a) == (@b_us < @a_us)

  if @a_us < @b_us { :a_to_b } else { :b_to_a }
}

pub fn Axle.entry_us(self) -> Time {
  claim result == if @direction() is :a_to_b { @a_us } else { @b_us }

  min(@a_us, @b_us)
}

pub fn Axle.exit_us(self) -> Time { max(@a_us, @b_us) }

// How long the axle took from one hose to the other.
pub fn Axle.transit_us(self) -> Int {
  claim result == (@a_us - @b_us).abs()

  @exit_us() - @entry_us()
}

pub spec fn is_one_way(axles: [Axle]) -> Bool {
  every axle in axles { axle.direction() == axles[0].direction() }
}

// None is there twice, and no two in one direction are within bounce_us of each other on both
// hoses.
pub spec fn are_apart(axles: [Axle], bounce_us: Int) -> Bool {
  every axle in axles {
    axles.count_of(axle) == 1 and every other in axles {
      other == axle
        or other.direction() != axle.direction()
        or (other.a_us - axle.a_us).abs() > bounce_us
        or (other.b_us - axle.b_us).abs() > bounce_us
    }
  }
}

pub spec fn Axle.has(self, pulse: Pulse) -> Bool {
  pulse.time_us == if pulse.hose is :a { @a_us } else { @b_us }
}

// How many of these axles were made from the pulse.
pub spec fn uses_of(pulse: Pulse, axles: [Axle]) -> Int { axles.count(axle => axle.has(pulse)) }

// A pulse that hasn't been explained yet. An echo came so soon after a hit on the same hose that
// it's probably a bounce, but it could be a wheel of an oncoming vehicle.
pub data Signal {
  pulse: Pulse,
  is_echo: Bool,
  // False if it's part of its hose's ringing or chatter.
  could_be_wheel: Bool,
}

pub spec fn copies_of(pulse: Pulse, signals: [Signal]) -> Int {
  signals.count(signal => signal.pulse == pulse)
}

// How many of those copies are echoes, or how many are hits.
pub spec fn copies_as(pulse: Pulse, is_echo: Bool, signals: [Signal]) -> Int {
  signals.count(signal => signal.pulse == pulse and signal.is_echo == is_echo)
}

pub spec fn is_in_order(signals: [Signal]) -> Bool {
  every later in 0..signals.size {
    every at in 0..later { signals[at].pulse.time_us <= signals[later].pulse.time_us }
  }
}
