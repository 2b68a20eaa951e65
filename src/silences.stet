// Notices when neither hose has had a pulse for longer than the road can really be empty.

import ./pulses { Time }

// It runs from a pulse or the survey's start, to the next pulse.
data Silence { from_us: Time, to_us: Time }

pub type Silences {
  // A silence is long if it lasts more than this, unless this is 0.
  pub readonly limit_us: Int,
  // The time of the latest pulse, or else the start of the survey.
  pub readonly since_us: Time,
  // The long ones that are over, and may touch a period that hasn't been judged yet.
  ended: List<Silence> = [],
}

pub fn Silences.new(start_us: Time, limit_us: Int) -> Silences {
  Silences { limit_us, since_us: start_us }
}

// Whether the silence since the latest pulse is long by this time.
fn Silences.is_long_by(self, now: Time) -> Bool { @limit_us != 0 and now - @since_us > @limit_us }

// Takes the time of the next pulse, on either hose, even if it's an echo.
pub fn Silences.hear(edit self, time_us: Time) {
  if @is_long_by(time_us) { @ended.push(Silence { from_us: @since_us, to_us: time_us }) }
  @since_us = time_us
}

// Whether a silence that's long by `now` touches this period, which has begun by then.
pub fn Silences.has_long_in(self, from_us: Int, to_us: Int, now: Time) -> Bool {
  (@is_long_by(now) and @since_us < to_us)
    or @ended.any(silence => silence.from_us < to_us and from_us <= silence.to_us)
}

// Says that no period before this time will be judged again.
pub fn Silences.forget_before(edit self, time_us: Int) {
  @ended.retain(silence => silence.to_us >= time_us)
}
