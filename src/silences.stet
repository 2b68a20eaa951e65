// Notices when neither hose has had a pulse for longer than the road can really be empty.

import ./pulses { Time }

// It runs from a pulse or the survey's start, to the next pulse.
data Silence { from_us: Time, to_us: Time }

pub type Silences {
  // A silence is long if it lasts more than this, unless this is 0.
  pub readonly limit_us: Int,
  // The time of the latest pulse, or else the start of the survey.
  pub readonly since_us: Time,
  // The long ones that are over, and may touch a period that hasn't been judged yet.
  ended: List<Silence> = [],
  // These are only for the claims. The times are the survey's start, and then every pulse's.
  pub readonly times_us: ProofOnly<List<Time>>,
  pub readonly forgotten_us: ProofOnly<Int> = proof_only(0),
}
  claim @times_us.size >= 1 and @times_us[@times_us.size - 1] == @since_us
  claim every from_us: Int {
    every to_us: Int {
      if @forgotten_us <= from_us {
        @had_long_in(from_us, to_us)
          == any silence in @ended { silence.from_us < to_us and from_us <= silence.to_us }
      }
    }
  }

// A long silence that has ended touches this period, which includes its from_us and not its to_us.
pub spec fn Silences.had_long_in(self, from_us: Int, to_us: Int) -> Bool {
  @limit_us != 0 and any at in 1..@times_us.size {
    @times_us[at] - @times_us[at - 1] > @limit_us
      and @times_us[at - 1] < to_us
      and from_us <= @times_us[at]
  }
}

// Either such a silence touches it, or the one that's still going on does, and is long by `now`.
pub spec fn Silences.has_long_in(self, from_us: Int, to_us: Int, now: Int) -> Bool {
  @had_long_in(from_us, to_us)
    or (@limit_us != 0 and now - @since_us > @limit_us and @since_us < to_us)
}

pub fn Silences.new(start_us: Time, limit_us: Int) -> Silences {
  Silences { limit_us, since_us: start_us, times_us: proof_only([start_us]) }
}

// Whether the silence since the latest pulse is long by this time.
fn Silences.is_long_by(self, now: Time) -> Bool { @limit_us != 0 and now - @since_us > @limit_us }

// Takes the time of the next pulse, on either hose, even if it's an echo.
pub fn Silences.hear(edit self, time_us: Time) {
  claim @times_us == old @times_us + [time_us] and @since_us == time_us
  claim @limit_us == old @limit_us and @forgotten_us == old @forgotten_us
  claim every from_us: Int {
    every to_us: Int {
      if from_us <= time_us {
        @had_long_in(from_us, to_us) == (old self).has_long_in(from_us, to_us, time_us)
      }
    }
  }

  if @is_long_by(time_us) { @ended.push(Silence { from_us: @since_us, to_us: time_us }) }
  @since_us = time_us
  @times_us = proof_only(@times_us + [time_us])
}

// Whether a silence that's long by `now` touches this period, which has begun by then.
pub fn Silences.judge(self, from_us: Int, to_us: Int, now: Time) -> Bool {
  proved require @forgotten_us <= from_us <= now
  claim result == @has_long_in(from_us, to_us, now)

  (@is_long_by(now) and @since_us < to_us)
    or @ended.any(silence => silence.from_us < to_us and from_us <= silence.to_us)
}

// Says that no period before this time will be judged again.
pub fn Silences.forget_before(edit self, time_us: Int) {
  proved require @forgotten_us <= time_us
  claim @forgotten_us == time_us and @limit_us == old @limit_us
  claim @times_us == old @times_us and @since_us == old @since_us

  @forgotten_us = proof_only(time_us)
  @ended.retain(silence => silence.to_us >= time_us)
}
