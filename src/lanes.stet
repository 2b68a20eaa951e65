// Keeps each lane's axles in single file, so that one's bounces are never taken for another.

import ./pulses { Axle, are_apart }

// The road so far, of which only the last axle in each direction matters.
pub type Lanes {
  pub readonly bounce_us: Int,
  rears: [Axle?; 2] = [none, none],
  // Every axle that was added. Only the claims use this.
  pub readonly axles: ProofOnly<List<Axle>> = proof_only([]),
}
  claim @bounce_us >= 0 and is_in_file(@axles, @bounce_us)
  claim are_apart(@axles, @bounce_us)
  claim every axle in @axles {
    @rears[Int(axle.direction())] is some(rear)
      and (rear == axle or is_behind(rear, axle, @bounce_us))
  }
  claim every lane, latest in @rears {
    if latest is some(rear) { @axles.has(rear) and Int(rear.direction()) == lane }
  }

// Of any two in one direction, one is behind the other.
pub spec fn is_in_file(axles: [Axle], bounce_us: Int) -> Bool {
  every axle in axles {
    axles.count_of(axle) == 1 and every other in axles {
      other == axle
        or other.direction() != axle.direction()
        or is_behind(other, axle, bounce_us)
        or is_behind(axle, other, bounce_us)
    }
  }
}

pub proof fn fewer_are_in_file(fewer: [Axle], all: [Axle], bounce_us: Int) {
  require is_in_file(all, bounce_us)
  require every axle: Axle { fewer.count_of(axle) <= all.count_of(axle) }
  claim is_in_file(fewer, bounce_us)
}

// The back axle arrives no sooner, and is too late on at least one hose to be the front's bounces.
fn is_behind(back: Axle, front: Axle, bounce_us: Int) -> Bool {
  delay_us = back.entry_us() - front.entry_us()
  delay_us > bounce_us or (delay_us >= 0 and back.exit_us() - front.exit_us() > bounce_us)
}

pub fn Lanes.new(bounce_us: Int) -> Lanes {
  proved require bounce_us >= 0
  claim result.bounce_us == bounce_us and result.axles.size == 0

  Lanes { bounce_us }
}

// Whether the axle could be the next in its direction.
pub fn Lanes.admits(self, axle: Axle) -> Bool {
  claim if result { is_in_file(@axles + [axle], @bounce_us) }

  rear = @rears[Int(axle.direction())] else return true
  is_behind(axle, rear, @bounce_us)
}

pub fn Lanes.add(edit self, axle: Axle) {
  proved require is_in_file(@axles + [axle], @bounce_us)
  claim @axles == old @axles + [axle] and @bounce_us == old @bounce_us

  // Axles are only required to be in file, and not to be added in order. One that's ahead of the
  // rear mustn't take its place, or the rear's bounces would be admitted.
  if @admits(axle) { @rears[Int(axle.direction())] = axle }
  @axles = proof_only(@axles + [axle])
}

pub fn Lanes.add_all(edit self, more: [Axle]) {
  proved require is_in_file(@axles + more, @bounce_us)
  claim @axles == old @axles + more and @bounce_us == old @bounce_us

  for at, axle in more {
    invariant @axles == old @axles + more[..at] and @bounce_us == old @bounce_us

    proof fewer_are_in_file(@axles + [axle], old @axles + more, @bounce_us)
    @add(axle)
  }
}
