// Counts road traffic from the pulses of two air hoses.
//
// Make a Counter, push each pulse as it arrives, and finish it when the survey ends. Each call
// returns a Report of what has become certain since the last one.

import ./src/backlog { Backlog }
import ./src/pulses { Hose, Pulse, Time }
import ./src/settings { BadSetting, Settings }
import ./src/vehicles { Vehicle }

// Each list is in order of time. Nothing is reported twice.
pub data Report { vehicles: List<Vehicle>, bounces: List<Pulse>, unexplained: List<Pulse> }

// Why a time was refused. The counter is left as it was, and can still be used.
pub type BadTime = out_of_range | in_the_past

// One survey at one site.
pub type Counter {
  site: Settings,
  // The latest time that it was given.
  now: Time,
  backlog: Backlog,
}

// Begins a survey. The settings and their table are copied.
export fn Counter.new(site: Settings, start_us: Int) -> Counter fails BadSetting {
  if site.problem() is some(problem) { fail problem }
  now = Time.of(start_us) else fail :bad_start
  Counter { site, now, backlog: Backlog.new() }
}

// Takes the next pulse. The two hoses' pulses have to come together in order of time.
export fn Counter.push(edit self, hose: Hose, time_us: Int) -> Report fails BadTime {
  report = @advance(time_us)
  @backlog.add(Pulse { hose, time_us: @now }, @site.bounce_us)
  report
}

// Says that every pulse before this time has been pushed, so that results don't have to wait for
// the next vehicle. It only changes when things are reported, and not what.
export fn Counter.advance(edit self, time_us: Int) -> Report fails BadTime {
  now = Time.of(time_us) else fail :out_of_range
  if now < @now { fail :in_the_past }

  @now = now
  found = @backlog.settle(now, @site)
  Report { vehicles: found.vehicles, bounces: found.bounces, unexplained: found.unexplained }
}

// Ends the survey at the latest time that it was given, reports all that's left, and frees the
// counter.
export fn Counter.finish(take self) -> Report {
  found = @backlog.settle(@now + backlog.max_delay_us, @site)
  Report { vehicles: found.vehicles, bounces: found.bounces, unexplained: found.unexplained }
}
