// The one way in which the tests run a whole survey. A test only drives a Counter by itself if it
// has to ask the counter something along the way, or make a call that a log can't describe.

import ../roadtube { Counter, Report }
import ../src/pulses { Hose, Pulse }
import ../src/samples { usual_site }
import ../src/settings { Settings }

// All that a survey is given.
pub data Log {
  // They're pushed in order of time, and those with the same time in this order.
  stream: List<Pulse>,
  site: Settings = usual_site,
  start_us: Int = 0,
  // The clock is advanced to this before the finish. Without it, the survey ends at its last pulse.
  until_us: Int? = none,
}

// Where the survey's last quarter should end.
pub fn Log.end_us(self) -> Int {
  after_pulses_us = @stream.map(pulse => pulse.time_us + 1).max() else @start_us
  max(after_pulses_us, @until_us else @start_us)
}

// When else the clock is advanced.
//   before_each_pulse: in so many equal steps, of which the last is to that pulse's own time.
//   at_intervals: this many microseconds apart from the start, after any pulse with the same time.
pub type Ticks = no_ticks | before_each_pulse(Int) | at_intervals(Int)

pub data Call { time_us: Int, report: Report }

// Returns each call's time and report, of which the last is the finish's.
pub fn Log.calls(self, ticks: Ticks = :no_ticks) -> List<Call> {
  var counter = Counter.new(@site, @start_us), made = List<Call>()
  for (time_us, felt) in @steps(ticks) {
    report = if felt is some(hose) { counter.push(hose, time_us) } else { counter.advance(time_us) }
    made.push(Call { time_us, report })
  }

  last_us = made.last()?.time_us else @start_us
  made.push(Call { time_us: last_us, report: counter.finish() })
  made
}

// Each call's time before the finish, with its hose if it's a push.
fn Log.steps(self, ticks: Ticks) -> List<(Int, Hose?)> {
  var steps = List<(Int, Hose?)>(), before_us = @start_us
  for pulse in @stream.sorted_by(pulse => pulse.time_us) {
    if ticks is :before_each_pulse(count) {
      for step in 1..=count {
        steps.push((before_us + (pulse.time_us - before_us) * step / count, none))
      }
    }

    steps.push((pulse.time_us, pulse.hose))
    before_us = pulse.time_us
  }

  if ticks is :at_intervals(interval_us) {
    for time_us in @start_us..@end_us() by interval_us { steps.push((time_us, none)) }
    steps.sort_by(step => step.0)
  }

  if @until_us is some(time_us) { steps.push((time_us, none)) }
  steps
}

// All that the survey reported, with its final summary.
pub fn Log.survey(self, ticks: Ticks = :no_ticks) -> Report {
  joined(@calls(ticks).map(call => call.report))
}

// Short for making a Log and running it, for the many tests that have no other use for one.
pub fn survey(
  stream: [Pulse],
  site: Settings = usual_site,
  start_us: Int = 0,
  until_us: Int? = none,
) -> Report {
  Log { stream, site, start_us, until_us }.survey()
}

pub fn joined(reports: [Report]) -> Report {
  Report {
    vehicles: reports.flat_map(report => report.vehicles),
    bounces: reports.flat_map(report => report.bounces),
    unexplained: reports.flat_map(report => report.unexplained),
    outages: reports.flat_map(report => report.outages),
    quarters: reports.flat_map(report => report.quarters),
    days: reports.flat_map(report => report.days),
    summary: reports.last()?.summary,
  }
}
