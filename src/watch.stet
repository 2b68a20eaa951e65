// Notices when one hose has failed, which shows as a long run of hits on the other.

import ./pulses { Hose, Pulse, Time }

// A hose stopped working at some point after from_us, when it was last heard or else the survey
// began. At to_us it was heard again, or the survey ended.
pub data Outage { hose: Hose, from_us: Int, to_us: Int }

pub type Verdict = both_worked | one_failed | too_early

pub type Watch {
  outage_hits: Int,
  // For each hose, the time of its latest hit, or else the start of the survey.
  heard_us: [Time; 2],
  // The latest `run` hits were all on this hose.
  busy: Hose = :a,
  run: Int = 0,
  // Those that are over, and may overlap a period that hasn't been judged yet.
  outages: List<Outage> = [],
}

pub fn Watch.new(start_us: Time, outage_hits: Int) -> Watch {
  Watch { outage_hits, heard_us: [start_us, start_us] }
}

// Returns the outage that's going on now, if any, as if it ended at to_us.
pub fn Watch.open_outage(self, to_us: Int) -> Outage? {
  if @run < @outage_hits { return none }
  hose: Hose = if @busy is :a { :b } else { :a }
  Outage { hose, from_us: @heard_us[Int(hose)], to_us }
}

// Takes the next pulse that isn't an echo. Returns the outage that it ends, if any.
pub fn Watch.hear(edit self, hit: Pulse) -> Outage? {
  var ended: Outage? = none
  if hit.hose != @busy {
    ended = @open_outage(hit.time_us)
    if ended is some(outage) { @outages.push(outage) }
    (@busy, @run) = (hit.hose, 0)
  }

  @run = min(@run + 1, @outage_hits)
  @heard_us[Int(hit.hose)] = hit.time_us
  ended
}

// A hose that has been silent since before a period's end may yet turn out to have failed in it. So
// a period is only cleared once both hoses have been heard from afterward.
pub fn Watch.judge(self, from_us: Int, to_us: Int) -> Verdict {
  if @open_outage(to_us) is some(outage) and outage.from_us < to_us { return :one_failed }
  if @outages.any(outage => outage.from_us < to_us and from_us <= outage.to_us) {
    return :one_failed
  }

  if @heard_us[0] >= to_us and @heard_us[1] >= to_us { :both_worked } else { :too_early }
}

// Says that no period before this time will be judged again.
pub fn Watch.forget_before(edit self, time_us: Int) {
  @outages.retain(outage => outage.to_us >= time_us)
}
