// Notices when one hose has failed, which shows as a long run of hits on the other.

import ./pulses { Hose, Pulse, Time }

// A hose stopped working at some point after from_us, when it was last heard or else the survey
// began. At to_us it was heard again, or the survey ended.
pub data Outage { hose: Hose, from_us: Int, to_us: Int }

// The period includes its from_us and not its to_us, and the outage includes both of its own.
pub spec fn Outage.touches(self, from_us: Int, to_us: Int) -> Bool {
  @from_us < to_us and from_us <= @to_us
}

pub type Verdict = both_worked | one_failed | too_early

// Whether this many hits in a row, from number `first`, were all on the same hose.
spec fn is_run(hits: [Pulse], first: Int, length: Int) -> Bool {
  0 <= first
    and 0 < length
    and first + length <= hits.size
    and every at in first..first + length { hits[at].hose == hits[first].hose }
}

fn other(hose: Hose) -> Hose {
  claim result != hose

  if hose is :a { :b } else { :a }
}

pub type Watch {
  pub readonly outage_hits: Int,
  // For each hose, the time of its latest hit, or else the start of the survey.
  heard_us: [Time; 2],
  // The latest `run` hits were all on this hose.
  busy: Hose = :a,
  run: Int = 0,
  // Those that are over, and may overlap a period that hasn't been judged yet.
  outages: List<Outage> = [],
  // These are only for the claims.
  pub readonly start_us: ProofOnly<Time>,
  pub readonly hits: ProofOnly<List<Pulse>> = proof_only([]),
  pub readonly ended: ProofOnly<List<Outage>> = proof_only([]),
  pub readonly forgotten_us: ProofOnly<Int> = proof_only(0),
}
  claim 0 <= @run <= min(@outage_hits, @hits.size) and @outage_hits >= 1
  claim every hit in @hits { hit.time_us <= @latest_us() }
  claim every at in @hits.size - @run..@hits.size {
    @hits[at].hose == @busy and @heard_us[Int(other(@busy))] <= @hits[at].time_us
  }
  claim @run == @outage_hits or @run == @hits.size or @hits[@hits.size - @run - 1].hose != @busy
  claim @run > 0 or @hits.size == 0
  claim @heard_us[0] == @last_heard_us(:a) and @heard_us[1] == @last_heard_us(:b)
  claim every outage in @outages { @ended.has(outage) }
  claim every outage in @ended { outage.to_us < @forgotten_us or @outages.has(outage) }
  claim every first in 0..@hits.size {
    if is_run(@hits, first, @outage_hits) {
      @knows_of(@hits[first].time_us, @hits[first + @outage_hits - 1].time_us)
    }
  }

pub spec fn Watch.latest_us(self) -> Int { max(@heard_us[0], @heard_us[1]) }

// The time of the hose's latest hit, or else the start of the survey.
spec fn Watch.last_heard_us(self, hose: Hose) -> Int {
  @hits.filter(hit => hit.hose == hose).last()?.time_us else @start_us
}

// The latest outage_hits hits were all on the other hose.
pub spec fn Watch.has_failed(self, hose: Hose) -> Bool {
  @outage_hits <= @hits.size
    and every at in @hits.size - @outage_hits..@hits.size { @hits[at].hose != hose }
}

// The outage is of a hose that has failed, and runs from when that was last heard until to_us.
pub spec fn Watch.bears_out(self, outage: Outage, to_us: Int) -> Bool {
  @has_failed(outage.hose)
    and outage.from_us == @last_heard_us(outage.hose)
    and outage.to_us == to_us
}

// A run between these times is in the open outage or in a past one, or no longer matters.
spec fn Watch.knows_of(self, first_us: Int, last_us: Int) -> Bool {
  (@run == @outage_hits and @heard_us[Int(other(@busy))] <= first_us)
    or (any outage in @outages { outage.from_us <= first_us and last_us <= outage.to_us })
    or last_us < @forgotten_us
}

// No run of outage_hits hits on one hose, with the other silent, reaches into this period.
pub spec fn Watch.has_no_run_in(self, from_us: Int, to_us: Int) -> Bool {
  every first in 0..@hits.size {
    if is_run(@hits, first, @outage_hits) {
      @hits[first].time_us >= to_us or @hits[first + @outage_hits - 1].time_us < from_us
    }
  }
}

// An outage that has ended touches this period, or one that's still going on does.
pub spec fn Watch.has_outage_in(self, from_us: Int, to_us: Int) -> Bool {
  (any outage in @ended { outage.touches(from_us, to_us) })
    or (@run == @outage_hits and @heard_us[Int(other(@busy))] < to_us)
}

// The period has no such run or outage, and no later hit can change that.
pub spec fn Watch.has_cleared(self, from_us: Int, to_us: Int) -> Bool {
  @has_no_run_in(from_us, to_us)
    and not @has_outage_in(from_us, to_us)
    and to_us <= min(@heard_us[0], @heard_us[1])
}

pub fn Watch.new(start_us: Time, outage_hits: Int) -> Watch {
  proved require outage_hits >= 1

  Watch { outage_hits, heard_us: [start_us, start_us], start_us: proof_only(start_us) }
}

// Returns the outage that's going on now, if any, as if it ended at to_us.
pub fn Watch.open_outage(self, to_us: Int) -> Outage? {
  claim every hose: Hose { (result?.hose == hose) == @has_failed(hose) }
  claim if result is some(outage) { @bears_out(outage, to_us) }

  if @run < @outage_hits { return none }
  hose = other(@busy)
  Outage { hose, from_us: @heard_us[Int(hose)], to_us }
}

// Takes the next pulse that isn't an echo. Returns the outage that it ends, if any.
pub fn Watch.hear(edit self, hit: Pulse) -> Outage? {
  proved require @latest_us() <= hit.time_us
  claim @hits == old @hits + [hit] and @latest_us() == hit.time_us
  claim @outage_hits == old @outage_hits and @forgotten_us == old @forgotten_us
  claim @start_us == old @start_us
  claim (result is not none) == (old self).has_failed(hit.hose)
  claim if result is some(outage) {
    outage.hose == hit.hose and (old self).bears_out(outage, hit.time_us)
  }

  claim @ended == old @ended + if result is some(outage) { [outage] } else { [] }
  claim every from_us: Int {
    every to_us: Int {
      if from_us <= hit.time_us and (old self).has_outage_in(from_us, to_us) {
        @has_outage_in(from_us, to_us)
      }
    }
  }

  claim every from_us: Int {
    every to_us: Int {
      if (old self).has_cleared(from_us, to_us) { @has_cleared(from_us, to_us) }
    }
  }

  var ended: Outage? = none
  if hit.hose != @busy {
    ended = @open_outage(hit.time_us)
    if ended is some(outage) {
      @outages.push(outage)
      @ended = proof_only(@ended + [outage])
    }

    (@busy, @run) = (hit.hose, 0)
  }

  if @run < @outage_hits { @run += 1 }
  @heard_us[Int(hit.hose)] = hit.time_us
  @hits = proof_only(@hits + [hit])
  ended
}

// A hose that has been silent since before a period's end may yet turn out to have failed in it. So
// a period is only cleared once both hoses have been heard from afterward.
pub fn Watch.judge(self, from_us: Int, to_us: Int) -> Verdict {
  proved require @forgotten_us <= from_us
  claim (result is :one_failed) == @has_outage_in(from_us, to_us)
  claim if result is not :one_failed { @has_no_run_in(from_us, to_us) }
  claim if result is :both_worked { @has_cleared(from_us, to_us) }

  if @open_outage(to_us) is some(outage) and outage.from_us < to_us { return :one_failed }
  if @outages.any(outage => outage.from_us < to_us and from_us <= outage.to_us) {
    return :one_failed
  }

  if @heard_us[0] >= to_us and @heard_us[1] >= to_us { :both_worked } else { :too_early }
}

// Says that no period before this time will be judged again.
pub fn Watch.forget_before(edit self, time_us: Int) {
  proved require @forgotten_us <= time_us
  claim @forgotten_us == time_us and @start_us == old @start_us
  claim @hits == old @hits and @heard_us == old @heard_us and @outage_hits == old @outage_hits
  claim @ended == old @ended and @run == old @run and @busy == old @busy

  @forgotten_us = proof_only(time_us)
  @outages.retain(outage => outage.to_us >= time_us)
}

// Until end_us, the only outages are those that have ended, and the one that's still open.
pub proof fn outages_are_all_listed(watch: Watch, end_us: Int) {
  claim every from_us: Int {
    every to_us: Int {
      if from_us < end_us and watch.open_outage(end_us) is some(open) {
        watch.has_outage_in(from_us, to_us)
          == any outage in watch.ended + [open] { outage.touches(from_us, to_us) }
      }
    }
  }
}
