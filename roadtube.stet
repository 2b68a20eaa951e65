// Counts road traffic from the pulses of two air hoses.
//
// Make a Counter, push each pulse as it arrives, and finish it when the survey ends. Each call
// returns a Report of what has become certain since the last one.

// A panic would end the C program, so each index, sum and `never` has to be proved.
must not panic

import ./src/backlog { Backlog }
import ./src/calendar { Calendar, Summary, are_local_days, days_holding, is_day_of, is_summary_of }
import ./src/days { Day }
import ./src/findings { Findings, listings_of, mentions_of }
import ./src/periods { Periods, must_wait }
import ./src/pulses { Hose, Pulse, Time, are_apart, copies_as, copies_of }
import ./src/settings { BadSetting, Settings }
import ./src/silences { Silences }
import ./src/totals { Quarter, Totals, class_ids_of, covers, in_reliable, quarter_end, quarter_us }
import ./src/vehicles { Vehicle, axles_of }
import ./src/watch { Outage, Watch }

// Each list is in order of time. Nothing is reported twice.
pub data Report {
  vehicles: List<Vehicle>,
  bounces: List<Pulse>,
  unexplained: List<Pulse>,
  // An outage is reported when it ends.
  outages: List<Outage>,
  quarters: List<Quarter>,
  // A day is reported with its last quarter, or at the finish if the survey ends before midnight.
  days: List<Day>,
  // The final summary, which only the finish gives.
  summary: Summary? = none,
}

spec fn Report.mentions(self, pulse: Pulse) -> Int {
  mentions_of(pulse, @vehicles, @bounces, @unexplained)
}

spec fn Report.lists(self, pulse: Pulse, is_echo: Bool) -> Int {
  listings_of(pulse, is_echo, @bounces, @unexplained)
}

// Why a time was refused. The counter is left as it was, and can still be used.
pub type BadTime = out_of_range | in_the_past | too_far_ahead

// One survey at one site.
pub type Counter {
  site: Settings,
  // The latest time that it was given.
  now: Time,
  // Where the survey would end. That's `now`, or just after it if there was a pulse then.
  end_us: Int,
  backlog: Backlog,
  totals: Totals,
  calendar: Calendar,
  watch: Watch,
  silences: Silences,
  // What `new` was given, which only the claims use.
  given: ProofOnly<(Settings, Time)>,
}
  // The settings and the start never change.
  claim identical(@site, @given.0) and @totals.start_us == @given.1 and @watch.start_us == @given.1
  claim @site.table_is_within_limit() and @site.table_reaches_minimum()
  claim every signal in @backlog.signals { @totals.from_us <= signal.pulse.time_us < @end_us }
  // No pulse waits for a minute to be reported.
  claim every signal in @backlog.signals { @now - signal.pulse.time_us < 60_000_000 }
  claim @totals.from_us <= @now <= @end_us <= @now + 1
  claim @totals.closed.size == 0 or @totals.from_us % quarter_us == 0
  claim every vehicle in @totals.added { vehicle.time_us < @end_us }
  // An axle's bounces are never reported as another axle, in its own vehicle or any other.
  claim are_apart(axles_of(@totals.added), @site.bounce_us)
  claim @backlog.lanes.axles == axles_of(@totals.added)
    and @backlog.lanes.bounce_us == @site.bounce_us
  claim @watch.outage_hits == @site.outage_hits
  claim @watch.forgotten_us <= @totals.from_us and @watch.latest_us() <= @now
  claim every hit in @watch.hits {
    @backlog.last_hit_us(hit.hose) is some(last_us) and hit.time_us <= last_us <= @now
  }
  claim every hose: Hose {
    if @backlog.last_hit_us(hose) is some(time_us) { @watch.hits.has(Pulse { hose, time_us }) }
  }
  claim every signal in @backlog.signals {
    if signal.is_echo { @is_just_after_hit(signal.pulse) }
  }
  claim every quarter in @totals.closed { quarter.has_classes_of(@site.classes) }
  claim @calendar.keeps_up_with(@totals)
  claim @calendar.offset == @site.utc_offset_min
    and @calendar.class_ids == class_ids_of(@site.classes)
  // A quarter that wasn't marked can never turn out to have had a failed hose.
  claim every quarter in @totals.closed {
    quarter.reliability is :hose_failed | :silent
      or @watch.has_cleared(quarter.from_us, quarter.to_us)
  }
  // One that was marked hose_failed did have one.
  claim every quarter in @totals.closed {
    if quarter.reliability is :hose_failed { @watch.has_outage_in(quarter.from_us, quarter.to_us) }
  }
  claim @silences.limit_us == @site.max_silence_us and @silences.forgotten_us <= @totals.from_us
  claim @watch.latest_us() <= @silences.since_us <= @now
  // Any other is silent just when a long silence touches it, even one that only shows later.
  claim every quarter in @totals.closed { @is_marked_for_silence(quarter) }

spec fn Counter.is_marked_for_silence(self, quarter: Quarter) -> Bool {
  quarter.reliability is :hose_failed
    or (quarter.reliability is :silent)
      == @silences.has_long_in(quarter.from_us, quarter.to_us, @now)
}

// The next quarter to report isn't one of a long silence, unless it ended less than a minute ago.
spec fn Counter.keeps_up_with_silences(self) -> Bool {
  to_us = (@totals.from_us / quarter_us + 1) * quarter_us
  @now - to_us < 60_000_000 or not @silences.has_long_in(@totals.from_us, to_us, @now)
}

// How many copies of this pulse have been pushed, and not reported yet.
spec fn Counter.owes(self, pulse: Pulse) -> Int { copies_of(pulse, @backlog.signals) }

spec fn Counter.holds(self, pulse: Pulse, is_echo: Bool) -> Int {
  copies_as(pulse, is_echo, @backlog.signals)
}

spec fn Counter.is_just_after_hit(self, pulse: Pulse) -> Bool {
  any hit in @watch.hits {
    hit.hose == pulse.hose and 0 <= pulse.time_us - hit.time_us <= @site.bounce_us
  }
}

// Each method claims this itself, since the C header lists a `claim every method` as not proved,
// even when it is.
spec fn Counter.is_same_survey(self, before: Counter) -> Bool {
  identical(@site, before.site) and @totals.start_us == before.totals.start_us
}

// The history that the claims speak of has grown by just what's in the report.
spec fn Counter.follows(self, before: Counter, report: Report) -> Bool {
  identical(@totals.added, before.totals.added + report.vehicles)
    and identical(@totals.closed, before.totals.closed + report.quarters)
    and identical(@calendar.ended, before.calendar.ended + report.days)
    and @totals.strays == before.totals.strays + report.unexplained
    and @watch.ended == before.watch.ended + report.outages
}

spec fn Counter.accepts(self, time_us: Int) -> Bool {
  @now <= time_us <= min(@now + @site.max_jump_us, pulses.max_time_us)
}

// Begins a survey. The settings and their table are copied.
export fn Counter.new(site: Settings, start_us: Int) -> Counter fails BadSetting {
  claim succeeds == (site.are_usable() and 0 <= start_us <= pulses.max_time_us)
  claim if succeeds { identical(result.site, site) and result.now == start_us }
  claim if succeeds {
    result.totals.start_us == start_us
      and result.totals.added.size == 0
      and result.totals.closed.size == 0
      and result.totals.strays.size == 0
      and result.calendar.ended.size == 0
      and result.watch.hits.size == 0
      and result.watch.ended.size == 0
      and result.silences.times_us == [result.now]
  }

  claim if succeeds {
    every pulse: Pulse { result.owes(pulse) == 0 }
  }

  if site.problem(start_us) is some(problem) { fail problem }
  now: Time = start_us
  Counter {
    site,
    now,
    end_us: now,
    backlog: Backlog.new(site.bounce_us),
    totals: Totals.new(now),
    calendar: Calendar.new(now, site.utc_offset_min, class_ids_of(site.classes)),
    watch: Watch.new(now, site.outage_hits),
    silences: Silences.new(now, site.max_silence_us),
    given: proof_only((site, now)),
  }
}

// Takes the next pulse. The two hoses' pulses have to come together in order of time.
export fn Counter.push(edit self, hose: Hose, time_us: Int) -> Report fails BadTime {
  claim terminates
  claim @is_same_survey(old self)
  claim if succeeds { @follows(old self, result) }
  claim succeeds == (old self).accepts(time_us)
  claim if fails { identical(self, old self) } else { @now == time_us }
  claim if succeeds {
    every vehicle in result.vehicles { vehicle.is_sound(@site) }
  }

  claim if succeeds {
    every pulse: Pulse {
      result.mentions(pulse) + @owes(pulse)
        == (old self).owes(pulse) + Int(pulse.hose == hose and pulse.time_us == time_us)
    }
  }

  // Every pulse counts toward an outage, unless it comes just after a hit on the same hose.
  spec follows_hit = any hit in old @watch.hits {
    hit.hose == hose and time_us - hit.time_us <= old @site.bounce_us
  }

  claim if succeeds {
    @watch.hits == old @watch.hits + if follows_hit { [] } else { [Pulse { hose, time_us: @now }] }
  }

  // Only such an echo is ever called a bounce, and only a hit is ever unexplained.
  claim if succeeds {
    every pulse: Pulse, is_echo: Bool {
      is_new = pulse == Pulse { hose, time_us: @now } and is_echo == follows_hit
      result.lists(pulse, is_echo) + @holds(pulse, is_echo)
        <= (old self).holds(pulse, is_echo) + Int(is_new)
    }
  }

  claim if succeeds {
    every bounce in result.bounces { @is_just_after_hit(bounce) }
  }

  // An outage is reported just when a hose that had failed is hit again.
  claim if succeeds {
    result.outages.size == Int(not follows_hit and (old @watch).has_failed(hose))
      and every outage in result.outages {
        outage.hose == hose and (old @watch).bears_out(outage, time_us)
      }
  }

  // Every pulse ends a silence, even an echo.
  claim if succeeds { @silences.times_us == old @silences.times_us + [@now] }
  claim if succeeds { @keeps_up_with_silences() }

  // An outage that had shown before this pulse comes before a silence.
  claim if succeeds {
    every quarter in result.quarters {
      if (old @watch).has_outage_in(quarter.from_us, quarter.to_us) {
        quarter.reliability is :hose_failed
      }
    }
  }

  found = @move_to(time_us)

  // What's due by now is closed first, as `advance` would have done. Otherwise this pulse could
  // show an outage in a silent quarter, whose mark would then depend on whether `advance` was
  // called.
  var periods = Periods {}
  @close_ready_quarters(edit periods)

  pulse = Pulse { hose, time_us: @now }
  @end_us = @now + 1
  @silences.hear(@now)
  is_echo = @backlog.add(pulse)
  ended = if is_echo { none } else { @watch.hear(pulse) }
  @close_ready_quarters(edit periods)
  report_of(found, ended, periods)
}

// Says that every pulse before this time has been pushed, so that vehicles don't have to wait for
// the next pulse, and a long silence shows. It only changes when things are reported, and not what.
export fn Counter.advance(edit self, time_us: Int) -> Report fails BadTime {
  claim terminates
  claim @is_same_survey(old self)
  claim if succeeds { @follows(old self, result) }
  claim succeeds == (old self).accepts(time_us)
  claim if fails { identical(self, old self) } else { @now == time_us }
  claim if succeeds {
    every vehicle in result.vehicles { vehicle.is_sound(@site) }
  }

  claim if succeeds {
    every pulse: Pulse {
      result.mentions(pulse) + @owes(pulse) == (old self).owes(pulse)
    }
  }

  claim if succeeds {
    every pulse: Pulse, is_echo: Bool {
      result.lists(pulse, is_echo) + @holds(pulse, is_echo) <= (old self).holds(pulse, is_echo)
    }
  }

  claim if succeeds {
    every bounce in result.bounces { @is_just_after_hit(bounce) }
  }

  claim @watch.hits == old @watch.hits
  claim if succeeds { result.outages.is_empty() }
  claim @silences.times_us == old @silences.times_us
  claim if succeeds { @keeps_up_with_silences() }
  claim if succeeds {
    every quarter in result.quarters {
      (quarter.reliability is :hose_failed) == @watch.has_outage_in(quarter.from_us, quarter.to_us)
    }
  }

  found = @move_to(time_us)
  var periods = Periods {}
  @close_ready_quarters(edit periods)
  report_of(found, none, periods)
}

// Returns the hose that's out of action now, if there is one, so that someone can go and mend it.
export fn Counter.failed_hose(self) -> Hose? {
  claim every hose: Hose { (result == hose) == @watch.has_failed(hose) }

  @watch.open_outage(@now)?.hose
}

// Sums up the reliable quarters that have been reported so far, even those of an unfinished day.
export fn Counter.summary(self) -> Summary {
  claim terminates
  claim is_summary_of(
    result,
    @totals.closed,
    in_reliable(@totals.closed, @totals.added),
    @site.utc_offset_min,
  )

  @calendar.summary()
}

// Ends the survey at the latest time that it was given, reports all that's left, and frees the
// counter.
export fn Counter.finish(take self) -> Report {
  claim terminates
  claim every pulse: Pulse { result.mentions(pulse) == (old self).owes(pulse) }
  claim every pulse: Pulse, is_echo: Bool {
    result.lists(pulse, is_echo) <= (old self).holds(pulse, is_echo)
  }

  claim every bounce in result.bounces { (old self).is_just_after_hit(bounce) }
  claim every vehicle in result.vehicles { vehicle.is_sound(old @site) }

  claim result.outages.size == Int((old @watch).has_failed(:a)) + Int((old @watch).has_failed(:b))
  claim every outage in result.outages { (old @watch).bears_out(outage, old @end_us) }

  spec all_vehicles = old @totals.added + result.vehicles
  spec all_strays = old @totals.strays + result.unexplained
  spec all_quarters = old @totals.closed + result.quarters
  claim are_apart(axles_of(all_vehicles), old @site.bounce_us)
  claim covers(all_quarters, old @totals.start_us, old @end_us)
  claim every quarter in all_quarters { quarter.counts(all_vehicles) }
  claim every quarter in all_quarters { quarter.is_rated_by(all_vehicles, all_strays) }
  claim every quarter in all_quarters { quarter.has_classes_of(old @site.classes) }
  claim every quarter in all_quarters {
    quarter.reliability is :hose_failed | :silent
      or (old @watch).has_no_run_in(quarter.from_us, quarter.to_us)
  }

  spec all_outages = old @watch.ended + result.outages
  claim every quarter in all_quarters {
    quarter.reliability is :silent
      or (quarter.reliability is :hose_failed)
        == any outage in all_outages { outage.touches(quarter.from_us, quarter.to_us) }
  }

  // Only a quarter that was reported before its outage showed is silent in spite of one.
  claim every quarter in result.quarters {
    if quarter.reliability is :silent {
      not (old @watch).has_outage_in(quarter.from_us, quarter.to_us)
    }
  }

  claim every quarter in all_quarters { (old self).is_marked_for_silence(quarter) }
  claim if old @site.max_silence_us == 0 {
    every quarter in all_quarters { quarter.reliability is not :silent }
  }

  // No reliable quarter has any moment of a pause that's over the limit, not even its ends.
  spec times_us = old @silences.times_us + [old @now]
  claim every at in 1..times_us.size {
    if 0 < old @site.max_silence_us < times_us[at] - times_us[at - 1] {
      every quarter in all_quarters {
        quarter.reliability is not :reliable
          or quarter.to_us <= times_us[at - 1]
          or times_us[at] < quarter.from_us
      }
    }
  }

  claim every vehicle in all_vehicles { old @totals.start_us <= vehicle.time_us < old @end_us }

  spec all_days = old @calendar.ended + result.days
  spec trusted = in_reliable(all_quarters, all_vehicles)
  spec offset = old @site.utc_offset_min
  claim are_local_days(all_days, old @totals.start_us, old @end_us, offset)
  claim every quarter in all_quarters { days_holding(quarter, all_days) == 1 }
  claim every day in all_days {
    is_day_of(day, all_quarters, trusted, old @calendar.class_ids, offset)
  }

  claim result.summary is some(summary) and is_summary_of(summary, all_quarters, trusted, offset)

  found = @backlog.settle(@now + backlog.max_delay_us, @site)
  proof findings.listed_are_among(found, old @backlog.signals)
  @totals.add(found.vehicles, found.unexplained)

  var periods = Periods {}
  periods.close(:to_end(@end_us), edit @totals, edit @calendar, @watch, @silences, @now, @site)

  prove every quarter in old @totals.closed + periods.quarters {
    quarter.from_us < @end_us
      and (quarter.reliability is :silent
        or (quarter.reliability is :hose_failed)
          == @watch.has_outage_in(quarter.from_us, quarter.to_us))
  }

  spec quarters = old @totals.closed + periods.quarters
  prove identical(@calendar.quarters, quarters)
  prove identical(
    @calendar.speeds.counted,
    in_reliable(quarters, old @totals.added + found.vehicles),
  )

  if @calendar.last_day() is some(day) { periods.days.push(day) }

  last_outage = @watch.open_outage(@end_us)
  proof watch.outages_are_all_listed(@watch, @end_us)
  report_of(found, last_outage, periods, @calendar.summary())
}

fn Counter.move_to(edit self, time_us: Int) -> Findings fails BadTime {
  claim @is_same_survey(old self)
  claim if succeeds {
    identical(@totals.added, old @totals.added + result.vehicles)
      and @totals.strays == old @totals.strays + result.unexplained
  }

  claim identical(@totals.closed, old @totals.closed) and identical(@watch, old @watch)
  claim identical(@calendar, old @calendar) and identical(@silences, old @silences)
  claim succeeds == (old self).accepts(time_us)
  claim if fails { identical(self, old self) } else { @now == time_us }
  claim if succeeds {
    every vehicle in result.vehicles { vehicle.is_sound(@site) }
  }

  claim if succeeds {
    every pulse: Pulse {
      result.mentions(pulse) + @owes(pulse) == (old self).owes(pulse)
    }
  }

  claim if succeeds {
    every pulse: Pulse, is_echo: Bool {
      result.lists(pulse, is_echo) + @holds(pulse, is_echo) <= (old self).holds(pulse, is_echo)
    }
  }

  claim if succeeds {
    every bounce in result.bounces { @is_just_after_hit(bounce) }
  }

  now = Time.of(time_us) else fail :out_of_range
  if now < @now { fail :in_the_past }
  if now - @now > @site.max_jump_us { fail :too_far_ahead }

  (@now, @end_us) = (now, max(@end_us, now))
  found = @backlog.settle(now, @site)
  proof findings.listed_are_among(found, old @backlog.signals)
  @totals.add(found.vehicles, found.unexplained)
  found
}

// A quarter can't be ready until all its pulses are explained.
fn Counter.close_ready_quarters(edit self, edit periods: Periods) {
  claim @is_same_survey(old self)
  claim identical(@backlog, old @backlog) and @now == old @now and @watch.hits == old @watch.hits
  claim identical(@totals.added, old @totals.added) and @watch.ended == old @watch.ended
  claim @totals.strays == old @totals.strays and @silences.times_us == old @silences.times_us
  claim @keeps_up_with_silences()
  claim periods.has_grown_with(@calendar, old periods, old @calendar)
  claim every quarter in periods.quarters[old periods.quarters.size..] {
    (quarter.reliability is :hose_failed) == @watch.has_outage_in(quarter.from_us, quarter.to_us)
  }

  // Nearly every call closes nothing, which is quicker to find out here.
  (settled_us, to_us) = (@backlog.oldest_us() else @now, quarter_end(@totals.from_us))
  if settled_us < to_us or must_wait(@totals.from_us, to_us, @watch, @silences, @now) { return }

  periods.close(:ready_by(settled_us), edit @totals, edit @calendar, @watch, @silences, @now, @site)
  @watch.forget_before(@totals.from_us)
  @silences.forget_before(@totals.from_us)
}

fn report_of(
  take found: Findings,
  outage: Outage?,
  take periods: Periods,
  take summary: Summary? = none,
) -> Report {
  Report {
    vehicles: found.vehicles,
    bounces: found.bounces,
    unexplained: found.unexplained,
    outages: if outage is some(ended) { [ended] } else { [] },
    quarters: periods.quarters,
    days: periods.days,
    summary,
  }
}
