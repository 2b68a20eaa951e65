// Gathers the quarters into local days, and into the summary. It's this module that leaves out the
// unreliable ones.

import ./averages { AverageDay, MeanTraffic, Profile, daily_traffic }
import ./classes { ClassRow }
import ./days { Day }
import ./local_time {
  UtcOffset, day_end, is_midnight, is_saturday_or_sunday, is_weekend, local_day,
}
import ./pulses { Time }
import ./speeds { Speeds, is_85th }
import ./totals { Faults, Quarter, Totals, class_ids_of, in_reliable, quarter_us }
import ./vehicles { Vehicle }

// All of its figures are from reliable quarters alone.
pub data Summary {
  // The average of the local Mondays to Fridays, and of the Saturdays and Sundays.
  weekday: AverageDay,
  weekend: AverageDay,
  // Five weekdays and two weekend days, divided by seven. None unless both have totals.
  average_daily_traffic: MeanTraffic?,
  // Each direction's 85th percentile speed, or none if it had no vehicles.
  a_to_b_speed_85th_kmh: Int?,
  b_to_a_speed_85th_kmh: Int?,
}

spec fn reliable_in(quarters: [Quarter], from_us: Int, to_us: Int) -> [Quarter] {
  quarters.filter(
    quarter => quarter.reliability is :reliable and from_us <= quarter.from_us < to_us
  )
}

spec fn reliable_since(quarters: [Quarter], from_us: Int) -> [Quarter] {
  quarters.filter(quarter => quarter.reliability is :reliable and from_us <= quarter.from_us)
}

spec fn reliable_on(weekends: Bool, quarters: [Quarter], offset: Int) -> [Quarter] {
  quarters.filter(quarter => {
    quarter.reliability is :reliable and is_saturday_or_sunday(quarter.from_us, offset) == weekends
  })
}

// In these, `trusted` is the vehicles that arrived in the reliable quarters.
pub spec fn is_summary_of(
  summary: Summary,
  quarters: [Quarter],
  trusted: [Vehicle],
  offset: Int,
) -> Bool {
  opaque
  summary.weekday.averages(reliable_on(false, quarters, offset), offset)
    and summary.weekend.averages(reliable_on(true, quarters, offset), offset)
    and (summary.average_daily_traffic is not none)
      == (summary.weekday.totals is not none and summary.weekend.totals is not none)
    and is_85th(summary.a_to_b_speed_85th_kmh, :a_to_b, trusted)
    and is_85th(summary.b_to_a_speed_85th_kmh, :b_to_a, trusted)
}

pub spec fn is_day_of(
  day: Day,
  quarters: [Quarter],
  trusted: [Vehicle],
  class_ids: [Int],
  offset: Int,
) -> Bool {
  day.adds_up(reliable_in(quarters, day.from_us, day.to_us), class_ids, offset)
    // So a day that the survey cut short can never pass as complete.
    and day.reliable_quarters * 900_000_000 <= day.to_us - day.from_us
    and day.has_speeds_of(trusted.filter(vehicle => day.from_us <= vehicle.time_us < day.to_us))
}

// The days go from start_us to end_us with no gap or overlap. They meet at local midnights, and
// have none inside them.
pub spec fn are_local_days(all: [Day], start_us: Int, end_us: Int, offset: Int) -> Bool {
  if all.size == 0 { return start_us == end_us }
  all[0].from_us == start_us
    and all[all.size - 1].to_us == end_us
    and (every at in 1..all.size {
      all[at].from_us == all[at - 1].to_us and is_midnight(all[at].from_us, offset)
    })
    and every day in all {
      day.from_us < day.to_us and local_day(day.from_us, offset) == local_day(day.to_us - 1, offset)
    }
}

pub spec fn days_holding(quarter: Quarter, all: [Day]) -> Int {
  all.count(day => day.from_us <= quarter.from_us and quarter.to_us <= day.to_us)
}

pub type Calendar {
  pub readonly offset: UtcOffset,
  pub readonly class_ids: List<Int>,
  // The part of the day that the quarters so far have covered.
  from_us: Int,
  pub readonly to_us: Int,
  // The reliable ones among those, and their vehicles' speeds.
  today: List<Quarter> = [],
  speeds_today: Speeds = Speeds.new([]),
  // The reliable quarters of the whole survey so far.
  weekday: Profile,
  weekend: Profile,
  pub readonly speeds: Speeds = Speeds.new([]),
  // The whole survey so far, which only the claims use.
  pub readonly start_us: ProofOnly<Time>,
  pub readonly quarters: ProofOnly<List<Quarter>> = proof_only([]),
  pub readonly ended: ProofOnly<List<Day>> = proof_only([]),
}
  // A day is ended as soon as its midnight is reached.
  claim 0 <= @from_us <= @to_us <= pulses.max_time_us + 1
  claim local_day(@from_us, @offset) == local_day(@to_us, @offset)
  claim are_local_days(@ended, @start_us, @from_us, @offset)
  claim @ended.size == 0 or is_midnight(@from_us, @offset)
  // Each quarter is in one day that has ended, or else in today.
  claim every day in @ended { day.to_us <= @from_us }
  claim every quarter in @quarters {
    quarter.from_us < quarter.to_us <= @to_us
      and (quarter.to_us <= @from_us or @from_us <= quarter.from_us)
      and days_holding(quarter, @ended) == Int(quarter.to_us <= @from_us)
  }
  // All that's kept is of reliable quarters.
  claim every day in @ended {
    is_day_of(day, @quarters, @speeds.counted, @class_ids, @offset)
  }
  claim identical(@today, reliable_since(@quarters, @from_us))
  claim identical(
    @speeds_today.counted,
    @speeds.counted.filter(vehicle => vehicle.time_us >= @from_us),
  )
  claim identical(@weekday.added, reliable_on(false, @quarters, @offset))
  claim identical(@weekend.added, reliable_on(true, @quarters, @offset))
  claim every vehicle in @speeds.counted { vehicle.time_us < @to_us }
  claim @weekday.offset == @offset and @weekday.class_ids == @class_ids
  claim @weekend.offset == @offset and @weekend.class_ids == @class_ids
  // So a day keeps at most 96 quarters, and no sum overflows.
  claim every quarter in @today { quarter.can_be_added(@class_ids) }
  claim @today.size * quarter_us <= @to_us - @from_us
  claim (@weekday.added.size + @weekend.added.size) * quarter_us <= @to_us
  claim @speeds.counted.size <= (@weekday.added.size + @weekend.added.size) * (1 << 48)

// It has had just the quarters that were closed, each with the vehicles that arrived in it.
pub spec fn Calendar.keeps_up_with(self, totals: Totals) -> Bool {
  @start_us == totals.start_us
    and @to_us == totals.from_us
    and identical(@quarters, totals.closed)
    and identical(@speeds.counted, in_reliable(totals.closed, totals.added))
}

pub fn Calendar.new(start_us: Time, offset: UtcOffset, take class_ids: List<Int>) -> Calendar {
  claim result.start_us == start_us and result.to_us == start_us
  claim result.offset == offset and result.class_ids == old class_ids
  claim result.quarters.size == 0 and result.ended.size == 0 and result.speeds.counted.size == 0

  empty = Profile.new(offset, class_ids)
  Calendar {
    offset,
    class_ids,
    from_us: start_us,
    to_us: start_us,
    weekday: empty,
    weekend: empty,
    start_us: proof_only(start_us),
  }
}

// Ends the next quarter, as Totals.close does. Returns its day too, if it ends at midnight.
pub fn Calendar.close_quarter(
  edit self,
  edit totals: Totals,
  to_us: Int,
  faults: Faults,
  rows: [ClassRow],
) -> (Quarter, Day?) {
  proved require @keeps_up_with(totals) and @class_ids == class_ids_of(rows)
  proved require @to_us < to_us <= pulses.max_time_us + 1
    and @to_us / quarter_us == (to_us - 1) / quarter_us
  proved require totals.closed.size == 0 or @to_us % quarter_us == 0
  claim @keeps_up_with(totals) and @offset == old @offset and @class_ids == old @class_ids
  claim identical(@ended, if result.1 is some(day) { old @ended + [day] } else { old @ended })
  claim identical(totals.closed, old totals.closed + [result.0])
    and identical(totals.added, old totals.added)
  claim totals.start_us == old totals.start_us and totals.strays == old totals.strays
  claim result.0.from_us == old totals.from_us
    and result.0.to_us == to_us
    and totals.from_us == to_us
  claim (result.0.reliability is :hose_failed) == faults.has_outage
    and result.0.has_classes_of(rows)
  claim (result.0.reliability is :silent) == (faults.has_silence and not faults.has_outage)

  speeds = totals.speeds_before(to_us)
  quarter = totals.close(to_us, faults, rows)
  day = @add(quarter, speeds)
  (quarter, day)
}

// Takes the next quarter, and its vehicles' speeds. Returns its day, if it ends at midnight.
fn Calendar.add(edit self, quarter: Quarter, speeds: Speeds) -> Day? {
  proved require @to_us == quarter.from_us < quarter.to_us <= pulses.max_time_us + 1
  proved require quarter.from_us / quarter_us == (quarter.to_us - 1) / quarter_us
  proved require if quarter.reliability is :reliable {
    quarter.to_us - quarter.from_us == quarter_us
  }

  proved require quarter.can_be_added(@class_ids) and speeds.counted.size <= 1 << 48
  proved require every vehicle in speeds.counted {
    quarter.from_us <= vehicle.time_us < quarter.to_us
  }

  claim @offset == old @offset and @class_ids == old @class_ids and @start_us == old @start_us
  claim identical(@quarters, old @quarters + [quarter]) and @to_us == quarter.to_us
  claim identical(@ended, if result is some(day) { old @ended + [day] } else { old @ended })
  claim (result is not none) == is_midnight(quarter.to_us, @offset)
  claim identical(
    @speeds.counted,
    if quarter.reliability is :reliable {
      old @speeds.counted + speeds.counted
    } else {
      old @speeds.counted
    },
  )

  // Nothing that the summary is made from is touched by a quarter that isn't reliable.
  claim if quarter.reliability is not :reliable {
    identical((@weekday, @weekend, @speeds), (old @weekday, old @weekend, old @speeds))
  }

  @to_us = quarter.to_us
  @quarters = proof_only(@quarters + [quarter])
  if quarter.reliability is :reliable {
    @today.push(quarter)
    @speeds_today.add(speeds)
    if is_weekend(quarter.from_us, @offset) { @weekend.add(quarter) } else { @weekday.add(quarter) }
    @speeds.add(speeds)
  }

  prove every day in @ended {
    is_day_of(day, @quarters, @speeds.counted, @class_ids, @offset)
  } by {
    later_things_are_outside(day, old @quarters, quarter, old @speeds.counted, speeds.counted)
  }

  prove identical(@today, reliable_since(@quarters, @from_us))
  prove identical(
    @speeds_today.counted,
    @speeds.counted.filter(vehicle => vehicle.time_us >= @from_us),
  )
  prove days_holding(quarter, @ended) == 0
  if @to_us != day_end(quarter.from_us, @offset) { return none }

  day = days.add_up(@from_us, @to_us, @today, @speeds_today, @class_ids, @offset)
  proof today_is_the_rest(@quarters, @speeds.counted, @from_us, @to_us)
  prove is_day_of(day, @quarters, @speeds.counted, @class_ids, @offset)
  @ended = proof_only(@ended + [day])
  @from_us = @to_us
  @today.clear()
  @speeds_today = Speeds.new([])
  day
}

// Returns what there is of today, for a survey that ends before midnight.
pub fn Calendar.last_day(self) -> Day? {
  spec all_days = if result is some(day) { @ended + [day] } else { @ended }
  claim are_local_days(all_days, @start_us, @to_us, @offset)
  claim every quarter in @quarters { days_holding(quarter, all_days) == 1 }
  claim every day in all_days {
    is_day_of(day, @quarters, @speeds.counted, @class_ids, @offset)
  }

  if @from_us == @to_us { return none }
  proof today_is_the_rest(@quarters, @speeds.counted, @from_us, @to_us)
  days.add_up(@from_us, @to_us, @today, @speeds_today, @class_ids, @offset)
}

proof fn later_things_are_outside(
  day: Day,
  quarters: [Quarter],
  next: Quarter,
  trusted: [Vehicle],
  later: [Vehicle],
) {
  require day.to_us <= next.from_us and every vehicle in later { day.to_us <= vehicle.time_us }
  claim identical(
    reliable_in(quarters + [next], day.from_us, day.to_us),
    reliable_in(quarters, day.from_us, day.to_us),
  )
  claim identical(
    (trusted + later).filter(vehicle => day.from_us <= vehicle.time_us < day.to_us),
    trusted.filter(vehicle => day.from_us <= vehicle.time_us < day.to_us),
  )
}

proof fn today_is_the_rest(quarters: [Quarter], trusted: [Vehicle], from_us: Int, to_us: Int) {
  require every quarter in quarters { quarter.from_us < to_us }
  require every vehicle in trusted { vehicle.time_us < to_us }
  claim identical(reliable_in(quarters, from_us, to_us), reliable_since(quarters, from_us))
  claim identical(
    trusted.filter(vehicle => from_us <= vehicle.time_us < to_us),
    trusted.filter(vehicle => vehicle.time_us >= from_us),
  )
}

pub fn Calendar.summary(self) -> Summary {
  claim is_summary_of(result, @quarters, @speeds.counted, @offset)

  (weekday, weekend) = (@weekday.average(), @weekend.average())
  Summary {
    average_daily_traffic: daily_traffic(weekday, weekend),
    weekday,
    weekend,
    a_to_b_speed_85th_kmh: @speeds.percentile_85(:a_to_b),
    b_to_a_speed_85th_kmh: @speeds.percentile_85(:b_to_a),
  }
}
