// Closes each quarter in turn, with what's known of the hoses in it, and gathers it and any day
// that it ends for the report.

import ./calendar { Calendar }
import ./days { Day }
import ./pulses { Time }
import ./settings { Settings }
import ./silences { Silences }
import ./totals { Faults, Quarter, Totals, class_ids_of, quarter_end, quarter_us }
import ./watch { Watch }

// The quarters and days that one call has ended.
pub data Periods { quarters: List<Quarter> = [], days: List<Day> = [] }

// Which quarters to close. Every pulse before the time has been explained.
//   ready_by: the whole ones before it, up to the first in which a hose may yet prove to have failed.
//   to_end: all of them, since the survey ends then and nothing more will be learned.
pub type Reach = ready_by(Int) | to_end(Int)

fn Reach.end_us(self) -> Int {
  match self {
    :ready_by(time_us) => time_us / quarter_us * quarter_us
    :to_end(time_us) => time_us
  }
}

// It has grown from `earlier` by just the quarters and days that the calendar has since `before`.
pub spec fn Periods.has_grown_with(
  self,
  calendar: Calendar,
  earlier: Periods,
  before: Calendar,
) -> Bool {
  if @quarters.size < earlier.quarters.size or @days.size < earlier.days.size { return false }

  closed = @quarters[earlier.quarters.size..]
  ended = @days[earlier.days.size..]
  identical(@quarters, earlier.quarters + closed)
    and identical(@days, earlier.days + ended)
    and identical(calendar.quarters, before.quarters + closed)
    and identical(calendar.ended, before.ended + ended)
}

// The quarter is marked for an outage, or else for a long silence, just when one is known by `now`.
spec fn is_marked_by(quarter: Quarter, watch: Watch, silences: Silences, now: Int) -> Bool {
  has_outage = watch.has_outage_in(quarter.from_us, quarter.to_us)
  (quarter.reliability is :hose_failed) == has_outage
    and (quarter.reliability is :silent)
      == (silences.has_long_in(quarter.from_us, quarter.to_us, now) and not has_outage)
}

// Whether a hose may yet prove to have failed in this quarter. One that a long silence touches
// doesn't wait to know that, since it's unreliable either way.
pub fn must_wait(from_us: Int, to_us: Int, watch: Watch, silences: Silences, now: Time) -> Bool {
  proved require max(watch.forgotten_us, silences.forgotten_us) <= from_us <= now

  watch.judge(from_us, to_us) is :too_early and not silences.judge(from_us, to_us, now)
}

pub fn Periods.close(
  edit self,
  reach: Reach,
  edit totals: Totals,
  edit calendar: Calendar,
  watch: Watch,
  silences: Silences,
  now: Time,
  site: Settings,
) {
  proved require calendar.keeps_up_with(totals) and calendar.class_ids == class_ids_of(site.classes)
  proved require max(watch.forgotten_us, silences.forgotten_us) <= totals.from_us
  proved require totals.from_us <= reach.end_us() <= now + 1
  proved require totals.closed.size == 0 or totals.from_us % quarter_us == 0
  claim calendar.keeps_up_with(totals) and @has_grown_with(calendar, old self, old calendar)
  claim calendar.offset == old calendar.offset and calendar.class_ids == old calendar.class_ids
  claim identical(totals.added, old totals.added) and totals.strays == old totals.strays
  claim totals.start_us == old totals.start_us
  claim old totals.from_us <= totals.from_us <= reach.end_us()

  // It only stops short to wait for a hose, and never in a long silence.
  claim totals.from_us == reach.end_us()
    or (reach is :ready_by(_)
      and (totals.closed.size == 0 or totals.from_us % quarter_us == 0)
      and not silences.has_long_in(totals.from_us, quarter_end(totals.from_us), now))
  claim every quarter in @quarters[old @quarters.size..] {
    quarter.has_classes_of(site.classes)
      and is_marked_by(quarter, watch, silences, now)
      and (quarter.reliability is :hose_failed | :silent
        or if reach is :to_end(_) {
          watch.has_no_run_in(quarter.from_us, quarter.to_us)
        } else {
          watch.has_cleared(quarter.from_us, quarter.to_us)
        })
  }

  end_us = reach.end_us()
  while totals.from_us < end_us {
    decreases end_us - totals.from_us

    (from_us, to_us) = (totals.from_us, min(quarter_end(totals.from_us), end_us))
    if reach is :ready_by(_) and must_wait(from_us, to_us, watch, silences, now) { break }

    faults = Faults {
      has_outage: watch.judge(from_us, to_us) is :one_failed,
      has_silence: silences.judge(from_us, to_us, now),
    }

    (quarter, day) = calendar.close_quarter(edit totals, to_us, faults, site.classes)
    @quarters.push(quarter)
    if day is some(ended) { @days.push(ended) }
  }
}
