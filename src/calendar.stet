// Gathers the quarters into local days. It's this module that leaves out the unreliable ones.

import ./days { Day }
import ./local_time { UtcOffset, day_end }
import ./pulses { Time }
import ./speeds { Speeds }
import ./totals { Quarter }

pub type Calendar {
  pub readonly offset: UtcOffset,
  pub readonly class_ids: List<Int>,
  // The part of the day that the quarters so far have covered.
  pub readonly from_us: Int,
  pub readonly to_us: Int,
  // The reliable ones among those, and their vehicles' speeds.
  today: List<Quarter> = [],
  speeds_today: Speeds = Speeds.new([]),
}

pub fn Calendar.new(start_us: Time, offset: UtcOffset, take class_ids: List<Int>) -> Calendar {
  Calendar { offset, class_ids, from_us: start_us, to_us: start_us }
}

// Takes the next quarter, and its vehicles' speeds. Returns its day, if it ends at midnight.
pub fn Calendar.add(edit self, quarter: Quarter, speeds: Speeds) -> Day? {
  @to_us = quarter.to_us
  if quarter.reliability is :reliable {
    @today.push(quarter)
    @speeds_today.add(speeds)
  }

  if quarter.to_us == day_end(quarter.from_us, @offset) { @end_day() } else { none }
}

// Ends the day with its latest quarter. Returns none if it hasn't had any.
pub fn Calendar.end_day(edit self) -> Day? {
  if @from_us == @to_us { return none }
  day = days.add_up(@from_us, @to_us, @today, @speeds_today, @class_ids, @offset)
  @from_us = @to_us
  @today.clear()
  @speeds_today = Speeds.new([])
  day
}
