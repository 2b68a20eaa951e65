// Gathers the quarters into local days, and into the summary. It's this module that leaves out the
// unreliable ones.

import ./averages { AverageDay, MeanTraffic, Profile, daily_traffic }
import ./days { Day }
import ./local_time { UtcOffset, day_end, is_weekend }
import ./pulses { Time }
import ./speeds { Speeds }
import ./totals { Quarter }

// All of its figures are from reliable quarters alone.
pub data Summary {
  // The average of the local Mondays to Fridays, and of the Saturdays and Sundays.
  weekday: AverageDay,
  weekend: AverageDay,
  // Five weekdays and two weekend days, divided by seven. None unless both have totals.
  average_daily_traffic: MeanTraffic?,
  // Each direction's 85th percentile speed, or none if it had no vehicles.
  a_to_b_speed_85th_kmh: Int?,
  b_to_a_speed_85th_kmh: Int?,
}

pub type Calendar {
  pub readonly offset: UtcOffset,
  pub readonly class_ids: List<Int>,
  // The part of the day that the quarters so far have covered.
  pub readonly from_us: Int,
  pub readonly to_us: Int,
  // The reliable ones among those, and their vehicles' speeds.
  today: List<Quarter> = [],
  speeds_today: Speeds = Speeds.new([]),
  // The reliable quarters of the whole survey so far.
  weekday: Profile,
  weekend: Profile,
  speeds: Speeds = Speeds.new([]),
}

pub fn Calendar.new(start_us: Time, offset: UtcOffset, take class_ids: List<Int>) -> Calendar {
  empty = Profile.new(offset, class_ids)
  Calendar { offset, class_ids, from_us: start_us, to_us: start_us, weekday: empty, weekend: empty }
}

// Takes the next quarter, and its vehicles' speeds. Returns its day, if it ends at midnight.
pub fn Calendar.add(edit self, quarter: Quarter, speeds: Speeds) -> Day? {
  @to_us = quarter.to_us
  if quarter.reliability is :reliable {
    @today.push(quarter)
    @speeds_today.add(speeds)
    edit profile = if is_weekend(quarter.from_us, @offset) { @weekend } else { @weekday }
    profile.add(quarter)
    @speeds.add(speeds)
  }

  if quarter.to_us == day_end(quarter.from_us, @offset) { @end_day() } else { none }
}

// Ends the day with its latest quarter. Returns none if it hasn't had any.
pub fn Calendar.end_day(edit self) -> Day? {
  if @from_us == @to_us { return none }
  day = days.add_up(@from_us, @to_us, @today, @speeds_today, @class_ids, @offset)
  @from_us = @to_us
  @today.clear()
  @speeds_today = Speeds.new([])
  day
}

pub fn Calendar.summary(self) -> Summary {
  (weekday, weekend) = (@weekday.average(), @weekend.average())
  Summary {
    average_daily_traffic: daily_traffic(weekday, weekend),
    weekday,
    weekend,
    a_to_b_speed_85th_kmh: @speeds.percentile_85(:a_to_b),
    b_to_a_speed_85th_kmh: @speeds.percentile_85(:b_to_a),
  }
}
