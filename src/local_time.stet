// The site's own days and times of day. Daylight saving is ignored, so every day is 24 hours.

import ./pulses { Time }
import ./totals { quarter_us }

export const quarter_min = 15
export const quarters_per_day = 96

export const min_utc_offset_min = -720
export const max_utc_offset_min = 840

// The minutes to add to the logger's clock. It's whole quarters, so no quarter spans a midnight.
pub type UtcOffset = Int where -720 <= it <= 840 and it % 15 == 0

// A quarter's place in its local day, where 0 begins at midnight.
pub type TimeOfDay = Int where 0 <= it < quarters_per_day

pub spec fn local_us(time_us: Int, offset: Int) -> Int { time_us + offset * 60_000_000 }

// Day 0 is Thursday 1 January 1970.
pub spec fn local_day(time_us: Int, offset: Int) -> Int {
  local_us(time_us, offset).floor_div(86_400_000_000)
}

pub spec fn is_midnight(time_us: Int, offset: Int) -> Bool {
  local_us(time_us, offset).floor_mod(86_400_000_000) == 0
}

pub spec fn place_in_day(time_us: Int, offset: Int) -> Int {
  local_us(time_us, offset).floor_mod(86_400_000_000) / 900_000_000
}

pub spec fn is_saturday_or_sunday(time_us: Int, offset: Int) -> Bool {
  local_day(time_us, offset).floor_mod(7) is 2 | 3
}

// How many quarters after the start of 1970 this one is, in local time. It can be negative.
fn local_quarter(time_us: Int, offset: UtcOffset) -> Int {
  time_us.floor_div(quarter_us) + offset / quarter_min
}

pub fn time_of_day(time_us: Int, offset: UtcOffset) -> TimeOfDay {
  claim result == place_in_day(time_us, offset)

  local_quarter(time_us, offset).floor_mod(quarters_per_day)
}

// The next local midnight after this time, on the logger's clock.
pub fn day_end(time_us: Time, offset: UtcOffset) -> Int {
  claim local_us(result, offset) == (local_day(time_us, offset) + 1) * 86_400_000_000

  (time_us / quarter_us + quarters_per_day - time_of_day(time_us, offset)) * quarter_us
}

// Whether it's Saturday or Sunday in local time. 1 January 1970 was three days after a Monday.
pub fn is_weekend(time_us: Int, offset: UtcOffset) -> Bool {
  claim result == is_saturday_or_sunday(time_us, offset)

  (local_quarter(time_us, offset).floor_div(quarters_per_day) + 3).floor_mod(7) >= 5
}
