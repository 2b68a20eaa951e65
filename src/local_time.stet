// The site's own days and times of day. Daylight saving is ignored, so every day is 24 hours.

import ./pulses { Time }
import ./totals { quarter_us }

export const quarter_min = 15
export const quarters_per_day = 96

export const min_utc_offset_min = -720
export const max_utc_offset_min = 840

// The minutes to add to the logger's clock. It's whole quarters, so no quarter spans a midnight.
pub type UtcOffset = Int where -720 <= it <= 840 and it % 15 == 0

// A quarter's place in its local day, where 0 begins at midnight.
pub type TimeOfDay = Int where 0 <= it < quarters_per_day

// How many quarters after the start of 1970 this one is, in local time. It can be negative.
fn local_quarter(time_us: Time, offset: UtcOffset) -> Int {
  time_us / quarter_us + offset / quarter_min
}

pub fn time_of_day(time_us: Time, offset: UtcOffset) -> TimeOfDay {
  local_quarter(time_us, offset).floor_mod(quarters_per_day)
}

// The next local midnight after this time, on the logger's clock.
pub fn day_end(time_us: Time, offset: UtcOffset) -> Int {
  (time_us / quarter_us + quarters_per_day - time_of_day(time_us, offset)) * quarter_us
}

// Whether it's Saturday or Sunday in local time. 1 January 1970 was three days after a Monday.
pub fn is_weekend(time_us: Time, offset: UtcOffset) -> Bool {
  (local_quarter(time_us, offset).floor_div(quarters_per_day) + 3).floor_mod(7) >= 5
}
