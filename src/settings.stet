// What the team says about its site.

import ./classes { ClassRow }
import ./local_time { UtcOffset }
import ./pulses { Time }

export const min_hose_gap_mm = 100
export const max_hose_gap_mm = 6000

// Two axles can't be closer than this, since their wheels would touch.
export const min_spacing_mm = 500

export const min_bounce_us = 1000
export const max_bounce_us = 1_000_000

// The range of max_silence_us, unless it's 0.
export const min_silence_limit_us = 15 * 60_000_000
export const max_silence_limit_us = 7 * 24 * 3_600_000_000

// Start from default_settings. The numbers are plain, and not ranged types, so that a bad one from
// C is an ordinary failure and doesn't stop the process.
pub data Settings {
  // The distance between the hoses.
  hose_gap_mm: Int,
  // The spacing table. The first row that fits a vehicle gives its class. A table with a range that
  // ends under min_spacing_mm is refused with bad_class_row.
  classes: List<ClassRow> = [],
  // A pulse this soon after a hit on the same hose is a bounce, unless a vehicle needs it. Two
  // axles in one direction that are this close on both hoses are read as one.
  bounce_us: Int = 20_000,
  // Axles that are further apart than this are never in the same vehicle. A table with a range
  // that ends above it is refused with bad_class_row.
  max_spacing_mm: Int = 13_000,
  // A hose has failed if it's silent while the other takes this many hits. It's at least 2.
  outage_hits: Int = 8,
  // A time that's more than this after the last one is refused. If a garbled time were believed,
  // it would make years of empty totals, and put every later pulse in the past.
  max_jump_us: Int = 7 * 24 * 3_600_000_000,
  // The minutes to add to the logger's clock, taken as Unix time, to get local time. It's a
  // multiple of 15 from -720 to 840. Reported timestamps stay on the logger's clock.
  utc_offset_min: Int = 0,
  // The longest that the road can really be empty. If neither hose has a pulse for longer, the
  // quarters that this touches are marked silent. It's from 15 minutes to 7 days, or 0 for no
  // limit.
  max_silence_us: Int = 0,
}

// Which setting was refused. bad_class_row holds the row's index.
pub type BadSetting =
  | bad_start
  | bad_hose_gap
  | no_classes
  | bad_class_row(Size)
  | bad_bounce
  | bad_max_spacing
  | bad_outage_hits
  | bad_max_jump
  | bad_utc_offset
  | bad_max_silence

// Returns the usual settings, to which you add your table. They own no memory.
export fn default_settings(hose_gap_mm: Int) -> Settings { Settings { hose_gap_mm } }

// A survey is accepted with just these settings, if its start is in range.
pub spec fn Settings.are_usable(self) -> Bool {
  100 <= @hose_gap_mm <= 6000
    and 1000 <= @bounce_us <= 1_000_000
    and @max_spacing_mm >= 500
    and @outage_hits >= 2
    and @max_jump_us >= 1
    and (-720 <= @utc_offset_min <= 840 and @utc_offset_min % 15 == 0)
    and (@max_silence_us == 0 or 900_000_000 <= @max_silence_us <= 604_800_000_000)
    and @classes.size >= 1
    and @table_is_within_limit()
    and @table_reaches_minimum()
    and every row in @classes {
      row.spacings.size >= 1 and every range in row.spacings { 0 <= range.min_mm <= range.max_mm }
    }
}

pub spec fn Settings.table_is_within_limit(self) -> Bool {
  every row in @classes {
    every range in row.spacings { range.max_mm <= @max_spacing_mm }
  }
}

pub spec fn Settings.table_reaches_minimum(self) -> Bool {
  every row in @classes {
    every range in row.spacings { range.max_mm >= 500 }
  }
}

// Returns the first reason to refuse a survey. A caller can see their order, which NOTES.md gives.
pub fn Settings.problem(self, start_us: Int) -> BadSetting? {
  claim (result is none) == (@are_usable() and 0 <= start_us <= pulses.max_time_us)

  if not min_hose_gap_mm <= @hose_gap_mm <= max_hose_gap_mm { return :bad_hose_gap }

  // Without a table there would be little to tell a trailer from a follower.
  if @classes.is_empty() { return :no_classes }
  if @classes.find_where(row => not row.is_valid()) is some(at) { return :bad_class_row(at) }
  if not min_bounce_us <= @bounce_us <= max_bounce_us { return :bad_bounce }
  if @max_spacing_mm < min_spacing_mm { return :bad_max_spacing }
  if @outage_hits < 2 { return :bad_outage_hits }
  if @max_jump_us < 1 { return :bad_max_jump }
  if Time.of(start_us) is none { return :bad_start }
  if @first_row_over_limit() is some(at) { return :bad_class_row(at) }
  if @first_row_under_minimum() is some(at) { return :bad_class_row(at) }
  if UtcOffset.of(@utc_offset_min) is none { return :bad_utc_offset }
  if not @has_usable_max_silence() { return :bad_max_silence }
  none
}

fn Settings.has_usable_max_silence(self) -> Bool {
  @max_silence_us == 0 or min_silence_limit_us <= @max_silence_us <= max_silence_limit_us
}

// A vehicle with such a row's longest spacing would be counted as two.
fn Settings.first_row_over_limit(self) -> Size? {
  claim (result is none) == @table_is_within_limit()

  @classes.find_where(row => row.spacings.any(range => range.max_mm > @max_spacing_mm))
}

// No vehicle could fit such a row, which may have been given in centimeters.
fn Settings.first_row_under_minimum(self) -> Size? {
  claim (result is none) == @table_reaches_minimum()

  @classes.find_where(row => row.spacings.any(range => range.max_mm < min_spacing_mm))
}
