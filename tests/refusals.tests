// The reasons to refuse a survey, and their order.

import random
import ../roadtube { Counter }
import ../src/samples { Trip, class_table, day, minute, pulses_of, semi, usual_site }
import ../src/settings { BadSetting, Settings }
import ./surveys { survey }

const week = 7 * day

test "a survey with everything wrong is refused for one reason after another, until it's mended" {
  var site = Settings {
    hose_gap_mm: 99,
    bounce_us: 999,
    max_spacing_mm: 499,
    outage_hits: 1,
    max_jump_us: 0,
    utc_offset_min: 10,
    max_silence_us: 1,
  }

  expect Counter.new(site, -1) fails :bad_hose_gap
  site.hose_gap_mm = 1000
  expect Counter.new(site, -1) fails :no_classes
  site.classes = [(180, 320), (3000, 14_000), (3200, 1800)].map(range => samples.row(1, [range]))
  expect Counter.new(site, -1) fails :bad_class_row(2)

  good_row = samples.row(1, [(1800, 3200)])
  site.classes[2] = good_row
  expect Counter.new(site, -1) fails :bad_bounce
  site.bounce_us = usual_site.bounce_us
  expect Counter.new(site, -1) fails :bad_max_spacing
  site.max_spacing_mm = usual_site.max_spacing_mm
  expect Counter.new(site, -1) fails :bad_outage_hits
  site.outage_hits = usual_site.outage_hits
  expect Counter.new(site, -1) fails :bad_max_jump
  site.max_jump_us = usual_site.max_jump_us
  expect Counter.new(site, -1) fails :bad_start
  expect Counter.new(site, 0) fails :bad_class_row(1)
  site.classes[1] = good_row
  expect Counter.new(site, 0) fails :bad_class_row(0)
  site.classes[0] = good_row
  expect Counter.new(site, 0) fails :bad_utc_offset
  site.utc_offset_min = usual_site.utc_offset_min
  expect Counter.new(site, 0) fails :bad_max_silence
  site.max_silence_us = usual_site.max_silence_us
  expect Counter.new(site, 0) succeeds
}

// In the order that they're named.
table Mistake     | reason: BadSetting {
  close_hoses     | :bad_hose_gap
  no_rows         | :no_classes
  empty_row       | :bad_class_row(11)
  short_bounce    | :bad_bounce
  tiny_spacing    | :bad_max_spacing
  one_outage_hit  | :bad_outage_hits
  no_jump         | :bad_max_jump
  early_start     | :bad_start
  tight_spacing   | :bad_class_row(5)
  long_row        | :bad_class_row(10)
  short_row       | :bad_class_row(9)
  odd_offset      | :bad_utc_offset
  odd_max_silence | :bad_max_silence
}

fn Mistake.make(self, edit site: Settings, edit start_us: Int) {
  match self {
    :close_hoses => site.hose_gap_mm = 99
    :no_rows => site.classes.clear()
    :empty_row => site.classes[11] = samples.row(9, [])
    :short_bounce => site.bounce_us = 999
    :tiny_spacing => site.max_spacing_mm = 499
    :one_outage_hit => site.outage_hits = 1
    :no_jump => site.max_jump_us = 0
    :early_start => start_us = -1
    :tight_spacing => site.max_spacing_mm = 7000
    :long_row => site.classes[10] = samples.row(9, [(3000, 13_001)])
    :short_row => site.classes[9] = samples.row(9, [each((180, 320), (0, 499))])
    :odd_offset => site.utc_offset_min = 10
    :odd_max_silence => site.max_silence_us = each(-1, 15 * minute - 1, week + 1)
  }
}

test "of any two mistakes, the earlier in that order is named" {
  later = each(1..Mistake.all.size)
  earlier = Mistake.all[each(0..later)]

  // Rows 9 to 11 are there to be spoiled.
  var site = Settings { ..usual_site, classes: class_table + class_table[..3] }, start_us = 0
  Mistake.all[later].make(edit site, edit start_us)
  earlier.make(edit site, edit start_us)
  _ = Counter.new(site, start_us) catch problem {
    expect problem == earlier.reason
    return
  }

  panic("it was accepted")
}

test "a row for a long semi is refused until max_spacing_mm allows it" {
  long_semi = samples.row(semi, [(3000, 6000), (1000, 1800), (12_000, 14_000), (1000, 1800)])
  var at_site = Settings { ..usual_site, classes: class_table + [long_semi] }
  expect Counter.new(at_site, 0) fails :bad_class_row(9)
  at_site.max_spacing_mm = 13_999
  expect Counter.new(at_site, 0) fails :bad_class_row(9)

  at_site.max_spacing_mm = 14_000
  report = survey(pulses_of([Trip { spacings_mm: [3800, 1300, 13_700, 1300] }]), at_site)
  expect report.vehicles.map(vehicle => vehicle.class_id) == [semi]
}

test "the first row that ends over max_spacing_mm is named" {
  expect Counter.new(Settings { ..usual_site, max_spacing_mm: 11_500 }, 0) succeeds
  expect Counter.new(Settings { ..usual_site, max_spacing_mm: 11_499 }, 0) fails :bad_class_row(8)
  expect Counter.new(Settings { ..usual_site, max_spacing_mm: 7000 }, 0) fails :bad_class_row(5)
}

fn with_row(ranges: [(Int, Int)]) -> Settings {
  Settings { ..usual_site, classes: class_table + [samples.row(9, ranges)] }
}

test "the first row with a range that ends under 500 mm is named" {
  expect Counter.new(with_row([each((180, 320), (0, 499))]), 0) fails :bad_class_row(9)
  expect Counter.new(with_row([(2200, 4200), (60, 120)]), 0) fails :bad_class_row(9)
  expect Counter.new(with_row([(0, 500)]), 0) succeeds

  twice = [class_table[0]] + List.filled(2, samples.row(9, [(180, 320)]))
  expect Counter.new(Settings { ..usual_site, classes: twice }, 0) fails :bad_class_row(1)
}

test "the offset is a multiple of 15 from -720 to 840" {
  expect Counter.new(Settings { ..usual_site, utc_offset_min: each(-720, 345, 840) }, 0) succeeds
  utc_offset_min = each(-735, -10, 10, 855, Int.min_value(), Int.max_value())
  expect Counter.new(Settings { ..usual_site, utc_offset_min }, 0) fails :bad_utc_offset
}

test "the limit on a silence is 0, or from 15 minutes to 7 days" {
  expect settings.default_settings(1000).max_silence_us == 0
  expect Counter.new(
    Settings { ..usual_site, max_silence_us: each(0, 15 * minute, week) },
    0,
  ) succeeds
  max_silence_us = each(-1, 1, 15 * minute - 1, week + 1, Int.min_value(), Int.max_value())
  expect Counter.new(Settings { ..usual_site, max_silence_us }, 0) fails :bad_max_silence
}

test "a row is either refused, or its longest vehicle is counted in its class" (seed: Int) {
  var rng = random.new(seed)
  max_spacing_mm = rng.between(600, 20_000)
  spacings_mm = List.filled_by(rng.between(1, 4), _ => {
    if rng.chance(0.3) {
      max_spacing_mm + rng.between(-1, 1)
    } else {
      rng.between(500, max_spacing_mm + 1000)
    }
  })

  row = samples.row(9, spacings_mm.map(spacing => (0, spacing)))
  at_site = Settings { ..usual_site, classes: [row], max_spacing_mm }
  _ = Counter.new(at_site, 0) catch problem {
    expect problem == :bad_class_row(0) and spacings_mm.any(spacing => spacing > max_spacing_mm)
    return
  }

  report = survey(pulses_of([Trip { spacings_mm }]), at_site)
  expect report.vehicles.map(vehicle => vehicle.class_id) == [9]
}
