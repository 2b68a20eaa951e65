import ./samples { class_table, limited_to, row }

const usual = Settings { hose_gap_mm: 1000, classes: class_table }

test "the ends of each range are allowed" {
  expect Settings { ..usual, hose_gap_mm: each(100, 6000) }.problem() is none

  smallest = Settings { ..usual, classes: limited_to(500, class_table), max_spacing_mm: 500 }
  expect Settings { ..smallest, bounce_us: each(1000, 1_000_000) }.problem() is none
  expect smallest.first_row_over_limit() is none
}

test "a bad setting is named" {
  expect default_settings(each(-1, 0, 99, 6001)).problem() == :bad_hose_gap
  expect default_settings(1000).problem() == :no_classes
  expect Settings { ..usual, bounce_us: each(999, 1_000_001) }.problem() == :bad_bounce
  expect Settings { ..usual, max_spacing_mm: 499 }.problem() == :bad_max_spacing
  expect Settings { ..usual, outage_hits: 1 }.problem() == :bad_outage_hits
  expect Settings { ..usual, max_jump_us: 0 }.problem() == :bad_max_jump
  expect Settings { ..usual, classes: [row(1, [(1, 2)]), row(2, [])] }.problem()
    == :bad_class_row(1)
}
