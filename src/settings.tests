import ./samples { class_table, limited_to, row, usual_site }

test "the ends of each range are allowed" {
  expect Settings { ..usual_site, hose_gap_mm: each(100, 6000) }.problem(0) is none

  smallest = Settings { ..usual_site, classes: limited_to(500, class_table), max_spacing_mm: 500 }
  expect Settings { ..smallest, bounce_us: each(1000, 1_000_000) }.problem(0) is none
  expect smallest.first_row_over_limit() is none
}

test "a bad setting is named" {
  expect default_settings(each(-1, 0, 99, 6001)).problem(0) == :bad_hose_gap
  expect default_settings(1000).problem(0) == :no_classes
  expect Settings { ..usual_site, bounce_us: each(999, 1_000_001) }.problem(0) == :bad_bounce
  expect Settings { ..usual_site, max_spacing_mm: 499 }.problem(0) == :bad_max_spacing
  expect Settings { ..usual_site, outage_hits: 1 }.problem(0) == :bad_outage_hits
  expect Settings { ..usual_site, max_jump_us: 0 }.problem(0) == :bad_max_jump
  expect Settings { ..usual_site, classes: [row(1, [(1, 2)]), row(2, [])] }.problem(0)
    == :bad_class_row(1)
}
