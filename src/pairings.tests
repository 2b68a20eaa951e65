const site = Settings { hose_gap_mm: 6000 }

test "an axle is behind another only if it's later on both hoses" {
  front = Axle { a_us: 1000, b_us: 401_000 }
  expect spacing_behind(front, Axle { a_us: 181_000, b_us: 581_000 }, site) == 2700
  expect spacing_behind(front, Axle { a_us: 1000, b_us: 581_000 }, site) is none
  expect spacing_behind(front, Axle { a_us: 121_000, b_us: 401_000 }, site) is none
  expect spacing_behind(front, Axle { a_us: 581_000, b_us: 181_000 }, site) is none
}

test "axles that are too far apart to measure aren't neighbors, whatever the limit" {
  (first, last) = (Axle { a_us: 0, b_us: 1 }, Axle { a_us: (1 << 59) - 1, b_us: 1 << 59 })
  expect spacing_behind(first, last, Settings { ..site, max_spacing_mm: Int.max_value() }) is none
}
