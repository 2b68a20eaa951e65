const site = Settings { hose_gap_mm: 6000 }

test "an axle is behind another only if it's later on both hoses" {
  front = Axle { a_us: 1000, b_us: 401_000 }
  expect spacing_behind(front, Axle { a_us: 181_000, b_us: 581_000 }, site) == 2700
  expect spacing_behind(front, Axle { a_us: 1000, b_us: 581_000 }, site) is none
  expect spacing_behind(front, Axle { a_us: 121_000, b_us: 401_000 }, site) is none
  expect spacing_behind(front, Axle { a_us: 581_000, b_us: 181_000 }, site) is none
}
