const hour = 3_600_000_000

test time_of_day {
  0, 0             => 0
  24 * hour - 1, 0 => 95
  0, -300          => 76
  5 * hour, -300   => 0
  0, 345           => 23
  10 * hour, 840   => 0
}

test "a day ends at the next local midnight" {
  expect day_end(each(0, 24 * hour - 1), 0) == 24 * hour
  expect day_end(24 * hour, 0) == 48 * hour
  expect day_end(0, -300) == 5 * hour and day_end(5 * hour, -300) == 29 * hour
  expect day_end(0, 840) == 10 * hour
}

test "the weekend is from Saturday to Sunday in local time" {
  (saturday, offset) = (48 * hour, each(-720, 0, 345, 840))
  start_us = saturday - offset * 60_000_000
  expect [-1, 0, 48 * hour - 1, 48 * hour].map(later_us => is_weekend(start_us + later_us, offset))
    == [false, true, true, false]
  expect not is_weekend(0, offset)
}
