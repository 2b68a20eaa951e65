import ./samples { bike, car, class_table, row, van }

test "a vehicle needs as many spacings as the row, each within its range" {
  expect classify(class_table, [2700]) == car
  expect classify(class_table, [1400]) == bike
  expect classify(class_table, [3201]) == van
  expect classify(class_table, [600]) is none
  expect classify(class_table, [2700, 9000]) is none
  expect classify(class_table, []) is none
  expect classify([], [2700]) is none
}

test "a range includes both of its ends, and the first row that fits wins" {
  rows = [row(7, [(1000, 2000)]), row(8, [(2000, 3000)])]
  expect [999, 1000, 2000, 2001, 3000, 3001].map(mm => classify(rows, [mm]) else 0)
    == [0, 7, 7, 8, 8, 0]
}

test "a row that could fit nothing isn't valid" {
  expect class_table.all(each_row => each_row.is_valid())
  expect row(1, [(2000, 2000)]).is_valid()
  expect not row(1, []).is_valid()
  expect not row(1, [(1000, 2000), (2001, 2000)]).is_valid()
  expect not row(1, [(-1, 2000)]).is_valid()
}
