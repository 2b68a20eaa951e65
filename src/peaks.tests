// An empty road, apart from these quarters and their vehicles, from the time `start`.
fn loads_from(start: Int, given: [(Int, Int)]) -> List<Load> {
  List.filled_by(96, time => {
    (quarters, vehicles) = given.get(time - start) else (1, 0)
    Load { quarters, vehicles }
  })
}

fn both_peaks(loads: [Load]) -> (TimeOfDay?, TimeOfDay?) {
  (busiest_hour(loads, :morning), busiest_hour(loads, :afternoon))
}

test "an hour belongs to the half of the day when it begins, and never crosses midnight" {
  expect both_peaks(loads_from(0, [])) == (none, none)
  expect both_peaks(loads_from(0, [(1, 1)])) == (0, none)
  expect both_peaks(loads_from(50, [(1, 1)])) == (47, 48)
  expect both_peaks(loads_from(51, [(1, 1)])) == (none, 48)
  expect both_peaks(loads_from(95, [(1, 1)])) == (none, 92)
}

test "an hour needs all four of its quarters" {
  expect busiest_hour(loads_from(8, [(0, 0), (1, 9), (1, 9), (1, 9), (0, 0)]), :morning) is none
  expect busiest_hour(loads_from(8, [(0, 0), (1, 9), (1, 9), (1, 9)]), :morning) == 9
}

test "hours are compared by their means, and the earliest wins a tie that floats would break" {
  expect 0.3 + 0.2 + 0.1 < 0.1 + 0.2 + 0.3
  falling = [(10, 3), (10, 2), (10, 1), (1, 0), (1, 0), (1, 0)]
  expect busiest_hour(loads_from(0, falling + falling.reversed()), :morning) == 0
  expect busiest_hour(loads_from(0, falling + [(1, 1)]), :morning) == 3
}
