fn going(direction: Direction, speeds_kmh: [F64]) -> Speeds {
  Speeds.new(speeds_kmh.map(speed_kmh => {
    Vehicle { time_us: 0, direction, speed_kmh, class_id: none, axles: [], spacings_mm: [] }
  }))
}

fn percentile_of(speeds_kmh: [F64]) -> Int? { going(:a_to_b, speeds_kmh).percentile_85(:a_to_b) }

test "a speed is rounded to the nearest km/h, halves up" {
  expect [5.0, 49.499, 49.5, 50.499, 50.5, 249.5, 250.0].map(kmh => percentile_of([kmh]))
    == [5, 49, 50, 50, 51, 250, 250]
  expect percentile_of([]) is none
}

test "exactly 85% is enough" {
  expect percentile_of(List.filled(3, 80.0) + List.filled(17, 40.0)) == 40
  expect percentile_of(List.filled(4, 80.0) + List.filled(17, 40.0)) == 80
  expect percentile_of(List.filled_by(100, at => F64(110 - at))) == 95
}

test "speeds add up, and each direction has its own" {
  var speeds = going(:b_to_a, List.filled(6, 30.0))
  expect speeds.percentile_85(:a_to_b) is none
  speeds.add(going(:b_to_a, [70.0]))
  speeds.add(going(:a_to_b, [90.0]))
  expect speeds.percentile_85(:b_to_a) == 30 and speeds.percentile_85(:a_to_b) == 90
  speeds.add(going(:b_to_a, [70.0]))
  expect speeds.percentile_85(:b_to_a) == 70
}
