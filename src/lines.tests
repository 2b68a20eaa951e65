import ./samples { Trip, class_table, usual_site }

test "each part has its own time and speed, and takes its turn with oncoming vehicles" {
  first = Trip { time_us: 0, kmh: 9.0 }.axles()
  oncoming = Trip { time_us: 2_000_000, direction: :b_to_a }.axles()
  second = Trip { time_us: 2_800_000, kmh: 10.0 }.axles()
  expect vehicles_in([first + second, oncoming], usual_site)
    == [first, oncoming, second].map(axles => vehicles.measure(axles, 1000, class_table))
}

fn axle_counts_in(groups: [List<Axle>], settings: Settings = usual_site) -> List<Int> {
  vehicles_in(groups, settings).map(vehicle => vehicle.axles.size)
}

test "a queue that was broken inside its trucks is joined, past an oncoming car" {
  axles =
    Trip { kmh: 9.0, spacings_mm: [2700, 4300, 5000, 4300, 2700, 4300, 5000, 4300, 2700] }.axles()
  oncoming = Trip { time_us: 2_000_000, direction: :b_to_a }.axles()
  expect axle_counts_in([axles[..3], oncoming, axles[3..7], axles[7..]]) == [2, 2, 2, 2, 2, 2]
}

const tight_site = Settings {
  ..usual_site,
  classes: [samples.row(1, [(2600, 2800)]), samples.row(2, [(4900, 5100)])],
}

// Cars and trucks in turn, in pieces. Each break is between a truck's two axles.
fn broken_queue(piece_count: Size, kmh: F64) -> List<List<Axle>> {
  spacings_mm = [2700] + List<List<Int>>.filled(piece_count - 1, [4300, 5000, 4300, 2700]).flatten()
  axles = Trip { kmh, spacings_mm }.axles()
  List.filled_by(piece_count, at => copy axles[max(4 * at - 1, 0)..min(4 * at + 3, axles.size)])
}

test "any number of pieces are joined if they pass within 30 s, and otherwise up to four" {
  // Five pieces and the hoses are 68.9 m long, which takes 30 s at 8.268 km/h.
  (piece_count, kmh, expected) = each(
    (4, 9.0, List.filled(7, 2)),
    (4, 5.0, List.filled(7, 2)),
    (5, 9.0, List.filled(9, 2)),
    (5, 8.268, List.filled(9, 2)),
    (5, 8.267, [3, 4, 4, 4, 3]),
    (15, 30.0, List.filled(29, 2)),
  )

  expect axle_counts_in(broken_queue(piece_count, kmh), tight_site) == expected
}

test "a long line is joined past oncoming cars, and so is a second line" {
  first = broken_queue(6, 30.0)
  oncoming = Trip { time_us: first[2][0].a_us + 1, direction: :b_to_a }.axles()
  second = first.map(axles => axles.map(axle => {
    Axle { a_us: axle.a_us + 15_000_000, b_us: axle.b_us + 15_000_000 }
  }))

  expect axle_counts_in(first[..3] + [oncoming] + first[3..] + second, tight_site)
    == List.filled(23, 2)
}

test "what's left when a queue is cut out is joined with its own neighbors" {
  spacings_mm = [8000, 4300, 2700, 4300, 2700, 4300, 2700, 4300, 2700, 4300, 5000, 4300, 2700]
  axles = Trip { kmh: 9.0, spacings_mm }.axles()
  expect axle_counts_in([axles[..11], axles[11..]], tight_site) == List.filled(7, 2)
}

fn site_with_limit(max_spacing_mm: Int) -> Settings {
  Settings {
    ..usual_site,
    classes: samples.limited_to(max_spacing_mm, class_table),
    max_spacing_mm,
  }
}

test "joining makes no vehicle whose axles are too far apart" {
  axles = Trip { kmh: 9.0, spacings_mm: [2700, 4300, 5000, 4300, 2700] }.axles()
  groups: List<List<Axle>> = [axles[..3], axles[3..]]
  expect axle_counts_in(groups, site_with_limit(5000)) == [2, 2, 2]
  expect axle_counts_in(groups, site_with_limit(4999)) == [3, 3]
}

test "joining makes no vehicle that takes over 30 s to cross" {
  (kmh, first_axle_count) = each((6.2, 6), (6.1, 3))
  axles = Trip { kmh, spacings_mm: List.filled(5, 10_000) + [4300, 2700] }.axles()
  rows = class_table + [samples.row(9, List.filled(5, (9000, 11_000)))]
  expect axle_counts_in([axles[..3], axles[3..]], Settings { ..usual_site, classes: rows })
    == [first_axle_count, 8 - first_axle_count]
}

test "two vehicles that the search told apart aren't joined just because they'd fit a row" {
  axles = Trip { spacings_mm: [3800, 6000, 1300, 1300] }.axles()
  expect axle_counts_in([axles[..2], axles[2..]]) == [2, 3]
}
