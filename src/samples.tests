// Samples that the tests share.

import ./classes { ClassRow, SpacingRange }

pub const bike = 1
pub const car = 2
pub const van = 3
pub const towing = 4
pub const truck = 5
pub const semi = 6

pub fn row(class_id: Int, ranges: [(Int, Int)]) -> ClassRow {
  ClassRow { class_id, spacings: ranges.map(((min_mm, max_mm)) => SpacingRange { min_mm, max_mm }) }
}

pub const class_table: List<ClassRow> = [
  row(bike, [(900, 1800)]),
  row(car, [(1800, 3200)]),
  row(van, [(3200, 4200)]),
  row(towing, [(2200, 4200), (2200, 5500)]),
  row(towing, [(2200, 4200), (2200, 5500), (600, 1200)]),
  row(truck, [(4200, 7500)]),
  row(truck, [(3000, 6500), (1000, 1800)]),
  row(semi, [(3000, 4500), (4500, 9000), (1000, 1800), (1000, 1800)]),
  row(semi, [(3000, 6000), (1000, 1800), (5000, 11_500), (1000, 1800)]),
]
