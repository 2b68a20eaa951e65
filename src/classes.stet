// The team's table of vehicle classes, by axle spacing.

// The distances that are allowed between two neighboring axles. Both ends are included.
pub data SpacingRange { min_mm: Int, max_mm: Int }

// One row of the table, with a range for each spacing from the front of the vehicle to the back. So
// a row for three axles has two. Several rows may have the same class_id.
pub data ClassRow { class_id: Int, spacings: List<SpacingRange> }

// A row with no spacings, or with a range that's backward, could never fit a vehicle.
pub fn ClassRow.is_valid(self) -> Bool {
  not @spacings.is_empty() and @spacings.all(range => 0 <= range.min_mm <= range.max_mm)
}

// Whether these could be the first spacings of a vehicle in this row.
pub fn ClassRow.begins_with(self, spacings_mm: [Int]) -> Bool {
  if spacings_mm.size > @spacings.size { return false }
  for at, spacing in spacings_mm {
    if not @spacings[at].min_mm <= spacing <= @spacings[at].max_mm { return false }
  }

  true
}

spec fn fits(row: ClassRow, spacings_mm: [Int]) -> Bool {
  row.spacings.size == spacings_mm.size
    and every at, range in row.spacings { range.min_mm <= spacings_mm[at] <= range.max_mm }
}

pub spec fn is_listed(rows: [ClassRow], spacings_mm: [Int]) -> Bool {
  any row in rows { fits(row, spacings_mm) }
}

pub spec fn is_class_of(class_id: Int?, rows: [ClassRow], spacings_mm: [Int]) -> Bool {
  match rows.find_where(row => fits(row, spacings_mm)) {
    some(first) => class_id == rows[first].class_id
    none => class_id is none
  }
}

// Returns the class of the first row that fits.
pub fn classify(rows: [ClassRow], spacings_mm: [Int]) -> Int? {
  claim is_class_of(result, rows, spacings_mm)

  for row in rows {
    if row.spacings.size == spacings_mm.size and row.begins_with(spacings_mm) {
      return row.class_id
    }
  }

  none
}
