// What the tests mean by "close to the true size and depth".

pub fn is_within(share: F64, found: F64, truth: F64) -> Bool {
  (found / truth - 1.0).abs() <= share
}

pub data Column { size: F64, depth: F64 }

// Expects a column that has this size and depth, give or take the share `within` of each, and
// returns its position.
pub fn check_columns(columns: [Column], size: F64, depth: F64, within: F64) -> Int {
  at = columns.find_where(column => is_within(within, column.depth, depth))
    else panic("none of {columns} has the true depth, {depth}")

  expect is_within(within, columns[at].size, size)
  at
}
