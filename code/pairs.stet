// Words for claims about a list of flips, which is kept as one list of rows and one of columns.

import ./layout { side }
import ./vectors { chosen_lanes }

// Whether this bit is listed an odd number of times, so that it ends up flipped.
pub spec fn is_odd(rows: [u16], columns: [u16], row: Int, column: Int) -> Bool {
  require rows.size == columns.size

  last = rows.size - 1
  if last < 0 { return false }
  is_odd(rows[..last], columns[..last], row, column)
    != (rows[last] == row and columns[last] == column)
}

pub proof fn join(
  rows: [u16],
  columns: [u16],
  more_rows: [u16],
  more_columns: [u16],
  row: Int,
  column: Int,
) {
  require rows.size == columns.size, more_rows.size == more_columns.size
  decreases more_rows.size
  claim is_odd(rows + more_rows, columns + more_columns, row, column)
    == (is_odd(rows, columns, row, column) != is_odd(more_rows, more_columns, row, column))

  last = more_rows.size - 1
  if last >= 0 {
    join(rows, columns, more_rows[..last], more_columns[..last], row, column)
  }
}

pub proof fn transpose(rows: [u16], columns: [u16], row: Int, column: Int) {
  require rows.size == columns.size
  claim is_odd(rows, columns, row, column) == is_odd(columns, rows, column, row)
}

pub proof fn add_lane(rows: [u16], columns: [u16], mask: u64, k: Int, row: Int, column: Int) {
  require 0 <= k < rows.size, rows.size == columns.size
  claim is_odd(chosen_lanes(rows, mask, k + 1), chosen_lanes(columns, mask, k + 1), row, column)
    == (is_odd(chosen_lanes(rows, mask, k), chosen_lanes(columns, mask, k), row, column)
      != (has_bit(mask, k) and rows[k] == row and columns[k] == column))
}

// How many of a block's bits end up flipped.
pub spec fn count_odd(rows: [u16], columns: [u16]) -> Int {
  require rows.size == columns.size

  range_list(0, side * side).count(n => is_odd(rows, columns, n / side, n % side))
}

pub proof fn count_none(rows: [u16], columns: [u16]) {
  require rows.size == 0, columns.size == 0
  claim count_odd(rows, columns) == 0
}

// A flip changes one more bit, unless it changes one back.
pub proof fn count_one_more(rows: [u16], columns: [u16], n: Int) {
  require rows.size == columns.size, 0 <= n < rows.size, rows[n] < side, columns[n] < side

  spec is_changed = is_odd(rows[..n + 1], columns[..n + 1], rows[n], columns[n])
  claim count_odd(rows[..n + 1], columns[..n + 1])
    == count_odd(rows[..n], columns[..n]) + if is_changed { 1 } else { -1 }

  count_differs_at(
    range_list(0, side * side),
    side * Int(rows[n]) + columns[n],
    i => is_odd(rows[..n + 1], columns[..n + 1], i / side, i % side),
    i => is_odd(rows[..n], columns[..n], i / side, i % side),
  )
}
