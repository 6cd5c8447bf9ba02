// The estimates by which a search weighs a lookup against judging records. They're in a Budget's
// steps, and were measured. They can change a search's speed, but never its answer.

import ./column { Column }
import ./number { to_number }
import ./row_set { RowSet }
import ./values { Values }

// A scan passes this many listed numbers in one step.
pub const numbers_per_step = 16

// Searching a column's ranges takes about this many steps, even if it finds none.
pub const steps_to_search_ranges = 200

// Estimates the most judging that a lookup could save among these rows. The weights were measured.
// Rows that lie apart cost more, since their records miss the processor's cache.
pub fn steps_saved(column: Column, rows: RowSet, acceptable: Values) -> Int {
  // A record's whole list may have to be read, unless the query just rules values out.
  (most, per_row) = if acceptable is :none_of(ruled_out) {
    (min(rows.size(), most_rows_with(column, ruled_out)), 8)
  } else {
    (rows.size(), 8 + column.holders.size / max(column.listed.size(), 1))
  }

  most.saturating_mul(per_row).saturating_add(24 * min(most, rows.steps()))
}

// Returns an upper limit on how many rows have one of these values.
fn most_rows_with(column: Column, values: Set<Text>) -> Int {
  var most = 0
  for value in values {
    if not column.ranges.is_empty() and to_number(value) is not none { return column.listed.size() }
    if column.holders.get(value) is some(rows) { most = most.saturating_add(64 * rows.steps()) }
  }

  most
}
