// The estimates by which a search weighs a lookup against judging records. They're in a Budget's
// steps, and were measured. They can change a search's speed, but never its answer.

import ./column { Column }
import ./number { number_of, to_number }
import ./row_set { RowSet }
import ./values { Values }

// A scan passes this many listed numbers in one step.
pub const numbers_per_step = 16

// Searching a column's ranges takes about this many steps, even if it finds none.
pub const steps_to_search_ranges = 200

// Judging a record by one field takes about this many steps, apart from reading a list of options.
const steps_to_judge = 8

// A record that lies apart from the last one takes this many more, since it isn't in the
// processor's cache.
const steps_to_fetch = 24

// Estimates the most judging that a lookup could save among these rows.
pub fn steps_saved(column: Column, rows: RowSet, acceptable: Values) -> Int {
  // However large the catalog is, a lookup may take as many steps as judging what it might skip.
  // Ruling a value out can only skip the rows that have it.
  claim if acceptable is :none_of(ruled_out) {
    every value in ruled_out {
      is_enough_to_judge(result, min(rows.size(), rows_that_may_hold(column, value)))
    }
  } else {
    is_enough_to_judge(result, rows.size())
  }

  count = most_to_skip(column, rows, acceptable)
  judging = count.saturating_mul(steps_to_judge + options_to_read(column, acceptable))
  fetching = steps_to_fetch * min(count, rows.steps())
  judging.saturating_add(fetching)
}

// Returns an upper limit on how many of these rows a lookup could skip.
fn most_to_skip(column: Column, rows: RowSet, acceptable: Values) -> Int {
  :none_of(ruled_out) = acceptable else return rows.size()
  min(rows.size(), most_rows_with(column, ruled_out))
}

// Returns an upper limit on how many rows have one of these values.
fn most_rows_with(column: Column, values: Set<Text>) -> Int {
  claim result >= 0 and every value in values { result >= rows_that_may_hold(column, value) }

  var most = 0
  for value in values {
    if not column.ranges.is_empty() and to_number(value) is not none { return column.closed.size() }
    if column.holders.get(value) is some(rows) { most = most.saturating_add(rows.size_limit()) }
  }

  most
}

// Estimates how many of a record's listed options judging it reads. That may be all of them, unless
// the query just rules values out.
fn options_to_read(column: Column, acceptable: Values) -> Int {
  if acceptable is :none_of(_) { 0 } else { column.holders.size / max(column.closed.size(), 1) }
}

spec fn is_enough_to_judge(steps: Int, count: Int) -> Bool {
  steps >= steps_to_judge * count or steps == Int.max_value()
}

// Ranges aren't counted by number, so any row might have a number in one.
spec fn rows_that_may_hold(column: Column, value: Text) -> Int {
  if not column.ranges.is_empty() and number_of(value) is not none { return column.closed.size() }
  holders = column.holders.get(value) else return 0
  min(holders.size(), column.closed.size())
}
