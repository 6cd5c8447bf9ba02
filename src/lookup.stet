// Looks up which of a column's rows have no acceptable option, within a budget.

import ./budget { Budget }
import ./column { Column }
import ./costs { numbers_per_step, steps_to_search_ranges }
import ./number { number_of }
import ./range_set { is_in_tidy }
import ./ranged { Ranged }
import ./row_set { RowSet }
import ./values { Values }

// Returns the closed rows that have no acceptable option, or none if that takes too many steps.
pub fn find_rows_to_skip(column: Column, acceptable: Values, steps: Int) -> RowSet? {
  claim if result is some(missing) {
    every row: Size { missing.has(row) == column.misses(row, acceptable) }
  }

  var budget = Budget(steps)
  rows_with_no_option_in(column, acceptable, edit budget) catch _ { none }
}

// It starts from the rows that list no acceptable value, and spares those that have an acceptable
// number in a range.
fn rows_with_no_option_in(column: Column, acceptable: Values, edit budget: Budget) -> RowSet {
  claim if succeeds {
    every row: Size { result.has(row) == column.misses(row, acceptable) }
  }

  budget.spend(column.closed.steps())
  if not column.ranges.is_empty() { budget.spend(steps_to_search_ranges) }
  var rows = match acceptable {
    :one_of(values) => rows_listing_nothing_in_set(column, values, edit budget)
    :none_of(values) => rows_listing_nothing_beyond_set(column, values, edit budget)
    :ranged(ranged) => rows_listing_nothing_in_ranged(column, ranged, edit budget)
  }

  if column.ranges.is_empty() { return rows }

  spec listing_nothing = rows
  meeting = column.ranges.rows_meeting(acceptable.to_ranged().numbers, edit budget)
  for at, row in meeting {
    invariant every other: Size {
      rows.has(other) == (listing_nothing.has(other) and not meeting[..at].has(other))
    }

    rows.remove(row)
  }

  rows
}

// Returns the closed rows that list none of these values.
fn rows_listing_nothing_in_set(column: Column, values: Set<Text>, edit budget: Budget) -> RowSet {
  claim if succeeds {
    every row: Size {
      result.has(row)
        == (column.closed.has(row) and every value in values { not column.holds(row, value) })
    }
  }

  var rows = column.closed
  for value in values {
    invariant every row: Size {
      rows.has(row)
        == (column.closed.has(row)
          and every done in values { _rest.has(done) or not column.holds(row, done) })
    }

    holders = column.holders.get(value) else continue
    budget.spend(holders.steps())
    rows.remove_all(holders)
  }

  rows
}

// Returns the closed rows that list no other value than these.
fn rows_listing_nothing_beyond_set(
  column: Column,
  values: Set<Text>,
  edit budget: Budget,
) -> RowSet {
  claim if succeeds {
    every row: Size {
      result.has(row)
        == (column.closed.has(row)
          and every value: Text { values.has(value) or not column.holds(row, value) })
    }
  }

  var rows = column.closed
  for option, holders in column.holders {
    invariant every row: Size {
      rows.has(row)
        == (column.closed.has(row) and every done: Text {
          _rest.has(done) or values.has(done) or not column.holds(row, done)
        })
    }

    if values.has(option) { continue }
    budget.spend(holders.steps())
    rows.remove_all(holders)
  }

  rows
}

// Returns the closed rows that list no acceptable value.
fn rows_listing_nothing_in_ranged(
  column: Column,
  acceptable: Ranged,
  edit budget: Budget,
) -> RowSet {
  claim if succeeds {
    every row: Size {
      result.has(row)
        == (column.closed.has(row)
          and every value: Text { not (column.holds(row, value) and acceptable.allows(value)) })
    }
  }

  budget.spend(column.numbers.size / numbers_per_step)
  ranges = acceptable.ranges()
  text = acceptable.other_text()
  var rows = if text is :one_of(values) {
    rows_listing_nothing_in_set(column, values, edit budget)
  } else {
    column.closed
  }

  spec start = rows
  prove every row: Size {
    every at in 0..column.holders.size {
      if text is :one_of(named) and named.has(column.holders.key_at(at)) {
        not (start.has(row) and column.holders.value_at(at).has(row))
      }
    }
  }

  for at, key in column.numbers {
    invariant every row: Size {
      rows.has(row)
        == (start.has(row) and every done in 0..at {
          not (column.holders.value_at(done).has(row)
            and acceptable.allows(column.holders.key_at(done)))
        })
    }

    is_acceptable = if key is some(number) {
      is_in_tidy(number, ranges)
    } else {
      text is :none_of(ruled_out) and not ruled_out.has(column.holders.key_at(at))
    }

    prove key == number_of(column.holders.key_at(at))
    prove acceptable.allows(column.holders.key_at(at))
      == (is_acceptable or (text is :one_of(named) and named.has(column.holders.key_at(at))))
    if is_acceptable {
      budget.spend(column.holders.value_at(at).steps())
      rows.remove_all(column.holders.value_at(at))
    }
  }

  rows
}
