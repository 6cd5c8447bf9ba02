// Plans which of a search's fields to look up, so that it can skip most of the records that it
// would exclude. The others are left to be judged.

import ./costs { steps_saved }
import ./description { Description }
import ./lookup { find_rows_to_skip }
import ./postings { Postings }
import ./row_set { RowSet }
import ./values { Values }

// Returns those of the rows that might match. Looking a field up can cost more than judging the
// rows that the other fields leave, and nothing says in advance which is cheapest. So the fields
// take turns, with twice the budget in each round, until each is done or no longer worth its cost.
pub fn candidates(postings: Postings, wanted: Description, rows: RowSet) -> RowSet {
  claim result.is_within(rows)
  claim every row: Size {
    not rows.has(row) or result.has(row) or postings.excludes(row, wanted)
  }

  claim every field, acceptable in wanted.fields {
    is_done_with(postings, field, acceptable, result)
  }

  var left = copy rows, turn = 2 * rows.steps()
  var waiting = Set.of(wanted.fields.keys())
  while not waiting.is_empty() {
    invariant turn >= 1 and every field in waiting { wanted.fields.has(field) }
    invariant left.is_within(rows)
    invariant every row: Size {
      not rows.has(row) or left.has(row) or postings.excludes(row, wanted)
    }

    invariant every field, acceptable in wanted.fields {
      waiting.has(field) or is_done_with(postings, field, acceptable, left)
    }

    decreases (Int.max_value() - turn, waiting.size)

    for field, acceptable in wanted.fields {
      invariant every name in waiting {
        wanted.fields.has(name) and (_rest.has(name) or turn < Int.max_value())
      }

      invariant left.is_within(rows)
      invariant every row: Size {
        not rows.has(row) or left.has(row) or postings.excludes(row, wanted)
      }

      invariant every name, values in wanted.fields {
        waiting.has(name) or is_done_with(postings, name, values, left)
      }

      if not waiting.has(field) { continue }

      // The last field has nothing to wait for.
      steps = if waiting.size == 1 { Int.max_value() } else { turn }
      spec before = left
      match try_to_skip(postings, field, acceptable, steps, edit left) {
        :skipped_all | :gave_up => waiting.swap_remove(field)
        :needs_more_steps => {}
      }

      proof stays_done(postings, before, left)
    }

    turn = turn.saturating_mul(2)
  }

  left
}

// How one attempt to look up a field ended.
type Attempt = skipped_all | gave_up | needs_more_steps

// Takes out the rows that have no acceptable option in this field, if they can be found in so many
// steps. It gives up once the lookup has cost as much as it could save.
fn try_to_skip(
  postings: Postings,
  field: Str,
  acceptable: Values,
  steps: Int,
  edit rows: RowSet,
) -> Attempt {
  claim rows.is_within(old rows)
  claim every row: Size {
    not (old rows).has(row) or rows.has(row) or postings.misses(row, field, acceptable)
  }

  claim match result {
    :skipped_all => has_none_to_skip(postings, field, acceptable, rows)
    :gave_up => is_too_costly(postings, field, acceptable, rows)
    :needs_more_steps => steps < Int.max_value()
  }

  column = postings.columns.get(field) else return :skipped_all
  worth = steps_saved(column, rows, acceptable)
  to_skip = find_rows_to_skip(column, acceptable, min(steps, worth)) else {
    return if steps >= worth { :gave_up } else { :needs_more_steps }
  }

  rows.remove_all(to_skip)
  :skipped_all
}

pub spec fn is_done_with(
  postings: Postings,
  field: Text,
  acceptable: Values,
  rows: RowSet,
) -> Bool {
  has_none_to_skip(postings, field, acceptable, rows)
    or is_too_costly(postings, field, acceptable, rows)
}

spec fn has_none_to_skip(
  postings: Postings,
  field: Text,
  acceptable: Values,
  rows: RowSet,
) -> Bool {
  every row: Size {
    not (rows.has(row) and postings.misses(row, field, acceptable))
  }
}

// Whether looking the field up takes more steps than judging was reckoned to, for these rows and
// perhaps some others.
spec fn is_too_costly(postings: Postings, field: Text, acceptable: Values, rows: RowSet) -> Bool {
  postings.columns.get(field) is some(column) and any judged: RowSet {
    rows.is_within(judged)
      and find_rows_to_skip(column, acceptable, steps_saved(column, judged, acceptable)) is none
  }
}

proof fn stays_done(postings: Postings, before: RowSet, after: RowSet) {
  require after.is_within(before)

  claim every field: Text {
    every acceptable: Values {
      not is_done_with(postings, field, acceptable, before)
        or is_done_with(postings, field, acceptable, after)
    }
  }
}
