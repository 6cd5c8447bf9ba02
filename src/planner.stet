// Plans which of a search's fields to look up, so that it can skip most of the records that it
// would exclude. The others are left to be judged.

import ./costs { steps_saved }
import ./description { Description }
import ./lookup { look_up }
import ./postings { Postings }
import ./row_set { RowSet }
import ./values { Values }

// Returns those of the rows that might match. Looking a field up can cost more than judging the
// rows that the other fields leave, and nothing says in advance which is cheapest. So the fields
// take turns, with twice the budget in each round, until each is done or no longer worth its cost.
pub fn candidates(postings: Postings, wanted: Description, rows: RowSet) -> RowSet {
  claim result.is_within(rows)
  claim every row: Size {
    not rows.has(row) or result.has(row) or postings.excludes(row, wanted)
  }

  claim every field, acceptable in wanted.fields {
    is_done_with(postings, field, acceptable, result)
  }

  var left = copy rows, turn = 2 * rows.steps()
  var waiting = Set.of(wanted.fields.keys())
  while not waiting.is_empty() {
    invariant turn >= 1 and every field in waiting { wanted.fields.has(field) }
    invariant left.is_within(rows)
    invariant every row: Size {
      not rows.has(row) or left.has(row) or postings.excludes(row, wanted)
    }

    invariant every field, acceptable in wanted.fields {
      waiting.has(field) or is_done_with(postings, field, acceptable, left)
    }

    decreases (Int.max_value() - turn, waiting.size)

    for field, acceptable in wanted.fields {
      invariant every name in waiting {
        wanted.fields.has(name) and (_rest.has(name) or turn < Int.max_value())
      }

      invariant left.is_within(rows)
      invariant every row: Size {
        not rows.has(row) or left.has(row) or postings.excludes(row, wanted)
      }

      invariant every name, values in wanted.fields {
        waiting.has(name) or is_done_with(postings, name, values, left)
      }

      if not waiting.has(field) { continue }

      // The last field has nothing to wait for.
      steps = if waiting.size == 1 { Int.max_value() } else { turn }
      spec before = left
      if try_to_skip(postings, field, acceptable, steps, edit left) { waiting.swap_remove(field) }
      proof stays_done(postings, before, left)
    }

    turn = turn.saturating_mul(2)
  }

  left
}

// Takes out the rows that miss this field, if they can be found in so many steps. It returns false
// if that's worth trying again with more.
fn try_to_skip(
  postings: Postings,
  field: Str,
  acceptable: Values,
  steps: Int,
  edit rows: RowSet,
) -> Bool {
  claim rows.is_within(old rows)
  claim every row: Size {
    not (old rows).has(row) or rows.has(row) or postings.misses(row, field, acceptable)
  }

  claim if result {
    is_done_with(postings, field, acceptable, rows)
  } else {
    steps < Int.max_value()
  }

  column = postings.columns.get(field) else return true
  worth = steps_saved(column, rows, acceptable)
  missing = look_up(column, acceptable, min(steps, worth)) else return steps >= worth
  rows.remove_all(missing)
  true
}

// Whether these rows have none that misses the field, or else looking it up takes more steps than
// judging was reckoned to, for them and perhaps some others.
pub spec fn is_done_with(
  postings: Postings,
  field: Text,
  acceptable: Values,
  rows: RowSet,
) -> Bool {
  (every row: Size {
    not (rows.has(row) and postings.misses(row, field, acceptable))
  })
    or (postings.columns.get(field) is some(column) and any judged: RowSet {
      rows.is_within(judged)
        and look_up(column, acceptable, steps_saved(column, judged, acceptable)) is none
    })
}

proof fn stays_done(postings: Postings, before: RowSet, after: RowSet) {
  require after.is_within(before)

  claim every field: Text {
    every acceptable: Values {
      not is_done_with(postings, field, acceptable, before)
        or is_done_with(postings, field, acceptable, after)
    }
  }
}
