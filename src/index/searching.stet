// How an index finds the matches for a search.

part of uncertain

// Judges each record that the postings don't skip, and returns the matches in no particular order.
fn Index.judge_candidates(self, conditions: [Condition]) -> Matches {
  claim every id: Text { result.certain.has(id) == @is_certain(id, conditions) }
  claim every id: Text { result.has_possible(id) == @is_possible(id, conditions) }
  claim every found in result.possible { @are_unsettled(found.id, found.unsettled, conditions) }
  claim result.certain.all_distinct(id => id) and result.possible.all_distinct(found => found.id)
  claim every found in result.possible { are_in_order(found.unsettled, conditions) }

  var query = Query(conditions)
  rows = candidates(@postings, query.wanted, @rows.in_use).list()
  var matches = Matches { certain: [], possible: [] }
  spec asked = query
  for at, row in rows {
    invariant identical(query.conditions, conditions)
    invariant every other: Text {
      matches.certain.has(other)
        == (@is_among(other, rows[..at]) and @is_certain(other, conditions))
    }

    invariant every other: Text {
      matches.has_possible(other)
        == (@is_among(other, rows[..at]) and @is_possible(other, conditions))
    }

    invariant every found in matches.possible {
      @are_unsettled(found.id, found.unsettled, conditions)
        and are_in_order(found.unsettled, conditions)
    }

    invariant matches.certain.all_distinct(other => other)
      and matches.possible.all_distinct(found => found.id)

    position = @rows.position_of(row)
    id = @records.key_at(position)
    match query.judge(@records.value_at(position)) {
      :certain => matches.certain.push(id)
      :possible(unsettled) => matches.possible.push(PossibleMatch { id, unsettled })
      :excluded(_) => {}
    }
  }

  // A record that the postings skipped isn't a match.
  prove every id, record in @records {
    @is_among(id, rows)
      or (queries.is_excluded(record, conditions) and not queries.is_certain(record, conditions))
  } by {
    skipped_is_excluded(@postings, @rows.at(@records.position(id) else never), record, asked)
  }

  matches
}

// Whether the record is in one of these rows.
spec fn Index.is_among(self, id: Text, rows: [Size]) -> Bool {
  @records.position(id) is some(position) and rows.has(@rows.at(position))
}

proof fn skipped_is_excluded(postings: Postings, row: Size, record: Record, query: Query) {
  require record.has_options()
  require postings.files_record(row, record)

  claim if postings.excludes(row, query.wanted) {
    queries.is_excluded(record, query.conditions)
      and not queries.is_certain(record, query.conditions)
  }

  prove every field, acceptable in query.wanted.fields {
    if postings.misses(row, field, acceptable) {
      not record.can_pass(query.conditions, field) and record.can_fail(query.conditions, field)
    }
  }
}
