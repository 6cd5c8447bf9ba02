// How an index changes a record, its row and its postings together, once a call has been accepted.

part of uncertain

// Stores a record under a new id.
fn Index.store(edit self, id: Str, take record: Record) {
  proved require not @has(id) and record.has_options() and record.stores_no_unknown_field()

  claim identical(@records.get(id), old record)
  claim @is_same_except(id, old self)

  row = @rows.push()
  @postings.add(row, record)
  proof others_stay_filed(old self, @postings, row)
  @records[id] = record
  prove every other in 0..old @records.size {
    identical(@records.value_at(other), (old @records).value_at(other))
  }

  prove @postings.files_record(row, @records.value_at(old @records.size))
}

// Narrows the record at this position, once the limits are known to leave it some options.
fn Index.narrow_at(edit self, position: Size, limits: Description) {
  proved require position < @records.size
  proved require every field, values in limits.fields {
    @records.value_at(position).get(field).meets(values)
  }

  claim @has_same_ids(old self)
  claim @records.value_at(position).is_common_part((old @records).value_at(position), limits)
  claim every other in 0..@records.size {
    other == position or identical(@records.value_at(other), (old @records).value_at(other))
  }

  row = @rows.at(position)
  @postings.narrow(row, edit @records.value_at(position), limits)
  proof others_stay_filed(old self, @postings, row)
  prove every other in 0..@records.size {
    other == position or identical(@records.value_at(other), (old @records).value_at(other))
  }
}

// The same, for the records at several positions.
fn Index.narrow_each(edit self, positions: [Size], limits: Description) {
  proved require positions.all_distinct(position => position)
  proved require every position in positions {
    position < @records.size and every field, values in limits.fields {
      @records.value_at(position).get(field).meets(values)
    }
  }

  claim @is_narrowed_at(positions, limits, old self)

  for at, position in positions {
    invariant @is_narrowed_at(positions[..at], limits, old self)

    @narrow_at(position, limits)
  }
}

fn Index.remove_at(edit self, position: Size, id: Str) {
  proved require @records.position(id) == position

  claim not @has(id) and @is_same_except(id, old self)

  row = @rows.at(position)
  @postings.remove(row, @records.value_at(position))
  proof others_stay_filed(old self, @postings, row)
  @rows.swap_remove(position)
  @records.swap_remove(id)
}

// Whether the records at these positions have been narrowed by the limits, and nothing else has
// changed.
spec fn Index.is_narrowed_at(self, positions: [Size], limits: Description, before: Index) -> Bool {
  @has_same_ids(before) and every position in 0..@records.size {
    if positions.has(position) {
      @records.value_at(position).is_common_part(before.records.value_at(position), limits)
    } else {
      identical(@records.value_at(position), before.records.value_at(position))
    }
  }
}

// Whether each id is at the position that it had before.
spec fn Index.has_same_ids(self, before: Index) -> Bool {
  @records.size == before.records.size and every position in 0..@records.size {
    @records.key_at(position) == before.records.key_at(position)
  }
}

// The postings have an entry for each listed option and each range of each record, and no
// others. So they never hide a match.
spec fn are_exact(postings: Postings, records: Map<Text, Record>, rows: Rows) -> Bool {
  opaque  // Most proofs about an Index don't need this, and it slows them down.

  rows.count == records.size
    and (every row: Size { rows.in_use.has(row) or postings.says_nothing_of(row) })
    and every position in 0..records.size {
      postings.files_record(rows.at(position), records.value_at(position))
    }
}

// No two records share a row, so a change to one row's entries leaves all the others right.
proof fn others_stay_filed(before: Index, postings: Postings, changed: Size) {
  require postings.is_same_except(changed, before.postings)

  claim every position in 0..before.records.size {
    (before.rows.in_use.has(changed) and position == before.rows.position_of(changed))
      or postings.files_record(before.rows.at(position), before.records.value_at(position))
  }

  claim every row: Size {
    row == changed or before.rows.in_use.has(row) or postings.says_nothing_of(row)
  }
}
