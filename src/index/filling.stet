// How an index finds the records to fill in.

part of uncertain

// Finds the records whose field is open, and has an option that the fact rules out. Of those that
// would lose every option, it blames the one with the lowest id.
fn Index.positions_to_fill(self, fact: Condition) -> List<Size> fails NoOptionsLeft {
  claim succeeds == every id: Text { not @blocks(id, fact) }
  claim if fails NoOptionsLeft(refusal) { @is_first_to_block(refusal, fact) }
  claim if succeeds { result.all_distinct(position => position) }
  claim if succeeds {
    every position: Size {
      result.has(position)
        == (position < @records.size and would_narrow(@records.value_at(position), fact))
    }
  }

  var query = Query([fact]), positions = List<Size>(), blamed: Str? = none
  for position in 0..@records.size {
    invariant identical(query.conditions, [fact])
    invariant positions.all_distinct(done => done)
    invariant every done: Size {
      positions.has(done) == (done < position and would_narrow(@records.value_at(done), fact))
    }

    invariant if blamed is some(lowest) { @blocks(lowest, fact) }
    invariant every done in 0..position {
      if would_empty(@records.value_at(done), fact) {
        blamed is some(lowest) and lowest <= @records.key_at(done)
      }
    }

    id = @records.key_at(position)
    record = @records.value_at(position)
    if not record.is_open(fact.field) { continue }
    proof one_field_decides(record, fact)
    match query.judge(record) {
      :certain => {}
      :possible(_) => positions.push(position)
      :excluded(_) => blamed = min(id, blamed else id)
    }
  }

  if blamed is some(id) { fail NoOptionsLeft { id, field: fact.field } }
  positions
}

// Whether the field is open, and the fact rules out some of its options but not all.
spec fn would_narrow(record: Record, fact: Condition) -> Bool {
  options = record.get(fact.field)
  options.allows(none)
    and options.meets(fact.values)
    and any value: Text? { options.allows(value) and not fact.values.allows(value) }
}

// A query with one condition can only pass or fail on that condition's field.
proof fn one_field_decides(record: Record, fact: Condition) {
  require record.has_options() and record.get(fact.field).allows(none)

  claim queries.is_excluded(record, [fact]) == would_empty(record, fact)
  claim queries.is_certain(record, [fact])
    != (would_narrow(record, fact) or would_empty(record, fact))
}
