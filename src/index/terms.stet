// The terms that the claims on the public calls are written in. They're never compiled.

part of uncertain

pub spec fn Matches.has_possible(self, id: Text) -> Bool {
  any found in @possible { found.id == id }
}

pub spec fn is_ascending(ids: [Text]) -> Bool {
  every at in 1..ids.size { ids[at - 1] <= ids[at] }
}

pub spec fn Index.is_certain(self, id: Text, conditions: [Condition]) -> Bool {
  @records.get(id) is some(record) and queries.is_certain(record, conditions)
}

pub spec fn Index.is_possible(self, id: Text, conditions: [Condition]) -> Bool {
  @records.get(id) is some(record)
    and not queries.is_certain(record, conditions)
    and not queries.is_excluded(record, conditions)
}

pub spec fn Index.are_unsettled(self, id: Text, fields: [Text], conditions: [Condition]) -> Bool {
  @records.get(id) is some(record) and queries.are_unsettled(fields, record, conditions)
}

// Whether the record exists, and its field may hold this value.
pub spec fn Index.allows(self, id: Text, field: Text, value: Text?) -> Bool {
  @records.get(id) is some(record) and record.get(field).allows(value)
}

// Whether the record exists, and its field has an option that the conditions accept.
pub spec fn Index.can_pass(self, id: Text, conditions: [Condition], field: Text) -> Bool {
  any value: Text? {
    @allows(id, field, value) and accepts(conditions, field, value)
  }
}

// Whether the two indexes have the same records, apart from this one.
pub spec fn Index.is_same_except(self, id: Text, before: Index) -> Bool {
  every other: Text {
    other == id or identical(@records.get(other), before.records.get(other))
  }
}

// Whether the record's field has the options that it had before.
pub spec fn Index.has_same_options(self, id: Text, field: Text, before: Index) -> Bool {
  every value: Text? { @allows(id, field, value) == before.allows(id, field, value) }
}

// Whether the record exists, and its field may hold a value that nobody has named.
pub spec fn Index.is_open(self, id: Text, field: Text) -> Bool { @allows(id, field, none) }

// Whether the record has the fact's field open, but has ruled out all that the fact allows.
pub spec fn Index.blocks(self, id: Text, fact: Condition) -> Bool {
  @records.get(id) is some(record) and would_empty(record, fact)
}

pub spec fn Index.is_first_to_block(self, refusal: NoOptionsLeft, fact: Condition) -> Bool {
  refusal.field == fact.field
    and @blocks(refusal.id, fact)
    and every id: Text { not @blocks(id, fact) or refusal.id <= id }
}

spec fn would_empty(record: Record, fact: Condition) -> Bool {
  record.get(fact.field).allows(none) and not record.get(fact.field).meets(fact.values)
}
