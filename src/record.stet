// What's known of one record: the options of each field that isn't unknown.

import ./condition { Condition, accepts }
import ./description { Description }
import ./values { Values, is_unknown, unknown_values }

// An unknown field has no entry, so it takes no memory. Only `of` and `options_to_restrict` make
// entries.
pub type Record { pub readonly fields: Map<Text, Values> }

pub fn Record.of(take facts: Description) -> Record {
  claim result.stores_no_unknown_field()
  claim every field: Text {
    every value: Text? {
      result.get(field).allows(value) == (old facts).get(field).allows(value)
    }
  }

  var fields = facts.into_fields()
  size_before = fields.size
  fields.retain((_, options) => not is_unknown(options))
  if fields.size < size_before { fields.shrink_to_fit() }
  Record { fields }
}

pub fn Record.get(self, field: Str) -> read Values { @fields.get(field) else unknown_values }

// Whether the field has no list or ranges of options, and so may hold a value that nobody has
// named.
pub fn Record.is_open(self, field: Str) -> Bool { @get(field).is_open() }

// Returns the first of the limits' fields in which they would leave no option.
pub fn Record.conflict_with(self, limits: Description) -> Str? {
  claim if result is some(field) { not @get(field).meets(limits.get(field)) }
  claim (result is none) == every field, values in limits.fields { @get(field).meets(values) }
  claim if result is some(field) {
    limits.fields.position(field) is some(at) and every earlier in 0..at {
      @get(limits.fields.key_at(earlier)).meets(limits.fields.value_at(earlier))
    }
  }

  for field, values in limits.fields {
    if not @get(field).overlaps(values) { return field }
  }

  none
}

// Returns the options that the caller is about to restrict by this limit. An unknown field gets its
// entry with the first limit that rules something out, and until then there's nothing to restrict.
pub fn Record.options_to_restrict(edit self, field: Str, limit: Values) -> edit Values? {
  stays_unknown = is_unknown(limit) and not @fields.has(field)
  if stays_unknown { return none }
  @fields.get_or_insert(field, unknown_values)
}

pub spec fn Record.stores_no_unknown_field(self) -> Bool {
  every _, options in @fields { not is_unknown(options) }
}

// Whether each field has just the values that it has in both of these.
pub spec fn Record.is_common_part(self, ours: Record, theirs: Description) -> Bool {
  every field: Text {
    @get(field).is_common_part(ours.get(field), theirs.get(field))
  }
}

// Whether every field has at least one option, as in an index's records.
pub spec fn Record.has_options(self) -> Bool {
  every field: Text {
    any value: Text? { @get(field).allows(value) }
  }
}

// Whether the field has an option that the conditions accept.
pub spec fn Record.can_pass(self, conditions: [Condition], field: Text) -> Bool {
  any value: Text? {
    @get(field).allows(value) and accepts(conditions, field, value)
  }
}

// Whether the field has an option that the conditions don't accept.
pub spec fn Record.can_fail(self, conditions: [Condition], field: Text) -> Bool {
  any value: Text? {
    @get(field).allows(value) and not accepts(conditions, field, value)
  }
}
