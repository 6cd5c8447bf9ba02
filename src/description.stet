// A set of values for each field. It's the working form of records, evidence and queries alike.

import ./condition { Condition, accepts, are_in_order, first_mention }
import ./values { Values, unknown_values, is_unknown }

// The fields are in order of their first mention, and one that has no entry is unknown.
pub type Description { pub readonly fields: Map<Text, Values> }

// Combines the conditions on each field. Judging them one by one would be wrong, since two
// conditions can each fit a field and still leave it nothing together.
pub fn Description.of(conditions: [Condition]) -> Description {
  claim result.means(conditions)
  claim are_in_order(result.fields.keys(), conditions)

  var description = Description { fields: Map() }
  for at, condition in conditions {
    invariant description.means(conditions[..at])
    invariant are_in_order(description.fields.keys(), conditions)
    invariant every field: Text {
      description.fields.has(field) == (first_mention(conditions, field) < at)
    }

    description.restrict(condition.field, condition.values)
  }

  description
}

pub fn Description.get(self, field: Str) -> read Values { @fields.get(field) else unknown_values }

// Whether the field has no list or ranges of options, and so may hold a value that nobody has
// named.
pub fn Description.is_open(self, field: Str) -> Bool { @get(field).is_open() }

// Returns a field's values, to be changed in place.
pub fn Description.entry(edit self, field: Str) -> edit Values {
  @fields.get_or_insert(field, unknown_values)
}

// Keeps only those of a field's values that are also in the given set.
fn Description.restrict(edit self, field: Str, values: Values) {
  claim every value: Text? {
    @get(field).allows(value) == ((old self).get(field).allows(value) and values.allows(value))
  }

  claim every other: Text {
    other == field or identical(@get(other), (old self).get(other))
  }

  @entry(field).restrict(values)
}

// Turns a ranged field back into a list, given one that has all of its values.
pub fn Description.relist(edit self, field: Str, listed: Set<Text>) {
  proved require every value: Text? {
    not @get(field).allows(value) or (value is some(name) and listed.has(name))
  }

  claim @fields.keys() == (old @fields).keys()
  claim every other: Text {
    every value: Text? {
      @get(other).allows(value) == (old self).get(other).allows(value)
    }
  }

  if @get(field) is :ranged(ranged) {
    @fields[field] = :one_of(listed.filter(value => ranged.has(value)))
  }
}

// Drops the entries of the unknown fields, and gives back their room.
pub fn Description.drop_unknown_fields(edit self) {
  claim @stores_no_unknown_field()
  claim every field: Text {
    every value: Text? {
      @get(field).allows(value) == (old self).get(field).allows(value)
    }
  }

  size_before = @fields.size
  @fields.retain((_, values) => not is_unknown(values))
  if @fields.size < size_before { @fields.shrink_to_fit() }
}

// Returns the first of the other's fields in which the two have no value in common.
pub fn Description.conflict_with(self, other: Description) -> Str? {
  claim if result is some(field) { not @get(field).meets(other.get(field)) }
  claim (result is none) == every field, values in other.fields { @get(field).meets(values) }
  claim if result is some(field) {
    other.fields.position(field) is some(at) and every earlier in 0..at {
      @get(other.fields.key_at(earlier)).meets(other.fields.value_at(earlier))
    }
  }

  for field, values in other.fields {
    if not @get(field).overlaps(values) { return field }
  }

  none
}

pub spec fn Description.means(self, conditions: [Condition]) -> Bool {
  every field: Text {
    every value: Text? {
      @get(field).allows(value) == accepts(conditions, field, value)
    }
  }
}

// Whether each field has just the values that it has in both of these.
pub spec fn Description.is_common_part(self, ours: Description, theirs: Description) -> Bool {
  every field: Text {
    @get(field).is_common_part(ours.get(field), theirs.get(field))
  }
}

// Whether every field has at least one option, as a stored record's do.
pub spec fn Description.has_options(self) -> Bool {
  every field: Text {
    any value: Text? { @get(field).allows(value) }
  }
}

// Whether each field that has an entry rules something out, as a stored record's do.
pub spec fn Description.stores_no_unknown_field(self) -> Bool {
  every _, values in @fields { not is_unknown(values) }
}

// Whether the field has an option that the conditions accept.
pub spec fn Description.can_pass(self, conditions: [Condition], field: Text) -> Bool {
  any value: Text? {
    @get(field).allows(value) and accepts(conditions, field, value)
  }
}

// Whether the field has an option that the conditions don't accept.
pub spec fn Description.can_fail(self, conditions: [Condition], field: Text) -> Bool {
  any value: Text? {
    @get(field).allows(value) and not accepts(conditions, field, value)
  }
}
