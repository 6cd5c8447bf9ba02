// A set of values for each field. It's the working form of facts, evidence and queries alike.

import ./condition { Condition, accepts, are_in_order, first_mention }
import ./values { Values, unknown_values, is_unknown }

// The fields are in order of their first mention, and one that has no entry is unknown.
pub type Description { pub readonly fields: Map<Text, Values> }

// Combines the conditions on each field. Judging them one by one would be wrong, since two
// conditions can each fit a field and still leave it nothing together.
pub fn Description.of(conditions: [Condition]) -> Description {
  claim result.means(conditions)
  claim are_in_order(result.fields.keys(), conditions)

  var description = Description { fields: Map() }
  for at, condition in conditions {
    invariant description.means(conditions[..at])
    invariant are_in_order(description.fields.keys(), conditions)
    invariant every field: Text {
      description.fields.has(field) == (first_mention(conditions, field) < at)
    }

    description.restrict(condition.field, condition.values)
  }

  description
}

pub fn Description.get(self, field: Str) -> read Values { @fields.get(field) else unknown_values }

// Keeps only those of a field's values that are also in the given set.
fn Description.restrict(edit self, field: Str, values: Values) {
  claim every value: Text? {
    @get(field).allows(value) == ((old self).get(field).allows(value) and values.allows(value))
  }

  claim every other: Text {
    other == field or identical(@get(other), (old self).get(other))
  }

  @fields.get_or_insert(field, unknown_values).restrict(values)
}

// Turns a ranged field back into a list, given one that has all of its values.
pub fn Description.relist(edit self, field: Str, listed: Set<Text>) {
  proved require every value: Text? {
    not @get(field).allows(value) or (value is some(name) and listed.has(name))
  }

  claim @fields.keys() == (old @fields).keys()
  claim every other: Text {
    every value: Text? {
      @get(other).allows(value) == (old self).get(other).allows(value)
    }
  }

  if @get(field) is :ranged(ranged) {
    @fields[field] = :one_of(listed.filter(value => ranged.has(value)))
  }
}

// Returns the first field that has no values left.
pub fn Description.first_empty_field(self) -> Str? {
  claim if result is some(field) { @get(field).is_empty() }
  claim (result is none) == every _, values in @fields { not values.is_empty() }
  claim if result is some(field) {
    @fields.position(field) is some(at)
      and every earlier in 0..at { not @fields.value_at(earlier).is_empty() }
  }

  for field, values in @fields {
    if values.is_empty() { return field }
  }

  none
}

pub fn Description.into_fields(take self) -> Map<Text, Values> { @fields }

pub spec fn Description.means(self, conditions: [Condition]) -> Bool {
  every field: Text {
    every value: Text? {
      @get(field).allows(value) == accepts(conditions, field, value)
    }
  }
}
