// An index of records whose fields may be known, narrowed to a few options or unknown. A search
// separates the certain matches from the possible ones.
//
// Records, evidence and queries are all written as lists of conditions, which all have to hold.

pub module

import ./src/condition
import ./src/values

// A set of values: `:one_of(set)`, or `:none_of(set)` for every value but those.
pub type Values = values.Values

// Says that the value of `field` is in `values`.
pub type Condition = condition.Condition

// The field holds this value.
pub fn exactly(field: Str, value: Str) -> Condition {
  claim result.field == field
  claim every other: Text? { result.values.allows(other) == (other == value) }

  one_of(field, [value])
}

// The field holds one of these values.
pub fn one_of(field: Str, options: [Text]) -> Condition {
  claim result.field == field
  claim every value: Text? {
    result.values.allows(value) == (value is some(name) and options.has(name))
  }

  Condition { field, values: :one_of(Set.of(options)) }
}

// The field holds some value other than these.
pub fn none_of(field: Str, ruled_out: [Text]) -> Condition {
  claim result.field == field
  claim every value: Text? {
    result.values.allows(value) != (value is some(name) and ruled_out.has(name))
  }

  Condition { field, values: :none_of(Set.of(ruled_out)) }
}

// The field may hold anything, which is the same as not mentioning it.
pub fn unknown(field: Str) -> Condition {
  claim every value: Text? { result.values.allows(value) }

  none_of(field, [])
}
