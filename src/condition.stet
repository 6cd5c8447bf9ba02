// Statements about one field. A list of them means that they all hold, and is how a caller writes a
// record, a piece of evidence or a query.

import ./values { Values }

// Says that a field's value is in a set.
pub data Condition { field: Text, values: Values }

// Whether none of the conditions rules out this value for this field.
pub spec fn accepts(conditions: [Condition], field: Text, value: Text?) -> Bool {
  every condition in conditions { condition.field != field or condition.values.allows(value) }
}

// The position of the first condition on this field, or the list's size if there's none.
pub spec fn first_mention(conditions: [Condition], field: Text) -> Int {
  conditions.find_where(condition => condition.field == field) else conditions.size
}

// Whether the fields are in the order that the conditions first mention them.
pub spec fn are_in_order(fields: [Text], conditions: [Condition]) -> Bool {
  every later in 0..fields.size {
    every earlier in 0..later {
      first_mention(conditions, fields[earlier]) < first_mention(conditions, fields[later])
    }
  }
}
