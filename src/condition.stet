// Statements about one field. A list of them means that they all hold, and is how a caller writes a
// record, a piece of evidence or a query.

import ./values { Values }

// Says that a field's value is in a set.
pub data Condition { field: Text, values: Values }

// Whether none of the conditions rules out this value for this field.
pub spec fn accepts(conditions: [Condition], field: Text, value: Text?) -> Bool {
  every condition in conditions { condition.field != field or condition.values.allows(value) }
}
