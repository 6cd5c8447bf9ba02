// Decides whether one record matches a query.

import ./condition { Condition, are_in_order, first_mention }
import ./description { Description }

// A possible match holds the fields that would have to be settled, in the query's order.
pub type Verdict = certain | possible(List<Text>) | excluded

// The claims are about the conditions as the caller wrote them, so they also cover combining them.
pub type Query {
  pub readonly wanted: Description,
  pub readonly conditions: ProofOnly<List<Condition>>,
}
  claim @wanted.means(@conditions)
  claim are_in_order(@wanted.fields.keys(), @conditions)

pub fn Query.new(conditions: [Condition]) -> Query {
  claim identical(result.conditions, conditions)

  Query { wanted: Description.of(conditions), conditions: proof_only(conditions) }
}

pub fn Query.judge(self, record: Description) -> Verdict {
  proved require record.has_options()

  claim (result is :certain) == is_certain(record, @conditions)
  claim (result is :excluded) == is_excluded(record, @conditions)
  claim if result is :possible(fields) { are_unsettled(fields, record, @conditions) }
  claim if result is :possible(fields) { are_in_order(fields, @conditions) }

  if record.conflict_with(@wanted) is not none { return :excluded }

  prove every field: Text { record.can_pass(@conditions, field) }
  var unsettled = List<Text>()
  for field, acceptable in @wanted.fields {
    invariant unsettled.all_distinct(name => name)
    invariant every name: Text {
      unsettled.has(name) == (not _rest.has(name) and record.can_fail(@conditions, name))
    }

    invariant are_in_order(unsettled, @conditions)
    invariant every name in unsettled {
      every later, _ in @wanted.fields {
        if _rest.has(later) {
          first_mention(@conditions, name) < first_mention(@conditions, later)
        }
      }
    }

    if not record.get(field).is_within(acceptable) { unsettled.push(field) }
  }

  if unsettled.is_empty() { :certain } else { :possible(unsettled) }
}

// Every option of every field is acceptable.
pub spec fn is_certain(record: Description, conditions: [Condition]) -> Bool {
  every field: Text { not record.can_fail(conditions, field) }
}

// Some field has no acceptable option.
pub spec fn is_excluded(record: Description, conditions: [Condition]) -> Bool {
  any field: Text { not record.can_pass(conditions, field) }
}

// The list has just the fields that could still go either way, once each.
pub spec fn are_unsettled(fields: [Text], record: Description, conditions: [Condition]) -> Bool {
  fields.all_distinct(field => field) and every field: Text {
    fields.has(field) == (record.can_pass(conditions, field) and record.can_fail(conditions, field))
  }
}
