// Decides whether one record matches a query.

import ./condition { Condition, are_in_order, first_mention }
import ./description { Description }
import ./record { Record }
import ./values { Values }

// A possible match holds the fields that would have to be settled, in the query's order.
pub type Verdict = certain | possible(List<Text>) | excluded

// The claims are about the conditions as the caller wrote them, so they also cover combining them.
pub type Query {
  pub readonly wanted: Description,
  pub readonly conditions: ProofOnly<List<Condition>>,

  // The wanted lists that a ranged record has been judged by, so that each is converted only once.
  as_ranges: Map<Text, Values>,

  // The position in `wanted` of the field that excluded the last record, if one did.
  last_to_exclude: Size? = none,
}
  claim if @last_to_exclude is some(at) { at < @wanted.fields.size }
  claim @wanted.means(@conditions)
  claim are_in_order(@wanted.fields.keys(), @conditions)
  claim every field, values in @as_ranges {
    every value: Text? { values.allows(value) == @wanted.get(field).allows(value) }
  }

pub fn Query.new(conditions: [Condition]) -> Query {
  claim identical(result.conditions, conditions)

  // A list is quicker to look up and to judge by than ranges, so it stays a list if a range cuts
  // it.
  var wanted = Description.of(conditions)
  for condition in conditions {
    invariant wanted.means(conditions) and are_in_order(wanted.fields.keys(), conditions)

    if condition.values is :one_of(listed) { wanted.relist(condition.field, listed) }
  }

  Query { wanted, conditions: proof_only(conditions), as_ranges: Map() }
}

pub fn Query.judge(edit self, record: Record) -> Verdict {
  proved require record.has_options()

  claim identical(@conditions, old @conditions) and identical(@wanted, old @wanted)
  claim (result is :certain) == is_certain(record, @conditions)
  claim (result is :excluded) == is_excluded(record, @conditions)
  claim if result is :possible(fields) { are_unsettled(fields, record, @conditions) }
  claim if result is :possible(fields) { are_in_order(fields, @conditions) }

  // One field often excludes most records, and the fields before it shouldn't slow that down.
  if @last_to_exclude is some(at) {
    field = @wanted.fields.key_at(at)
    wanted = @wanted.fields.value_at(at)
    if compare(record.get(field), field, wanted, edit @as_ranges) is :no_option { return :excluded }
    @last_to_exclude = none
  }

  var unsettled = List<Text>()
  for field, wanted in @wanted.fields {
    invariant every name, values in @as_ranges {
      every value: Text? { values.allows(value) == @wanted.get(name).allows(value) }
    }

    invariant every name: Text { _rest.has(name) or record.can_pass(@conditions, name) }
    invariant unsettled.all_distinct(name => name)
    invariant every name: Text {
      unsettled.has(name) == (not _rest.has(name) and record.can_fail(@conditions, name))
    }

    invariant are_in_order(unsettled, @conditions)
    invariant every name in unsettled {
      every later, _ in @wanted.fields {
        if _rest.has(later) {
          first_mention(@conditions, name) < first_mention(@conditions, later)
        }
      }
    }

    match compare(record.get(field), field, wanted, edit @as_ranges) {
      :every_option => {}
      :some_options => unsettled.push(field)
      :no_option => {
        @last_to_exclude = @wanted.fields.position(field)
        return :excluded
      }
    }
  }

  if unsettled.is_empty() { :certain } else { :possible(unsettled) }
}

// Which of a field's options are acceptable.
type Fit = no_option | some_options | every_option

fn compare(options: Values, field: Str, wanted: Values, edit as_ranges: Map<Text, Values>) -> Fit {
  acceptable = if options is :ranged(_) and wanted is not :ranged(_) {
    as_ranges.get_or_insert_by(field, () => :ranged(wanted.to_ranged()))
  } else {
    wanted
  }

  if not options.overlaps(acceptable) { return :no_option }
  if options.is_within(acceptable) { :every_option } else { :some_options }
}

// Every option of every field is acceptable.
pub spec fn is_certain(record: Record, conditions: [Condition]) -> Bool {
  every field: Text { not record.can_fail(conditions, field) }
}

// Some field has no acceptable option.
pub spec fn is_excluded(record: Record, conditions: [Condition]) -> Bool {
  any field: Text { not record.can_pass(conditions, field) }
}

// The list has just the fields that could still go either way, once each.
pub spec fn are_unsettled(fields: [Text], record: Record, conditions: [Condition]) -> Bool {
  fields.all_distinct(field => field) and every field: Text {
    fields.has(field) == (record.can_pass(conditions, field) and record.can_fail(conditions, field))
  }
}
