// Decides whether one record matches a query.

import ./condition { Condition, are_in_order, first_mention }
import ./description { Description }
import ./record { Record }
import ./values { Values }

// A possible match holds the fields that would have to be settled, in the query's order. An
// exclusion holds the position in that order of a field that has no acceptable option.
pub type Verdict = certain | possible(List<Text>) | excluded(Size)

// The claims are about the conditions as the caller wrote them, so they also cover combining them.
pub type Query {
  pub readonly wanted: Description,
  pub readonly conditions: ProofOnly<List<Condition>>,

  // The wanted lists that a ranged record has been judged by, so that each is converted only once.
  as_ranges: Map<Text, Values>,

  // The position in `wanted` of the field that excluded the last record, if one did.
  last_to_exclude: Size? = none,
}
  claim if @last_to_exclude is some(at) { at < @wanted.fields.size }
  claim @wanted.means(@conditions)
  claim are_in_order(@wanted.fields.keys(), @conditions)
  claim every field, values in @as_ranges {
    every value: Text? { values.allows(value) == @wanted.get(field).allows(value) }
  }

pub fn Query.new(conditions: [Condition]) -> Query {
  claim identical(result.conditions, conditions)

  // A list is quicker to look up and to judge by than ranges, so it stays a list if a range cuts
  // it.
  var wanted = Description.of(conditions)
  for condition in conditions {
    invariant wanted.means(conditions) and are_in_order(wanted.fields.keys(), conditions)

    if condition.values is :one_of(listed) { wanted.relist(condition.field, listed) }
  }

  Query { wanted, conditions: proof_only(conditions), as_ranges: Map() }
}

// Gives the verdict of `judge_each_field`. One field often excludes most records, so it first tries
// the one that excluded the last.
pub fn Query.judge(edit self, record: Record) -> Verdict {
  proved require record.has_options()

  claim identical(@conditions, old @conditions) and identical(@wanted, old @wanted)
  claim (result is :certain) == is_certain(record, @conditions)
  claim (result is :excluded(_)) == is_excluded(record, @conditions)
  claim if result is :possible(fields) { are_unsettled(fields, record, @conditions) }
  claim if result is :possible(fields) { are_in_order(fields, @conditions) }

  if @last_to_exclude is some(at) and @fit(record, at) is :no_option { return :excluded(at) }

  verdict = @judge_each_field(record)
  @last_to_exclude = if verdict is :excluded(at) { at } else { none }
  verdict
}

// The rule for a match: a field with no acceptable option excludes the record, and a field with
// only some is unsettled.
fn Query.judge_each_field(edit self, record: Record) -> Verdict {
  proved require record.has_options()

  claim identical(@conditions, old @conditions) and identical(@wanted, old @wanted)
  claim (result is :certain) == is_certain(record, @conditions)
  claim (result is :excluded(_)) == is_excluded(record, @conditions)
  claim if result is :excluded(at) { at < @wanted.fields.size }
  claim if result is :possible(fields) { are_unsettled(fields, record, @conditions) }
  claim if result is :possible(fields) { are_in_order(fields, @conditions) }

  var unsettled = List<Text>()
  for at in 0..@wanted.fields.size {
    invariant identical(@conditions, old @conditions) and identical(@wanted, old @wanted)
    invariant every name: Text { @is_waiting(name, at) or record.can_pass(@conditions, name) }
    invariant unsettled.all_distinct(name => name)
    invariant every name: Text {
      unsettled.has(name) == (not @is_waiting(name, at) and record.can_fail(@conditions, name))
    }

    invariant are_in_order(unsettled, @conditions)
    invariant every name in unsettled {
      every later in at..@wanted.fields.size {
        first_mention(@conditions, name) < first_mention(@conditions, @wanted.fields.key_at(later))
      }
    }

    match @fit(record, at) {
      :every_option => {}
      :some_options => unsettled.push(@wanted.fields.key_at(at))
      :no_option => return :excluded(at)
    }
  }

  if unsettled.is_empty() { :certain } else { :possible(unsettled) }
}

// Compares a record with the field at this position in `wanted`. If the record has ranges there and
// the query has a list, it converts the list, and keeps that in `as_ranges` for the next record.
fn Query.fit(edit self, record: Record, at: Size) -> Fit {
  proved require at < @wanted.fields.size

  field = @wanted.fields.key_at(at)
  wanted = @wanted.fields.value_at(at)
  options = record.get(field)
  acceptable = if options is :ranged(_) and wanted is not :ranged(_) {
    @as_ranges.get_or_insert_by(field, () => :ranged(wanted.to_ranged()))
  } else {
    wanted
  }

  compare(options, acceptable)
}

// Which of a field's options are acceptable.
type Fit = no_option | some_options | every_option

fn compare(options: Values, acceptable: Values) -> Fit {
  if not options.overlaps(acceptable) { return :no_option }
  if options.is_within(acceptable) { :every_option } else { :some_options }
}

// Whether the field is at this position in `wanted`, or a later one.
spec fn Query.is_waiting(self, field: Text, next: Int) -> Bool {
  @wanted.fields.position(field) is some(at) and at >= next
}

// Every option of every field is acceptable.
pub spec fn is_certain(record: Record, conditions: [Condition]) -> Bool {
  every field: Text { not record.can_fail(conditions, field) }
}

// Some field has no acceptable option.
pub spec fn is_excluded(record: Record, conditions: [Condition]) -> Bool {
  any field: Text { not record.can_pass(conditions, field) }
}

// The list has just the fields that could still go either way, once each.
pub spec fn are_unsettled(fields: [Text], record: Record, conditions: [Condition]) -> Bool {
  fields.all_distinct(field => field) and every field: Text {
    fields.has(field) == (record.can_pass(conditions, field) and record.can_fail(conditions, field))
  }
}
