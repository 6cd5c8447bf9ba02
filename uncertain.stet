// An index of records whose fields may be known, narrowed to a few options or unknown. A search
// separates the certain matches from the possible ones.
//
// Records, evidence and queries are all written as lists of conditions, which all have to hold.

pub module

must not panic

// This file has the public calls and their claims, and these have what's behind them.
part src/index/changing, src/index/filling, src/index/searching, src/index/terms

import ./src/condition { accepts, are_in_order, first_mention }
import ./src/description { Description }
import ./src/number { number_of, spell }
import ./src/other_text
import ./src/planner { candidates }
import ./src/postings { Postings }
import ./src/query as queries { Query }
import ./src/range_set
import ./src/ranged
import ./src/record { Record }
import ./src/rows { Rows }
import ./src/values as value_sets { is_unknown }

// A set of values: `:one_of(set)`, `:none_of(set)` for every value but those, or `:ranged(ranged)`
// once a range has touched it.
pub type Values = value_sets.Values

// A set of values whose numbers are in `ranges()`, and whose other values are in `other_text()`.
pub type Ranged = ranged.Ranged

// The values that a Ranged has besides numbers: `:one_of(set)`, or `:none_of(set)` for all but
// those.
pub type OtherText = other_text.OtherText

// The numbers from `low` to `high`, both included. You can build a backward one, whose `low` is
// above its `high`, but `in_ranges` and `Ranged.of` refuse it, as does loading a record with one.
pub type Range = range_set.Range

// Says that the value of `field` is in `values`.
pub type Condition = condition.Condition

// The field holds this value.
pub fn exactly(field: Str, value: Str) -> Condition {
  claim result.field == field
  claim every other: Text? { result.values.allows(other) == (other == value) }

  one_of(field, [value])
}

// The field holds one of these values.
pub fn one_of(field: Str, options: [Text]) -> Condition {
  claim result.field == field
  claim every value: Text? {
    result.values.allows(value) == (value is some(name) and options.has(name))
  }

  Condition { field, values: :one_of(Set.of(options)) }
}

// The field holds some value other than these.
pub fn none_of(field: Str, ruled_out: [Text]) -> Condition {
  claim result.field == field
  claim every value: Text? {
    result.values.allows(value) != (value is some(name) and ruled_out.has(name))
  }

  Condition { field, values: :none_of(Set.of(ruled_out)) }
}

// The field may hold anything, which is the same as not mentioning it.
pub fn unknown(field: Str) -> Condition {
  claim result.field == field
  claim every value: Text? { result.values.allows(value) }

  none_of(field, [])
}

// The field holds a number from `low` to `high`, both included. A value is a number if it's written
// just as an Int prints, so "-7" is one, and "+7" and "007" aren't.
pub fn between(field: Str, low: Int, high: Int) -> Condition fails BackwardRange {
  claim succeeds == (low <= high)
  claim if fails BackwardRange(refusal) { refusal == BackwardRange { field, low, high } }
  claim if succeeds {
    result.field == field and every value: Text? {
      result.values.allows(value) == (number_of(value) is some(number) and low <= number <= high)
    }
  }

  in_ranges(field, [Range { low, high }])
}

// The field holds this number or a higher one.
pub fn at_least(field: Str, low: Int) -> Condition {
  claim result.field == field
  claim every value: Text? {
    result.values.allows(value) == (number_of(value) is some(number) and number >= low)
  }

  Condition { field, values: value_sets.inside([Range { low, high: Int.max_value() }]) }
}

// The field holds this number or a lower one.
pub fn at_most(field: Str, high: Int) -> Condition {
  claim result.field == field
  claim every value: Text? {
    result.values.allows(value) == (number_of(value) is some(number) and number <= high)
  }

  Condition { field, values: value_sets.inside([Range { low: Int.min_value(), high }]) }
}

// The field holds a number in one of these ranges, which may overlap and come in any order.
pub fn in_ranges(field: Str, ranges: [Range]) -> Condition fails BackwardRange {
  claim succeeds == every range in ranges { range.low <= range.high }
  claim if fails BackwardRange(refusal) {
    refusal.field == field
      and ranges.first_where(range => range.low > range.high)
        == Range { low: refusal.low, high: refusal.high }
  }

  claim if succeeds {
    result.field == field and every value: Text? {
      result.values.allows(value)
        == (number_of(value) is some(number)
          and any range in ranges { range.low <= number <= range.high })
    }
  }

  if ranges.first_where(range => range.is_backward()) is some(Range { low, high }) {
    fail BackwardRange { field, low, high }
  }

  Condition { field, values: value_sets.inside(ranges) }
}

// The field holds anything but a number from `low` to `high`, so it may hold other text.
pub fn outside(field: Str, low: Int, high: Int) -> Condition fails BackwardRange {
  claim succeeds == (low <= high)
  claim if fails BackwardRange(refusal) { refusal == BackwardRange { field, low, high } }
  claim if succeeds {
    result.field == field and every value: Text? {
      result.values.allows(value) != (number_of(value) is some(number) and low <= number <= high)
    }
  }

  range = Range { low, high }
  if range.is_backward() { fail BackwardRange { field, low, high } }
  Condition { field, values: value_sets.outside(range) }
}

// What a search found. Both lists are in ascending order of id.
pub data Matches { certain: List<Text>, possible: List<PossibleMatch> }

// `unsettled` has the fields that would have to be settled to decide the match, in the query's
// order.
pub data PossibleMatch { id: Text, unsettled: List<Text> }

// A range's low end is above its high end, as when years BC are swapped.
pub data BackwardRange { field: Text, low: Int, high: Int }

pub data DuplicateId { id: Text }
pub data NoSuchRecord { id: Text }
pub data NoOptionsLeft { id: Text, field: Text }

BackwardRange is Shown {
  fn text(self) -> LogLine {
    "field {@field} has a backward range, from {@low} down to {@high}"
  }
}

DuplicateId is Shown {
  fn text(self) -> LogLine { "there's already a record {@id}" }
}

NoSuchRecord is Shown {
  fn text(self) -> LogLine { "there's no record {@id}" }
}

NoOptionsLeft is Shown {
  fn text(self) -> LogLine { "field {@field} of record {@id} would have no options left" }
}

// Holds records, each under an id that the caller chooses.
pub type Index {
  records: Map<Text, Record>,
  rows: Rows,  // The row for each position in `records`.
  postings: Postings,
}
  claim every _, record in @records { record.has_options() }
  claim every _, record in @records { record.stores_no_unknown_field() }
  claim @rows.count == @records.size
  claim are_exact(@postings, @records, @rows)

pub fn Index.new() -> Index {
  claim every id: Text { not result.has(id) }

  Index { records: Map(), rows: Rows(), postings: Postings() }
}

pub fn Index.size(self) -> Size {
  claim result == @ids().size

  @records.size
}

pub fn Index.has(self, id: Str) -> Bool { @records.has(id) }

// Returns the id of every record, in ascending order.
pub fn Index.ids(self) -> List<Text> {
  claim every id: Text { result.has(id) == @has(id) }
  claim result.all_distinct(id => id) and is_ascending(result)

  @records.keys().sorted()
}

// Returns the values that a record's field may still hold, or none if there's no such record.
pub fn Index.options(self, id: Str, field: Str) -> read Values? {
  claim (result is not none) == @has(id)
  claim if result is some(values) {
    every value: Text? { values.allows(value) == @allows(id, field, value) }
  }

  (try @records.get(id)).get(field)
}

// Returns the lowest and the highest number that a record's field may still hold. It's none if
// there's no such record, or if the field may hold something that isn't a number.
pub fn Index.bounds(self, id: Str, field: Str) -> Range? {
  claim (result is not none)
    == (@has(id) and every value: Text? {
      not @allows(id, field, value) or number_of(value) is not none
    })

  // Both are options, and no option lies beyond them.
  claim if result is some(bounds) {
    @allows(id, field, spell(bounds.low)) and @allows(id, field, spell(bounds.high))
  }

  claim if result is some(bounds) {
    every value: Text? {
      not @allows(id, field, value)
        or (number_of(value) is some(number) and bounds.low <= number <= bounds.high)
    }
  }

  value_sets.bounds(try @options(id, field))
}

// Returns all that's known of a record, in a form that `add` takes back. Unknown fields are left
// out.
pub fn Index.get(self, id: Str) -> List<Condition>? {
  claim (result is not none) == @has(id)
  claim if result is some(known) {
    every field: Text {
      every value: Text? { accepts(known, field, value) == @allows(id, field, value) }
    }
  }

  // `add` won't refuse it.
  claim if result is some(known) {
    every field: Text {
      any value: Text? { accepts(known, field, value) }
    }
  }

  // No field is listed twice, and none that's listed is unknown.
  claim if result is some(known) {
    known.all_distinct(fact => fact.field) and every fact in known { not is_unknown(fact.values) }
  }

  (try @records.get(id)).fields.map((field, values) => Condition { field, values })
}

// Stores a new record. The fields that its facts don't mention are unknown.
pub fn Index.add(edit self, id: Str, facts: [Condition]) fails DuplicateId | NoOptionsLeft {
  claim succeeds
    == (not (old self).has(id) and every field: Text {
      any value: Text? { accepts(facts, field, value) }
    })

  claim if (old self).has(id) { fails DuplicateId(refusal) and refusal.id == id }
  claim if fails DuplicateId(_) { (old self).has(id) }

  // The field that's blamed would be empty, and none that's mentioned before it would.
  claim if fails NoOptionsLeft(refusal) {
    refusal.id == id
      and (every value: Text? { not accepts(facts, refusal.field, value) })
      and every field: Text {
        if first_mention(facts, field) < first_mention(facts, refusal.field) {
          any value: Text? { accepts(facts, field, value) }
        }
      }
  }

  claim if fails { identical(self, old self) }
  claim if succeeds {
    every field: Text {
      every value: Text? { @allows(id, field, value) == accepts(facts, field, value) }
    }
  }

  claim @is_same_except(id, old self)

  // Replacing the record could undo a certain match, so that takes a `remove` first.
  if @has(id) { fail DuplicateId { id } }
  known = Description.of(facts)
  if known.first_empty_field() is some(field) { fail NoOptionsLeft { id, field } }
  @store(id, Record.of(known))
}

// Drops the options that the evidence rules out. If that would leave a field with none, it refuses
// all of the evidence.
pub fn Index.narrow(edit self, id: Str, evidence: [Condition]) fails NoSuchRecord | NoOptionsLeft {
  claim succeeds == every field: Text {
    any value: Text? {
      (old self).allows(id, field, value) and accepts(evidence, field, value)
    }
  }

  claim if not (old self).has(id) { fails NoSuchRecord(refusal) and refusal.id == id }
  claim if fails NoSuchRecord(_) { not (old self).has(id) }

  // The field that's blamed would be empty, and none that's mentioned before it would.
  claim if fails NoOptionsLeft(refusal) {
    refusal.id == id
      and not (old self).can_pass(id, evidence, refusal.field)
      and every field: Text {
        if first_mention(evidence, field) < first_mention(evidence, refusal.field) {
          (old self).can_pass(id, evidence, field)
        }
      }
  }

  claim if fails { identical(self, old self) }
  claim if succeeds {
    every field: Text {
      every value: Text? {
        @allows(id, field, value)
          == ((old self).allows(id, field, value) and accepts(evidence, field, value))
      }
    }
  }

  claim @is_same_except(id, old self)

  position = @records.position(id) else fail NoSuchRecord { id }
  limits = Description.of(evidence)
  if @records.value_at(position).conflict_with(limits) is some(field) {
    fail NoOptionsLeft { id, field }
  }

  @narrow_at(position, limits)
}

// Narrows every record in which the fact's field is still open, which means that it may hold a
// value that nobody has named. It returns the ids of those that lost an option, in ascending order.
// If one would have no options left, it refuses, and changes none of them.
pub fn Index.fill_in(edit self, fact: Condition) -> ignorable List<Text> fails NoOptionsLeft {
  claim succeeds == every id: Text { not (old self).blocks(id, fact) }

  // The record that's blamed would have no options, and none with a lower id would.
  claim if fails NoOptionsLeft(refusal) { (old self).is_first_to_block(refusal, fact) }
  claim if fails { identical(self, old self) }

  // An open field loses just the options that the fact rules out.
  claim if succeeds {
    every id: Text {
      every value: Text? {
        if (old self).is_open(id, fact.field) {
          @allows(id, fact.field, value)
            == ((old self).allows(id, fact.field, value) and fact.values.allows(value))
        }
      }
    }
  }

  // Nothing else changes.
  claim every id: Text {
    @has(id) == (old self).has(id) and every field: Text {
      (field == fact.field and (old self).is_open(id, field))
        or @has_same_options(id, field, old self)
    }
  }

  // The ids are those of the records whose options changed.
  claim if succeeds {
    every id: Text {
      result.has(id) == any field: Text { not @has_same_options(id, field, old self) }
    }
  }

  claim if succeeds { result.all_distinct(id => id) and is_ascending(result) }

  positions = @positions_to_fill(fact)
  @narrow_each(positions, Description.of([fact]))

  // Without this step, proving that each id's record changed takes a long search.
  prove every position in positions {
    not @has_same_options(@records.key_at(position), fact.field, old self)
  }

  var ids: List<Text> = positions.map(position => @records.key_at(position))
  ids.sort()
  ids
}

// Removes a record, and returns whether there was one. To withdraw evidence, remove the record and
// add it again.
pub fn Index.remove(edit self, id: Str) -> ignorable Bool {
  claim result == (old self).has(id) and not @has(id)
  claim @is_same_except(id, old self)

  position = @records.position(id) else return false
  @remove_at(position, id)
  true
}

// Finds the records that meet all the conditions however their fields turn out, and those that
// meet them in only some cases.
pub fn Index.search(self, conditions: [Condition]) -> Matches {
  claim every id: Text { result.certain.has(id) == @is_certain(id, conditions) }
  claim every id: Text { result.has_possible(id) == @is_possible(id, conditions) }
  claim every found in result.possible { @are_unsettled(found.id, found.unsettled, conditions) }
  claim result.certain.all_distinct(id => id) and result.possible.all_distinct(found => found.id)
  claim is_ascending(result.certain) and is_ascending(result.possible.map(found => found.id))
  claim every found in result.possible { are_in_order(found.unsettled, conditions) }

  // Judging every record would give the same answers, so only this would notice.
  claim Query.judge.calls.size
    <= candidates(@postings, Query(conditions).wanted, @rows.in_use).list().size

  var matches = @judge_candidates(conditions)
  matches.certain.sort()
  matches.possible.sort_by(found => found.id[..])
  matches
}
