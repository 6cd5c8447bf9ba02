// An index of records whose fields may be known, narrowed to a few options or unknown. A search
// separates the certain matches from the possible ones.
//
// Records, evidence and queries are all written as lists of conditions, which all have to hold.

pub module

must not panic

import ./src/condition { accepts, are_in_order, first_mention }
import ./src/description { Description }
import ./src/number { number_of, spell }
import ./src/other_text
import ./src/planner { candidates }
import ./src/postings { Postings }
import ./src/query as queries { Query }
import ./src/range_set
import ./src/ranged
import ./src/record { Record }
import ./src/rows { Rows }
import ./src/values as value_sets { is_unknown }

// A set of values: `:one_of(set)`, `:none_of(set)` for every value but those, or `:ranged(ranged)`
// once a range has touched it.
pub type Values = value_sets.Values

// A set of values whose numbers are in `ranges()`, and whose other values are in `other_text()`.
pub type Ranged = ranged.Ranged

// The values that a Ranged has besides numbers: `:one_of(set)`, or `:none_of(set)` for all but
// those.
pub type OtherText = other_text.OtherText

// The numbers from `low` to `high`, both included. It's refused if `low` is above `high`.
pub type Range = range_set.Range

// Says that the value of `field` is in `values`.
pub type Condition = condition.Condition

// The field holds this value.
pub fn exactly(field: Str, value: Str) -> Condition {
  claim result.field == field
  claim every other: Text? { result.values.allows(other) == (other == value) }

  one_of(field, [value])
}

// The field holds one of these values.
pub fn one_of(field: Str, options: [Text]) -> Condition {
  claim result.field == field
  claim every value: Text? {
    result.values.allows(value) == (value is some(name) and options.has(name))
  }

  Condition { field, values: :one_of(Set.of(options)) }
}

// The field holds some value other than these.
pub fn none_of(field: Str, ruled_out: [Text]) -> Condition {
  claim result.field == field
  claim every value: Text? {
    result.values.allows(value) != (value is some(name) and ruled_out.has(name))
  }

  Condition { field, values: :none_of(Set.of(ruled_out)) }
}

// The field may hold anything, which is the same as not mentioning it.
pub fn unknown(field: Str) -> Condition {
  claim result.field == field
  claim every value: Text? { result.values.allows(value) }

  none_of(field, [])
}

// The field holds a number from `low` to `high`, both included. A value is a number if it's written
// just as an Int prints, so "-7" is one, and "+7" and "007" aren't.
pub fn between(field: Str, low: Int, high: Int) -> Condition fails BackwardRange {
  claim succeeds == (low <= high)
  claim if fails BackwardRange(refusal) { refusal == BackwardRange { field, low, high } }
  claim if succeeds {
    result.field == field and every value: Text? {
      result.values.allows(value) == (number_of(value) is some(number) and low <= number <= high)
    }
  }

  in_ranges(field, [Range { low, high }])
}

// The field holds this number or a higher one.
pub fn at_least(field: Str, low: Int) -> Condition {
  claim result.field == field
  claim every value: Text? {
    result.values.allows(value) == (number_of(value) is some(number) and number >= low)
  }

  Condition { field, values: value_sets.inside([Range { low, high: Int.max_value() }]) }
}

// The field holds this number or a lower one.
pub fn at_most(field: Str, high: Int) -> Condition {
  claim result.field == field
  claim every value: Text? {
    result.values.allows(value) == (number_of(value) is some(number) and number <= high)
  }

  Condition { field, values: value_sets.inside([Range { low: Int.min_value(), high }]) }
}

// The field holds a number in one of these ranges, which may overlap and come in any order.
pub fn in_ranges(field: Str, ranges: [Range]) -> Condition fails BackwardRange {
  claim succeeds == every range in ranges { range.low <= range.high }
  claim if fails BackwardRange(refusal) {
    refusal.field == field
      and ranges.first_where(range => range.low > range.high)
        == Range { low: refusal.low, high: refusal.high }
  }

  claim if succeeds {
    result.field == field and every value: Text? {
      result.values.allows(value)
        == (number_of(value) is some(number)
          and any range in ranges { range.low <= number <= range.high })
    }
  }

  if ranges.first_where(range => range.is_backward()) is some(Range { low, high }) {
    fail BackwardRange { field, low, high }
  }

  Condition { field, values: value_sets.inside(ranges) }
}

// The field holds anything but a number from `low` to `high`, so it may hold other text.
pub fn outside(field: Str, low: Int, high: Int) -> Condition fails BackwardRange {
  claim succeeds == (low <= high)
  claim if fails BackwardRange(refusal) { refusal == BackwardRange { field, low, high } }
  claim if succeeds {
    result.field == field and every value: Text? {
      result.values.allows(value) != (number_of(value) is some(number) and low <= number <= high)
    }
  }

  range = Range { low, high }
  if range.is_backward() { fail BackwardRange { field, low, high } }
  Condition { field, values: value_sets.outside(range) }
}

// What a search found. Both lists are in ascending order of id.
pub data Matches { certain: List<Text>, possible: List<PossibleMatch> }

// `unsettled` has the fields that would have to be settled to decide the match, in the query's
// order.
pub data PossibleMatch { id: Text, unsettled: List<Text> }

// A range's low end is above its high end, as when years BC are swapped.
pub data BackwardRange { field: Text, low: Int, high: Int }

pub data DuplicateId { id: Text }
pub data NoSuchRecord { id: Text }
pub data NoOptionsLeft { id: Text, field: Text }

BackwardRange is Shown {
  fn text(self) -> LogLine {
    "field {@field} has a backward range, from {@low} down to {@high}"
  }
}

DuplicateId is Shown {
  fn text(self) -> LogLine { "there's already a record {@id}" }
}

NoSuchRecord is Shown {
  fn text(self) -> LogLine { "there's no record {@id}" }
}

NoOptionsLeft is Shown {
  fn text(self) -> LogLine { "field {@field} of record {@id} would have no options left" }
}

// Holds records, each under an id that the caller chooses.
pub type Index {
  records: Map<Text, Record>,
  rows: Rows,  // The row for each position in `records`.
  postings: Postings,
}
  claim every _, record in @records { record.has_options() }
  claim @rows.count == @records.size
  claim are_exact(@postings, @records, @rows)

pub fn Index.new() -> Index {
  claim every id: Text { not result.has(id) }

  Index { records: Map(), rows: Rows(), postings: Postings() }
}

pub fn Index.size(self) -> Size {
  claim result == @ids().size

  @records.size
}

pub fn Index.has(self, id: Str) -> Bool { @records.has(id) }

// Returns the id of every record, in ascending order.
pub fn Index.ids(self) -> List<Text> {
  claim every id: Text { result.has(id) == @has(id) }
  claim result.all_distinct(id => id) and is_ascending(result)

  @records.keys().sorted()
}

// Returns the values that a record's field may still hold, or none if there's no such record.
pub fn Index.options(self, id: Str, field: Str) -> read Values? {
  claim (result is not none) == @has(id)
  claim if result is some(values) {
    every value: Text? { values.allows(value) == @allows(id, field, value) }
  }

  (try @records.get(id)).get(field)
}

// Returns the lowest and the highest number that a record's field may still hold. It's none if
// there's no such record, or if the field may hold something that isn't a number.
pub fn Index.bounds(self, id: Str, field: Str) -> Range? {
  claim (result is not none)
    == (@has(id) and every value: Text? {
      not @allows(id, field, value) or number_of(value) is not none
    })

  // Both are options, and no option lies beyond them.
  claim if result is some(bounds) {
    @allows(id, field, spell(bounds.low)) and @allows(id, field, spell(bounds.high))
  }

  claim if result is some(bounds) {
    every value: Text? {
      not @allows(id, field, value)
        or (number_of(value) is some(number) and bounds.low <= number <= bounds.high)
    }
  }

  value_sets.bounds(try @options(id, field))
}

// Returns all that's known of a record, in a form that `add` takes back. Unknown fields are left
// out.
pub fn Index.get(self, id: Str) -> List<Condition>? {
  claim (result is not none) == @has(id)
  claim if result is some(known) {
    every field: Text {
      every value: Text? { accepts(known, field, value) == @allows(id, field, value) }
    }
  }

  // `add` won't refuse it.
  claim if result is some(known) {
    every field: Text {
      any value: Text? { accepts(known, field, value) }
    }
  }

  // No field is listed twice, and none that's listed is unknown.
  claim if result is some(known) {
    known.all_distinct(fact => fact.field) and every fact in known { not is_unknown(fact.values) }
  }

  (try @records.get(id)).fields.map((field, values) => Condition { field, values })
}

// Stores a new record. The fields that its facts don't mention are unknown.
pub fn Index.add(edit self, id: Str, facts: [Condition]) fails DuplicateId | NoOptionsLeft {
  claim succeeds
    == (not (old self).has(id) and every field: Text {
      any value: Text? { accepts(facts, field, value) }
    })

  claim if (old self).has(id) { fails DuplicateId(refusal) and refusal.id == id }
  claim if fails DuplicateId(_) { (old self).has(id) }

  // The field that's blamed would be empty, and none that's mentioned before it would.
  claim if fails NoOptionsLeft(refusal) {
    refusal.id == id
      and (every value: Text? { not accepts(facts, refusal.field, value) })
      and every field: Text {
        if first_mention(facts, field) < first_mention(facts, refusal.field) {
          any value: Text? { accepts(facts, field, value) }
        }
      }
  }

  claim if fails { identical(self, old self) }
  claim if succeeds {
    every field: Text {
      every value: Text? { @allows(id, field, value) == accepts(facts, field, value) }
    }
  }

  claim @is_same_except(id, old self)

  // Replacing the record could undo a certain match, so that takes a `remove` first.
  if @has(id) { fail DuplicateId { id } }
  known = Description.of(facts)
  if known.first_empty_field() is some(field) { fail NoOptionsLeft { id, field } }

  record = Record.of(known)
  row = @rows.push()
  @postings.add(row, record)
  proof others_stay_filed(old self, @postings, row)
  @records[id] = record
  prove every other in 0..old @records.size {
    identical(@records.value_at(other), (old @records).value_at(other))
  }

  prove @postings.files_record(row, @records.value_at(old @records.size))
}

// Drops the options that the evidence rules out. If that would leave a field with none, it refuses
// all of the evidence.
pub fn Index.narrow(edit self, id: Str, evidence: [Condition]) fails NoSuchRecord | NoOptionsLeft {
  claim succeeds == every field: Text {
    any value: Text? {
      (old self).allows(id, field, value) and accepts(evidence, field, value)
    }
  }

  claim if not (old self).has(id) { fails NoSuchRecord(refusal) and refusal.id == id }
  claim if fails NoSuchRecord(_) { not (old self).has(id) }

  // The field that's blamed would be empty, and none that's mentioned before it would.
  claim if fails NoOptionsLeft(refusal) {
    refusal.id == id
      and not (old self).can_pass(id, evidence, refusal.field)
      and every field: Text {
        if first_mention(evidence, field) < first_mention(evidence, refusal.field) {
          (old self).can_pass(id, evidence, field)
        }
      }
  }

  claim if fails { identical(self, old self) }
  claim if succeeds {
    every field: Text {
      every value: Text? {
        @allows(id, field, value)
          == ((old self).allows(id, field, value) and accepts(evidence, field, value))
      }
    }
  }

  claim @is_same_except(id, old self)

  position = @records.position(id) else fail NoSuchRecord { id }
  limits = Description.of(evidence)
  if @records.value_at(position).conflict_with(limits) is some(field) {
    fail NoOptionsLeft { id, field }
  }

  @narrow_at(position, limits)
}

// Narrows the record at this position, once the limits are known to leave it some options.
fn Index.narrow_at(edit self, position: Size, limits: Description) {
  proved require position < @records.size
  proved require every field, values in limits.fields {
    @records.value_at(position).get(field).meets(values)
  }

  claim @has_same_ids(old self)
  claim @records.value_at(position).is_common_part((old @records).value_at(position), limits)
  claim every other in 0..@records.size {
    other == position or identical(@records.value_at(other), (old @records).value_at(other))
  }

  row = @rows.at(position)
  @postings.narrow(row, edit @records.value_at(position), limits)
  proof others_stay_filed(old self, @postings, row)
  prove every other in 0..@records.size {
    other == position or identical(@records.value_at(other), (old @records).value_at(other))
  }
}

// Narrows every record in which the fact's field is still open, which means that it may hold a
// value that nobody has named. It returns the ids of those that lost an option, in ascending order.
// If one would have no options left, it refuses, and changes none of them.
pub fn Index.fill_in(edit self, fact: Condition) -> ignorable List<Text> fails NoOptionsLeft {
  claim succeeds == every id: Text { not (old self).blocks(id, fact) }

  // The record that's blamed would have no options, and none with a lower id would.
  claim if fails NoOptionsLeft(refusal) { (old self).is_first_to_block(refusal, fact) }
  claim if fails { identical(self, old self) }

  // An open field loses just the options that the fact rules out.
  claim if succeeds {
    every id: Text {
      every value: Text? {
        if (old self).is_open(id, fact.field) {
          @allows(id, fact.field, value)
            == ((old self).allows(id, fact.field, value) and fact.values.allows(value))
        }
      }
    }
  }

  // Nothing else changes.
  claim every id: Text {
    @has(id) == (old self).has(id) and every field: Text {
      (field == fact.field and (old self).is_open(id, field))
        or @has_same_options(id, field, old self)
    }
  }

  // The ids are those of the records whose options changed.
  claim if succeeds {
    every id: Text {
      result.has(id) == any field: Text { not @has_same_options(id, field, old self) }
    }
  }

  claim if succeeds { result.all_distinct(id => id) and is_ascending(result) }

  positions = @positions_to_fill(fact)
  limits = Description.of([fact])
  for at, position in positions {
    invariant @has_same_ids(old self)
    invariant every other in 0..@records.size {
      if positions[..at].has(other) {
        @records.value_at(other).is_common_part((old @records).value_at(other), limits)
      } else {
        identical(@records.value_at(other), (old @records).value_at(other))
      }
    }

    @narrow_at(position, limits)
  }

  var ids: List<Text> = positions.map(position => @records.key_at(position))
  ids.sort()
  ids
}

// Finds the records whose field is open, and has an option that the fact rules out. Of those that
// would lose every option, it blames the one with the lowest id.
fn Index.positions_to_fill(self, fact: Condition) -> List<Size> fails NoOptionsLeft {
  claim succeeds == every id: Text { not @blocks(id, fact) }
  claim if fails NoOptionsLeft(refusal) { @is_first_to_block(refusal, fact) }
  claim if succeeds { result.all_distinct(position => position) }
  claim if succeeds {
    every position: Size {
      result.has(position)
        == (position < @records.size and would_narrow(@records.value_at(position), fact))
    }
  }

  var query = Query([fact]), positions = List<Size>(), blamed: Str? = none
  for position in 0..@records.size {
    invariant identical(query.conditions, [fact])
    invariant positions.all_distinct(done => done)
    invariant every done: Size {
      positions.has(done) == (done < position and would_narrow(@records.value_at(done), fact))
    }

    invariant if blamed is some(lowest) { @blocks(lowest, fact) }
    invariant every done in 0..position {
      if would_empty(@records.value_at(done), fact) {
        blamed is some(lowest) and lowest <= @records.key_at(done)
      }
    }

    id = @records.key_at(position)
    record = @records.value_at(position)
    if not record.is_open(fact.field) { continue }
    proof one_field_decides(record, fact)
    match query.judge(record) {
      :certain => {}
      :possible(_) => positions.push(position)
      :excluded(_) => blamed = min(id, blamed else id)
    }
  }

  if blamed is some(id) { fail NoOptionsLeft { id, field: fact.field } }
  positions
}

// Removes a record, and returns whether there was one. To withdraw evidence, remove the record and
// add it again.
pub fn Index.remove(edit self, id: Str) -> ignorable Bool {
  claim result == (old self).has(id) and not @has(id)
  claim @is_same_except(id, old self)

  position = @records.position(id) else return false
  row = @rows.at(position)
  @postings.remove(row, @records.value_at(position))
  proof others_stay_filed(old self, @postings, row)
  @rows.swap_remove(position)
  @records.swap_remove(id)
  true
}

// Finds the records that meet all the conditions however their fields turn out, and those that
// meet them in only some cases.
pub fn Index.search(self, conditions: [Condition]) -> Matches {
  claim every id: Text { result.certain.has(id) == @is_certain(id, conditions) }
  claim every id: Text { result.has_possible(id) == @is_possible(id, conditions) }
  claim every found in result.possible { @are_unsettled(found.id, found.unsettled, conditions) }
  claim result.certain.all_distinct(id => id) and result.possible.all_distinct(found => found.id)
  claim is_ascending(result.certain) and is_ascending(result.possible.map(found => found.id))
  claim every found in result.possible { are_in_order(found.unsettled, conditions) }

  // Judging every record would give the same answers, so only this would notice.
  claim Query.judge.calls.size
    <= candidates(@postings, Query(conditions).wanted, @rows.in_use).list().size

  var query = Query(conditions)
  rows = candidates(@postings, query.wanted, @rows.in_use).list()
  var matches = Matches { certain: [], possible: [] }
  spec asked = query
  for at, row in rows {
    invariant identical(query.conditions, conditions)
    invariant every other: Text {
      matches.certain.has(other)
        == (@is_among(other, rows[..at]) and @is_certain(other, conditions))
    }

    invariant every other: Text {
      matches.has_possible(other)
        == (@is_among(other, rows[..at]) and @is_possible(other, conditions))
    }

    invariant every found in matches.possible {
      @are_unsettled(found.id, found.unsettled, conditions)
        and are_in_order(found.unsettled, conditions)
    }

    invariant matches.certain.all_distinct(other => other)
      and matches.possible.all_distinct(found => found.id)

    position = @rows.position_of(row)
    id = @records.key_at(position)
    match query.judge(@records.value_at(position)) {
      :certain => matches.certain.push(id)
      :possible(unsettled) => matches.possible.push(PossibleMatch { id, unsettled })
      :excluded(_) => {}
    }
  }

  // A record that the postings skipped isn't a match.
  prove every id, record in @records {
    @is_among(id, rows)
      or (queries.is_excluded(record, conditions) and not queries.is_certain(record, conditions))
  } by {
    skipped_is_excluded(@postings, @rows.at(@records.position(id) else never), record, asked)
  }

  matches.certain.sort()
  matches.possible.sort_by(found => found.id[..])
  matches
}

// The claims above are written in terms of these definitions, which are never compiled.

pub spec fn Matches.has_possible(self, id: Text) -> Bool {
  any found in @possible { found.id == id }
}

pub spec fn is_ascending(ids: [Text]) -> Bool {
  every at in 1..ids.size { ids[at - 1] <= ids[at] }
}

pub spec fn Index.is_certain(self, id: Text, conditions: [Condition]) -> Bool {
  @records.get(id) is some(record) and queries.is_certain(record, conditions)
}

pub spec fn Index.is_possible(self, id: Text, conditions: [Condition]) -> Bool {
  @records.get(id) is some(record)
    and not queries.is_certain(record, conditions)
    and not queries.is_excluded(record, conditions)
}

pub spec fn Index.are_unsettled(self, id: Text, fields: [Text], conditions: [Condition]) -> Bool {
  @records.get(id) is some(record) and queries.are_unsettled(fields, record, conditions)
}

// Whether the record exists, and its field may hold this value.
pub spec fn Index.allows(self, id: Text, field: Text, value: Text?) -> Bool {
  @records.get(id) is some(record) and record.get(field).allows(value)
}

// Whether the record exists, and its field has an option that the conditions accept.
pub spec fn Index.can_pass(self, id: Text, conditions: [Condition], field: Text) -> Bool {
  any value: Text? {
    @allows(id, field, value) and accepts(conditions, field, value)
  }
}

// Whether the two indexes have the same records, apart from this one.
pub spec fn Index.is_same_except(self, id: Text, before: Index) -> Bool {
  every other: Text {
    other == id or identical(@records.get(other), before.records.get(other))
  }
}

// Whether the record's field has the options that it had before.
pub spec fn Index.has_same_options(self, id: Text, field: Text, before: Index) -> Bool {
  every value: Text? { @allows(id, field, value) == before.allows(id, field, value) }
}

// Whether the record exists, and its field may hold a value that nobody has named.
pub spec fn Index.is_open(self, id: Text, field: Text) -> Bool { @allows(id, field, none) }

// Whether the record has the fact's field open, but has ruled out all that the fact allows.
pub spec fn Index.blocks(self, id: Text, fact: Condition) -> Bool {
  @records.get(id) is some(record) and would_empty(record, fact)
}

pub spec fn Index.is_first_to_block(self, refusal: NoOptionsLeft, fact: Condition) -> Bool {
  refusal.field == fact.field
    and @blocks(refusal.id, fact)
    and every id: Text { not @blocks(id, fact) or refusal.id <= id }
}

spec fn would_empty(record: Record, fact: Condition) -> Bool {
  record.get(fact.field).allows(none) and not record.get(fact.field).meets(fact.values)
}

// Whether the field is open, and the fact rules out some of its options but not all.
spec fn would_narrow(record: Record, fact: Condition) -> Bool {
  options = record.get(fact.field)
  options.allows(none)
    and options.meets(fact.values)
    and any value: Text? { options.allows(value) and not fact.values.allows(value) }
}

// Whether each id is at the position that it had before.
spec fn Index.has_same_ids(self, before: Index) -> Bool {
  @records.size == before.records.size and every position in 0..@records.size {
    @records.key_at(position) == before.records.key_at(position)
  }
}

// Whether the record is in one of these rows.
spec fn Index.is_among(self, id: Text, rows: [Size]) -> Bool {
  @records.position(id) is some(position) and rows.has(@rows.at(position))
}

// The postings have an entry for each listed option and each range of each record, and no
// others. So they never hide a match.
spec fn are_exact(postings: Postings, records: Map<Text, Record>, rows: Rows) -> Bool {
  opaque  // Most proofs about an Index don't need this, and it slows them down.

  rows.count == records.size
    and (every row: Size { rows.in_use.has(row) or postings.says_nothing_of(row) })
    and every position in 0..records.size {
      postings.files_record(rows.at(position), records.value_at(position))
    }
}

proof fn skipped_is_excluded(postings: Postings, row: Size, record: Record, query: Query) {
  require record.has_options()
  require postings.files_record(row, record)

  claim if postings.excludes(row, query.wanted) {
    queries.is_excluded(record, query.conditions)
      and not queries.is_certain(record, query.conditions)
  }

  prove every field, acceptable in query.wanted.fields {
    if postings.misses(row, field, acceptable) {
      not record.can_pass(query.conditions, field) and record.can_fail(query.conditions, field)
    }
  }
}

// A query with one condition can only pass or fail on that condition's field.
proof fn one_field_decides(record: Record, fact: Condition) {
  require record.has_options() and record.get(fact.field).allows(none)

  claim queries.is_excluded(record, [fact]) == would_empty(record, fact)
  claim queries.is_certain(record, [fact])
    != (would_narrow(record, fact) or would_empty(record, fact))
}

// No two records share a row, so a change to one row's entries leaves all the others right.
proof fn others_stay_filed(before: Index, postings: Postings, changed: Size) {
  require postings.is_same_except(changed, before.postings)

  claim every position in 0..before.records.size {
    (before.rows.in_use.has(changed) and position == before.rows.position_of(changed))
      or postings.files_record(before.rows.at(position), before.records.value_at(position))
  }

  claim every row: Size {
    row == changed or before.rows.in_use.has(row) or postings.says_nothing_of(row)
  }
}
