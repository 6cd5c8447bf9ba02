// An inverted index from values to the rows that may hold them. It lets a search skip most of the
// records that it would exclude, and leaves the others to be judged.

import ./budget { Budget }
import ./description { Description }
import ./number { number_of, spell, to_number }
import ./range_index { RangeIndex }
import ./range_set { Range, is_in_tidy }
import ./ranged { Ranged }
import ./row_set { RowSet }
import ./values { Values, anything, is_anything }

// A scan passes this many listed numbers in one step.
const numbers_per_step = 16

// Searching a column's ranges takes about this many steps, even if it finds none.
const steps_to_search_ranges = 200

// `listed` has the rows whose options for this field are finite. They're in `holders` again under
// each option that they name, and in `ranges` under each range. Other rows are always candidates,
// so unknown fields cost nothing.
type Column {
  listed: RowSet = RowSet(),
  holders: Map<Text, RowSet> = Map(),
  ranges: RangeIndex = RangeIndex(),

  // The number that each key of `holders` is, for a search by range to scan. Keeping them in order
  // would take twice as long to add a new one, even in a catalog that has no ranges.
  numbers: List<Int?> = [],
}
  // So a column can be dropped once it lists no rows.
  claim every row: Size {
    every value: Text {
      not (@holders.get(value) is some(rows) and rows.has(row)) or @listed.has(row)
    }
  }

  claim every row: Size {
    every range: Range { not @ranges.has(row, range) or @listed.has(row) }
  }

  // A value that no row has any more is dropped.
  claim every _, rows in @holders { not rows.is_empty() }
  claim are_numbers_of(@numbers, @holders)

// `numbers` follows from `holders`, and only shows the order of its keys.
Column is Equal {
  fn equals(self, other: Column) -> Bool {
    @listed == other.listed and @holders == other.holders and @ranges == other.ranges
  }
}

pub type Postings { columns: Map<Text, Column> }
  // A field that no row lists any more is dropped.
  claim every _, column in @columns { not column.listed.is_empty() }

pub fn Postings.new() -> Postings {
  claim every row: Size {
    every field: Text { result.files(row, field, anything) }
  }

  Postings { columns: Map() }
}

// Files a new row under its record's options.
pub fn Postings.add(edit self, row: Size, record: Description) {
  proved require @says_nothing_of(row)

  claim @files_record(row, record)
  claim @is_same_except(row, old self)

  for name, values in record.fields {
    invariant every field: Text {
      @files(row, field, if _rest.has(field) { anything } else { record.get(field) })
    }

    invariant @is_same_except(row, old self)

    @file(row, name, values)
  }
}

fn Postings.file(edit self, row: Size, field: Str, options: Values) {
  proved require @files(row, field, anything)

  claim @files(row, field, options)
  claim @is_same_except_at(row, field, old self)

  if options.is_finite() { @columns.get_or_insert(field, Column {}).add(row, options) }
}

// Drops the options that the limits rule out, from a row's record and from its entries.
pub fn Postings.narrow(edit self, row: Size, edit record: Description, limits: Description) {
  proved require @files_record(row, record) and record.has_no_blanks()

  claim record.has_no_blanks()
  claim every field: Text {
    every value: Text? {
      record.get(field).allows(value)
        == ((old record).get(field).allows(value) and limits.get(field).allows(value))
    }
  }

  claim every field: Text {
    limits.fields.has(field) or identical(record.get(field), (old record).get(field))
  }

  claim @files_record(row, record)
  claim @is_same_except(row, old self)

  for name, limit in limits.fields {
    invariant every field: Text {
      every value: Text? {
        record.get(field).allows(value)
          == ((old record).get(field).allows(value)
            and (_rest.has(field) or limits.get(field).allows(value)))
      }
    }

    invariant @files_record(row, record) and record.has_no_blanks()
    invariant @is_same_except(row, old self)

    if is_anything(limit) and not record.fields.has(name) { continue }
    @restrict(row, name, edit record.entry(name), limit)
  }
}

fn Postings.restrict(edit self, row: Size, field: Str, edit options: Values, limit: Values) {
  proved require @files(row, field, options)

  claim options.is_common_part(old options, limit)
  claim @files(row, field, options)
  claim @is_same_except_at(row, field, old self)

  if options.is_finite() {
    edit column = @columns.get(field) else never
    column.restrict(row, edit options, limit)
  } else {
    options.restrict(limit)
    @file(row, field, options)
  }
}

// Removes all of a row's entries.
pub fn Postings.remove(edit self, row: Size, record: Description) {
  proved require @files_record(row, record)

  claim @says_nothing_of(row)
  claim @is_same_except(row, old self)

  for name, values in record.fields {
    invariant every field: Text {
      @files(row, field, if _rest.has(field) { record.get(field) } else { anything })
    }

    invariant @is_same_except(row, old self)

    edit column = @columns.get(name) else continue
    column.remove(row, values)
    if column.listed.is_empty() { @columns.swap_remove(name) }
  }
}

// Returns those of the rows that might match. Looking a field up can cost more than judging the
// rows that the other fields leave, and nothing says in advance which is cheapest. So the fields
// take turns, with twice the budget in each round, until each is done or no longer worth its cost.
pub fn Postings.candidates(self, wanted: Description, rows: RowSet) -> RowSet {
  claim result.is_within(rows)
  claim every row: Size {
    not rows.has(row) or result.has(row) or @excludes(row, wanted)
  }

  claim every field, acceptable in wanted.fields { @is_done_with(field, acceptable, result) }

  var left = copy rows, turn = 2 * rows.steps()
  var waiting = Set.of(wanted.fields.keys())
  while not waiting.is_empty() {
    invariant turn >= 1 and every field in waiting { wanted.fields.has(field) }
    invariant left.is_within(rows)
    invariant every row: Size { not rows.has(row) or left.has(row) or @excludes(row, wanted) }
    invariant every field, acceptable in wanted.fields {
      waiting.has(field) or @is_done_with(field, acceptable, left)
    }

    decreases (Int.max_value() - turn, waiting.size)

    for field, acceptable in wanted.fields {
      invariant every name in waiting {
        wanted.fields.has(name) and (_rest.has(name) or turn < Int.max_value())
      }

      invariant left.is_within(rows)
      invariant every row: Size { not rows.has(row) or left.has(row) or @excludes(row, wanted) }
      invariant every name, values in wanted.fields {
        waiting.has(name) or @is_done_with(name, values, left)
      }

      if not waiting.has(field) { continue }

      // The last field has nothing to wait for.
      steps = if waiting.size == 1 { Int.max_value() } else { turn }
      spec before = left
      if @try_to_skip(field, acceptable, steps, edit left) { waiting.swap_remove(field) }
      proof stays_done(self, before, left)
    }

    turn = turn.saturating_mul(2)
  }

  left
}

// Takes out the rows that miss this field, if they can be found in so many steps. It returns false
// if that's worth trying again with more.
fn Postings.try_to_skip(
  self,
  field: Str,
  acceptable: Values,
  steps: Int,
  edit rows: RowSet,
) -> Bool {
  claim rows.is_within(old rows)
  claim every row: Size {
    not (old rows).has(row) or rows.has(row) or @misses(row, field, acceptable)
  }

  claim if result { @is_done_with(field, acceptable, rows) } else { steps < Int.max_value() }

  column = @columns.get(field) else return true
  worth = column.steps_saved(rows, acceptable)
  missing = column.look_up(acceptable, min(steps, worth)) else return steps >= worth
  rows.remove_all(missing)
  true
}

// Estimates the most judging that a lookup could save among these rows. The weights were measured.
// Rows that lie apart cost more, since their records miss the processor's cache.
fn Column.steps_saved(self, rows: RowSet, acceptable: Values) -> Int {
  // A record's whole list may have to be read, unless the query just rules values out.
  (most, per_row) = if acceptable is :none_of(ruled_out) {
    (min(rows.size(), @most_rows_with(ruled_out)), 8)
  } else {
    (rows.size(), 8 + @holders.size / max(@listed.size(), 1))
  }

  most.saturating_mul(per_row).saturating_add(24 * min(most, rows.steps()))
}

// Returns an upper limit on how many rows have one of these values.
fn Column.most_rows_with(self, values: Set<Text>) -> Int {
  var most = 0
  for value in values {
    if not @ranges.is_empty() and to_number(value) is not none { return @listed.size() }
    if @holders.get(value) is some(rows) { most = most.saturating_add(64 * rows.steps()) }
  }

  most
}

fn Column.add(edit self, row: Size, options: Values) {
  proved require options.is_finite() and @files(row, anything)

  claim @files(row, options)
  claim @is_same_except(row, old self)

  @listed.add(row)
  @add_options(row, options.named())
  if options is :ranged(ranged) { @refile(row, ranged.ranges(), ranged) }
}

// Touches only the entries that change, since a field may have far more options than the limit
// names.
fn Column.restrict(edit self, row: Size, edit options: Values, limit: Values) {
  proved require options.is_finite() and @files(row, options)

  claim options.is_common_part(old options, limit) and options.is_finite()
  claim @files(row, options)
  claim @is_same_except(row, old self)

  // This turns the listed numbers into ranges, which happens only once.
  if options is :one_of(_) and limit is :ranged(_) {
    @remove(row, options)
    options.restrict(limit)
    return @add(row, options)
  }

  if limit.is_finite() {
    @remove_options(row, options.named().difference(limit.named()))
  } else {
    @remove_options(row, limit.named())
  }

  if edit options is :ranged(ranged) {
    changed = ranged.restrict(limit.to_ranged())
    @refile(row, changed, ranged)
  } else {
    options.restrict(limit)
  }
}

fn Column.remove(edit self, row: Size, options: Values) {
  proved require @files(row, options)

  claim @files(row, anything)
  claim @is_same_except(row, old self)

  if not options.is_finite() { return }
  @remove_options(row, options.named())
  if options is :ranged(ranged) {
    ranges = ranged.ranges()
    for at, range in ranges {
      invariant every other: Size {
        every filed: Range {
          @ranges.has(other, filed)
            == ((old @ranges).has(other, filed) and not (other == row and ranges[..at].has(filed)))
        }
      }

      @ranges.remove(row, range)
    }
  }

  @listed.remove(row)
}

// Gives the row an entry for each of these ranges that's one of its options, and none for the rest.
fn Column.refile(edit self, row: Size, changed: [Range], options: Ranged) {
  proved require @listed.has(row)

  claim identical(self, Column { ..old self, ranges: @ranges })
  claim every other: Size {
    every range: Range {
      @ranges.has(other, range)
        == if other == row and changed.has(range) {
          options.numbers.has_range(range)
        } else {
          (old @ranges).has(other, range)
        }
    }
  }

  for next in changed {
    if options.numbers.contains_range(next) {
      @ranges.add(row, next)
    } else {
      @ranges.remove(row, next)
    }
  }
}

fn Column.add_options(edit self, row: Size, options: Set<Text>) {
  proved require @listed.has(row)

  claim identical(@listed, old @listed) and identical(@ranges, old @ranges)
  claim every other: Size {
    every value: Text {
      @holds(other, value)
        == ((old self).holds(other, value) or (other == row and options.has(value)))
    }
  }

  for option in options {
    invariant every other: Size {
      every value: Text {
        @holds(other, value)
          == ((old self).holds(other, value)
            or (other == row and options.has(value) and not _rest.has(value)))
      }
    }

    invariant are_numbers_of(@numbers, @holders)

    @holders.get_or_insert(option, RowSet()).add(row)
    if @holders.size > @numbers.size { @numbers.push(to_number(option)) }
  }
}

// The row needn't have all of these, since evidence may rule out a value that it never had.
fn Column.remove_options(edit self, row: Size, options: Set<Text>) {
  claim identical(@listed, old @listed) and identical(@ranges, old @ranges)
  claim every other: Size {
    every value: Text {
      @holds(other, value)
        == ((old self).holds(other, value) and not (other == row and options.has(value)))
    }
  }

  for option in options {
    invariant every other: Size {
      every value: Text {
        @holds(other, value)
          == ((old self).holds(other, value)
            and not (other == row and options.has(value) and not _rest.has(value)))
      }
    }

    invariant are_numbers_of(@numbers, @holders)

    at = @holders.position(option) else continue
    edit rows = @holders.value_at(at)
    rows.remove(row)
    if rows.is_empty() {
      @holders.swap_remove(option)
      _ = @numbers.swap_remove(at)
    }
  }
}

// Returns the listed rows that have no acceptable option, or none if that takes too many steps.
fn Column.look_up(self, acceptable: Values, steps: Int) -> RowSet? {
  claim if result is some(missing) {
    every row: Size { missing.has(row) == @misses(row, acceptable) }
  }

  var budget = Budget(steps)
  @rows_missing(acceptable, edit budget) catch _ { none }
}

fn Column.rows_missing(self, acceptable: Values, edit budget: Budget) -> RowSet {
  claim if succeeds {
    every row: Size { result.has(row) == @misses(row, acceptable) }
  }

  budget.spend(@listed.steps())
  if not @ranges.is_empty() { budget.spend(steps_to_search_ranges) }
  var rows = match acceptable {
    :one_of(values) => @rows_without(values, edit budget)
    :none_of(values) => @rows_with_only(values, edit budget)
    :ranged(ranged) => @rows_outside(ranged, edit budget)
  }

  if @ranges.is_empty() { return rows }

  spec unnamed = rows
  meeting = @ranges.rows_meeting(acceptable.to_ranged().numbers, edit budget)
  for at, row in meeting {
    invariant every other: Size {
      rows.has(other) == (unnamed.has(other) and not meeting[..at].has(other))
    }

    rows.remove(row)
  }

  rows
}

// Returns the listed rows that name no acceptable value as an option.
fn Column.rows_outside(self, acceptable: Ranged, edit budget: Budget) -> RowSet {
  claim if succeeds {
    every row: Size {
      result.has(row)
        == (@listed.has(row)
          and every value: Text { not (@holds(row, value) and acceptable.allows(value)) })
    }
  }

  budget.spend(@numbers.size / numbers_per_step)
  ranges = acceptable.ranges()
  text = acceptable.other_text()
  var rows = if text is :one_of(values) { @rows_without(values, edit budget) } else { @listed }
  spec start = rows
  prove every row: Size {
    every at in 0..@holders.size {
      if text is :one_of(named) and named.has(@holders.key_at(at)) {
        not (start.has(row) and @holders.value_at(at).has(row))
      }
    }
  }

  for at, key in @numbers {
    invariant every row: Size {
      rows.has(row)
        == (start.has(row) and every done in 0..at {
          not (@holders.value_at(done).has(row) and acceptable.allows(@holders.key_at(done)))
        })
    }

    is_acceptable = if key is some(number) {
      is_in_tidy(number, ranges)
    } else {
      text is :none_of(ruled_out) and not ruled_out.has(@holders.key_at(at))
    }

    prove key == number_of(@holders.key_at(at))
    prove acceptable.allows(@holders.key_at(at))
      == (is_acceptable or (text is :one_of(named) and named.has(@holders.key_at(at))))
    if is_acceptable {
      budget.spend(@holders.value_at(at).steps())
      rows.remove_all(@holders.value_at(at))
    }
  }

  rows
}

// Returns the listed rows that name none of these values as an option.
fn Column.rows_without(self, values: Set<Text>, edit budget: Budget) -> RowSet {
  claim if succeeds {
    every row: Size {
      result.has(row) == (@listed.has(row) and every value in values { not @holds(row, value) })
    }
  }

  var rows = @listed
  for value in values {
    invariant every row: Size {
      rows.has(row)
        == (@listed.has(row) and every done in values { _rest.has(done) or not @holds(row, done) })
    }

    holders = @holders.get(value) else continue
    budget.spend(holders.steps())
    rows.remove_all(holders)
  }

  rows
}

// Returns the listed rows that name no other value than these as an option.
fn Column.rows_with_only(self, values: Set<Text>, edit budget: Budget) -> RowSet {
  claim if succeeds {
    every row: Size {
      result.has(row)
        == (@listed.has(row) and every value: Text { values.has(value) or not @holds(row, value) })
    }
  }

  var rows = @listed
  for option, holders in @holders {
    invariant every row: Size {
      rows.has(row)
        == (@listed.has(row)
          and every done: Text { _rest.has(done) or values.has(done) or not @holds(row, done) })
    }

    if values.has(option) { continue }
    budget.spend(holders.steps())
    rows.remove_all(holders)
  }

  rows
}

spec fn are_numbers_of(numbers: [Int?], holders: Map<Text, RowSet>) -> Bool {
  numbers.size == holders.size
    and every at, entry in holders.entry_list() { numbers[at] == number_of(entry.key) }
}

spec fn Column.holds(self, row: Size, value: Text) -> Bool {
  @holders.get(value) is some(rows) and rows.has(row)
}

spec fn Column.files(self, row: Size, options: Values) -> Bool {
  @listed.has(row) == options.is_finite()
    and (every value: Text { @holds(row, value) == options.lists(value) })
    and every range: Range { @ranges.has(row, range) == options.lists_range(range) }
}

spec fn Column.is_same_except(self, row: Size, before: Column) -> Bool {
  every other: Size {
    other == row
      or (@listed.has(other) == before.listed.has(other)
        and (every value: Text { @holds(other, value) == before.holds(other, value) })
        and every range: Range { @ranges.has(other, range) == before.ranges.has(other, range) })
  }
}

spec fn Column.misses(self, row: Size, acceptable: Values) -> Bool {
  @listed.has(row)
    and (every value: Text { not (@holds(row, value) and acceptable.allows(value)) })
    and every number: Int {
      not (@ranges.covers(row, number) and acceptable.allows(spell(number)))
    }
}

pub spec fn Postings.lists(self, row: Size, field: Text) -> Bool {
  @columns.get(field) is some(column) and column.listed.has(row)
}

pub spec fn Postings.holds(self, row: Size, field: Text, value: Text) -> Bool {
  @columns.get(field) is some(column) and column.holds(row, value)
}

pub spec fn Postings.holds_range(self, row: Size, field: Text, range: Range) -> Bool {
  @columns.get(field) is some(column) and column.ranges.has(row, range)
}

// Whether the row's field has just the entries that it should if these are its options.
pub spec fn Postings.files(self, row: Size, field: Text, options: Values) -> Bool {
  @lists(row, field) == options.is_finite()
    and (every value: Text { @holds(row, field, value) == options.lists(value) })
    and every range: Range {
      @holds_range(row, field, range) == options.lists_range(range)
    }
}

pub spec fn Postings.files_record(self, row: Size, record: Description) -> Bool {
  every field: Text { @files(row, field, record.get(field)) }
}

// Whether the row's field has the entries that it had before.
pub spec fn Postings.is_same_at(self, row: Size, field: Text, before: Postings) -> Bool {
  @lists(row, field) == before.lists(row, field)
    and (every value: Text { @holds(row, field, value) == before.holds(row, field, value) })
    and every range: Range {
      @holds_range(row, field, range) == before.holds_range(row, field, range)
    }
}

spec fn Postings.is_same_except_at(self, row: Size, field: Text, before: Postings) -> Bool {
  every other: Size {
    every name: Text {
      (other == row and name == field) or @is_same_at(other, name, before)
    }
  }
}

// Whether the row's options are finite, and none is acceptable.
pub spec fn Postings.misses(self, row: Size, field: Text, acceptable: Values) -> Bool {
  @columns.get(field) is some(column) and column.misses(row, acceptable)
}

// Whether these rows have none that misses the field, or else looking it up takes more steps than
// judging was reckoned to, for them and perhaps some others.
pub spec fn Postings.is_done_with(self, field: Text, acceptable: Values, rows: RowSet) -> Bool {
  (every row: Size { not (rows.has(row) and @misses(row, field, acceptable)) })
    or (@columns.get(field) is some(column) and any judged: RowSet {
      rows.is_within(judged)
        and column.look_up(acceptable, column.steps_saved(judged, acceptable)) is none
    })
}

proof fn stays_done(postings: Postings, before: RowSet, after: RowSet) {
  require after.is_within(before)

  claim every field: Text {
    every acceptable: Values {
      not postings.is_done_with(field, acceptable, before)
        or postings.is_done_with(field, acceptable, after)
    }
  }
}

pub spec fn Postings.excludes(self, row: Size, wanted: Description) -> Bool {
  any field, acceptable in wanted.fields { @misses(row, field, acceptable) }
}

// Whether every other row has the entries that it had before.
pub spec fn Postings.is_same_except(self, row: Size, before: Postings) -> Bool {
  every other: Size {
    every field: Text { other == row or @is_same_at(other, field, before) }
  }
}

pub spec fn Postings.says_nothing_of(self, row: Size) -> Bool {
  every field: Text { @files(row, field, anything) }
}
