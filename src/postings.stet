// An inverted index from values to the rows that may hold them, with a column for each field. This
// module keeps it up to date as records are added, narrowed and removed.

import ./column { Column }
import ./description { Description }
import ./range_set { Range }
import ./record { Record }
import ./values { Values, unknown_values, is_unknown }

pub type Postings { internal readonly columns: Map<Text, Column> }
  // A field that's no longer closed in any row is dropped.
  claim every _, column in @columns { not column.closed.is_empty() }

pub fn Postings.new() -> Postings {
  claim every row: Size {
    every field: Text { result.files(row, field, unknown_values) }
  }

  Postings { columns: Map() }
}

// Files a new row under its record's options.
pub fn Postings.add(edit self, row: Size, record: Record) {
  proved require @says_nothing_of(row)

  claim @files_record(row, record)
  claim @is_same_except(row, old self)

  for name, values in record.fields {
    invariant every field: Text {
      @files(row, field, if _rest.has(field) { unknown_values } else { record.get(field) })
    }

    invariant @is_same_except(row, old self)

    @file(row, name, values)
  }
}

fn Postings.file(edit self, row: Size, field: Str, options: Values) {
  proved require @files(row, field, unknown_values)

  claim @files(row, field, options)
  claim @is_same_except_at(row, field, old self)

  if not options.is_open() { @columns.get_or_insert(field, Column()).add(row, options) }
}

// Drops the options that the limits rule out, from a row's record and from its entries.
pub fn Postings.narrow(edit self, row: Size, edit record: Record, limits: Description) {
  proved require @files_record(row, record) and record.stores_no_unknown_field()

  claim record.stores_no_unknown_field()
  claim every field: Text {
    every value: Text? {
      record.get(field).allows(value)
        == ((old record).get(field).allows(value) and limits.get(field).allows(value))
    }
  }

  claim every field: Text {
    limits.fields.has(field) or identical(record.get(field), (old record).get(field))
  }

  claim @files_record(row, record)
  claim @is_same_except(row, old self)

  for name, limit in limits.fields {
    invariant every field: Text {
      every value: Text? {
        record.get(field).allows(value)
          == ((old record).get(field).allows(value)
            and (_rest.has(field) or limits.get(field).allows(value)))
      }
    }

    invariant @files_record(row, record) and record.stores_no_unknown_field()
    invariant @is_same_except(row, old self)

    if edit record.options_to_restrict(name, limit) is some(options) {
      @restrict(row, name, edit options, limit)
    }
  }
}

fn Postings.restrict(edit self, row: Size, field: Str, edit options: Values, limit: Values) {
  proved require @files(row, field, options)

  claim options.is_common_part(old options, limit)
  claim @files(row, field, options)
  claim @is_same_except_at(row, field, old self)

  if options.is_open() {
    options.restrict(limit)
    @file(row, field, options)
  } else {
    edit column = @columns.get(field) else never
    column.restrict(row, edit options, limit)
  }
}

// Removes all of a row's entries.
pub fn Postings.remove(edit self, row: Size, record: Record) {
  proved require @files_record(row, record)

  claim @says_nothing_of(row)
  claim @is_same_except(row, old self)

  for name, values in record.fields {
    invariant every field: Text {
      @files(row, field, if _rest.has(field) { record.get(field) } else { unknown_values })
    }

    invariant @is_same_except(row, old self)

    edit column = @columns.get(name) else continue
    column.remove(row, values)
    if column.closed.is_empty() { @columns.swap_remove(name) }
  }
}

pub spec fn Postings.is_closed(self, row: Size, field: Text) -> Bool {
  @columns.get(field) is some(column) and column.closed.has(row)
}

pub spec fn Postings.holds(self, row: Size, field: Text, value: Text) -> Bool {
  @columns.get(field) is some(column) and column.holds(row, value)
}

pub spec fn Postings.holds_range(self, row: Size, field: Text, range: Range) -> Bool {
  @columns.get(field) is some(column) and column.ranges.has(row, range)
}

// Whether the row's field has just the entries that it should if these are its options.
pub spec fn Postings.files(self, row: Size, field: Text, options: Values) -> Bool {
  @is_closed(row, field) != options.is_open()
    and (every value: Text { @holds(row, field, value) == options.lists(value) })
    and every range: Range {
      @holds_range(row, field, range) == options.lists_range(range)
    }
}

pub spec fn Postings.files_record(self, row: Size, record: Record) -> Bool {
  every field: Text { @files(row, field, record.get(field)) }
}

// Whether the row's field has the entries that it had before.
pub spec fn Postings.is_same_at(self, row: Size, field: Text, before: Postings) -> Bool {
  @is_closed(row, field) == before.is_closed(row, field)
    and (every value: Text { @holds(row, field, value) == before.holds(row, field, value) })
    and every range: Range {
      @holds_range(row, field, range) == before.holds_range(row, field, range)
    }
}

spec fn Postings.is_same_except_at(self, row: Size, field: Text, before: Postings) -> Bool {
  every other: Size {
    every name: Text {
      (other == row and name == field) or @is_same_at(other, name, before)
    }
  }
}

// Whether the row's field is closed, and has no acceptable option.
pub spec fn Postings.misses(self, row: Size, field: Text, acceptable: Values) -> Bool {
  @columns.get(field) is some(column) and column.misses(row, acceptable)
}

pub spec fn Postings.excludes(self, row: Size, wanted: Description) -> Bool {
  any field, acceptable in wanted.fields { @misses(row, field, acceptable) }
}

// Whether every other row has the entries that it had before.
pub spec fn Postings.is_same_except(self, row: Size, before: Postings) -> Bool {
  every other: Size {
    every field: Text { other == row or @is_same_at(other, field, before) }
  }
}

pub spec fn Postings.says_nothing_of(self, row: Size) -> Bool {
  every field: Text { @files(row, field, unknown_values) }
}
