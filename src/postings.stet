// An inverted index from values to the rows that may hold them. It lets a search skip most of the
// records that it would exclude, and leaves the others to be judged.

import ./description { Description }
import ./row_set { RowSet }
import ./values { Values, anything }

// `listed` has the rows whose options for this field are a `:one_of`, and `holders` has them again
// under each of those options. Other rows are always candidates, so unknown fields cost nothing.
type Column { listed: RowSet = RowSet(), holders: Map<Text, RowSet> = Map() }
  // So a column can be dropped once it lists no rows.
  claim every row: Size {
    every value: Text {
      not (@holders.get(value) is some(rows) and rows.has(row)) or @listed.has(row)
    }
  }

  // A value that no row has any more is dropped.
  claim every _, rows in @holders { not rows.is_empty() }

pub type Postings { columns: Map<Text, Column> }
  // A field that no row lists any more is dropped.
  claim every _, column in @columns { not column.listed.is_empty() }

pub fn Postings.new() -> Postings {
  claim every row: Size {
    every field: Text { result.files(row, field, anything) }
  }

  Postings { columns: Map() }
}

// Files a new row under its record's options.
pub fn Postings.add(edit self, row: Size, record: Description) {
  proved require @says_nothing_of(row)

  claim @files_record(row, record)
  claim @is_same_except(row, old self)

  for name, values in record.fields {
    invariant every field: Text {
      @files(row, field, if _rest.has(field) { anything } else { record.get(field) })
    }

    invariant @is_same_except(row, old self)

    if values is :one_of(options) { @columns.get_or_insert(name, Column {}).add(row, options) }
  }
}

// Files a row under the options that the limits leave it. Call this before narrowing the record.
pub fn Postings.narrow(edit self, row: Size, record: Description, limits: Description) {
  proved require @files_record(row, record)

  claim every field: Text {
    @files_both(row, field, record.get(field), limits.get(field))
  }

  claim @is_same_except(row, old self)

  for name, limit in limits.fields {
    invariant every field: Text {
      if _rest.has(field) {
        @files(row, field, record.get(field))
      } else {
        @files_both(row, field, record.get(field), limits.get(field))
      }
    }

    invariant @is_same_except(row, old self)

    @restrict(row, name, record.get(name), limit)
  }
}

// Touches only the entries that change, since a field may have far more options than the limit
// names.
fn Postings.restrict(edit self, row: Size, field: Text, options: Values, limit: Values) {
  proved require @files(row, field, options)

  claim @files_both(row, field, options, limit)
  claim every other: Size {
    every name: Text {
      (other == row and name == field) or @is_same_at(other, name, old self)
    }
  }

  match options {
    :one_of(listed) => {
      edit column = @columns.get(field) else never
      match limit {
        :one_of(kept) => column.remove_options(row, listed.difference(kept))
        :none_of(ruled_out) => column.remove_options(row, ruled_out)
        :ranged(_) => {
          column.remove(row, options)
          if column.listed.is_empty() { @columns.swap_remove(field) }
        }
      }
    }
    :none_of(ruled_out) => if limit is :one_of(listed) {
      @columns.get_or_insert(field, Column {}).add(row, listed.difference(ruled_out))
    }
    :ranged(_) => {}
  }
}

// Removes all of a row's entries.
pub fn Postings.remove(edit self, row: Size, record: Description) {
  proved require @files_record(row, record)

  claim @says_nothing_of(row)
  claim @is_same_except(row, old self)

  for name, values in record.fields {
    invariant every field: Text {
      @files(row, field, if _rest.has(field) { record.get(field) } else { anything })
    }

    invariant @is_same_except(row, old self)

    edit column = @columns.get(name) else continue
    column.remove(row, values)
    if column.listed.is_empty() { @columns.swap_remove(name) }
  }
}

// Returns those of the rows that might match.
pub fn Postings.candidates(self, wanted: Description, rows: RowSet) -> List<Size> {
  claim result.all_distinct(row => row)
  claim every row: Size {
    result.has(row) == (rows.has(row) and not @excludes(row, wanted))
  }

  var left = copy rows
  for field, acceptable in wanted.fields {
    invariant every row: Size { not left.has(row) or rows.has(row) }
    invariant every row: Size { not rows.has(row) or left.has(row) or @excludes(row, wanted) }
    invariant every row: Size {
      every done, values in wanted.fields {
        _rest.has(done) or not (left.has(row) and @misses(row, done, values))
      }
    }

    if acceptable is :one_of(values) and @columns.get(field) is some(column) {
      left.remove_all(column.rows_without(values))
    }
  }

  left.list()
}

fn Column.add(edit self, row: Size, options: Set<Text>) {
  claim every other: Size {
    @listed.has(other) == ((old @listed).has(other) or other == row)
  }

  claim every other: Size {
    every value: Text {
      @holds(other, value)
        == ((old self).holds(other, value) or (other == row and options.has(value)))
    }
  }

  for option in options {
    invariant every other: Size {
      every value: Text {
        @holds(other, value)
          == ((old self).holds(other, value)
            or (other == row and options.has(value) and not _rest.has(value)))
      }
    }

    @holders.get_or_insert(option, RowSet()).add(row)
  }

  @listed.add(row)
}

fn Column.remove(edit self, row: Size, values: Values) {
  proved require every value: Text { @holds(row, value) == values.lists(value) }

  claim every other: Size {
    @listed.has(other) == ((old @listed).has(other) and other != row)
  }

  claim every other: Size {
    every value: Text {
      @holds(other, value) == ((old self).holds(other, value) and other != row)
    }
  }

  if values is :one_of(options) { @remove_options(row, options) }
  @listed.remove(row)
}

// The row needn't have all of these, since evidence may rule out a value that it never had.
fn Column.remove_options(edit self, row: Size, options: Set<Text>) {
  claim identical(@listed, old @listed)
  claim every other: Size {
    every value: Text {
      @holds(other, value)
        == ((old self).holds(other, value) and not (other == row and options.has(value)))
    }
  }

  for option in options {
    invariant every other: Size {
      every value: Text {
        @holds(other, value)
          == ((old self).holds(other, value)
            and not (other == row and options.has(value) and not _rest.has(value)))
      }
    }

    edit rows = @holders.get(option) else continue
    rows.remove(row)
    if rows.is_empty() { @holders.swap_remove(option) }
  }
}

// Returns the listed rows that have none of these values as an option.
fn Column.rows_without(self, values: Set<Text>) -> RowSet {
  claim every row: Size {
    result.has(row) == (@listed.has(row) and every value in values { not @holds(row, value) })
  }

  var rows = @listed
  for value in values {
    invariant every row: Size {
      rows.has(row)
        == (@listed.has(row) and every done in values { _rest.has(done) or not @holds(row, done) })
    }

    if @holders.get(value) is some(holders) { rows.remove_all(holders) }
  }

  rows
}

spec fn Column.holds(self, row: Size, value: Text) -> Bool {
  @holders.get(value) is some(rows) and rows.has(row)
}

pub spec fn Postings.lists(self, row: Size, field: Text) -> Bool {
  @columns.get(field) is some(column) and column.listed.has(row)
}

pub spec fn Postings.holds(self, row: Size, field: Text, value: Text) -> Bool {
  @columns.get(field) is some(column) and column.holds(row, value)
}

// Whether the row's field has just the entries that it should if these are its options.
pub spec fn Postings.files(self, row: Size, field: Text, options: Values) -> Bool {
  @lists(row, field) == (options is :one_of(_))
    and every value: Text { @holds(row, field, value) == options.lists(value) }
}

// The same, for the options that are in both sets.
pub spec fn Postings.files_both(
  self,
  row: Size,
  field: Text,
  ours: Values,
  theirs: Values,
) -> Bool {
  is_listed = ours is :one_of(_) or theirs is :one_of(_)
  @lists(row, field) == is_listed and every value: Text {
    @holds(row, field, value) == (is_listed and ours.allows(value) and theirs.allows(value))
  }
}

pub spec fn Postings.files_record(self, row: Size, record: Description) -> Bool {
  every field: Text { @files(row, field, record.get(field)) }
}

// Whether the row's field has the entries that it had before.
pub spec fn Postings.is_same_at(self, row: Size, field: Text, before: Postings) -> Bool {
  @lists(row, field) == before.lists(row, field)
    and every value: Text { @holds(row, field, value) == before.holds(row, field, value) }
}

// Whether the row's options and the acceptable values are both lists, with nothing in common.
pub spec fn Postings.misses(self, row: Size, field: Text, acceptable: Values) -> Bool {
  @lists(row, field)
    and acceptable is :one_of(values)
    and every value in values { not @holds(row, field, value) }
}

pub spec fn Postings.excludes(self, row: Size, wanted: Description) -> Bool {
  any field, acceptable in wanted.fields { @misses(row, field, acceptable) }
}

// Whether every other row has the entries that it had before.
pub spec fn Postings.is_same_except(self, row: Size, before: Postings) -> Bool {
  every other: Size {
    every field: Text { other == row or @is_same_at(other, field, before) }
  }
}

pub spec fn Postings.says_nothing_of(self, row: Size) -> Bool {
  every field: Text { @files(row, field, anything) }
}
