// One field's part of the inverted index, which files each row under the options that it has there.

import ./number { number_of, spell, to_number }
import ./range_index { RangeIndex }
import ./range_set { Range }
import ./ranged { Ranged }
import ./row_set { RowSet }
import ./values { Values, unknown_values }

// `closed` has the rows in which this field is closed. They're in `holders` again under each option
// that they list, and in `ranges` under each range. A row in which it's open is never skipped, so
// it needs no entry.
pub type Column {
  internal readonly closed: RowSet = RowSet(),
  internal readonly holders: Map<Text, RowSet> = Map(),
  internal readonly ranges: RangeIndex = RangeIndex(),

  // The number that each key of `holders` is, for a search by range to scan. Keeping them in order
  // would take twice as long to add a new one, even in a catalog that has no ranges.
  internal readonly numbers: List<Int?> = [],
}
  // So a column can be dropped once it has no closed rows.
  claim every row: Size {
    every value: Text {
      not (@holders.get(value) is some(rows) and rows.has(row)) or @closed.has(row)
    }
  }

  claim every row: Size {
    every range: Range { not @ranges.has(row, range) or @closed.has(row) }
  }

  // A value that no row has any more is dropped.
  claim every _, rows in @holders { not rows.is_empty() }
  claim are_numbers_of(@numbers, @holders)

// `numbers` follows from `holders`, and only shows the order of its keys.
Column is Equal {
  fn equals(self, other: Column) -> Bool {
    @closed == other.closed and @holders == other.holders and @ranges == other.ranges
  }
}

pub fn Column.new() -> Column {
  claim every row: Size { result.files(row, unknown_values) }

  Column {}
}

pub fn Column.add(edit self, row: Size, options: Values) {
  proved require not options.is_open() and @files(row, unknown_values)

  claim @files(row, options)
  claim @is_same_except(row, old self)

  @closed.add(row)
  @add_options(row, options.named())
  if options is :ranged(ranged) { @refile(row, ranged.ranges(), ranged) }
}

// Touches only the entries that change, since a field may have far more options than the limit
// names.
pub fn Column.restrict(edit self, row: Size, edit options: Values, limit: Values) {
  proved require not options.is_open() and @files(row, options)

  claim options.is_common_part(old options, limit) and not options.is_open()
  claim @files(row, options)
  claim @is_same_except(row, old self)

  // This turns the listed numbers into ranges, which happens only once.
  if options is :one_of(_) and limit is :ranged(_) {
    @remove(row, options)
    options.restrict(limit)
    return @add(row, options)
  }

  if limit.is_open() {
    @remove_options(row, limit.named())
  } else {
    @remove_options(row, options.named().difference(limit.named()))
  }

  if edit options is :ranged(ranged) {
    changed = ranged.restrict(limit.to_ranged())
    @refile(row, changed, ranged)
  } else {
    options.restrict(limit)
  }
}

pub fn Column.remove(edit self, row: Size, options: Values) {
  proved require @files(row, options)

  claim @files(row, unknown_values)
  claim @is_same_except(row, old self)

  if options.is_open() { return }
  @remove_options(row, options.named())
  if options is :ranged(ranged) {
    ranges = ranged.ranges()
    for at, range in ranges {
      invariant every other: Size {
        every filed: Range {
          @ranges.has(other, filed)
            == ((old @ranges).has(other, filed) and not (other == row and ranges[..at].has(filed)))
        }
      }

      @ranges.remove(row, range)
    }
  }

  @closed.remove(row)
}

// Gives the row an entry for each of these ranges that's one of its options, and none for the rest.
fn Column.refile(edit self, row: Size, changed: [Range], options: Ranged) {
  proved require @closed.has(row)

  claim identical(self, Column { ..old self, ranges: @ranges })
  claim every other: Size {
    every range: Range {
      @ranges.has(other, range)
        == if other == row and changed.has(range) {
          options.numbers.has_range(range)
        } else {
          (old @ranges).has(other, range)
        }
    }
  }

  for next in changed {
    if options.numbers.contains_range(next) {
      @ranges.add(row, next)
    } else {
      @ranges.remove(row, next)
    }
  }
}

fn Column.add_options(edit self, row: Size, options: Set<Text>) {
  proved require @closed.has(row)

  claim identical(@closed, old @closed) and identical(@ranges, old @ranges)
  claim every other: Size {
    every value: Text {
      @holds(other, value)
        == ((old self).holds(other, value) or (other == row and options.has(value)))
    }
  }

  for option in options {
    invariant every other: Size {
      every value: Text {
        @holds(other, value)
          == ((old self).holds(other, value)
            or (other == row and options.has(value) and not _rest.has(value)))
      }
    }

    invariant are_numbers_of(@numbers, @holders)

    @holders.get_or_insert(option, RowSet()).add(row)
    if @holders.size > @numbers.size { @numbers.push(to_number(option)) }
  }
}

// The row needn't have all of these, since evidence may rule out a value that it never had.
fn Column.remove_options(edit self, row: Size, options: Set<Text>) {
  claim identical(@closed, old @closed) and identical(@ranges, old @ranges)
  claim every other: Size {
    every value: Text {
      @holds(other, value)
        == ((old self).holds(other, value) and not (other == row and options.has(value)))
    }
  }

  for option in options {
    invariant every other: Size {
      every value: Text {
        @holds(other, value)
          == ((old self).holds(other, value)
            and not (other == row and options.has(value) and not _rest.has(value)))
      }
    }

    invariant are_numbers_of(@numbers, @holders)

    at = @holders.position(option) else continue
    edit rows = @holders.value_at(at)
    rows.remove(row)
    if rows.is_empty() {
      @holders.swap_remove(option)
      _ = @numbers.swap_remove(at)
    }
  }
}

spec fn are_numbers_of(numbers: [Int?], holders: Map<Text, RowSet>) -> Bool {
  numbers.size == holders.size
    and every at, entry in holders.entry_list() { numbers[at] == number_of(entry.key) }
}

pub spec fn Column.holds(self, row: Size, value: Text) -> Bool {
  @holders.get(value) is some(rows) and rows.has(row)
}

pub spec fn Column.files(self, row: Size, options: Values) -> Bool {
  @closed.has(row) != options.is_open()
    and (every value: Text { @holds(row, value) == options.lists(value) })
    and every range: Range { @ranges.has(row, range) == options.lists_range(range) }
}

pub spec fn Column.is_same_except(self, row: Size, before: Column) -> Bool {
  every other: Size {
    other == row
      or (@closed.has(other) == before.closed.has(other)
        and (every value: Text { @holds(other, value) == before.holds(other, value) })
        and every range: Range { @ranges.has(other, range) == before.ranges.has(other, range) })
  }
}

pub spec fn Column.misses(self, row: Size, acceptable: Values) -> Bool {
  @closed.has(row)
    and (every value: Text { not (@holds(row, value) and acceptable.allows(value)) })
    and every number: Int {
      not (@ranges.covers(row, number) and acceptable.allows(spell(number)))
    }
}
