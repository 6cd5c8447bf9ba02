// Finds the rows whose ranges meet a set of numbers, without visiting any other range.
//
// It's an interval tree whose nodes are implicit. Each range is filed under a pivot, which is the
// middle of the smallest aligned block of numbers that holds it. A range always has its pivot, and
// the ranges that have a given number can only be under 64 pivots, one for each size of block.

import ./budget { Budget }
import ./ordered { OrderedSet }
import ./range_set { Range, RangeSet, are_gaps, is_in_any }

// A range's pivot, one of its ends, its other end, and its row.
type Entry = (Int, Int, Int, Size)

// Under each pivot, the ranges are in order of their low ends and again of their high ends.
pub type RangeIndex { by_low: OrderedSet<Entry>, by_high: OrderedSet<Entry> }
  claim every entry: Entry {
    not @by_low.has(entry)
      or (entry.1 <= entry.2 and entry.0 == pivot_of(Range { low: entry.1, high: entry.2 }))
  }

  claim every entry: Entry {
    @by_high.has(entry) == @by_low.has((entry.0, entry.2, entry.1, entry.3))
  }

RangeIndex is Equal

// A block at this level has 2 << level numbers.
type Level = Int where 0 <= it <= 63

const lowest = Int.min_value()
const highest = Int.max_value()
const last_row: Size = 1 << 56

pub fn RangeIndex.new() -> RangeIndex {
  claim every row: Size {
    every range: Range { not result.has(row, range) }
  }

  RangeIndex { by_low: OrderedSet(), by_high: OrderedSet() }
}

pub fn RangeIndex.is_empty(self) -> Bool {
  claim if result {
    every row: Size {
      every range: Range { not @has(row, range) }
    }
  }

  @by_low.is_empty()
}

pub fn RangeIndex.add(edit self, row: Size, range: Range) {
  proved require range.low <= range.high

  claim every other: Size {
    every filed: Range {
      @has(other, filed) == ((old self).has(other, filed) or (other == row and filed == range))
    }
  }

  pivot = pivot_of(range)
  @by_low.add((pivot, range.low, range.high, row))
  @by_high.add((pivot, range.high, range.low, row))
}

pub fn RangeIndex.remove(edit self, row: Size, range: Range) {
  claim every other: Size {
    every filed: Range {
      @has(other, filed) == ((old self).has(other, filed) and not (other == row and filed == range))
    }
  }

  pivot = pivot_of(range)
  @by_low.remove((pivot, range.low, range.high, row))
  @by_high.remove((pivot, range.high, range.low, row))
}

// Returns the rows that have one of these numbers, some of them more than once.
pub fn RangeIndex.rows_meeting(self, numbers: RangeSet, edit budget: Budget) -> List<Size> {
  claim if succeeds {
    every row: Size {
      result.has(row) == any number: Int { numbers.has(number) and @covers(row, number) }
    }
  }

  // A range meets the numbers if its pivot is among them, or if it reaches out of its pivot's gap.
  ranges = numbers.list()
  gaps = numbers.gaps()
  var inside = List<Size>(), leaving = List<Size>()
  for at, wanted in ranges {
    invariant every row: Size {
      inside.has(row) == any range: Range {
        @has(row, range) and is_in_any(pivot_of(range), ranges[..at])
      }
    }

    inside.append(@rows_pivoted_in(wanted, edit budget))
  }

  for at, next in gaps {
    invariant every row: Size {
      leaving.has(row) == any range: Range {
        @has(row, range) and any gap in gaps[..at] { leaves(range, gap) }
      }
    }

    leaving.append(@rows_leaving(next, edit budget))
  }

  // The first loop found the ranges whose pivots are among the numbers.
  prove every row: Size {
    inside.has(row) == any range: Range { @has(row, range) and numbers.has(pivot_of(range)) }
  }

  // So the two loops found just the ranges that meet the numbers.
  prove every range: Range {
    if range.low <= range.high {
      meets(range, numbers)
        == (numbers.has(pivot_of(range)) or any gap in gaps { leaves(range, gap) })
    }
  } by {
    ways_to_meet(range, numbers, gaps)
  }

  inside + leaving
}

fn RangeIndex.rows_pivoted_in(self, wanted: Range, edit budget: Budget) -> List<Size> {
  claim if succeeds {
    every row: Size {
      result.has(row) == any range: Range { @has(row, range) and wanted.has(pivot_of(range)) }
    }
  }

  rows_between(
    @by_low,
    (wanted.low, lowest, lowest, 0),
    (wanted.high, highest, highest, last_row),
    edit budget,
  )
}

fn RangeIndex.rows_leaving(self, gap: Range, edit budget: Budget) -> List<Size> {
  claim if succeeds {
    every row: Size {
      result.has(row) == any range: Range { @has(row, range) and leaves(range, gap) }
    }
  }

  var below = List<Size>(), above = List<Size>()
  low_pivots = pivots_near(gap.low, gap)
  for at, pivot in low_pivots {
    invariant every row: Size {
      below.has(row) == any range: Range {
        @has(row, range) and low_pivots[..at].has(pivot_of(range)) and range.low < gap.low
      }
    }

    below.append(@rows_starting_below(pivot, gap.low, edit budget))
  }

  high_pivots = pivots_near(gap.high, gap)
  for at, pivot in high_pivots {
    invariant every row: Size {
      above.has(row) == any range: Range {
        @has(row, range) and high_pivots[..at].has(pivot_of(range)) and range.high > gap.high
      }
    }

    above.append(@rows_ending_above(pivot, gap.high, edit budget))
  }

  // A range that crosses an end of the gap has one of the pivots near that end.
  prove every range: Range {
    if range.low < gap.low <= range.high { pivot_of(range) == middle(gap.low, level_of(range)) }
  } by {
    shares_pivot(range, gap.low)
  }

  // The same goes for its high end.
  prove every range: Range {
    if range.low <= gap.high < range.high { pivot_of(range) == middle(gap.high, level_of(range)) }
  } by {
    shares_pivot(range, gap.high)
  }

  below + above
}

fn RangeIndex.rows_starting_below(self, pivot: Int, limit: Int, edit budget: Budget) -> List<Size> {
  claim if succeeds {
    every row: Size {
      result.has(row) == any range: Range {
        @has(row, range) and pivot_of(range) == pivot and range.low < limit
      }
    }
  }

  if limit == lowest { return [] }
  rows_between(
    @by_low,
    (pivot, lowest, lowest, 0),
    (pivot, limit - 1, highest, last_row),
    edit budget,
  )
}

fn RangeIndex.rows_ending_above(self, pivot: Int, limit: Int, edit budget: Budget) -> List<Size> {
  claim if succeeds {
    every row: Size {
      result.has(row) == any range: Range {
        @has(row, range) and pivot_of(range) == pivot and range.high > limit
      }
    }
  }

  if limit == highest { return [] }
  rows_between(
    @by_high,
    (pivot, limit + 1, lowest, 0),
    (pivot, highest, highest, last_row),
    edit budget,
  )
}

fn rows_between(
  entries: OrderedSet<Entry>,
  first: Entry,
  last: Entry,
  edit budget: Budget,
) -> List<Size> {
  claim if succeeds {
    every row: Size {
      result.has(row) == any entry: Entry {
        entries.has(entry) and first <= entry <= last and entry.3 == row
      }
    }
  }

  entries.between(first, last, edit budget).map(entry => entry.3)
}

// Returns the pivots in the gap that a range could have if it has this number and some other.
fn pivots_near(number: Int, gap: Range) -> List<Int> {
  claim every pivot in result { gap.has(pivot) }
  claim every level: Level {
    not gap.has(middle(number, level)) or result.has(middle(number, level))
  }

  var pivots = List<Int>()
  for level in 0..64 {
    pivot = middle(number, level)
    if gap.has(pivot) { pivots.push(pivot) }
  }

  pivots
}

fn pivot_of(range: Range) -> Int {
  claim if range.low <= range.high { range.has(result) } by bits

  if range.low == range.high { range.low } else { middle(range.low, level_of(range)) }
}

// Returns the level of the smallest block that holds the range.
fn level_of(range: Range) -> Level { 63 - ((range.low ^ range.high) | 1).leading_zeros() }

// Returns the first number in the upper half of this number's block.
fn middle(number: Int, level: Level) -> Int {
  if level == 63 { 0 } else { (number & (-1 <<% level)) | (1 << level) }
}

proof fn shares_pivot(range: Range, number: Int) {
  require range.has(number) and range.low < range.high

  claim middle(number, level_of(range)) == pivot_of(range) by bits
}

proof fn ways_to_meet(range: Range, numbers: RangeSet, gaps: [Range]) {
  require range.low <= range.high and are_gaps(gaps, numbers)

  claim meets(range, numbers)
    == (numbers.has(pivot_of(range)) or any gap in gaps { leaves(range, gap) })
}

spec fn meets(range: Range, numbers: RangeSet) -> Bool {
  any number: Int { range.has(number) and numbers.has(number) }
}

// Whether the range has its pivot in the gap, and reaches out of it.
spec fn leaves(range: Range, gap: Range) -> Bool {
  gap.has(pivot_of(range)) and (range.low < gap.low or range.high > gap.high)
}

pub spec fn RangeIndex.has(self, row: Size, range: Range) -> Bool {
  @by_low.has((pivot_of(range), range.low, range.high, row))
}

// Whether one of the row's ranges has this number.
pub spec fn RangeIndex.covers(self, row: Size, number: Int) -> Bool {
  any range: Range { @has(row, range) and range.has(number) }
}
