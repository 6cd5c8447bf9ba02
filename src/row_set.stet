// A sparse bit set of row numbers. The index has one for each value of each field, and a plain bit
// set would take memory for every row even if only one of them had the value.

// Row r is bit r % 64 of the word for block r / 64. A block with no rows has no entry.
pub type RowSet { words: Map<Int, u64> }

pub fn RowSet.new() -> RowSet {
  claim every row: Size { not result.has(row) }

  RowSet { words: Map() }
}

pub fn RowSet.is_empty(self) -> Bool {
  claim if result {
    every row: Size { not @has(row) }
  }

  @words.is_empty()
}

pub fn RowSet.add(edit self, row: Size) {
  claim every other: Size { @has(other) == ((old self).has(other) or other == row) }

  @set_bits(row / 64, u64(1) << (row % 64))
}

pub fn RowSet.remove(edit self, row: Size) {
  claim every other: Size { @has(other) == ((old self).has(other) and other != row) }

  @clear_bits(row / 64, u64(1) << (row % 64))
}

pub fn RowSet.add_all(edit self, other: RowSet) {
  claim every row: Size { @has(row) == ((old self).has(row) or other.has(row)) }

  for block, bits in other.words {
    invariant every row: Size {
      @has(row) == ((old self).has(row) or (other.has(row) and not _rest.has(row / 64)))
    }

    @set_bits(block, bits)
  }
}

pub fn RowSet.remove_all(edit self, other: RowSet) {
  claim every row: Size { @has(row) == ((old self).has(row) and not other.has(row)) }

  for block, bits in other.words {
    invariant every row: Size {
      @has(row) == ((old self).has(row) and (not other.has(row) or _rest.has(row / 64)))
    }

    @clear_bits(block, bits)
  }
}

// Returns the rows below `count` that aren't in the set, in ascending order.
pub fn RowSet.missing_below(self, count: Size) -> List<Size> {
  claim every row: Size { result.has(row) == (row < count and not @has(row)) }
  claim result.all_distinct(row => row)

  var missing = List<Size>()
  for block in 0..count.ceil_div(64) {
    invariant every row: Size {
      missing.has(row) == (row < min(block * 64, count) and not @has(row))
    }

    word = @word(block)
    if word == u64.max_value() { continue }
    for row in block * 64..min(block * 64 + 64, count) {
      invariant every other: Size { missing.has(other) == (other < row and not @has(other)) }

      if (word >> (row % 64)) & 1 == 0 { missing.push(row) }
    }
  }

  missing
}

fn RowSet.word(self, block: Int) -> u64 { @words.get(block) else 0 }

fn RowSet.set_bits(edit self, block: Int, bits: u64) {
  claim every row: Size {
    @has(row) == ((old self).has(row) or (row / 64 == block and has_bit(bits, row % 64)))
  }

  @words.get_or_insert(block, 0) |= bits
}

fn RowSet.clear_bits(edit self, block: Int, bits: u64) {
  claim every row: Size {
    @has(row) == ((old self).has(row) and not (row / 64 == block and has_bit(bits, row % 64)))
  }

  left = @word(block) & ~bits
  if left == 0 { @words.swap_remove(block) } else { @words[block] = left }
}

pub spec fn RowSet.has(self, row: Size) -> Bool { has_bit(@word(row / 64), row % 64) }
