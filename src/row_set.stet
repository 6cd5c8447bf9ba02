// A sparse bit set of row numbers. The index has one for each value of each field, and a plain bit
// set would take memory for every row even if only one of them had the value.

// Row r is bit r % 64 of the word for block r / 64. A block with no rows has no entry.
pub type RowSet { words: Map<Block, u64> }
  claim every _, word in @words { word != 0 }
  claim @words.get(last_block) is none or @words.get(last_block) == 1

const rows_per_word = 64
const last_block = 1 << 50  // Its only row is the largest Size.
type Block = Int where 0 <= it <= last_block

pub fn RowSet.new() -> RowSet {
  claim every row: Size { not result.has(row) }

  RowSet { words: Map() }
}

pub fn RowSet.is_empty(self) -> Bool {
  claim result == every row: Size { not @has(row) }

  prove every block, word in @words { @has(block * 64 + word.trailing_zeros()) }
  @words.is_empty()
}

pub fn RowSet.size(self) -> Int {
  claim 0 <= result <= @size_limit()

  var size = 0
  for _, word in @words { size += word.count_ones() }
  size
}

// Returns an upper limit on the size, without visiting the words.
pub fn RowSet.size_limit(self) -> Int { rows_per_word * @steps() }

// The steps that it takes to fetch the set, and copy it or remove its rows from another.
pub fn RowSet.steps(self) -> Size { @words.size + 2 }

pub fn RowSet.add(edit self, row: Size) {
  claim every other: Size { @has(other) == ((old self).has(other) or other == row) }

  @words.get_or_insert(row / 64, 0) |= u64(1) << (row % 64)
}

pub fn RowSet.remove(edit self, row: Size) {
  claim every other: Size { @has(other) == ((old self).has(other) and other != row) }

  @clear_bits(row / 64, u64(1) << (row % 64))
}

pub fn RowSet.remove_all(edit self, other: RowSet) {
  claim every row: Size { @has(row) == ((old self).has(row) and not other.has(row)) }

  for block, bits in other.words {
    invariant every row: Size {
      @has(row) == ((old self).has(row) and (not other.has(row) or _rest.has(row / 64)))
    }

    @clear_bits(block, bits)
  }
}

// Returns the rows in no particular order.
pub fn RowSet.list(self) -> List<Size> {
  claim every row: Size { result.has(row) == @has(row) }
  claim result.all_distinct(row => row)

  var rows = List<Size>()
  for block, word in @words {
    invariant every row: Size { rows.has(row) == (@has(row) and not _rest.has(row / 64)) }
    invariant rows.all_distinct(row => row)

    spec earlier = rows
    for row in block * 64..block * 64 + 64 {
      invariant every other: Size {
        rows.has(other) == (earlier.has(other) or (block * 64 <= other < row and @has(other)))
      }

      invariant rows.all_distinct(other => other)

      if (word >> (row % 64)) & 1 == 1 { rows.push(row) }
    }
  }

  rows
}

fn RowSet.word(self, block: Block) -> u64 { @words.get(block) else 0 }

fn RowSet.clear_bits(edit self, block: Block, bits: u64) {
  claim every row: Size {
    @has(row) == ((old self).has(row) and not (row / 64 == block and has_bit(bits, row % 64)))
  }

  left = @word(block) & ~bits
  if left == 0 { @words.swap_remove(block) } else { @words[block] = left }
}

pub spec fn RowSet.has(self, row: Size) -> Bool { has_bit(@word(row / 64), row % 64) }

pub spec fn RowSet.is_within(self, other: RowSet) -> Bool {
  every row: Size { not @has(row) or other.has(row) }
}
