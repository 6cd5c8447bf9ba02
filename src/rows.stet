// Gives each record a row to be filed under, which it keeps until it's removed. Its position in the
// index's map won't do, since removing another record can change that.

import ./row_set { RowSet }

pub type Rows {
  pub readonly count: Size,
  pub readonly in_use: RowSet,
  by_position: List<Size>,  // The first `count` are in use, and the others are spare.
  positions: List<Size>,    // Where each row is in `by_position`.
}
  claim @count <= @by_position.size and @by_position.size == @positions.size
  claim every at, row in @by_position { @positions.get(row) == at }
  claim every row, at in @positions { @by_position.get(at) == row }
  claim every row: Size {
    @in_use.has(row) == (@positions.get(row) is some(at) and at < @count)
  }

pub fn Rows.new() -> Rows {
  claim result.count == 0

  Rows { count: 0, in_use: RowSet(), by_position: [], positions: [] }
}

// Returns the row of the record at this position.
pub fn Rows.at(self, position: Size) -> Size {
  proved require position < @count

  claim @in_use.has(result)

  @by_position[position]
}

pub fn Rows.position_of(self, row: Size) -> Size {
  proved require @in_use.has(row)

  claim result < @count and @at(result) == row

  @positions[row]
}

// Returns a row for a record that's added after the others.
pub fn Rows.push(edit self) -> Size {
  claim @count == old @count + 1 and result == @at(old @count)
  claim every position in 0..old @count { @at(position) == (old self).at(position) }
  claim not (old @in_use).has(result)
  claim every row: Size {
    @in_use.has(row) == ((old @in_use).has(row) or row == result)
  }

  if @count == @by_position.size {
    @by_position.push(@count)
    @positions.push(@count)
  }

  added = @by_position[@count]
  @in_use.add(added)
  @count += 1
  added
}

// Frees a record's row. As in a Map, the last record takes its position.
pub fn Rows.swap_remove(edit self, position: Size) {
  proved require position < @count

  claim @count == old @count - 1
  claim every other in 0..@count {
    @at(other) == (old self).at(if other == position { @count } else { other })
  }

  claim every row: Size {
    @in_use.has(row) == ((old @in_use).has(row) and row != (old self).at(position))
  }

  @count -= 1
  freed = @by_position[position]
  moved = @by_position[@count]
  @by_position.swap(position, @count)
  @positions.swap(freed, moved)
  @in_use.remove(freed)
}
