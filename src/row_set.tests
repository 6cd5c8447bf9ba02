type Step = add(u8) | remove(u8) | add_range(u8, u8) | remove_range(u8, u8)

fn range_set(from: u8, to: u8) -> RowSet {
  var rows = RowSet.new()
  for row in from..to { rows.add(row) }
  rows
}

test "it behaves like a list of flags" (steps: List<Step>) {
  var rows = RowSet.new(), flags = List.filled(256, false)
  for step in steps {
    match step {
      :add(row) => {
        rows.add(row)
        flags[row] = true
      }
      :remove(row) => {
        rows.remove(row)
        flags[row] = false
      }
      :add_range(from, to) => {
        for row in from..to {
          rows.add(row)
          flags[row] = true
        }
      }
      :remove_range(from, to) => {
        rows.remove_all(range_set(from, to))
        for row in from..to { flags[row] = false }
      }
    }

    expect rows.is_empty() == not flags.has(true)
    expect rows.size() == flags.count(flag => flag)
    expect rows.list().sorted() == List.filled_by(256, row => Size(row)).filter(row => flags[row])
  }
}

test "a large set counts all of its rows" {
  var rows = RowSet.new()
  for n in 0..1_000_000 { rows.add(3 * n) }
  expect rows.size() == 1_000_000
}

expect range_set(126, 130).list() == [126, 127, 128, 129]
expect range_set(0, 128).list().size == 128

test "a distant row takes just one word" {
  var rows = RowSet.new()
  rows.add(4_000_000_000)
  expect rows.words.size == 1
}
