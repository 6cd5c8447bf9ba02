type Step = add(u8) | remove(u8) | add_range(u8, u8) | remove_range(u8, u8)

fn range_set(from: u8, to: u8) -> RowSet {
  var rows = RowSet.new()
  for row in from..to { rows.add(row) }
  rows
}

test "it behaves like a list of flags" (steps: List<Step>, count: u8) {
  var rows = RowSet.new(), flags = List.filled(256, false)
  for step in steps {
    match step {
      :add(row) => {
        rows.add(row)
        flags[row] = true
      }
      :remove(row) => {
        rows.remove(row)
        flags[row] = false
      }
      :add_range(from, to) => {
        rows.add_all(range_set(from, to))
        for row in from..to { flags[row] = true }
      }
      :remove_range(from, to) => {
        rows.remove_all(range_set(from, to))
        for row in from..to { flags[row] = false }
      }
    }

    expect rows.is_empty() == not flags.has(true)
    expect rows.missing_below(count)
      == List.filled_by(count, row => Size(row)).filter(row => not flags[row])
  }
}

expect range_set(0, 128).missing_below(130) == [128, 129]
expect range_set(1, 63).missing_below(65) == [0, 63, 64]

test "a distant row takes just one word" {
  var rows = RowSet.new()
  rows.add(4_000_000_000)
  expect rows.words.size == 1
}
