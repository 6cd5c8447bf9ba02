test "a record keeps its row when it moves, and a freed row is used again" {
  var rows = Rows()
  for row in 0..3 { expect rows.push() == row }

  rows.swap_remove(0)
  expect rows.count == 2 and rows.at(0) == 2 and rows.position_of(2) == 0
  expect rows.push() == 0 and rows.position_of(0) == 2
  expect rows.push() == 3
}
