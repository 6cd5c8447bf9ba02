import ../uncertain { Condition, exactly, none_of, one_of }

fn records() -> List<Description> {
  [
    Description.of([exactly("region", "Attica"), exactly("material", "clay")]),
    Description.of([exactly("region", "Crete"), exactly("material", "gold")]),
    Description.of([one_of("region", ["Attica", "Corinth"])]),
    Description.of([none_of("region", ["Crete"]), exactly("material", "gold")]),
  ]
}

fn filed() -> Postings {
  var postings = Postings()
  for row, record in records() { postings.add(row, record) }
  postings
}

fn candidates_for(query: [Condition]) -> List<Size> {
  var rows = RowSet()
  for row in 0..4 { rows.add(row) }
  filed().candidates(Description.of(query), rows)
}

test "rows whose listed options all miss aren't candidates" {
  expect candidates_for([exactly("region", "Attica")]) == [0, 2, 3]
  expect candidates_for([one_of("region", ["Corinth", "Crete"])]) == [1, 2, 3]
  expect candidates_for([exactly("region", "Attica"), exactly("material", "clay")]) == [0, 2]
  expect candidates_for([exactly("material", "glass")]) == [2]
  expect candidates_for([exactly("maker", "Exekias")]) == [0, 1, 2, 3]
}

test "removed rows leave nothing behind" {
  var postings = filed()
  postings.remove(2, records()[2])
  expect postings.columns["region"].holders.keys() == ["Attica", "Crete"]

  for row in [0, 1, 3] { postings.remove(row, records()[row]) }
  expect postings.columns.is_empty()
}
