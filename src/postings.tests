import ../uncertain { exactly, none_of, one_of }

fn records() -> List<Record> {
  [
    Description.of([exactly("region", "Attica"), exactly("material", "clay")]),
    Description.of([exactly("region", "Crete"), exactly("material", "gold")]),
    Description.of([one_of("region", ["Attica", "Corinth"])]),
    Description.of([none_of("region", ["Crete"]), exactly("material", "gold")]),
  ].map(facts => Record.of(facts))
}

pub fn filed() -> Postings {
  var postings = Postings()
  for row, record in records() { postings.add(row, record) }
  postings
}

test "removed rows leave nothing behind" {
  var postings = filed()
  postings.remove(2, records()[2])
  expect postings.columns["region"].holders.keys() == ["Attica", "Crete"]

  for row in [0, 1, 3] { postings.remove(row, records()[row]) }
  expect postings.columns.is_empty()
}
