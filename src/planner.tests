import ../uncertain {
  Condition, Range, at_most, between, exactly, in_ranges, none_of, one_of, outside,
}
import ./postings { filed }
import ./record { Record }

fn candidates_for(query: [Condition]) -> List<Size> {
  var rows = RowSet()
  for row in 0..4 { rows.add(row) }
  candidates(filed(), Description.of(query), rows).list()
}

test "rows whose listed options all miss aren't candidates" {
  expect candidates_for([exactly("region", "Attica")]) == [0, 2, 3]
  expect candidates_for([one_of("region", ["Corinth", "Crete"])]) == [1, 2, 3]
  expect candidates_for([exactly("region", "Attica"), exactly("material", "clay")]) == [0, 2]
  expect candidates_for([exactly("material", "glass")]) == [2]
  expect candidates_for([none_of("region", ["Attica"])]) == [1, 2, 3]
  expect candidates_for([none_of("region", ["Attica", "Corinth"])]) == [1, 3]
  expect candidates_for([exactly("maker", "Exekias")]) == [0, 1, 2, 3]
}

fn dated_candidates(query: Condition) -> List<Size> {
  dates: List<List<Condition>> = [
    [between("date", -600, -450), none_of("date", ["-500"])],
    [in_ranges("date", [Range { low: -450, high: -400 }, Range { low: 100, high: 200 }])],
    [at_most("date", -700)],
    [one_of("date", ["-500", "30"])],
    [one_of("date", ["150", "modern"]), outside("date", 0, 0)],
    [outside("date", 1, 10)],
  ]

  var postings = Postings(), rows = RowSet()

  // The other rows are only there to make a lookup worth its cost.
  for row in 0..100 {
    postings.add(row, Record.of(Description.of(dates.get(row) else [exactly("date", "0")])))
    rows.add(row)
  }

  candidates(postings, Description.of([query]), rows).list().filter(row => row < dates.size)
}

// Row 5 may hold any text, so it's always a candidate.
test "rows whose ranges and listed years all miss aren't candidates" {
  expect dated_candidates(exactly("date", "-500")) == [3, 5]
  expect dated_candidates(one_of("date", ["-450", "modern"])) == [0, 1, 4, 5]
  expect dated_candidates(none_of("date", ["-500", "30", "150"])) == [0, 1, 2, 4, 5]
  expect dated_candidates(between("date", -399, 99)) == [3, 5]
  expect dated_candidates(between("date", 150, 150)) == [1, 4, 5]
  expect dated_candidates(at_most("date", -601)) == [2, 5]
  expect dated_candidates(outside("date", -600, 200)) == [2, 4, 5]
}
