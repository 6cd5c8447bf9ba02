import ../uncertain { exactly, none_of, one_of, unknown }

// Judges a pot that's from one of two regions, isn't gold, and has an unknown maker.
fn judge_pot(conditions: [Condition]) -> Verdict {
  pot = Description.of([one_of("region", ["Attica", "Corinth"]), none_of("material", ["gold"])])
  var query = Query(conditions)
  query.judge(Record.of(pot))
}

test "a match is certain when every option is acceptable" {
  expect judge_pot([one_of("region", ["Attica", "Corinth", "Crete"])]) == :certain
  expect judge_pot([none_of("region", ["Crete"]), none_of("material", ["gold"])]) == :certain
  expect judge_pot([unknown("maker")]) == :certain
  expect judge_pot([]) == :certain
}

test "a possible match lists just its unsettled fields, in the query's order" {
  expect judge_pot([
    exactly("maker", "Exekias"),
    none_of("material", ["gold"]),
    exactly("region", "Attica"),
  ]) == :possible(["maker", "region"])
}

test "one field with no acceptable option excludes a record" {
  expect judge_pot([exactly("region", "Attica"), exactly("material", "gold")]) == :excluded(1)
  expect judge_pot([one_of("maker", [])]) == :excluded(0)
}

test "conditions on the same field are judged together" {
  expect judge_pot([exactly("region", "Attica"), exactly("region", "Corinth")]) == :excluded(0)
  expect judge_pot([exactly("region", "Attica"), none_of("region", ["Corinth"])])
    == :possible(["region"])
}

test "a field's first mention sets its place, even if that rules nothing out" {
  expect judge_pot([unknown("age"), exactly("region", "Attica"), none_of("age", ["new"])])
    == :possible(["age", "region"])
}
