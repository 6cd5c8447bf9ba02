import ./uncertain { none_of, one_of, unknown }

test "saving keeps a record whose id is empty, and one of which nothing is known" {
  var index = Index.new()
  index.add("urn", [unknown("region")])
  index.add("", [exactly("", "")])
  index.add("pot", [one_of("region", ["Attica", "Corinth"]), none_of("material", ["gold"])])

  loaded = save_and_load(index)
  expect loaded.ids() == ["", "pot", "urn"]
  expect loaded.get("") == [exactly("", "")]
  expect loaded.get("pot")
    == [one_of("region", ["Attica", "Corinth"]), none_of("material", ["gold"])]
  expect loaded.get("urn") == []
}

fn pots() -> Index {
  var index = Index.new()
  index.add("jar", [exactly("region", "Crete")])
  index.add("pot", [one_of("region", ["Attica", "Corinth"])])
  index
}

fn attic_clay() -> List<Condition> { [exactly("region", "Attica"), exactly("material", "clay")] }

test "good news confirms a possible match, but not an excluded record" {
  var index = pots()
  expect search_around_confirming(edit index, attic_clay(), "jar").1.certain == []
  expect search_around_confirming(edit index, attic_clay(), "pot").1.certain == ["pot"]
}

test "settling the unsettled fields decides a match either way" {
  var index = pots(), truth = Map<Text, Text>()
  truth["region"] = "Attica"
  truth["material"] = each("clay", "gold")
  matches = search_after_settling(edit index, attic_clay(), "pot", truth)
  expect matches.possible == [] and matches.certain.has("pot") == (truth["material"] == "clay")
}
