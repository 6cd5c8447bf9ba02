import ./uncertain { exactly, none_of, one_of, unknown }

test "saving keeps a record whose id is empty, and one of which nothing is known" {
  var index = Index.new()
  index.add("urn", [unknown("region")])
  index.add("", [exactly("", "")])
  index.add("pot", [one_of("region", ["Attica", "Corinth"]), none_of("material", ["gold"])])

  loaded = save_and_load(index)
  expect loaded.ids() == ["", "pot", "urn"]
  expect loaded.get("") == [exactly("", "")]
  expect loaded.get("pot")
    == [one_of("region", ["Attica", "Corinth"]), none_of("material", ["gold"])]
  expect loaded.get("urn") == []
}
