// Examples of adding, narrowing, reading and removing records, as a user of the package sees them.

import uncertain {
  Condition, DuplicateId, Index, Matches, NoOptionsLeft, NoSuchRecord, PossibleMatch, between,
  exactly, none_of, one_of, unknown,
}
import ./helpers { museum }

fn contents(index: Index) -> List<(Text, List<Condition>?)> {
  index.ids().map(id => (id, index.get(id)))
}

test "a stored record can be read back" {
  index = museum()
  expect index.size() == 3 and index.ids() == ["cup", "helmet", "pot"]
  expect index.get("pot") == [one_of("region", ["Attica", "Corinth"])]
  expect index.options("cup", "material") == :one_of(Set.of(["clay"]))
  expect index.options("pot", "material") == :none_of(Set())
  expect index.get("urn") is none and index.options("urn", "region") is none
}

test "a record is refused if its id is taken or its facts contradict each other" {
  var index = museum()
  expect index.add("pot", []) fails DuplicateId { id: "pot" }
  expect index.add("urn", [one_of("age", [])]) fails NoOptionsLeft { id: "urn", field: "age" }
  expect index.add("urn", [exactly("age", "old"), none_of("age", ["old"])]) fails NoOptionsLeft {
    id: "urn",
    field: "age",
  }

  expect contents(index) == contents(museum())
}

test "evidence drops options, and never adds one" {
  var index = museum()
  index.narrow("pot", [one_of("region", ["Corinth", "Crete"]), none_of("material", ["gold"])])
  expect index.get("pot") == [exactly("region", "Corinth"), none_of("material", ["gold"])]

  index.narrow("pot", [one_of("material", ["gold", "clay"]), unknown("region")])
  expect index.get("pot") == [exactly("region", "Corinth"), exactly("material", "clay")]
}

test "a refused narrowing changes nothing, even in the fields that it fits" {
  var index = museum()
  evidence = [exactly("material", "clay"), none_of("region", ["Attica", "Corinth"])]
  expect index.narrow("pot", evidence) fails NoOptionsLeft { id: "pot", field: "region" }
  expect index.narrow("urn", []) fails NoSuchRecord { id: "urn" }
  expect contents(index) == contents(museum())
}

test "a refusal blames the field that's left empty, wherever that's mentioned" {
  var index = museum()
  var conditions: List<Condition> = [exactly("age", "old"), exactly("material", "clay")]
  conditions.insert(each(0, 1, 2), one_of("region", []))
  expect index.add("urn", conditions) fails NoOptionsLeft { id: "urn", field: "region" }
  expect index.narrow("pot", conditions) fails NoOptionsLeft { id: "pot", field: "region" }
}

// The cup has its region first, and the region is also the first to run out.
test "of several empty fields, a refusal blames the one that's mentioned first" {
  var index = museum()
  conditions = [
    exactly("maker", "Exekias"),
    unknown("material"),
    one_of("region", []),
    one_of("age", []),
    one_of("material", []),
  ]

  expect index.add("urn", conditions) fails NoOptionsLeft { id: "urn", field: "material" }
  expect index.narrow("cup", conditions) fails NoOptionsLeft { id: "cup", field: "material" }
}

test "an unknown field isn't read back, but still has its place in a query or a refusal" {
  var index = Index.new()
  index.add("lamp", [unknown("region"), exactly("material", "clay"), unknown("date")])
  expect index.get("lamp") == [exactly("material", "clay")]

  query = [unknown("date"), exactly("region", "Attica"), between("date", 1, 9)]
  expect index.search(query) == Matches {
    certain: [],
    possible: [PossibleMatch { id: "lamp", unsettled: ["date", "region"] }],
  }

  facts = [unknown("region"), one_of("material", []), one_of("region", [])]
  expect index.add("bowl", facts) fails NoOptionsLeft { id: "bowl", field: "region" }
  expect index.fill_in(exactly("region", "Attica")) == ["lamp"]
}

test "a wrong id is reported ahead of an empty field" {
  var index = museum()
  expect index.add("pot", [one_of("age", [])]) fails DuplicateId { id: "pot" }
  expect index.narrow("urn", [one_of("age", [])]) fails NoSuchRecord { id: "urn" }
}

expect "{DuplicateId { id: "pot" }}" == "there's already a record pot"
expect "{NoSuchRecord { id: "urn" }}" == "there's no record urn"

expect "{NoOptionsLeft { id: "pot", field: "age" }}"
  == "field age of record pot would have no options left"

test "a mistake is corrected by removing the record and adding it again" {
  var index = museum()
  expect index.remove("helmet") and not index.remove("helmet")
  expect index.ids() == ["cup", "pot"]

  index.add("helmet", [exactly("region", "Attica")])
  expect index.search([exactly("region", "Attica"), exactly("material", "clay")]) == Matches {
    certain: ["cup"],
    possible: [
      PossibleMatch { id: "helmet", unsettled: ["material"] },
      PossibleMatch { id: "pot", unsettled: ["region", "material"] },
    ],
  }
}
