import random

fn museum() -> Index {
  var index = Index.new()
  index.add("pot", [one_of("region", ["Attica", "Corinth"]), unknown("material")])
  index.add("helmet", [exactly("region", "Corinth"), exactly("material", "bronze")])
  index.add("cup", [exactly("region", "Attica"), exactly("material", "clay")])
  index
}

test "a stored record can be read back" {
  index = museum()
  expect index.size() == 3 and index.ids() == ["cup", "helmet", "pot"]
  expect index.get("pot") == [one_of("region", ["Attica", "Corinth"])]
  expect index.options("cup", "material") == :one_of(Set.of(["clay"]))
  expect index.options("pot", "material") == :none_of(Set())
  expect index.get("urn") is none and index.options("urn", "region") is none
}

test "a record is refused if its id is taken or its facts contradict each other" {
  var index = museum()
  expect index.add("pot", []) fails DuplicateId { id: "pot" }
  expect index.add("urn", [one_of("age", [])]) fails NoOptionsLeft { id: "urn", field: "age" }
  expect index.add("urn", [exactly("age", "old"), none_of("age", ["old"])]) fails NoOptionsLeft {
    id: "urn",
    field: "age",
  }

  expect index.records == museum().records
}

test "evidence drops options, and never adds one" {
  var index = museum()
  index.narrow("pot", [one_of("region", ["Corinth", "Crete"]), none_of("material", ["gold"])])
  expect index.get("pot") == [exactly("region", "Corinth"), none_of("material", ["gold"])]

  index.narrow("pot", [one_of("material", ["gold", "clay"]), unknown("region")])
  expect index.get("pot") == [exactly("region", "Corinth"), exactly("material", "clay")]
}

test "a refused narrowing changes nothing, even in the fields that it fits" {
  var index = museum()
  evidence = [exactly("material", "clay"), none_of("region", ["Attica", "Corinth"])]
  expect index.narrow("pot", evidence) fails NoOptionsLeft { id: "pot", field: "region" }
  expect index.narrow("urn", []) fails NoSuchRecord { id: "urn" }
  expect index.records == museum().records
}

test "a refusal blames the field that's left empty, wherever that's mentioned" {
  var index = museum()
  var conditions: List<Condition> = [exactly("age", "old"), exactly("material", "clay")]
  conditions.insert(each(0, 1, 2), one_of("region", []))
  expect index.add("urn", conditions) fails NoOptionsLeft { id: "urn", field: "region" }
  expect index.narrow("pot", conditions) fails NoOptionsLeft { id: "pot", field: "region" }
}

// The cup has its region first, and the region is also the first to run out.
test "of several empty fields, a refusal blames the one that's mentioned first" {
  var index = museum()
  conditions = [
    exactly("maker", "Exekias"),
    unknown("material"),
    one_of("region", []),
    one_of("age", []),
    one_of("material", []),
  ]

  expect index.add("urn", conditions) fails NoOptionsLeft { id: "urn", field: "material" }
  expect index.narrow("cup", conditions) fails NoOptionsLeft { id: "cup", field: "material" }
}

test "an unknown field isn't read back, but still has its place in a query or a refusal" {
  var index = Index.new()
  index.add("lamp", [unknown("region"), exactly("material", "clay"), unknown("date")])
  expect index.get("lamp") == [exactly("material", "clay")]

  query = [unknown("date"), exactly("region", "Attica"), between("date", 1, 9)]
  expect index.search(query) == Matches {
    certain: [],
    possible: [PossibleMatch { id: "lamp", unsettled: ["date", "region"] }],
  }

  facts = [unknown("region"), one_of("material", []), one_of("region", [])]
  expect index.add("bowl", facts) fails NoOptionsLeft { id: "bowl", field: "region" }
  expect index.fill_in(exactly("region", "Attica")) == ["lamp"]
}

test "a wrong id is reported ahead of an empty field" {
  var index = museum()
  expect index.add("pot", [one_of("age", [])]) fails DuplicateId { id: "pot" }
  expect index.narrow("urn", [one_of("age", [])]) fails NoSuchRecord { id: "urn" }
}

expect "{DuplicateId { id: "pot" }}" == "there's already a record pot"
expect "{NoSuchRecord { id: "urn" }}" == "there's no record urn"

expect "{NoOptionsLeft { id: "pot", field: "age" }}"
  == "field age of record pot would have no options left"

test "a possible match is decided as evidence arrives" {
  var index = museum()
  attic_clay = [exactly("region", "Attica"), exactly("material", "clay")]
  expect index.search(attic_clay) == Matches {
    certain: ["cup"],
    possible: [PossibleMatch { id: "pot", unsettled: ["region", "material"] }],
  }

  index.narrow("pot", [exactly("material", "clay")])
  expect index.search(attic_clay).possible == [PossibleMatch { id: "pot", unsettled: ["region"] }]

  index.narrow("pot", [none_of("region", ["Corinth"])])
  expect index.search(attic_clay) == Matches { certain: ["cup", "pot"], possible: [] }
  expect index.search([exactly("region", "Corinth")])
    == Matches { certain: ["helmet"], possible: [] }
}

expect museum().search([]) == Matches { certain: ["cup", "helmet", "pot"], possible: [] }
expect museum().search([one_of("material", [])]) == Matches { certain: [], possible: [] }
expect museum().search([exactly("maker", "Exekias")]).possible.size == 3
expect Index.new().search([exactly("region", "Attica")]) == Matches { certain: [], possible: [] }

test "a mistake is corrected by removing the record and adding it again" {
  var index = museum()
  expect index.remove("helmet") and not index.remove("helmet")
  expect index.ids() == ["cup", "pot"]

  index.add("helmet", [exactly("region", "Attica")])
  expect index.search([exactly("region", "Attica"), exactly("material", "clay")]) == Matches {
    certain: ["cup"],
    possible: [
      PossibleMatch { id: "helmet", unsettled: ["material"] },
      PossibleMatch { id: "pot", unsettled: ["region", "material"] },
    ],
  }
}

fn random_lists(edit rng: random.Rng) -> List<Condition> {
  List.filled_by(1 + rng.below(3), _ => {
    field = "field {rng.below(4)}"
    values = List.filled_by(1 + rng.below(3), _ => "value {rng.below(6)}")
    if rng.below(5) == 0 { none_of(field, values) } else { one_of(field, values) }
  })
}

fn random_dates(edit rng: random.Rng) -> List<Condition> {
  List.filled_by(1 + rng.below(3), _ => {
    field = "field {rng.below(4)}"
    values = List.filled_by(1 + rng.below(6), _ => "{rng.below(20)}") + ["value {rng.below(2)}"]
    low = rng.below(20)
    match rng.below(4) {
      0 => one_of(field, values)
      1 => none_of(field, values)
      2 => between(field, low - 10, low + rng.below(10))
      else => outside(field, low, low + rng.below(4))
    }
  })
}

fn random_conditions(edit rng: random.Rng, has_dates: Bool) -> List<Condition> {
  if has_dates { random_dates(edit rng) } else { random_lists(edit rng) }
}

fn search_by_scanning(index: Index, conditions: [Condition]) -> Matches {
  var query = Query(conditions)
  var matches = Matches { certain: [], possible: [] }
  for id in index.ids() {
    match query.judge(index.records[id]) {
      :certain => matches.certain.push(id)
      :possible(unsettled) => matches.possible.push(PossibleMatch { id, unsettled })
      :excluded => {}
    }
  }

  matches
}

// The postings that these records would have if none had ever been narrowed or removed.
fn fresh_postings(index: Index) -> Postings {
  var postings = Postings()
  for position, record in index.records.values() { postings.add(index.rows.at(position), record) }
  postings
}

// The model in tests/ has three records, so its rows never leave the first word of a bit set.
test "the postings change no answer while hundreds of records come and go" {
  has_dates = each(false, true)
  var rng = random.new(each(1, 2, 3)), index = Index.new()
  for step in 0..3000 {
    id = "item {rng.below(400)}"
    if not index.has(id) {
      index.add(id, random_conditions(edit rng, has_dates)) catch NoOptionsLeft(_) {}
    } else if rng.below(3) == 0 {
      index.remove(id)
    } else {
      index.narrow(id, random_conditions(edit rng, has_dates)) catch NoOptionsLeft(_) {}
    }

    if step % 20 == 0 {
      query = random_conditions(edit rng, has_dates)
      expect index.search(query) == search_by_scanning(index, query)
      expect index.postings == fresh_postings(index)
    }
  }

  expect index.size() > 200
  for id in index.ids() { index.remove(id) }
  expect index.postings == Postings()
}

test "filling in files a record under its own row, after a removal has moved it" {
  var index = museum()
  index.remove("pot")
  index.add("urn", [exactly("date", "-250")])
  expect index.fill_in(each(exactly("date", "-500"), between("date", -700, -300)))
    == ["cup", "helmet"]
  expect index.postings == fresh_postings(index)
}

test "empty text is an id, a field and a value like any other" {
  var index = Index.new()
  index.add("", [exactly("", "")])
  expect index.search([exactly("", "")]) == Matches { certain: [""], possible: [] }
  expect index.search([exactly("", " ")]) == Matches { certain: [], possible: [] }
}

// These are in byte order. Many begin alike, or differ only in case, spacing or how an accent is
// written.
const awkward_ids: List<Text> = [
  "",
  " ",
  "Pot",
  "e\u{301}",
  "inventory number 1999.10",
  "inventory number 1999.2",
  "pot",
  "pot ",
  "pot 10",
  "pot 2",
  "pots",
  "z",
  "\u{e9}",
]

// Gives each awkward id these facts, in an order that the seed chooses.
fn shuffled_index(seed: u64, facts: [Condition]) -> Index {
  var rng = random.new(seed), ids = copy awkward_ids, index = Index.new()
  rng.shuffle(edit ids)
  for id in ids { index.add(id, facts) }
  index
}

test "matches are sorted by all the bytes of their ids" (seed: u64) {
  index = shuffled_index(seed, [exactly("region", "Attica")])
  expect index.search([exactly("region", "Attica")]).certain == awkward_ids
  expect index.search([exactly("material", "clay")]).possible.map(found => found.id) == awkward_ids
}

test "every id is listed and counted, even an empty one" (seed: u64) {
  index = shuffled_index(seed, [])
  expect index.ids() == awkward_ids and index.size() == awkward_ids.size
}

test "the ids that were filled in are sorted by all their bytes" (seed: u64) {
  var index = shuffled_index(seed, [])
  expect index.fill_in(exactly("region", "Attica")) == awkward_ids
}
