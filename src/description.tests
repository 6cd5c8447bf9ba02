import ../uncertain { exactly, none_of, one_of, unknown }

test "conditions on the same field are intersected" {
  pot = Description.of([
    one_of("region", ["Attica", "Corinth", "Crete"]),
    none_of("material", ["gold"]),
    none_of("region", ["Crete"]),
    none_of("material", ["iron"]),
  ])

  expect pot.get("region") == :one_of(Set.of(["Attica", "Corinth"]))
  expect pot.get("material") == :none_of(Set.of(["gold", "iron"]))
  expect pot.get("maker") == unknown_values
}

test "calling a field unknown is the same as leaving it out" {
  expect Description.of([unknown("maker")]).get("maker") == Description.of([]).get("maker")
}

test "the first empty field is the first that's mentioned, even as unknown" {
  facts = [exactly("maker", "Exekias"), unknown("age"), one_of("region", []), one_of("age", [])]
  expect Description.of(facts).first_empty_field() == "age"
  expect Description.of(facts[..2]).first_empty_field() is none
}
