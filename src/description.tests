import ../uncertain { exactly, none_of, one_of, unknown }

test "conditions on the same field are intersected" {
  pot = Description.of([
    one_of("region", ["Attica", "Corinth", "Crete"]),
    none_of("material", ["gold"]),
    none_of("region", ["Crete"]),
    none_of("material", ["iron"]),
  ])

  expect pot.get("region") == :one_of(Set.of(["Attica", "Corinth"]))
  expect pot.get("material") == :none_of(Set.of(["gold", "iron"]))
  expect pot.get("maker") == unknown_values
}

test "calling a field unknown is the same as leaving it out" {
  expect Description.of([unknown("maker")]).get("maker") == Description.of([]).get("maker")
}

test "a conflict names the first field with nothing in common" {
  pot = Description.of([exactly("region", "Attica"), exactly("material", "clay")])
  other = Description.of([
    exactly("maker", "Exekias"),
    exactly("material", "gold"),
    exactly("region", "Crete"),
  ])
  expect pot.conflict_with(other) == "material"
  expect pot.conflict_with(pot) is none
}
