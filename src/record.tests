import ../uncertain { exactly, none_of, unknown }

test "a conflict names the first field with nothing in common" {
  facts = Description.of([exactly("region", "Attica"), exactly("material", "clay")])
  pot = Record.of(facts)
  other = Description.of([
    exactly("maker", "Exekias"),
    exactly("material", "gold"),
    exactly("region", "Crete"),
  ])
  expect pot.conflict_with(other) == "material"
  expect pot.conflict_with(facts) is none
}

test "a field has no entry until something is ruled out of it" {
  var pot = Record.of(Description.of([unknown("maker")]))
  pot.narrow("maker", unknown_values, options => options.restrict(unknown_values))
  expect pot.fields.is_empty()

  limit = none_of("maker", ["Exekias"]).values
  pot.narrow("maker", limit, options => options.restrict(limit))
  expect pot.get("maker") == limit
}
