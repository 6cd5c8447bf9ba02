import ../uncertain { exactly, none_of, unknown }

test "a conflict names the first field with nothing in common" {
  facts = Description.of([exactly("region", "Attica"), exactly("material", "clay")])
  pot = Record.of(facts)
  other = Description.of([
    exactly("maker", "Exekias"),
    exactly("material", "gold"),
    exactly("region", "Crete"),
  ])
  expect pot.conflict_with(other) == "material"
  expect pot.conflict_with(facts) is none
}

test "a field has no entry until something is ruled out of it" {
  var pot = Record.of(Description.of([unknown("maker")]))
  if edit pot.options_to_restrict("maker", unknown_values) is some(options) {
    options.restrict(unknown_values)
  }

  expect pot.fields.is_empty()

  limit = none_of("maker", ["Exekias"]).values
  if edit pot.options_to_restrict("maker", limit) is some(options) { options.restrict(limit) }
  expect pot.get("maker") == limit
}
