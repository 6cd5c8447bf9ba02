// Examples of filling in a field, as a user of the package sees them.

import uncertain {
  Index, NoOptionsLeft, Range, at_least, at_most, between, exactly, in_ranges, none_of, one_of,
  outside, unknown,
}
import ./helpers { found, rebuild }

test "a missing or unknown field is filled in, and a listed one stays as it is" {
  var index = Index.new()
  index.add("cup", [exactly("region", "Attica")])
  index.add("pot", [one_of("region", ["Attica", "Corinth"])])
  index.add("lamp", [])
  index.add("bowl", [unknown("region")])

  expect index.fill_in(exactly("region", "Corinth")) == ["bowl", "lamp"]
  expect found(index, [exactly("region", "Corinth")]) == "bowl, lamp, pot (region)"
  expect found(index, [exactly("region", "Attica")]) == "cup, pot (region)"
}

test "a site's dates go to the undated finds, whether or not the others agree with them" {
  var index = Index.new()
  index.add("coin", [exactly("date", "-250")])
  index.add("urn", [at_most("date", -650)])
  index.add("lamp", [exactly("material", "clay")])
  expect found(index, [between("date", 100, 200)]) == "lamp (date)"

  expect index.fill_in(between("date", -700, -300)) == ["lamp"]
  expect found(index, [between("date", 100, 200)]) == ""
  expect index.bounds("lamp", "date") == Range { low: -700, high: -300 }
  expect index.options("lamp", "material") == :one_of(Set.of(["clay"]))
  expect found(index, [between("date", -700, -300)]) == "lamp, urn (date)"
}

test "a field that only rules values out is open, and can be narrowed once it's filled in" {
  var index = Index.new()
  index.add("jug", [none_of("region", ["Crete"])])
  expect index.fill_in(one_of("region", ["Attica", "Corinth"])) == ["jug"]
  expect found(index, [exactly("region", "Attica")]) == "jug (region)"

  index.narrow("jug", [none_of("region", ["Corinth"])])
  expect found(index, [exactly("region", "Attica")]) == "jug"
}

test "a field that's only outside a range is open, and is saved as it was filled in" {
  var index = Index.new()
  index.add("tile", [outside("date", 1, 10)])
  index.add("bead", [outside("date", 1, 10), at_least("date", 0)])
  expect index.fill_in(between("date", 100, 200)) == ["tile"]

  for catalog in [index, rebuild(index)] {
    expect found(catalog, [between("date", 100, 200)]) == "tile, bead (date)"
  }
}

test "filling in acts once, on the records that are there" {
  var index = Index.new()
  index.add("lamp", [])
  expect index.fill_in(exactly("region", "Attica")) == ["lamp"]
  expect index.fill_in(exactly("region", "Corinth")) == []

  index.add("vase", [])
  expect found(index, [exactly("region", "Attica")]) == "lamp, vase (region)"
}

test "a field stays open if filling in only rules values out" {
  var index = Index.new()
  index.add("lamp", [])
  expect index.fill_in(unknown("material")) == []
  expect index.fill_in(none_of("material", ["plastic"])) == ["lamp"]
  expect found(index, [exactly("material", "plastic")]) == ""
  expect index.fill_in(none_of("material", ["plastic"])) == []
  expect index.fill_in(exactly("material", "clay")) == ["lamp"]
}

test "a field that no record mentions is filled in for all of them" {
  var index = Index.new()
  expect index.fill_in(exactly("site", "Olynthus")) == []

  index.add("cup", [exactly("material", "clay")])
  index.add("amphora", [exactly("material", "clay")])
  expect index.fill_in(exactly("site", "Olynthus")) == ["amphora", "cup"]
}

test "what a record has ruled out stays ruled out" {
  var index = Index.new()
  index.add("jug", [none_of("region", ["Crete"]), outside("date", 1, 10)])
  expect index.fill_in(one_of("region", ["Attica", "Crete"])) == ["jug"]
  expect index.fill_in(between("date", 5, 20)) == ["jug"]
  expect index.get("jug") == [exactly("region", "Attica"), between("date", 11, 20)]
}

test "if a record would have no options left, none is filled in, and the lowest id is blamed" {
  var index = Index.new()
  index.add("bowl", [])
  for id in ["pot", "jug", "urn"] { index.add(id, [none_of("region", ["Crete"])]) }
  index.add("vase", [])

  expect index.fill_in(exactly("region", "Crete")) fails NoOptionsLeft {
    id: "jug",
    field: "region",
  }

  expect found(index, [exactly("region", "Crete")]) == "bowl (region), vase (region)"
}

test "a condition that allows nothing is refused only if the field is open somewhere" {
  nothing = each(one_of("date", []), in_ranges("date", []))
  var index = Index.new()
  index.add("coin", [exactly("date", "-250")])
  expect index.fill_in(nothing) == []

  index.add("lamp", [])
  expect index.fill_in(nothing) fails NoOptionsLeft { id: "lamp", field: "date" }
}

test "ruling out the same values in other words changes nothing" {
  listed = none_of("date", ["1", "2"])
  ranged = outside("date", 1, 2)
  var index = Index.new()
  index.add("bead", [listed])
  index.add("tile", [ranged])

  expect index.fill_in(listed) == [] and index.fill_in(ranged) == []
  expect index.get("bead") == [listed] and index.get("tile") == [ranged]
}
