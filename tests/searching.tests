// Examples of a search's answers, as a user of the package sees them.

import uncertain {
  Index, Matches, PossibleMatch, between, exactly, none_of, one_of, outside, unknown,
}
import ./helpers { found, museum }

test "a possible match is decided as evidence arrives" {
  var index = museum()
  attic_clay = [exactly("region", "Attica"), exactly("material", "clay")]
  expect index.search(attic_clay) == Matches {
    certain: ["cup"],
    possible: [PossibleMatch { id: "pot", unsettled: ["region", "material"] }],
  }

  index.narrow("pot", [exactly("material", "clay")])
  expect index.search(attic_clay).possible == [PossibleMatch { id: "pot", unsettled: ["region"] }]

  index.narrow("pot", [none_of("region", ["Corinth"])])
  expect index.search(attic_clay) == Matches { certain: ["cup", "pot"], possible: [] }
  expect index.search([exactly("region", "Corinth")])
    == Matches { certain: ["helmet"], possible: [] }
}

expect museum().search([]) == Matches { certain: ["cup", "helmet", "pot"], possible: [] }
expect museum().search([one_of("material", [])]) == Matches { certain: [], possible: [] }
expect museum().search([exactly("maker", "Exekias")]).possible.size == 3
expect Index.new().search([exactly("region", "Attica")]) == Matches { certain: [], possible: [] }

test "empty text is an id, a field and a value like any other" {
  var index = Index.new()
  index.add("", [exactly("", "")])
  expect index.search([exactly("", "")]) == Matches { certain: [""], possible: [] }
  expect index.search([exactly("", " ")]) == Matches { certain: [], possible: [] }
}

test "a range still decides the matches of a search by inventory number" {
  var index = Index.new()
  index.add("find 7", [exactly("inventory", "INV-7"), between("date", -693, -643)])
  index.add("find 299", [exactly("inventory", "INV-299"), between("date", -401, -351)])
  index.add("stray", [exactly("date", "-500")])

  seven = exactly("inventory", "INV-7")
  expect found(index, [seven, between("date", -700, -300)]) == "find 7, stray (inventory)"
  expect found(index, [between("date", -380, 0), exactly("inventory", "INV-299")])
    == "find 299 (date)"
  expect found(index, [seven, outside("date", -700, -300)]) == ""
}

test "a search by none_of finds the records that may hold something else" {
  var index = Index.new()
  index.add("cup", [exactly("site", "Olynthus")])
  index.add("pot", [one_of("site", ["Olynthus", "Pella"])])
  index.add("jug", [exactly("site", "Pella")])
  index.add("tile", [none_of("site", ["Olynthus"])])
  index.add("coin", [between("site", 1, 2)])
  index.add("lamp", [])

  expect found(index, [none_of("site", ["Olynthus"])]) == "coin, jug, tile, lamp (site), pot (site)"
  expect found(index, [none_of("site", ["Olynthus", "Pella", "1", "2"])])
    == "lamp (site), tile (site)"
}

test "a misspelled field is accepted, and is a field of its own" {
  var index = Index.new()
  index.add("pot", [one_of("region", ["Attica", "Corinth"])])
  index.narrow("pot", [exactly("regoin", "Attica")])
  expect index.get("pot") == [one_of("region", ["Attica", "Corinth"]), exactly("regoin", "Attica")]

  expect found(index, [exactly("region", "Attica")]) == "pot (region)"
  expect found(index, [exactly("regoin", "Attica")]) == "pot"
  expect found(index, [exactly("materail", "clay")]) == "pot (materail)"
}

test "an empty value isn't unknown" {
  var index = Index.new()
  index.add("coin", [exactly("date", "")])
  index.add("lamp", [unknown("date")])
  expect found(index, [between("date", 100, 200)]) == "lamp (date)"
  expect found(index, [outside("date", 100, 200)]) == "coin, lamp (date)"
  expect index.bounds("coin", "date") is none

  expect index.fill_in(between("date", 100, 200)) == ["lamp"]
  expect found(index, [exactly("date", "")]) == "coin"
}

test "a list and a range on one field are judged together, in either order" {
  var index = Index.new()
  index.add("coin", [exactly("date", "150")])
  index.add("pot", [between("date", 140, 160)])
  index.add("tag", [one_of("date", ["150", "modern"])])
  index.add("urn", [exactly("date", "300")])

  listed = one_of("date", ["150", "300", "modern"])
  (ranged, expected) = each(
    (between("date", 100, 200), "coin, pot (date), tag (date)"),
    (outside("date", 100, 200), "urn, tag (date)"),
  )

  expect found(index, [listed, ranged]) == expected
  expect found(index, [ranged, listed]) == expected
}

test "unsettled fields are in the query's order, whichever field excluded the record before" {
  var index = Index.new()
  attic = exactly("region", "Attica")
  clay = exactly("material", "clay")
  index.add("bowl", [attic, none_of("material", ["clay"])])
  index.add("cup", [])
  index.add("jug", [none_of("region", ["Attica"]), clay])
  index.add("pot", [attic, clay])
  index.add("urn", [])

  expect found(index, [attic, clay]) == "pot, cup (region, material), urn (region, material)"
  expect found(index, [clay, attic]) == "pot, cup (material, region), urn (material, region)"
}

test "two ways of writing an accent are different values" {
  var index = Index.new()
  index.add("vase", [exactly("town", "Orl\u{e9}ans")])
  expect found(index, [exactly("town", "Orl\u{e9}ans")]) == "vase"
  expect found(index, [exactly("town", "Orle\u{301}ans")]) == ""
  expect found(index, [none_of("town", ["Orle\u{301}ans"])]) == "vase"
}
