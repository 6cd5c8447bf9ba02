// Examples of a search's answers, as a user of the package sees them.

import uncertain { Index, Matches, PossibleMatch, between, exactly, none_of, one_of, outside }
import ./helpers { found, museum }

test "a possible match is decided as evidence arrives" {
  var index = museum()
  attic_clay = [exactly("region", "Attica"), exactly("material", "clay")]
  expect index.search(attic_clay) == Matches {
    certain: ["cup"],
    possible: [PossibleMatch { id: "pot", unsettled: ["region", "material"] }],
  }

  index.narrow("pot", [exactly("material", "clay")])
  expect index.search(attic_clay).possible == [PossibleMatch { id: "pot", unsettled: ["region"] }]

  index.narrow("pot", [none_of("region", ["Corinth"])])
  expect index.search(attic_clay) == Matches { certain: ["cup", "pot"], possible: [] }
  expect index.search([exactly("region", "Corinth")])
    == Matches { certain: ["helmet"], possible: [] }
}

expect museum().search([]) == Matches { certain: ["cup", "helmet", "pot"], possible: [] }
expect museum().search([one_of("material", [])]) == Matches { certain: [], possible: [] }
expect museum().search([exactly("maker", "Exekias")]).possible.size == 3
expect Index.new().search([exactly("region", "Attica")]) == Matches { certain: [], possible: [] }

test "empty text is an id, a field and a value like any other" {
  var index = Index.new()
  index.add("", [exactly("", "")])
  expect index.search([exactly("", "")]) == Matches { certain: [""], possible: [] }
  expect index.search([exactly("", " ")]) == Matches { certain: [], possible: [] }
}

test "a range still decides the matches of a search by inventory number" {
  var index = Index.new()
  index.add("find 7", [exactly("inventory", "INV-7"), between("date", -693, -643)])
  index.add("find 299", [exactly("inventory", "INV-299"), between("date", -401, -351)])
  index.add("stray", [exactly("date", "-500")])

  seven = exactly("inventory", "INV-7")
  expect found(index, [seven, between("date", -700, -300)]) == "find 7, stray (inventory)"
  expect found(index, [between("date", -380, 0), exactly("inventory", "INV-299")])
    == "find 299 (date)"
  expect found(index, [seven, outside("date", -700, -300)]) == ""
}

test "a search by none_of finds the records that may hold something else" {
  var index = Index.new()
  index.add("cup", [exactly("site", "Olynthus")])
  index.add("pot", [one_of("site", ["Olynthus", "Pella"])])
  index.add("jug", [exactly("site", "Pella")])
  index.add("tile", [none_of("site", ["Olynthus"])])
  index.add("coin", [between("site", 1, 2)])
  index.add("lamp", [])

  expect found(index, [none_of("site", ["Olynthus"])]) == "coin, jug, tile, lamp (site), pot (site)"
  expect found(index, [none_of("site", ["Olynthus", "Pella", "1", "2"])])
    == "lamp (site), tile (site)"
}
