// Examples of a search's answers, as a user of the package sees them.

import uncertain { Index, between, exactly, none_of, one_of, outside }
import ./helpers { found }

test "a range still decides the matches of a search by inventory number" {
  var index = Index.new()
  index.add("find 7", [exactly("inventory", "INV-7"), between("date", -693, -643)])
  index.add("find 299", [exactly("inventory", "INV-299"), between("date", -401, -351)])
  index.add("stray", [exactly("date", "-500")])

  seven = exactly("inventory", "INV-7")
  expect found(index, [seven, between("date", -700, -300)]) == "find 7, stray (inventory)"
  expect found(index, [between("date", -380, 0), exactly("inventory", "INV-299")])
    == "find 299 (date)"
  expect found(index, [seven, outside("date", -700, -300)]) == ""
}

test "a search by none_of finds the records that may hold something else" {
  var index = Index.new()
  index.add("cup", [exactly("site", "Olynthus")])
  index.add("pot", [one_of("site", ["Olynthus", "Pella"])])
  index.add("jug", [exactly("site", "Pella")])
  index.add("tile", [none_of("site", ["Olynthus"])])
  index.add("coin", [between("site", 1, 2)])
  index.add("lamp", [])

  expect found(index, [none_of("site", ["Olynthus"])]) == "coin, jug, tile, lamp (site), pot (site)"
  expect found(index, [none_of("site", ["Olynthus", "Pella", "1", "2"])])
    == "lamp (site), tile (site)"
}
