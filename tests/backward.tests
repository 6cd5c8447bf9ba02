// Checks that a range whose ends are swapped is refused, wherever it's given.

import uncertain {
  BackwardRange, Index, NoOptionsLeft, Range, at_least, between, in_ranges, one_of, outside,
}
import ./helpers { found, range }

fn refusal_of<E: Shown>(call: fn() fails E) -> Text {
  call() catch refusal { return "{refusal}" }
  "accepted"
}

test "swapped years are refused in a query and in filling in" {
  var index = Index.new()
  index.add("pot", [between("date", -600, -450)])
  index.add("lamp", [])

  refusal = "field date has a backward range, from -300 down to -700"
  expect refusal_of(() => { _ = index.search([between("date", -300, -700)]) }) == refusal
  expect refusal_of(() => { _ = index.search([outside("date", -300, -700)]) }) == refusal
  expect refusal_of(() => { index.fill_in(between("date", -300, -700)) }) == refusal
  expect refusal_of(() => { index.fill_in(outside("date", -300, -700)) }) == refusal
  expect found(index, [between("date", -700, -300)]) == "pot, lamp (date)"
  expect found(index, [between("date", -500, -500)]) == "lamp (date), pot (date)"
}

test "swapped years are refused in facts and evidence, and the first such range is named" {
  var index = Index.new()
  swapped = [range(100, 200), range(-400, -450), range(9, 8)]
  expect refusal_of(() => index.add("statue", [in_ranges("date", swapped)]))
    == "field date has a backward range, from -400 down to -450"
  expect index.size() == 0

  index.add("statue", [in_ranges("date", [range(100, 200), range(-450, -400)])])
  expect found(index, [at_least("date", 0)]) == "statue (date)"
  expect refusal_of(() => index.narrow("statue", [outside("date", -410, -420)]))
    == "field date has a backward range, from -410 down to -420"
  expect index.get("statue") == [in_ranges("date", [range(-450, -400), range(100, 200)])]
  expect found(index, [in_ranges("date", [])]) == ""
}

test "a range is refused if it's backward by just one, and not if its ends are equal" {
  low = each(Int.min_value() + 1, 0, Int.max_value())
  refusal = BackwardRange { field: "date", low, high: low - 1 }
  expect between("date", low, low - 1) fails BackwardRange(given) and given == refusal
  expect outside("date", low, low - 1) fails BackwardRange(given) and given == refusal
  expect between("date", low, low).values.has("{low}")
  expect not outside("date", low, low).values.has("{low}")
}

test "an empty list of ranges acts as an empty list of values" {
  var index = Index.new()
  expect index.add("bowl", [in_ranges("date", [])]) fails NoOptionsLeft {
    id: "bowl",
    field: "date",
  }

  expect index.size() == 0
}

test "a backward range is refused ahead of a wrong id or an empty field" {
  var index = Index.new()
  index.add("pot", [])

  refusal = "field date has a backward range, from 9 down to 8"
  nothing = one_of("material", [])
  expect refusal_of(() => index.add("pot", [nothing, between("date", 9, 8)])) == refusal
  expect refusal_of(() => index.narrow("urn", [outside("date", 9, 8)])) == refusal
  expect index.ids() == ["pot"] and index.get("pot") == []
}
