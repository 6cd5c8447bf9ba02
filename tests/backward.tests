// Checks that a range whose ends are swapped is refused, wherever it's given.

import uncertain { Index, Range, at_least, between, in_ranges, outside }
import ./helpers { found }

fn range(low: Int, high: Int) -> Range { Range { low, high } }

fn refusal_of<E: Shown>(call: fn() fails E) -> Text {
  call() catch refusal { return "{refusal}" }
  "accepted"
}

test "swapped years are refused in filling in" {
  var index = Index.new()
  index.add("pot", [between("date", -600, -450)])
  index.add("lamp", [])

  refusal = "field date has a backward range, from -300 down to -700"
  expect refusal_of(() => { index.fill_in(between("date", -300, -700)) }) == refusal
  expect refusal_of(() => { index.fill_in(outside("date", -300, -700)) }) == refusal
  expect found(index, [between("date", -700, -300)]) == "pot, lamp (date)"
  expect found(index, [between("date", -500, -500)]) == "lamp (date), pot (date)"
}

test "swapped years are refused in facts and evidence, and the first such range is named" {
  var index = Index.new()
  swapped = [range(100, 200), range(-400, -450), range(9, 8)]
  expect refusal_of(() => index.add("statue", [in_ranges("date", swapped)]))
    == "field date has a backward range, from -400 down to -450"
  expect index.size() == 0

  index.add("statue", [in_ranges("date", [range(100, 200), range(-450, -400)])])
  expect found(index, [at_least("date", 0)]) == "statue (date)"
  expect refusal_of(() => index.narrow("statue", [outside("date", -410, -420)]))
    == "field date has a backward range, from -410 down to -420"
  expect index.get("statue") == [in_ranges("date", [range(-450, -400), range(100, 200)])]
  expect found(index, [in_ranges("date", [])]) == ""
}
