// Examples of ranges, as a user of the package sees them.

import uncertain {
  Condition, Index, NoOptionsLeft, Range, Ranged, at_least, at_most, between, exactly, in_ranges,
  none_of, one_of, outside, unknown,
}
import ./helpers { found, range, rebuild }

const lowest = Int.min_value()
const highest = Int.max_value()

fn ranged_options(index: Index, id: Str, field: Str) -> Ranged {
  some(:ranged(options)) = index.options(id, field) else panic("a range has touched the field")
  options
}

test "ranges and listed years find each other" {
  var index = Index.new()
  index.add("cup", [between("date", -550, -520)])
  index.add("pot", [between("date", -600, -450)])
  index.add("urn", [at_most("date", -700)])
  index.add("coin", [exactly("date", "-500")])
  index.add("lamp", [unknown("date")])

  expect found(index, [between("date", -560, -500)]) == "coin, cup, lamp (date), pot (date)"
  expect found(index, [exactly("date", "-520")]) == "cup (date), lamp (date), pot (date)"
  expect found(index, [at_most("date", -601)]) == "urn, lamp (date)"
}

test "evidence narrows a range, and a refusal changes nothing" {
  var index = Index.new()
  index.add("pot", [between("date", -600, -450), one_of("region", ["Attica", "Corinth"])])
  query = [at_most("date", -500), exactly("region", "Attica")]
  expect found(index, query) == "pot (date, region)"

  index.narrow("pot", [at_least("date", -530)])
  index.narrow("pot", [at_most("date", -500)])
  expect found(index, query) == "pot (region)"
  expect index.bounds("pot", "date") == range(-530, -500)

  evidence = [exactly("region", "Attica"), at_least("date", -499)]
  expect index.narrow("pot", evidence) fails NoOptionsLeft { id: "pot", field: "date" }
  expect index.options("pot", "region") == :one_of(Set.of(["Attica", "Corinth"]))
}

test "a list can cover a range, or use it up" {
  var index = Index.new()
  index.add("jug", [between("handles", 1, 3)])
  expect found(index, [one_of("handles", ["1", "2", "3"])]) == "jug"
  expect found(index, [one_of("handles", ["1", "3"])]) == "jug (handles)"

  index.narrow("jug", [none_of("handles", ["1", "3"])])
  expect found(index, [exactly("handles", "2")]) == "jug"
  expect index.bounds("jug", "handles") == range(2, 2)
  expect index.narrow("jug", [none_of("handles", ["2"])]) fails NoOptionsLeft {
    id: "jug",
    field: "handles",
  }
}

test "text that only looks like a number lies in no range" {
  var index = Index.new()
  index.add("tag", [one_of("mark", ["7", "007", "unclear"])])
  expect found(index, [between("mark", 0, 10)]) == "tag (mark)"
  expect index.bounds("tag", "mark") is none

  index.narrow("tag", [between("mark", 0, 10)])
  marks = ranged_options(index, "tag", "mark")
  expect marks.ranges() == [range(7, 7)] and marks.other_text() == :one_of(Set())
  expect index.bounds("tag", "mark") == range(7, 7)

  for mark in ["-0", "+7", "7.0", "9223372036854775808"] {
    index.add(mark, [exactly("mark", mark)])
  }

  expect found(index, [at_least("mark", -5)]) == "tag"
  expect found(index, [outside("mark", 0, 10)]) == "+7, -0, 7.0, 9223372036854775808"
}

test "several ranges read back joined and in order, and can be added to a new index" {
  var index = Index.new()
  dates = [range(151, 200), range(-450, -400), range(120, 130), range(100, 150)]
  index.add("statue", [in_ranges("date", dates)])

  for catalog in [index, rebuild(index)] {
    expect ranged_options(catalog, "statue", "date").ranges()
      == [range(-450, -400), range(100, 200)]
    expect catalog.bounds("statue", "date") == range(-450, 200)
    expect found(catalog, [between("date", -399, 99)]) == ""
    expect found(catalog, [outside("date", -399, 99)]) == "statue"
    expect found(catalog, [at_most("date", 0)]) == "statue (date)"
  }
}

test "an unknown field may still hold other text once a range is ruled out" {
  var index = Index.new()
  index.add("lamp", [])
  expect found(index, [between("date", lowest, highest)]) == "lamp (date)"

  index.narrow("lamp", [outside("date", 1, 10), none_of("date", ["modern"])])
  expect found(index, [outside("date", 2, 9)]) == "lamp"
  expect found(index, [at_least("date", 11)]) == "lamp (date)"
  expect found(index, [between("date", 1, 10)]) == ""
  expect found(index, [exactly("date", "modern")]) == ""

  dates = index.options("lamp", "date") else panic("it was added")
  expect dates.has("0") and dates.has("11") and dates.has("05") and not dates.has("5")
  expect index.bounds("lamp", "date") is none
}

test "a range reaches as far as the highest number" {
  var index = Index.new()
  index.add("hoard", [at_least("count", 0)])
  index.narrow("hoard", [outside("count", 1, 9223372036854775806)])
  expect found(index, [one_of("count", ["0", "9223372036854775807"])]) == "hoard"
  expect index.bounds("hoard", "count") == range(0, highest)
  expect index.narrow("hoard", [outside("count", 0, 9223372036854775807)]) fails NoOptionsLeft {
    id: "hoard",
    field: "count",
  }
}

test "ruling out a year in the middle of a range drops just that year" {
  var index = Index.new()
  index.add("pot", [between("date", -600, -450), none_of("date", ["-500"])])
  expect ranged_options(index, "pot", "date").ranges() == [range(-600, -501), range(-499, -450)]
}

test "listed numbers have bounds too, but a missing record or an unknown field has none" {
  var index = Index.new()
  index.add("coin", [one_of("date", ["9", "-20", "100", "-3"])])
  expect index.bounds("coin", "date") == range(-20, 100)
  expect index.bounds("coin", "weight") is none and index.bounds("urn", "date") is none
}

test "ruling out each number of a range rules out the range" {
  (low, high) = each((-1, 1), (lowest, lowest + 2), (highest - 2, highest))
  var index = Index.new()
  index.add("lamp", [none_of("date", ["{low}", "{low + 1}", "{high}", "modern"])])
  index.add("urn", [none_of("date", ["{low}", "{high}"])])

  others = outside("date", low, high)
  expect found(index, [between("date", low, high)]) == "urn (date)"
  expect found(index, [others, none_of("date", ["modern"])]) == "lamp, urn (date)"
  expect found(index, [others, none_of("date", ["late"])]) == "lamp (date), urn (date)"
}

test "a range that rules nothing out touches a known field, but not an unknown one" {
  every_value = try Ranged.of([range(lowest, highest)], :none_of(Set()))
  var index = Index.new()
  index.add("coin", [exactly("date", "150")])
  index.narrow("coin", [
    Condition { field: "date", values: :ranged(every_value) },
    Condition { field: "weight", values: :ranged(every_value) },
  ])

  expect index.get("coin") == [between("date", 150, 150)]
}
