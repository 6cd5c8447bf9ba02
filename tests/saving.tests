// Checks that a record can be written out as text, and rebuilt from that.

import bytes { Bytes }
import codec
import json { Json }
import uncertain {
  Condition, Index, OtherText, Range, Ranged, at_least, at_most, between, exactly, in_ranges,
  none_of, one_of, outside,
}
import ./helpers { range }

data Saved is Json, Bytes { facts: List<Condition> }

fn pot_with(facts: [Condition]) -> List<Condition> {
  var index = Index.new()
  index.add("pot", facts)
  index.get("pot") else panic("it was added")
}

fn samples() -> List<List<Condition>> {
  [
    pot_with([exactly("region", "Attica"), none_of("date", ["-500"])]),
    pot_with([at_most("date", -450), none_of("date", ["-500"])]),
    pot_with([outside("date", 1, 10), none_of("date", ["modern", "11"])]),
    pot_with([one_of("mark", ["7", "007", "8", "3"]), outside("mark", 3, 3)]),
  ]
}

test "a record comes back the same through JSON" {
  for facts in samples() {
    expect pot_with(json.decode<Saved>(json.encode(Saved { facts })).facts) == facts
  }
}

test "a record comes back the same from its ranges and other text" {
  for facts in samples()[1..] {
    [Condition { field, values: :ranged(values) }] = facts else panic("it has one ranged field")
    rebuilt = Ranged.of(values.ranges(), values.other_text()) else panic("its parts fit")
    expect pot_with([Condition { field, values: :ranged(rebuilt) }]) == facts
  }
}

const saved_list = `{"facts":[{"field":"date","values":{"one_of":["-500"]}}]}`
const saved_range = `{"facts":[{"field":"date","values":{"ranged":{"ranges":[{"low":"1","high":"9"}],"other_text":{"one_of":[]}}}}]}`

expect json.encode(Saved { facts: pot_with([exactly("date", "-500")]) }) == saved_list
expect json.encode(Saved { facts: pot_with([between("date", 1, 9)]) }) == saved_range

test "saved ranges may be untidy, but a number among the other text is refused" {
  untidy = saved_range.replace(`{"low":`, `{"low":5,"high":5},{"low":3,"high":4},{"low":`)
  expect json.decode<Saved>(untidy).facts == [between("date", 1, 9)]
  expect json.try_decode<Saved>(saved_range.replace("[]", `["5"]`)) is none
  expect Ranged.of([Range { low: 1, high: 9 }], :none_of(Set.of(["5"]))) is none
}

expect "{between("date", 1, 9).values}"
  == `ranged(ranges [Range { low: 1, high: 9 }] and other text one_of(Set {}))`

// Ends used to be saved without quotes.
const old_urn = `{"facts":[{"field":"date","values":{"ranged":{"ranges":[{"low":-9223372036854775808,"high":-701}],"other_text":{"one_of":[]}}}}]}`

test "a saved record loads, unless it has a backward range" {
  expect pot_with(json.decode<Saved>(old_urn).facts) == [at_most("date", -701)]
  expect json.decode<Saved>(old_urn.replace("-9223372036854775808", "-400")) fails json.Error(e)
    and "{e}" == `"facts[0].values.ranged.ranges[0]": can't have its low end above its high end`
  expect Ranged.of([Range { low: -400, high: -701 }], :one_of(Set())) is none
}

const half_quoted = `{"facts":[{"field":"date","values":{"ranged":{"ranges":[{"low":"-600","high":-450}],"other_text":{"one_of":[]}}}}]}`

test "a range with just one end in quotes loads, and is saved with both in quotes" {
  facts = pot_with(json.decode<Saved>(half_quoted).facts)
  expect facts == [between("date", -600, -450)]
  expect json.encode(Saved { facts }) == half_quoted.replace("-450", `"-450"`)
}

test "a quoted end is refused unless it's a number that keeps the range forward" {
  low = each("-400", "early", "", "-600.5", "-9223372036854775809")
  expect json.decode<Saved>(half_quoted.replace("-600", low)) fails json.Error(_)
}

const old_bytes = "81ac8ca202e5057c784464617465c1ea9c82c5571468c14ca260a102d02520843fffffffffffffff7f39bc02416ec1ea9c82c5571468c161a560a202d02520843fffffffffffffff7f000b1fffffffffffffff7f"

test "ranges are saved as bytes just as they used to be" {
  saved = Saved { facts: [at_most("date", -701), outside("n", 1, 10)] }
  expect codec.hex(bytes.encode(saved)) == old_bytes
  expect bytes.try_decode<Saved>(bytes.encode(saved)) == saved
}

// Rounds each number outside quotes to a float, as a browser's JSON.parse and JSON.stringify do.
fn through_floats(saved: Str) -> Text {
  var rewritten = "", number = "", is_quoted = false
  for c in saved.chars {
    if not is_quoted and (c == '-' or c.is_digit()) {
      number.push_char(c)
      continue
    }

    if number.to_float() is some(rounded) { rewritten.add("{rounded}") }
    number.clear()
    if c == '"' { is_quoted = not is_quoted }
    rewritten.push_char(c)
  }

  rewritten
}

expect through_floats(`[-7,9007199254740993,"9007199254740993"]`)
  == `[-7,9007199254740992,"9007199254740993"]`

// Saves a record with this one fact, passes it through floats, and loads it as "find".
fn load_through_floats(fact: Condition) -> Index {
  saved = json.encode(Saved { facts: pot_with([fact]) })
  var index = Index.new()
  index.add("find", json.decode<Saved>(through_floats(saved)).facts)
  index
}

test "open-ended and large ranges survive a tool that reads numbers as floats" {
  cases: List<(Condition, Range?)> = [
    (at_most("date", -701), range(-9223372036854775808, -701)),
    (at_least("count", 3), range(3, 9223372036854775807)),
    (outside("date", 1, 10), none),
    (
      between("serial", 9007199254740993, 9007199254740995),
      range(9007199254740993, 9007199254740995),
    ),
  ]

  for (fact, bounds) in cases {
    index = load_through_floats(fact)
    expect index.get("find") == [fact]
    expect index.bounds("find", fact.field) == bounds
  }
}

// How a caller might save a field that it has taken apart.
data SavedParts is Json { ranges: List<Range>, other_text: OtherText }

test "any record survives that trip, whole or in parts" (
  ends: List<(Int, Int)>,
  listed: List<Int>,
) {
  ranges = ends.map(((start, end)) => Range { low: min(start, end), high: max(start, end) })
  values = listed.map(number => "{number}") + ["unclear"]
  facts = pot_with(
    [one_of("listed", values), none_of("ruled out", values)]
      + [in_ranges("inside", ranges + [Range { low: 0, high: 0 }]), none_of("outside", values)]
      + ranges.map(range => outside("outside", range.low, range.high))
  )

  expect json.decode<Saved>(through_floats(json.encode(Saved { facts }))).facts == facts
  for fact in facts {
    :ranged(options) = fact.values else continue
    saved = json.encode(SavedParts { ranges: options.ranges(), other_text: options.other_text() })
    parts = json.decode<SavedParts>(through_floats(saved))
    expect Ranged.of(parts.ranges, parts.other_text) == options
  }
}
