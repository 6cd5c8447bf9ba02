// Checks that a range acts as a list of its numbers does, by keeping one index of each kind.

import random
import uncertain { Condition, Index, Range, between, in_ranges, none_of, one_of, outside }

// The same conditions, first as they're drawn and then with each range written out.
data Twins { ranged: List<Condition> = [], listed: List<Condition> = [] }

fn random_range(edit rng: random.Rng) -> Range {
  low = rng.below(80) - 40
  Range { low, high: low + rng.below(1 << rng.below(7)) }
}

fn numbers_in(ranges: [Range]) -> List<Text> {
  ranges.flat_map(range => List.filled_by(range.high - range.low + 1, n => "{range.low + n}"))
}

fn random_values(edit rng: random.Rng) -> List<Text> {
  numbers_in([random_range(edit rng)])[1..]
    + ["07", "-0", "unclear"].filter(_ => rng.below(4) == 0).map(text => "{text}")
}

fn random_twins(edit rng: random.Rng) -> Twins {
  var twins = Twins {}
  for _ in 0..1 + rng.below(2) {
    field = "field {rng.below(2)}"
    ranges = List.filled_by(4, _ => random_range(edit rng))
    some_ranges = ranges[..rng.below(ranges.size)]
    values = random_values(edit rng)
    Range { low, high } = ranges[0]
    (ranged, listed) = match rng.below(5) {
      0 => (between(field, low, high), one_of(field, numbers_in(ranges[..1])))
      1 => (outside(field, low, high), none_of(field, numbers_in(ranges[..1])))
      2 => (in_ranges(field, some_ranges), one_of(field, numbers_in(some_ranges)))
      3 => (one_of(field, values), one_of(field, values))
      else => (none_of(field, values), none_of(field, values))
    }

    twins.ranged.push(ranged)
    twins.listed.push(listed)
  }

  twins
}

// Adds the record, or narrows it if it's there, and returns any refusal.
fn learn(edit index: Index, id: Str, facts: [Condition]) -> Text? {
  if index.has(id) {
    index.narrow(id, facts) catch refusal { return "{refusal}" }
  } else {
    index.add(id, facts) catch refusal { return "{refusal}" }
  }

  none
}

test "ranges and lists give the same matches, unsettled fields, refusals and bounds" {
  var rng = random.new(each(1, 2, 3)), ranged = Index.new(), listed = Index.new()
  for step in 0..2000 {
    id = "item {rng.below(150)}"
    if rng.below(6) == 0 {
      expect ranged.remove(id) == listed.remove(id)
    } else {
      facts = random_twins(edit rng)
      expect learn(edit ranged, id, facts.ranged) == learn(edit listed, id, facts.listed)
      expect ranged.bounds(id, "field 0") == listed.bounds(id, "field 0")
    }

    if step % 10 == 0 {
      query = random_twins(edit rng)
      expected = listed.search(query.listed)
      expect ranged.search(query.ranged) == expected
      expect ranged.search(query.listed) == expected and listed.search(query.ranged) == expected
    }
  }

  expect ranged.size() > 100
}

// Returns the ids that were filled in, or the refusal.
fn fill_in(edit index: Index, fact: Condition) -> Text {
  ids = index.fill_in(fact) catch refusal { return "{refusal}" }
  ids.join(", ")
}

// The indexes are small, since a large one would refuse nearly every short list.
test "ranges and lists fill in the same records, with the same options" (seed: u64) {
  var rng = random.new(seed), ranged = Index.new(), listed = Index.new()
  for _ in 0..5 {
    for _ in 0..4 {
      id = "item {rng.below(20)}"
      facts = random_twins(edit rng)
      expect learn(edit ranged, id, facts.ranged) == learn(edit listed, id, facts.listed)
    }

    facts = random_twins(edit rng)
    expect fill_in(edit ranged, facts.ranged[0]) == fill_in(edit listed, facts.listed[0])

    query = random_twins(edit rng)
    expect ranged.search(query.ranged) == listed.search(query.listed)
  }
}
