// Checks that every call returns its ids in byte order.

import random
import uncertain { Condition, Index, exactly }

// These are in byte order. Many begin alike, or differ only in case, spacing or how an accent is
// written.
const awkward_ids: List<Text> = [
  "",
  " ",
  "Pot",
  "e\u{301}",
  "inventory number 1999.10",
  "inventory number 1999.2",
  "pot",
  "pot ",
  "pot 10",
  "pot 2",
  "pots",
  "z",
  "\u{e9}",
]

// Gives each awkward id these facts, in an order that the seed chooses.
fn shuffled_index(seed: u64, facts: [Condition]) -> Index {
  var rng = random.new(seed), ids = copy awkward_ids, index = Index.new()
  rng.shuffle(edit ids)
  for id in ids { index.add(id, facts) }
  index
}

test "matches are sorted by all the bytes of their ids" (seed: u64) {
  index = shuffled_index(seed, [exactly("region", "Attica")])
  expect index.search([exactly("region", "Attica")]).certain == awkward_ids
  expect index.search([exactly("material", "clay")]).possible.map(found => found.id) == awkward_ids
}

test "every id is listed and counted, even an empty one" (seed: u64) {
  index = shuffled_index(seed, [])
  expect index.ids() == awkward_ids and index.size() == awkward_ids.size
}

test "the ids that were filled in are sorted by all their bytes" (seed: u64) {
  var index = shuffled_index(seed, [])
  expect index.fill_in(exactly("region", "Attica")) == awkward_ids
}
