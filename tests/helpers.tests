// Helpers that the tests share.

import runtime
import uncertain { Condition, Index, Range, exactly, one_of, unknown }

pub fn range(low: Int, high: Int) -> Range { Range { low, high } }

// Lists the certain matches, and then each possible one with its unsettled fields in brackets.
pub fn found(index: Index, query: [Condition]) -> Text {
  matches = index.search(query)
  possible = matches.possible.map(one => "{one.id} ({one.unsettled.join(", ")})")
  (matches.certain + possible).join(", ")
}

// Returns a new index with the records that `ids` and `get` report.
pub fn rebuild(index: Index) -> Index {
  var rebuilt = Index.new()
  for id in index.ids() {
    rebuilt.add(id, index.get(id) else panic("each id has a record"))
  }

  rebuilt
}

// The test runner counts the work, so the machine's speed doesn't matter.
pub fn work_so_far() -> Int {
  runtime.read(:test_steps) else panic("tests count their steps")
}

pub fn work_to_search(index: Index, query: [Condition]) -> Int {
  start = work_so_far()
  _ = index.search(query)
  work_so_far() - start
}

// A job that's 8 times as large may take 12 times the work. A quadratic one would take up to 64.
pub fn expect_linear<E>(job: fn(Size) fails E) fails E {
  start = work_so_far()
  job(100)
  small = work_so_far() - start
  job(800)
  large = work_so_far() - start - small
  expect large <= 12 * small
}

pub fn names(count: Size) -> List<Text> { List.filled_by(count, n => "name {n}") }

// No two are next to each other, so they don't join into one range.
pub fn years(count: Size) -> List<Text> { List.filled_by(count, n => "{2 * n}") }

pub fn museum() -> Index {
  var index = Index.new()
  index.add("pot", [one_of("region", ["Attica", "Corinth"]), unknown("material")])
  index.add("helmet", [exactly("region", "Corinth"), exactly("material", "bronze")])
  index.add("cup", [exactly("region", "Attica"), exactly("material", "clay")])
  index
}
