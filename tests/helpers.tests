// Helpers that the tests share.

import runtime
import uncertain { Condition, Index }

// Lists the certain matches, and then each possible one with its unsettled fields in brackets.
pub fn found(index: Index, query: [Condition]) -> Text {
  matches = index.search(query)
  possible = matches.possible.map(one => "{one.id} ({one.unsettled.join(", ")})")
  (matches.certain + possible).join(", ")
}

// The test runner counts the work, so the machine's speed doesn't matter.
pub fn work_so_far() -> Int {
  runtime.read(:test_steps) else panic("tests count their steps")
}
