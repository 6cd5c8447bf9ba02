// Helpers that the examples share.

import uncertain { Condition, Index }

// Lists the certain matches, and then each possible one with its unsettled fields in brackets.
pub fn found(index: Index, query: [Condition]) -> Text {
  matches = index.search(query)
  possible = matches.possible.map(one => "{one.id} ({one.unsettled.join(", ")})")
  (matches.certain + possible).join(", ")
}
