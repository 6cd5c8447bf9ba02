// Prints how long each part of a benchmark takes.

import uncertain { Condition, Index }

pub fn time<E>(label: Str, work: fn() -> Text fails E) fails E {
  start = Clock.monotonic()
  outcome = work()
  Console.print("{label}: {outcome} in {Clock.monotonic() - start}")
}

pub fn time_search(label: Str, index: Index, query: [Condition]) {
  time("search by {label}", () => {
    matches = index.search(query)
    "{matches.certain.size} certain and {matches.possible.size} possible"
  })
}
