// Checks that a search which finds few records takes little work, however it's worded.

import uncertain { Condition, Index, at_most, between, exactly, outside }
import ./helpers { found, work_so_far }

const catalog_size = 10_000

fn work_to_search(index: Index, query: [Condition]) -> Int {
  start = work_so_far()
  _ = index.search(query)
  work_so_far() - start
}

fn find(n: Int) -> List<Condition> {
  low = -700 + n % 300
  [exactly("inventory", "INV-{n}"), between("date", low, low + 50)]
}

test "a range still decides the matches of a search by inventory number" {
  var index = Index.new()
  for n in [7, 299] { index.add("find {n}", find(n)) }
  index.add("stray", [exactly("date", "-500")])

  seven = exactly("inventory", "INV-7")
  expect found(index, [seven, between("date", -700, -300)]) == "find 7, stray (inventory)"
  expect found(index, [between("date", -380, 0), exactly("inventory", "INV-299")])
    == "find 299 (date)"
  expect found(index, [seven, outside("date", -700, -300)]) == ""
}

test "a broad range doesn't slow a search by inventory number" {
  var index = Index.new()
  for n in 0..catalog_size { index.add("find {n}", find(n)) }

  number = exactly("inventory", "INV-7")
  alone = work_to_search(index, [number])
  for date in [between("date", -700, -300), at_most("date", 0), outside("date", 100, 200)] {
    expect found(index, [date, number]) == "find 7"
    expect work_to_search(index, [number, date]) <= 3 * alone
    expect work_to_search(index, [date, number]) <= 3 * alone
  }
}
