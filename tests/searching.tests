// Checks that a search which finds few records takes little work, however it's worded.

import uncertain {
  Condition, Index, Range, at_least, at_most, between, exactly, in_ranges, none_of, one_of, outside,
  unknown,
}
import ./helpers { found, work_to_search }

const catalog_size = 10_000

fn find(n: Int) -> List<Condition> {
  low = -700 + n % 300
  [exactly("inventory", "INV-{n}"), between("date", low, low + 50)]
}

test "a range still decides the matches of a search by inventory number" {
  var index = Index.new()
  for n in [7, 299] { index.add("find {n}", find(n)) }
  index.add("stray", [exactly("date", "-500")])

  seven = exactly("inventory", "INV-7")
  expect found(index, [seven, between("date", -700, -300)]) == "find 7, stray (inventory)"
  expect found(index, [between("date", -380, 0), exactly("inventory", "INV-299")])
    == "find 299 (date)"
  expect found(index, [seven, outside("date", -700, -300)]) == ""
}

test "a broad range doesn't slow a search by inventory number" {
  var index = Index.new()
  for n in 0..catalog_size { index.add("find {n}", find(n)) }

  number = exactly("inventory", "INV-7")
  alone = work_to_search(index, [number])
  for date in [between("date", -700, -300), at_most("date", 0), outside("date", 100, 200)] {
    expect found(index, [date, number]) == "find 7"
    expect work_to_search(index, [number, date]) <= 3 * alone
    expect work_to_search(index, [date, number]) <= 3 * alone
  }
}

test "a search by none_of finds the records that may hold something else" {
  var index = Index.new()
  index.add("cup", [exactly("site", "Olynthus")])
  index.add("pot", [one_of("site", ["Olynthus", "Pella"])])
  index.add("jug", [exactly("site", "Pella")])
  index.add("tile", [none_of("site", ["Olynthus"])])
  index.add("coin", [between("site", 1, 2)])
  index.add("lamp", [])

  expect found(index, [none_of("site", ["Olynthus"])]) == "coin, jug, tile, lamp (site), pot (site)"
  expect found(index, [none_of("site", ["Olynthus", "Pella", "1", "2"])])
    == "lamp (site), tile (site)"
}

test "ruling out the site of all the other records is as quick as naming the one that's left" {
  var index = Index.new()
  for n in 0..catalog_size {
    index.add("find {n}", [exactly("site", if n == 7 { "Pella" } else { "Olynthus" })])
  }

  query = [none_of("site", ["Olynthus"])]
  expect found(index, query) == "find 7"
  expect work_to_search(index, query) <= 3 * work_to_search(index, [exactly("site", "Pella")])
}

test "however a query rules out the other records, it's as quick as naming the one that's left" {
  common = each(
    exactly("site", "1"),
    one_of("site", ["1", "2"]),
    between("site", 1, 2),
    in_ranges("site", [Range { low: 1, high: 1 }, Range { low: 3, high: 3 }]),
  )

  var index = Index.new()
  for n in 0..catalog_size { index.add("find {n}", [common]) }
  index.add("jug", [exactly("site", "7")])
  naming = work_to_search(index, [exactly("site", "7")])

  wordings: List<List<Condition>> = [
    [none_of("site", ["1", "2", "3"])],
    [none_of("site", ["1"]), none_of("site", ["Olynthus", "2", "3"])],
    [outside("site", 1, 3)],
    [outside("site", 2, 3), none_of("site", ["1"])],
    [at_least("site", 4)],
  ]

  for query in wordings {
    expect found(index, query) == "jug"
    expect work_to_search(index, query) <= 3 * naming
  }
}

// Each field is stored in another way: as text or as a number, shared by many records or by none,
// and as a list, a range or what's ruled out.
fn varied_record(n: Int) -> List<Condition> {
  is_early = n < catalog_size / 2
  find(n) + [
    exactly("serial", "{n}"),
    exactly("weight", "{1000 * n}"),
    between("depth", 10 * n, 10 * n + 5),
    exactly("site", if n == 7 { "Pella" } else { "Olynthus" }),
    exactly("region", if is_early or n == catalog_size / 2 { "Attica" } else { "Crete" }),
    exactly("material", if is_early { "gold" } else { "clay" }),
    if n == 7 { exactly("maker", "Exekias") } else { none_of("maker", ["Exekias"]) },
  ]
}

fn narrow_queries() -> List<List<Condition>> {
  [
    [exactly("inventory", "INV-7")],
    [one_of("serial", ["7", "9000"])],
    [between("weight", 6500, 7500)],
    [exactly("depth", "72")],
    [between("depth", 60, 90)],
    [outside("depth", 90, 10 * catalog_size)],
    [exactly("site", "Pella")],
    [exactly("maker", "Exekias")],
    [none_of("site", ["Olynthus"])],
    [exactly("region", "Attica"), exactly("material", "clay")],
    [at_most("depth", 5 * catalog_size), at_least("serial", catalog_size / 2)],
  ]
}

fn short_conditions(field: Str) -> List<Condition> {
  [
    unknown(field),
    exactly(field, "-450"),
    one_of(field, ["7", "-500", "-600", "Olynthus", "Attica", "Crete"]),
    none_of(field, ["8", "Pella"]),
    between(field, -700, 1 << 40),
    between(field, 0, catalog_size / 10),
    at_least(field, -1000),
    at_most(field, 1 << 40),
    in_ranges(field, [Range { low: -700, high: 0 }, Range { low: 5, high: 1 << 40 }]),
    outside(field, 100, 200),
  ]
}

test "no short condition, in any place, makes a search that found few records much slower" {
  set_time_limit(120s)
  var index = Index.new(), slowed = List<Text>()
  for n in 0..catalog_size { index.add("find {n}", varied_record(n)) }
  additions = varied_record(0).flat_map(fact => short_conditions(fact.field))

  for query in narrow_queries() {
    matches = index.search(query)
    expect 1 <= matches.certain.size + matches.possible.size <= 10
    before = work_to_search(index, query)
    for added in additions {
      for place in 0..=query.size {
        var longer = copy query
        longer.insert(place, added)
        after = work_to_search(index, longer)
        if after > 4 * before {
          slowed.push("{longer} takes {after} steps, up from {before}")
        }
      }
    }
  }

  expect slowed.size == 0 and slowed == []
}
