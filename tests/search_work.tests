// Checks the work of searches. One that finds few records takes little, however it's worded, and
// none takes work that grows faster than its input.

import uncertain {
  Condition, Index, Range, at_least, at_most, between, exactly, in_ranges, none_of, one_of, outside,
  unknown,
}
import ./helpers { expect_linear, found, names, work_to_search, years }
import ./large { Bulk, Clue, large_record, nth_clue }

const catalog_size = 10_000

fn find(n: Int) -> List<Condition> {
  low = -700 + n % 300
  [exactly("inventory", "INV-{n}"), between("date", low, low + 50)]
}

test "a broad range doesn't slow a search by inventory number" {
  var index = Index.new()
  for n in 0..catalog_size { index.add("find {n}", find(n)) }

  number = exactly("inventory", "INV-7")
  alone = work_to_search(index, [number])
  for date in [between("date", -700, -300), at_most("date", 0), outside("date", 100, 200)] {
    expect found(index, [date, number]) == "find 7"
    expect work_to_search(index, [number, date]) <= 3 * alone
    expect work_to_search(index, [date, number]) <= 3 * alone
  }
}

test "ruling out the site of all the other records is as quick as naming the one that's left" {
  var index = Index.new()
  for n in 0..catalog_size {
    index.add("find {n}", [exactly("site", if n == 7 { "Pella" } else { "Olynthus" })])
  }

  query = [none_of("site", ["Olynthus"])]
  expect found(index, query) == "find 7"
  expect work_to_search(index, query) <= 3 * work_to_search(index, [exactly("site", "Pella")])
}

test "however a query rules out the other records, it's as quick as naming the one that's left" {
  common = each(
    exactly("site", "1"),
    one_of("site", ["1", "2"]),
    between("site", 1, 2),
    in_ranges("site", [Range { low: 1, high: 1 }, Range { low: 3, high: 3 }]),
  )

  var index = Index.new()
  for n in 0..catalog_size { index.add("find {n}", [common]) }
  index.add("jug", [exactly("site", "7")])
  naming = work_to_search(index, [exactly("site", "7")])

  wordings: List<List<Condition>> = [
    [none_of("site", ["1", "2", "3"])],
    [none_of("site", ["1"]), none_of("site", ["Olynthus", "2", "3"])],
    [outside("site", 1, 3)],
    [outside("site", 2, 3), none_of("site", ["1"])],
    [at_least("site", 4)],
  ]

  for query in wordings {
    expect found(index, query) == "jug"
    expect work_to_search(index, query) <= 3 * naming
  }
}

// Each lookup here takes thousands of steps, so this fails if a budget doesn't grow with the
// catalog.
test "a narrow search of a large catalog takes a small part of the work of judging every record" {
  set_time_limit(120s)
  var index = Index.new()
  for n in 0..150_000 {
    low = -100 * (n % 1000)
    index.add("find {n}", [
      exactly("region", if n % 1000 == 7 { "Attica" } else { "Crete" }),
      if n % 3 == 0 { between("date", low, low + 50) } else { exactly("date", "{low}") },
    ])
  }

  // No record can be skipped for its maker, and there are no matches to sort.
  judging_all = work_to_search(index, [one_of("maker", [])])
  for condition in [
    exactly("region", "Attica"),
    none_of("region", ["Crete"]),
    exactly("date", "-500"),
    between("date", -2505, -2496),
    outside("date", Int.min_value(), -1),
  ] {
    matches = index.search([condition])
    expect matches.certain.size + matches.possible.size == 150
    expect 10 * work_to_search(index, [condition]) <= judging_all
  }
}

// Each field is stored in another way: as text or as a number, shared by many records or by none,
// and as a list, a range or what's ruled out.
fn varied_record(n: Int) -> List<Condition> {
  is_early = n < catalog_size / 2
  find(n) + [
    exactly("serial", "{n}"),
    exactly("weight", "{1000 * n}"),
    between("depth", 10 * n, 10 * n + 5),
    exactly("site", if n == 7 { "Pella" } else { "Olynthus" }),
    exactly("region", if is_early or n == catalog_size / 2 { "Attica" } else { "Crete" }),
    exactly("material", if is_early { "gold" } else { "clay" }),
    if n == 7 { exactly("maker", "Exekias") } else { none_of("maker", ["Exekias"]) },
  ]
}

fn narrow_queries() -> List<List<Condition>> {
  [
    [exactly("inventory", "INV-7")],
    [one_of("serial", ["7", "9000"])],
    [between("weight", 6500, 7500)],
    [exactly("depth", "72")],
    [between("depth", 60, 90)],
    [outside("depth", 90, 10 * catalog_size)],
    [exactly("site", "Pella")],
    [exactly("maker", "Exekias")],
    [none_of("site", ["Olynthus"])],
    [exactly("region", "Attica"), exactly("material", "clay")],
    [at_most("depth", 5 * catalog_size), at_least("serial", catalog_size / 2)],
  ]
}

fn short_conditions(field: Str) -> List<Condition> {
  [
    unknown(field),
    exactly(field, "-450"),
    one_of(field, ["7", "-500", "-600", "Olynthus", "Attica", "Crete"]),
    none_of(field, ["8", "Pella"]),
    between(field, -700, 1 << 40),
    between(field, 0, catalog_size / 10),
    at_least(field, -1000),
    at_most(field, 1 << 40),
    in_ranges(field, [Range { low: -700, high: 0 }, Range { low: 5, high: 1 << 40 }]),
    outside(field, 100, 200),
  ]
}

test "no short condition, in any place, makes a search that found few records much slower" {
  set_time_limit(120s)
  var index = Index.new(), slowed = List<Text>()
  for n in 0..catalog_size { index.add("find {n}", varied_record(n)) }
  additions = varied_record(0).flat_map(fact => short_conditions(fact.field))

  for query in narrow_queries() {
    matches = index.search(query)
    expect 1 <= matches.certain.size + matches.possible.size <= 10
    before = work_to_search(index, query)
    for added in additions {
      for place in 0..=query.size {
        var longer = copy query
        longer.insert(place, added)
        after = work_to_search(index, longer)
        if after > 4 * before {
          slowed.push("{longer} takes {after} steps, up from {before}")
        }
      }
    }
  }

  expect slowed.size == 0 and slowed == []
}

test "removed records don't slow down a search" {
  query = [each(exactly("maker", "Exekias"), none_of("maker", ["Exekias"]))]
  expect_linear(size => {
    var index = Index.new()
    for id in names(size) { index.add(id, [exactly("maker", id)]) }
    index.add("pot", [])
    for id in names(size) { index.remove(id) }
    for _ in 0..size { expect index.search(query).possible.size == 1 }
  })
}

// The ways that a record can be dated well before the year 0.
type Dating = year | span | before | either_side

fn distant_date(dating: Dating, n: Int) -> Condition {
  match dating {
    :year => exactly("date", "{-100 - n % 1000}")
    :span => between("date", -100_000 - n, -100 - n)
    :before => at_most("date", -100 - n)
    :either_side =>
      in_ranges("date", [Range { low: -200 - n, high: -100 }, Range { low: 100, high: 200 + n }])
  }
}

// A search by date makes about 100 lookups however few records there are, so this compares growth.
test "a search skips records that are dated far from it as cheaply as those of another region" {
  dating = each(Dating.all)
  queries = [each(exactly("date", "5"), between("date", -50, 50)), exactly("region", "Attica")]
  var index = Index.new(), work = List<List<Int>>()
  index.add("cup", [between("date", 0, 10), exactly("region", "Attica")])
  for count in [1000, 10_000] {
    for n in index.size()..count {
      index.add("item {n}", [distant_date(dating, n), exactly("region", "Crete")])
    }

    for query in queries {
      matches = index.search([query])
      expect matches.certain.size + matches.possible.size == 1
    }

    work.push(queries.map(query => work_to_search(index, [query])))
  }

  expect work[1][0] - work[0][0] <= 2 * (work[1][1] - work[0][1])
}

test "searching many ranged records with a long list takes linear work" {
  is_ruled_out = each(false, true)
  expect_linear(size => {
    var index = Index.new()
    for id in names(size) { index.add(id, [at_least("date", 0)]) }
    query = if is_ruled_out { none_of("date", years(size)) } else { one_of("date", years(size)) }
    expect index.search([query]).possible.size == size
  })
}

test "a record with many values ruled out doesn't slow down a search by range" {
  query = [each(between("date", -50, 50), outside("date", -50, 50), at_least("date", 0))]
  expect_linear(size => {
    var index = Index.new()
    index.add("pot", [none_of("date", years(size) + names(size))])
    for _ in 0..size { expect index.search(query).possible.size == 1 }
  })
}

test "a search by a long list of conditions takes linear work" {
  bulk = each(Bulk.all)
  clue = each(Clue.all)
  expect_linear(size => {
    var index = Index.new(), conditions = large_record(bulk, size)
    index.add("pot", conditions)
    for n in 1..size { conditions.push(nth_clue(clue, n)) }
    _ = index.search(conditions)
  })
}
