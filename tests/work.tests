// Checks that a job's work grows no faster than its input. The test runner counts the work, so the
// machine's speed doesn't matter.

import random
import uncertain {
  Condition, Index, Range, at_least, at_most, between, exactly, in_ranges, none_of, one_of, outside,
  unknown,
}
import ./helpers { work_so_far, work_to_search }

// A job that's 8 times as large may take 12 times the work. A quadratic one would take up to 64.
fn expect_linear<E>(job: fn(Size) fails E) fails E {
  start = work_so_far()
  job(100)
  small = work_so_far() - start
  job(800)
  large = work_so_far() - start - small
  expect large <= 12 * small
}

fn names(count: Size) -> List<Text> { List.filled_by(count, n => "name {n}") }

// No two are next to each other, so they don't join into one range.
fn years(count: Size) -> List<Text> { List.filled_by(count, n => "{2 * n}") }

test "ruling out a vocabulary one value at a time takes linear work" {
  expect_linear(size => {
    var index = Index.new()
    makers = names(size)
    index.add("pot", [one_of("maker", makers)])
    for maker in makers[1..] { index.narrow("pot", [none_of("maker", [maker])]) }
    expect index.search([exactly("maker", makers[0])]).certain == ["pot"]
  })
}

// The ways that a record can be large.
type Bulk = options | ruled_out | fields | numbers | wide_range | many_ranges | holes

fn large_record(bulk: Bulk, size: Size) -> List<Condition> {
  match bulk {
    :options => [one_of("maker", names(size))]
    :ruled_out => [none_of("maker", names(size))]
    :fields => names(size).map(field => one_of(field, ["yes", "no"]))
    :numbers => [one_of("maker", years(3 * size))]
    :wide_range => [at_least("maker", 0)]
    :many_ranges => [
      in_ranges("maker", List.filled_by(size, n => Range { low: 4 * n, high: 4 * n + 2 })),
    ]
    :holes => [
      none_of("maker", names(size)),
      outside("maker", -9, -1),
      none_of("maker", years(size)),
    ]
  }
}

// The kinds of short evidence that leave a large record large.
type Clue =
  | rule_out
  | rule_out_again
  | rule_out_unlisted
  | nothing_new
  | other_field
  | impossible
  | rule_out_number
  | rule_out_range

fn nth_clue(clue: Clue, n: Int) -> Condition {
  match clue {
    :rule_out => none_of("maker", ["name {n}"])
    :rule_out_again => none_of("maker", ["name 1"])
    :rule_out_unlisted => none_of("maker", ["stranger {n}"])
    :nothing_new => unknown("maker")
    :other_field => exactly("name {n}", "yes")
    :impossible => one_of("maker", [])
    :rule_out_number => none_of("maker", ["{2 * n + 1}"])
    :rule_out_range => outside("maker", 2 * n, 2 * n + 1)
  }
}

test "any run of short evidence about any large record takes linear work" {
  bulk = each(Bulk.all)
  clue = each(Clue.all)
  expect_linear(size => {
    var index = Index.new()
    index.add("pot", large_record(bulk, size))
    for n in 1..size {
      index.narrow("pot", [nth_clue(clue, n)]) catch _ { expect clue == :impossible }
    }
  })
}

type Call = add | narrow | search

test "any call with a long list of conditions takes linear work" {
  bulk = each(Bulk.all)
  clue = each(Clue.all)
  call = each(Call.all)
  expect_linear(size => {
    var index = Index.new(), conditions = large_record(bulk, size)
    index.add("pot", conditions)
    for n in 1..size { conditions.push(nth_clue(clue, n)) }
    match call {
      :add => index.add("urn", conditions) catch _ { expect clue == :impossible }
      :narrow => index.narrow("pot", conditions) catch _ { expect clue == :impossible }
      :search => _ = index.search(conditions)
    }
  })
}

test "removing records newest first takes linear work, though a large one was added after them" {
  expect_linear(size => {
    var index = Index.new()
    ids = names(size)
    for id in ids { index.add(id, [exactly("maker", id)]) }
    index.add("pot", [one_of("maker", names(size))])
    for id in reverse ids { index.remove(id) }
    expect index.ids() == ["pot"]
  })
}

type Order = oldest_first | newest_first | shuffled
type Change = remove | replace | narrow

fn arrange(edit items: List<Text>, order: Order, edit rng: random.Rng) {
  match order {
    :oldest_first => {}
    :newest_first => items.reverse()
    :shuffled => rng.shuffle(edit items)
  }
}

test "a large record doesn't slow down changes to the others, wherever it is" {
  bulk = each(Bulk.all)
  percent_before = each(0, 50, 100)
  order = each(Order.all)
  change = each(Change.all)
  expect_linear(size => {
    var index = Index.new(), ids = names(size), rng = random.new(1)
    before = size * percent_before / 100
    for id in ids[..before] { index.add(id, [one_of("maker", [id, "Exekias"])]) }
    index.add("pot", large_record(bulk, size))
    for id in ids[before..] { index.add(id, [one_of("maker", [id, "Exekias"])]) }

    arrange(edit ids, order, edit rng)
    for id in ids {
      match change {
        :remove => index.remove(id)
        :replace => {
          index.remove(id)
          index.add(id, [exactly("maker", id)])
        }
        :narrow => index.narrow(id, [exactly("maker", id)])
      }
    }
  })
}

test "removed records don't slow down a search" {
  query = [each(exactly("maker", "Exekias"), none_of("maker", ["Exekias"]))]
  expect_linear(size => {
    var index = Index.new()
    for id in names(size) { index.add(id, [exactly("maker", id)]) }
    index.add("pot", [])
    for id in names(size) { index.remove(id) }
    for _ in 0..size { expect index.search(query).possible.size == 1 }
  })
}

test "raising a field's lowest number a little at a time takes linear work" {
  bulk = each(Bulk.numbers, :wide_range, :many_ranges, :holes)
  expect_linear(size => {
    var index = Index.new()
    index.add("pot", large_record(bulk, size))
    for n in 1..size { index.narrow("pot", [at_least("maker", n)]) }
  })
}

test "ruling numbers out of a range takes linear work, in any order" {
  order = each(Order.all)
  expect_linear(size => {
    var index = Index.new(), ruled_out = years(10 * size), rng = random.new(1)
    arrange(edit ruled_out, order, edit rng)
    index.add("pot", [at_least("date", 0)])
    for year in ruled_out { index.narrow("pot", [none_of("date", [year])]) }
    expect index.bounds("pot", "date") == Range { low: 1, high: Int.max_value() }
  })
}

test "a range's work doesn't depend on its width" {
  work = [1000, Int.max_value()].map(width => {
    start = work_so_far()
    var index = Index.new()
    index.add("pot", [between("date", -width, width)]) catch _ { panic("it has options") }
    index.narrow("pot", [none_of("date", ["7"])]) catch _ { panic("it has others") }
    expect index.search([between("date", 0, width)]).possible.size == 1
    expect index.search([one_of("date", ["6", "7"])]).possible.size == 1
    index.remove("pot")
    work_so_far() - start
  })

  expect work[1] <= 2 * work[0]
}

// The ways that a record can be dated well before the year 0.
type Dating = year | span | before | either_side

fn distant_date(dating: Dating, n: Int) -> Condition {
  match dating {
    :year => exactly("date", "{-100 - n % 1000}")
    :span => between("date", -100_000 - n, -100 - n)
    :before => at_most("date", -100 - n)
    :either_side =>
      in_ranges("date", [Range { low: -200 - n, high: -100 }, Range { low: 100, high: 200 + n }])
  }
}

// A search by date makes about 100 lookups however few records there are, so this compares growth.
test "a search skips records that are dated far from it as cheaply as those of another region" {
  dating = each(Dating.all)
  queries = [each(exactly("date", "5"), between("date", -50, 50)), exactly("region", "Attica")]
  var index = Index.new(), work = List<List<Int>>()
  index.add("cup", [between("date", 0, 10), exactly("region", "Attica")])
  for count in [1000, 10_000] {
    for n in index.size()..count {
      index.add("item {n}", [distant_date(dating, n), exactly("region", "Crete")])
    }

    for query in queries {
      matches = index.search([query])
      expect matches.certain.size + matches.possible.size == 1
    }

    work.push(queries.map(query => work_to_search(index, [query])))
  }

  expect work[1][0] - work[0][0] <= 2 * (work[1][1] - work[0][1])
}

test "searching many ranged records with a long list takes linear work" {
  is_ruled_out = each(false, true)
  expect_linear(size => {
    var index = Index.new()
    for id in names(size) { index.add(id, [at_least("date", 0)]) }
    query = if is_ruled_out { none_of("date", years(size)) } else { one_of("date", years(size)) }
    expect index.search([query]).possible.size == size
  })
}

test "a record with many values ruled out doesn't slow down a search by range" {
  query = [each(between("date", -50, 50), outside("date", -50, 50), at_least("date", 0))]
  expect_linear(size => {
    var index = Index.new()
    index.add("pot", [none_of("date", years(size) + names(size))])
    for _ in 0..size { expect index.search(query).possible.size == 1 }
  })
}

test "filling in takes no more work than narrowing each record and sorting the ids" {
  known = [each(unknown("date"), none_of("date", names(20)), outside("date", 1, 10))]
  evidence = [
    each(
      exactly("date", "0"),
      one_of("date", years(20)),
      none_of("date", years(20)),
      between("date", -700, -300),
      outside("date", 5, 20),
    ),
  ]

  var narrowed = Index.new(), ids = names(400), rng = random.new(1)
  rng.shuffle(edit ids)
  for id in ids { narrowed.add(id, known) }
  var filled = copy narrowed

  start = work_so_far()
  for id in ids { narrowed.narrow(id, evidence) }
  ids.sort()
  narrowing = work_so_far() - start
  expect filled.fill_in(evidence[0]) == ids
  filling = work_so_far() - start - narrowing
  expect filling <= narrowing
}
