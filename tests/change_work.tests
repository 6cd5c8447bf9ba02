// Checks that the work of changing records grows no faster than its input.

import random
import uncertain {
  Condition, Index, Range, at_least, at_most, between, exactly, in_ranges, none_of, one_of, outside,
  unknown,
}
import ./helpers { expect_linear, names, work_so_far, years }
import ./large { Bulk, Clue, large_record, nth_clue }

test "ruling out a vocabulary one value at a time takes linear work" {
  expect_linear(size => {
    var index = Index.new()
    makers = names(size)
    index.add("pot", [one_of("maker", makers)])
    for maker in makers[1..] { index.narrow("pot", [none_of("maker", [maker])]) }
    expect index.search([exactly("maker", makers[0])]).certain == ["pot"]
  })
}

test "any run of short evidence about any large record takes linear work" {
  bulk = each(Bulk.all)
  clue = each(Clue.all)
  expect_linear(size => {
    var index = Index.new()
    index.add("pot", large_record(bulk, size))
    for n in 1..size {
      index.narrow("pot", [nth_clue(clue, n)]) catch _ { expect clue == :impossible }
    }
  })
}

type Call = add | narrow

test "adding or narrowing by a long list of conditions takes linear work" {
  bulk = each(Bulk.all)
  clue = each(Clue.all)
  call = each(Call.all)
  expect_linear(size => {
    var index = Index.new(), conditions = large_record(bulk, size)
    index.add("pot", conditions)
    for n in 1..size { conditions.push(nth_clue(clue, n)) }
    match call {
      :add => index.add("urn", conditions) catch _ { expect clue == :impossible }
      :narrow => index.narrow("pot", conditions) catch _ { expect clue == :impossible }
    }
  })
}

test "removing records newest first takes linear work, though a large one was added after them" {
  expect_linear(size => {
    var index = Index.new()
    ids = names(size)
    for id in ids { index.add(id, [exactly("maker", id)]) }
    index.add("pot", [one_of("maker", names(size))])
    for id in reverse ids { index.remove(id) }
    expect index.ids() == ["pot"]
  })
}

type Order = oldest_first | newest_first | shuffled
type Change = remove | replace | narrow

fn arrange(edit items: List<Text>, order: Order, edit rng: random.Rng) {
  match order {
    :oldest_first => {}
    :newest_first => items.reverse()
    :shuffled => rng.shuffle(edit items)
  }
}

test "a large record doesn't slow down changes to the others, wherever it is" {
  bulk = each(Bulk.all)
  percent_before = each(0, 50, 100)
  order = each(Order.all)
  change = each(Change.all)
  expect_linear(size => {
    var index = Index.new(), ids = names(size), rng = random.new(1)
    before = size * percent_before / 100
    for id in ids[..before] { index.add(id, [one_of("maker", [id, "Exekias"])]) }
    index.add("pot", large_record(bulk, size))
    for id in ids[before..] { index.add(id, [one_of("maker", [id, "Exekias"])]) }

    arrange(edit ids, order, edit rng)
    for id in ids {
      match change {
        :remove => index.remove(id)
        :replace => {
          index.remove(id)
          index.add(id, [exactly("maker", id)])
        }
        :narrow => index.narrow(id, [exactly("maker", id)])
      }
    }
  })
}

test "raising a field's lowest number a little at a time takes linear work" {
  bulk = each(Bulk.numbers, :wide_range, :many_ranges, :holes)
  expect_linear(size => {
    var index = Index.new()
    index.add("pot", large_record(bulk, size))
    for n in 1..size { index.narrow("pot", [at_least("maker", n)]) }
  })
}

test "ruling numbers out of a range takes linear work, in any order" {
  order = each(Order.all)
  expect_linear(size => {
    var index = Index.new(), ruled_out = years(10 * size), rng = random.new(1)
    arrange(edit ruled_out, order, edit rng)
    index.add("pot", [at_least("date", 0)])
    for year in ruled_out { index.narrow("pot", [none_of("date", [year])]) }
    expect index.bounds("pot", "date") == Range { low: 1, high: Int.max_value() }
  })
}

test "a range's work doesn't depend on its width" {
  work = [1000, Int.max_value()].map(width => {
    start = work_so_far()
    var index = Index.new()
    index.add("pot", [between("date", -width, width)]) catch _ { panic("it has options") }
    index.narrow("pot", [none_of("date", ["7"])]) catch _ { panic("it has others") }
    expect index.search([between("date", 0, width)]).possible.size == 1
    expect index.search([one_of("date", ["6", "7"])]).possible.size == 1
    index.remove("pot")
    work_so_far() - start
  })

  expect work[1] <= 2 * work[0]
}

test "filling in takes no more work than narrowing each record and sorting the ids" {
  known = [each(unknown("date"), none_of("date", names(20)), outside("date", 1, 10))]
  evidence = [
    each(
      exactly("date", "0"),
      one_of("date", years(20)),
      none_of("date", years(20)),
      between("date", -700, -300),
      outside("date", 5, 20),
    ),
  ]

  var narrowed = Index.new(), ids = names(400), rng = random.new(1)
  rng.shuffle(edit ids)
  for id in ids { narrowed.add(id, known) }
  var filled = copy narrowed

  start = work_so_far()
  for id in ids { narrowed.narrow(id, evidence) }
  ids.sort()
  narrowing = work_so_far() - start
  expect filled.fill_in(evidence[0]) == ids
  filling = work_so_far() - start - narrowing
  expect filling <= narrowing
}
