// Checks that a job's work grows no faster than its input. The test runner counts the work, so the
// machine's speed doesn't matter.

import random
import runtime
import uncertain { Condition, Index, exactly, none_of, one_of, unknown }

fn work_so_far() -> Int {
  runtime.read(:test_steps) else panic("tests count their steps")
}

// A job that's 8 times as large may take 12 times the work. A quadratic one would take up to 64.
fn expect_linear<E>(job: fn(Size) fails E) fails E {
  start = work_so_far()
  job(100)
  small = work_so_far() - start
  job(800)
  large = work_so_far() - start - small
  expect large <= 12 * small
}

fn names(count: Size) -> List<Text> { List.filled_by(count, n => "name {n}") }

test "ruling out a vocabulary one value at a time takes linear work" {
  expect_linear(size => {
    var index = Index.new()
    makers = names(size)
    index.add("pot", [one_of("maker", makers)])
    for maker in makers[1..] { index.narrow("pot", [none_of("maker", [maker])]) }
    expect index.search([exactly("maker", makers[0])]).certain == ["pot"]
  })
}

// The ways that a record can be large.
type Bulk = options | ruled_out | fields

fn large_record(bulk: Bulk, size: Size) -> List<Condition> {
  match bulk {
    :options => [one_of("maker", names(size))]
    :ruled_out => [none_of("maker", names(size))]
    :fields => names(size).map(field => one_of(field, ["yes", "no"]))
  }
}

// The kinds of short evidence that leave a large record large.
type Clue = rule_out | rule_out_again | rule_out_unlisted | nothing_new | other_field | impossible

fn nth_clue(clue: Clue, n: Int) -> Condition {
  match clue {
    :rule_out => none_of("maker", ["name {n}"])
    :rule_out_again => none_of("maker", ["name 1"])
    :rule_out_unlisted => none_of("maker", ["stranger {n}"])
    :nothing_new => unknown("maker")
    :other_field => exactly("name {n}", "yes")
    :impossible => one_of("maker", [])
  }
}

test "any run of short evidence about any large record takes linear work" {
  bulk = each(Bulk.all)
  clue = each(Clue.all)
  expect_linear(size => {
    var index = Index.new()
    index.add("pot", large_record(bulk, size))
    for n in 1..size {
      index.narrow("pot", [nth_clue(clue, n)]) catch _ { expect clue == :impossible }
    }
  })
}

type Call = add | narrow | search

test "any call with a long list of conditions takes linear work" {
  bulk = each(Bulk.all)
  clue = each(Clue.all)
  call = each(Call.all)
  expect_linear(size => {
    var index = Index.new(), conditions = large_record(bulk, size)
    index.add("pot", conditions)
    for n in 1..size { conditions.push(nth_clue(clue, n)) }
    match call {
      :add => index.add("urn", conditions) catch _ { expect clue == :impossible }
      :narrow => index.narrow("pot", conditions) catch _ { expect clue == :impossible }
      :search => _ = index.search(conditions)
    }
  })
}

test "removing records newest first takes linear work, though a large one was added after them" {
  expect_linear(size => {
    var index = Index.new()
    ids = names(size)
    for id in ids { index.add(id, [exactly("maker", id)]) }
    index.add("pot", [one_of("maker", names(size))])
    for id in reverse ids { index.remove(id) }
    expect index.ids() == ["pot"]
  })
}

type Order = oldest_first | newest_first | shuffled
type Change = remove | replace | narrow

test "a large record doesn't slow down changes to the others, wherever it is" {
  bulk = each(Bulk.all)
  percent_before = each(0, 50, 100)
  order = each(Order.all)
  change = each(Change.all)
  expect_linear(size => {
    var index = Index.new(), ids = names(size), rng = random.new(1)
    before = size * percent_before / 100
    for id in ids[..before] { index.add(id, [one_of("maker", [id, "Exekias"])]) }
    index.add("pot", large_record(bulk, size))
    for id in ids[before..] { index.add(id, [one_of("maker", [id, "Exekias"])]) }

    match order {
      :oldest_first => {}
      :newest_first => ids.reverse()
      :shuffled => rng.shuffle(edit ids)
    }

    for id in ids {
      match change {
        :remove => index.remove(id)
        :replace => {
          index.remove(id)
          index.add(id, [exactly("maker", id)])
        }
        :narrow => index.narrow(id, [exactly("maker", id)])
      }
    }
  })
}

test "removed records don't slow down a search" {
  query = [each(exactly("maker", "Exekias"), none_of("maker", ["Exekias"]))]
  expect_linear(size => {
    var index = Index.new()
    for id in names(size) { index.add(id, [exactly("maker", id)]) }
    index.add("pot", [])
    for id in names(size) { index.remove(id) }
    for _ in 0..size { expect index.search(query).possible.size == 1 }
  })
}
