// Checks that a record gives back the memory of the options that it loses, and takes none for
// unknown fields.

import tasks
import uncertain {
  Condition, Index, Range, Ranged, at_least, at_most, exactly, none_of, one_of, outside, unknown,
}

const makers: List<Text> = List.filled_by(500, n => "maker {n}")

// The limit is ample for 200 settled records, but not for a table of all the makers in each.
fn expect_to_fit<E: Copy>(store_and_settle: concurrent fn(edit Index, Str) fails E)
    fails E | tasks.StopReport {
  settled = tasks.isolated(limits: tasks.Limits { memory: 1 << 20 }, () => {
    var index = Index.new()
    for n in 0..200 { store_and_settle(edit index, "pot {n}") }
    index.search([exactly("maker", makers[0])]).certain.size
  })

  expect settled == 200
}

test "a settled field doesn't keep room for its whole vocabulary" {
  expect_to_fit((index, id) => {
    index.add(id, [one_of("maker", makers)])
    index.narrow(id, [exactly("maker", makers[0])])
  })
}

// Evidence can name the options that are left, or those that it rules out.
type Wording = left | ruled_out

// Goes from all of the makers to just the first, dropping `batch` of them at a time.
fn path_to_first_maker(wording: Wording, batch: Size) -> List<Condition> {
  var path: List<Condition> = [one_of("maker", makers)], count = makers.size
  while count > 1 {
    left = max(count - batch, 1)
    path.push(match wording {
      :left => one_of("maker", makers[..left])
      :ruled_out => none_of("maker", makers[left..count])
    })

    count = left
  }

  path
}

test "however a field is narrowed, it keeps no room for the options that it lost" {
  path = path_to_first_maker(each(Wording.all), each(40, 300, 499))
  expect_to_fit((index, id) => index.add(id, path))
  expect_to_fit((index, id) => {
    index.add(id, [])
    for evidence in path.chunks(1) { index.narrow(id, evidence) }
  })
}

test "a range that's settled keeps no room for the pieces that it was cut into" {
  odd = List.filled_by(1000, n => "{2 * n + 1}")
  last_evidence = each(exactly("date", "0"), at_most("date", 0))
  expect_to_fit((index, id) => {
    index.add(id, [exactly("maker", makers[0]), at_least("date", 0), none_of("date", odd)])
    index.narrow(id, [last_evidence])
  })
}

test "a field that a range has touched keeps no room for the text that it lost" {
  path = path_to_first_maker(each(Wording.all), each(40, 499))
  expect_to_fit((index, id) => {
    index.add(id, [outside("maker", 0, 9)])
    for evidence in path.chunks(1) { index.narrow(id, evidence) }
  })
}

// The ways to say that a field is unknown.
type UnknownAs = unknown | nothing_ruled_out | every_number_and_text

fn unknown_as(kind: UnknownAs, field: Str) -> Condition {
  match kind {
    :unknown => unknown(field)
    :nothing_ruled_out => none_of(field, [])
    :every_number_and_text => {
      numbers = [Range { low: Int.min_value(), high: Int.max_value() }]
      Condition {
        field,
        values: :ranged(Ranged.of(numbers, :none_of(Set())) else panic("it's valid")),
      }
    }
  }
}

test "unknown fields take no memory, as facts, as evidence or when they're filled in" {
  kind = each(UnknownAs.all)
  unknowns = List.filled_by(100, n => unknown_as(kind, "column {n}"))
  known = [exactly("maker", makers[0])]
  expect_to_fit((index, id) => index.add(id, known + unknowns))
  expect_to_fit((index, id) => {
    index.add(id, known)
    index.narrow(id, unknowns)
    if index.size() == 200 {
      for fact in unknowns { index.fill_in(fact) }
    }
  })
}
