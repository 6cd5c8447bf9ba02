// Checks that a record gives back the memory of the options that it loses.

import tasks
import uncertain { Index, exactly, one_of }

const makers: List<Text> = List.filled_by(500, n => "maker {n}")

// The limit is ample for 200 settled records, but not for a table of all the makers in each.
fn expect_to_fit<E: Copy>(store_and_settle: concurrent fn(edit Index, Str) fails E)
    fails E | tasks.StopReport {
  settled = tasks.isolated(limits: tasks.Limits { memory: 1 << 20 }, () => {
    var index = Index.new()
    for n in 0..200 { store_and_settle(edit index, "pot {n}") }
    index.search([exactly("maker", makers[0])]).certain.size
  })

  expect settled == 200
}

test "a settled field doesn't keep room for its whole vocabulary" {
  expect_to_fit((index, id) => {
    index.add(id, [one_of("maker", makers)])
    index.narrow(id, [exactly("maker", makers[0])])
  })
}
