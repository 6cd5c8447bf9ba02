// Checks that a job's work grows no faster than its input. The test runner counts the work, so the
// machine's speed doesn't matter.

import runtime
import uncertain { Index, exactly, none_of, one_of }

fn work_so_far() -> Int {
  runtime.read(:test_steps) else panic("tests count their steps")
}

// A job that's 8 times as large may take 12 times the work. A quadratic one would take up to 64.
fn expect_linear<E>(job: fn(Size) fails E) fails E {
  start = work_so_far()
  job(100)
  small = work_so_far() - start
  job(800)
  large = work_so_far() - start - small
  expect large <= 12 * small
}

fn names(count: Size) -> List<Text> { List.filled_by(count, n => "name {n}") }

test "ruling out a vocabulary one value at a time takes linear work" {
  expect_linear(size => {
    var index = Index.new()
    makers = names(size)
    index.add("pot", [one_of("maker", makers)])
    for maker in makers[1..] { index.narrow("pot", [none_of("maker", [maker])]) }
    expect index.search([exactly("maker", makers[0])]).certain == ["pot"]
  })
}
