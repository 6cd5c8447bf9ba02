import random

test "it behaves like a list of flags, while its blocks split and empty" {
  var rng = random.new(each(1, 2, 3)), keys = OrderedSet<Int>(), flags = List.filled(1500, false)
  for percent_added in [90, 50, 0] {
    for step in 0..4000 {
      key = rng.below(flags.size)
      flags[key] = rng.below(100) < percent_added
      if flags[key] { keys.add(key) } else { keys.remove(key) }
      if step % 100 != 0 { continue }

      expected = List.filled_by(flags.size, n => Int(n)).filter(n => flags[n])
      high = rng.below(flags.size)
      expect keys.list() == expected and keys.last() == expected.last()
      expect keys.first_from(key) == expected.first_where(n => n >= key)

      // It takes a step for each key that it returns, and no more.
      inside = expected.filter(n => key <= n <= high)
      var budget = Budget(inside.size)
      expect keys.between(key, high, edit budget) == inside
      expect budget.spend(1) fails OverBudget {}
    }

    expect keys.blocks.size > 3
  }

  for key in 0..flags.size { keys.remove(key) }
  expect keys.is_empty() and keys.last() is none and keys.first_from(0) is none
}

test "sets with the same keys are equal, whatever order they came in" {
  var rising = OrderedSet<Int>(), falling = OrderedSet<Int>()
  for key in 0..1000 { rising.add(key) }
  for key in reverse 0..1000 { falling.add(key) }
  expect rising.blocks != falling.blocks and rising == falling

  falling.remove(500)
  expect rising != falling
}
