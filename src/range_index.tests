import random

// Ends crowd around zero, the limits and the powers of two, where the blocks change.
fn random_number(edit rng: random.Rng) -> Int {
  power = 1 << rng.below(63)
  match rng.below(6) {
    0 => lowest + rng.below(3)
    1 => highest - rng.below(3)
    2 => power + rng.below(3) - 1
    3 => -power + rng.below(3) - 1
    else => rng.below(40) - 20
  }
}

fn random_range(edit rng: random.Rng) -> Range {
  one = random_number(edit rng)
  other = if rng.below(3) == 0 { one } else { random_number(edit rng) }
  Range { low: min(one, other), high: max(one, other) }
}

fn all_rows_meeting(index: RangeIndex, ranges: [Range]) -> List<Size> {
  var budget = Budget(10_000)
  index.rows_meeting(RangeSet.of(ranges), edit budget)
}

test "it finds just the rows that trying every range finds" {
  var rng = random.new(each(1, 2, 3)), index = RangeIndex(), filed = Map<Size, Range>()
  for _ in 0..600 {
    row = Size(rng.below(300))
    if filed.swap_remove(row) is some(range) { index.remove(row, range) }
    filed[row] = random_range(edit rng)
    index.add(row, filed[row])

    wanted = List.filled_by(rng.below(4), _ => random_range(edit rng))
    meeting = filed.filter(
      (_, range) => wanted.any(other => other.low <= range.high and range.low <= other.high)
    )
    expect Set.of(all_rows_meeting(index, wanted)) == Set.of(meeting.keys())
  }

  for row, range in filed { index.remove(row, range) }
  expect index.is_empty()
}

test "a wide range isn't visited again for each number that it meets" {
  var index = RangeIndex()
  index.add(0, Range { low: 0, high: 1000 })
  odd = List.filled_by(500, n => Range { low: 2 * n + 1, high: 2 * n + 1 })
  expect all_rows_meeting(index, odd) == [0, 0]
}

expect pivot_of(Range { low: -1, high: 0 }) == 0 and pivot_of(Range { low: 5, high: 5 }) == 5
expect pivot_of(Range { low: -550, high: -520 }) == -544
