import ../tests/helpers { range }

// Ranges end near the lowest number, near zero or near the highest, and the numbers tried cover
// each stretch between those ends.
const points: List<Int> = [
  Int.min_value(),
  Int.min_value() + 1,
  Int.min_value() + 2,
  -2,
  -1,
  0,
  1,
  2,
  3,
  Int.max_value() - 2,
  Int.max_value() - 1,
  Int.max_value(),
]

const tried: List<Int> = (points + [-100, 100]).sorted()

type Point = Int where 0 <= it < 12
type Ends = List<(Point, Point)> where it.size <= 4

fn ranges_with(ends: Ends) -> List<Range> {
  ends.map(((one, other)) => range(points[min(one, other)], points[max(one, other)]))
}

fn members(numbers: RangeSet) -> List<Int> { tried.filter(number => numbers.contains(number)) }

test "a set agrees with trying each number" (our_ends: Ends, their_ends: Ends) {
  ours = RangeSet.of(ranges_with(our_ends))
  theirs = RangeSet.of(ranges_with(their_ends))
  expected = tried.filter(number => ranges_with(our_ends).any(range => range.has(number)))
  common = expected.filter(number => theirs.contains(number))

  expect members(ours) == expected
  expect ours.bounds()?.low == expected.first() and ours.bounds()?.high == expected.last()
  expect ours.overlaps(theirs) == not common.is_empty()
  expect ours.is_within(theirs) == (common == expected)

  var rest = copy ours
  rest.remove_all(theirs.gaps())
  expect members(rest) == common
}

test "ranges are put in order, and joined where they overlap or touch" {
  numbers = RangeSet.of([range(8, 9), range(3, 4), range(0, 2), range(1, 1)])
  expect numbers.list() == [range(0, 4), range(8, 9)]
  expect numbers.gaps() == [range(Int.min_value(), -1), range(5, 7), range(10, Int.max_value())]
}

test "a removal reports just the ranges that it changed" {
  var numbers = RangeSet.of([range(0, 4), range(8, 9)])
  expect numbers.remove_all([range(2, 2), range(6, 7)]) == [range(0, 1), range(3, 4), range(0, 4)]
}
