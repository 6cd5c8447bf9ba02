import ../tests/helpers { range }

fn samples() -> List<Ranged> {
  lists: List<Set<Text>> = [Set(), Set.of(["1", "3"]), Set.of(["2", "a"]), Set.of(["a", "02"])]
  ranges: List<List<Range>> = [[range(1, 3)], [range(3, 9), range(0, 1)]]
  lists.map(Ranged.one_of)
    + lists.map(Ranged.none_of)
    + ranges.map(list => Ranged.inside(list))
    + ranges.map(list => Ranged.outside(list))
}

// "-1" and "other" stand for the values that no sample names.
const universe: List<Text> = ["-1", "0", "1", "2", "3", "4", "02", "a", "other"]

test "comparing and intersecting sets agrees with trying each value" {
  for ours in samples() {
    for theirs in samples() {
      common = universe.filter(value => ours.has(value) and theirs.has(value))
      expect ours.overlaps(theirs) == not common.is_empty()
      expect ours.is_within(theirs) == (common == universe.filter(value => ours.has(value)))

      var restricted = copy ours
      restricted.restrict(theirs)
      expect universe.filter(value => restricted.has(value)) == common
    }
  }
}

test "a list's numbers become ranges, and its other values stay text" {
  marks = Ranged.one_of(Set.of(["8", "007", "7", "unclear", "-1"]))
  expect marks.ranges() == [range(-1, -1), range(7, 8)]
  expect marks.other_text() == :one_of(Set.of(["007", "unclear"]))
}
