// Every set that can be written with a and b. "other" stands for the values that neither names.
fn small_sets() -> List<Values> {
  lists: List<List<Text>> = [[], ["a"], ["b"], ["a", "b"]]
  lists.map(list => Values.one_of(Set.of(list))) + lists.map(list => Values.none_of(Set.of(list)))
}

const universe: List<Text> = ["a", "b", "other"]

expect universe.all(value => unknown_values.has(value))
expect universe.filter(value => Values.one_of(Set.of(["a"])).has(value)) == ["a"]
expect universe.filter(value => Values.none_of(Set.of(["a"])).has(value)) == ["b", "other"]

test "comparing and intersecting sets agrees with trying each value" {
  for ours in small_sets() {
    for theirs in small_sets() {
      common = universe.filter(value => ours.has(value) and theirs.has(value))
      expect ours.overlaps(theirs) == not common.is_empty()
      expect ours.is_within(theirs) == (common == universe.filter(value => ours.has(value)))

      var restricted = copy ours
      restricted.restrict(theirs)
      expect universe.filter(value => restricted.has(value)) == common
    }
  }
}
