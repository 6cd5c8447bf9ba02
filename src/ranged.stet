// Sets of values that a range has touched.

import ./number { number_of, numbers_are_spelled, spell, to_number }
import ./other_text { OtherText }
import ./range_set { Range, RangeSet, are_forward, are_tidy, is_in_any }

// Keeps all of its numbers as ranges, even those that were listed. The box keeps it from making
// fields that have no ranges any larger.
pub type Ranged { internal readonly numbers: RangeSet, text: Box<OtherText> }
  claim @text.value.names_no_number()

// How a Ranged is saved in JSON or any other format.
pub data Parts { ranges: List<ForwardRange>, other_text: OtherText }

// With this, a reader's error says which range is at fault.
pub type ForwardRange = Range where it.low <= it.high, "can't have its low end above its high end"

Ranged is Equal

pub Ranged is Shown {
  fn text(self) -> Text { "ranges {@ranges()} and other text {@other_text()}" }
}

pub Ranged is StandIn {
  rejection = "must have no number among its other text"

  fn stand_in(self) -> Parts {
    Parts { ranges: @ranges().map(range => ForwardRange(range)), other_text: @other_text() }
  }

  fn from_stand_in(take parts: Parts) -> Ranged? { Ranged.of(parts.ranges, parts.other_text) }
}

// Rebuilds a set from its `ranges()` and `other_text()`. It's none if the text names a number,
// since the ranges might say otherwise of it, or if a range is backward.
pub fn Ranged.of(ranges: [Range], take other_text: OtherText) -> Ranged? {
  claim (result is not none) == (other_text.names_no_number() and are_forward(ranges))
  claim if result is some(built) {
    every value: Text? {
      built.allows(value)
        == if number_of(value) is none { other_text.allows(value) } else { lies_in(value, ranges) }
    }
  }

  if ranges.any(range => range.is_backward()) { return none }
  if other_text.named().any(value => to_number(value) is not none) { return none }
  Ranged { numbers: RangeSet.of(ranges), text: Box.of(other_text) }
}

// The numbers in any of these ranges, and nothing else.
internal fn Ranged.inside(ranges: [Range]) -> Ranged {
  proved require are_forward(ranges)

  claim every value: Text? { result.allows(value) == lies_in(value, ranges) }

  Ranged { numbers: RangeSet.of(ranges), text: Box.of(:one_of(Set())) }
}

// Every value but the numbers in these ranges.
internal fn Ranged.outside(ranges: [Range]) -> Ranged {
  proved require are_forward(ranges)

  claim every value: Text? { result.allows(value) != lies_in(value, ranges) }

  Ranged { numbers: RangeSet.outside(ranges), text: Box.of(:none_of(Set())) }
}

internal fn Ranged.one_of(listed: Set<Text>) -> Ranged {
  claim every value: Text? {
    result.allows(value) == (value is some(name) and listed.has(name))
  }

  (points, rest) = part_numbers(listed)
  Ranged { numbers: RangeSet.of(points), text: Box.of(:one_of(rest)) }
}

internal fn Ranged.none_of(ruled_out: Set<Text>) -> Ranged {
  claim every value: Text? {
    result.allows(value) != (value is some(name) and ruled_out.has(name))
  }

  (points, rest) = part_numbers(ruled_out)
  Ranged { numbers: RangeSet.outside(points), text: Box.of(:none_of(rest)) }
}

// Returns the set's numbers as ranges, in ascending order, joined where they overlap or touch.
pub fn Ranged.ranges(self) -> List<Range> {
  claim every number: Int { is_in_any(number, result) == @allows(spell(number)) }
  claim are_tidy(result)

  @numbers.list()
}

// Returns which values the set has among those that aren't numbers.
pub fn Ranged.other_text(self) -> read OtherText {
  claim result.names_no_number()
  claim every value: Text? {
    number_of(value) is not none or result.allows(value) == @allows(value)
  }

  @text.value
}

pub fn Ranged.has(self, value: Str) -> Bool {
  claim result == @allows(value)

  if to_number(value) is some(number) { @numbers.contains(number) } else { @text.value.has(value) }
}

// Returns the lowest and the highest value, if there are some and all are numbers.
internal fn Ranged.bounds(self) -> Range? {
  claim if result is some(bounds) {
    @allows(spell(bounds.low))
      and @allows(spell(bounds.high))
      and every value: Text? { not @allows(value) or lies_in(value, [bounds]) }
  }

  claim if result is none {
    (every value: Text? { not @allows(value) })
      or any value: Text? { @allows(value) and number_of(value) is none }
  }

  proof witnesses(self)
  if @text.value is :one_of(listed) and listed.is_empty() { @numbers.bounds() } else { none }
}

internal fn Ranged.overlaps(self, other: Ranged) -> Bool {
  claim result == any value: Text? { @allows(value) and other.allows(value) }

  proof witnesses(self)
  proof witnesses(other)
  @numbers.overlaps(other.numbers) or @text.value.overlaps(other.text.value)
}

internal fn Ranged.is_within(self, other: Ranged) -> Bool {
  claim result == every value: Text? { not @allows(value) or other.allows(value) }

  proof witnesses(self)
  @text.value.is_within(other.text.value) and @numbers.is_within(other.numbers)
}

// Whether every value in the set is listed. It stops at the first that isn't, so the list limits
// the work however wide the ranges are.
internal fn Ranged.has_only(self, listed: Set<Text>) -> Bool {
  claim result == every value: Text? {
    not @allows(value) or (value is some(name) and listed.has(name))
  }

  proof witnesses(self)
  proof numbers_are_spelled()
  if not (@text.value is :one_of(named) and listed.has_all(named)) { return false }

  var start = Int.min_value()
  loop {
    invariant every number: Int {
      number >= start or not @numbers.has(number) or listed.has(spell(number))
    }

    decreases Int.max_value() - start

    run = @numbers.run_from(start) else return true
    if not listed.has(spell(run.low)) { return false }
    if run.low == Int.max_value() { return true }
    start = run.low + 1
  }
}

// Whether every value that isn't in the set is listed. The list limits the work here too.
internal fn Ranged.lacks_only(self, listed: Set<Text>) -> Bool {
  claim result
    == every value: Text? { @allows(value) or (value is some(name) and listed.has(name)) }

  proof witnesses(self)
  if not (@text.value is :none_of(named) and listed.has_all(named)) { return false }

  var start = Int.min_value()
  loop {
    invariant every number: Int {
      number >= start or @numbers.has(number) or listed.has(spell(number))
    }

    decreases Int.max_value() - start

    if @numbers.run_from(start) is some(run) and run.low == start {
      start = run.high
    } else if not listed.has(spell(start)) {
      return false
    }

    if start == Int.max_value() { return true }
    start += 1
  }
}

// Keeps only the values that are also in the other set, and returns each range that came or went.
internal fn Ranged.restrict(edit self, other: Ranged) -> ignorable List<Range> {
  claim every value: Text? {
    @allows(value) == ((old self).allows(value) and other.allows(value))
  }

  claim @numbers.is_same_except(result, old @numbers)

  @text.value.restrict(other.text.value)
  @numbers.remove_all(other.numbers.gaps())
}

// Returns a range for each of the values that's a number, and the values that aren't.
fn part_numbers(values: Set<Text>) -> (List<Range>, Set<Text>) {
  claim are_forward(result.0)
  claim every value: Text {
    lies_in(value, result.0) == (values.has(value) and number_of(value) is not none)
  }

  claim every value: Text {
    result.1.has(value) == (values.has(value) and number_of(value) is none)
  }

  var points = List<Range>(), rest = Set<Text>()
  for value in values {
    if to_number(value) is some(number) {
      points.push(Range { low: number, high: number })
    } else {
      rest.add(value)
    }
  }

  (points, rest)
}

pub spec fn Ranged.allows(self, value: Text?) -> Bool {
  opaque  // Proofs about whole records don't need this, and it slows them down.

  if number_of(value) is some(number) { @numbers.has(number) } else { @text.value.allows(value) }
}

// Whether the value is a number in one of the ranges.
pub spec fn lies_in(value: Text?, ranges: [Range]) -> Bool {
  number_of(value) is some(number) and is_in_any(number, ranges)
}

// Names the values that can show how two sets differ, so that the prover tries them.
proof fn witnesses(ranged: Ranged) {
  claim every number: Int { ranged.numbers.has(number) == ranged.allows(spell(number)) }
  claim ranged.allows(none) == ranged.text.value.allows(none)
  claim every name in ranged.text.value.named() {
    ranged.allows(name) == (ranged.text.value is :one_of(_))
  }
}
