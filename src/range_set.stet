// Sets of numbers, kept as ranges so that their cost doesn't depend on how many numbers they hold.

import format
import json { Json, QuotedInt }
import ./ordered { OrderedSet }

// The numbers from `low` to `high`, both included.
pub data Range { low: Int, high: Int }

// JSON has the ends in quotes, since many tools round a bare number to a float. They're read with
// or without quotes. A StandIn would change the other formats too, and saved bytes wouldn't load.
data QuotedRange is Json { low: QuotedInt, high: QuotedInt }

pub Range is Json {
  fn put_to(self, edit out: json.Out, levels: format.Levels) {
    QuotedRange { low: QuotedInt(@low), high: QuotedInt(@high) }.put_to(edit out, levels)
  }

  fn get_from<I: format.Reader of json.In>(edit input: I, levels: format.Levels) -> Range? {
    quoted = try QuotedRange.get_from(edit input, levels)
    Range { low: Int(quoted.low), high: Int(quoted.high) }
  }
}

pub fn Range.has(self, number: Int) -> Bool { @low <= number <= @high }

pub fn Range.is_backward(self) -> Bool { @low > @high }

pub const all_numbers = Range { low: Int.min_value(), high: Int.max_value() }

// Each range is kept as (high, low), so that one lookup finds the first that reaches a number.
pub type RangeSet { ends: OrderedSet<(Int, Int)> }
  claim every range: Range { not @has_range(range) or range.low <= range.high }

  // No two ranges overlap or touch.
  claim every one: Range {
    every other: Range {
      if @has_range(one) and @has_range(other) {
        one == other or one.high + 1 < other.low or other.high + 1 < one.low
      }
    }
  }

RangeSet is Equal

// The ranges may overlap and come in any order. A backward one would be lost without a trace, so
// whatever takes ranges from a caller has to refuse those first.
pub fn RangeSet.of(ranges: [Range]) -> RangeSet {
  proved require are_forward(ranges)

  claim every number: Int { result.has(number) == is_in_any(number, ranges) }

  RangeSet.outside(RangeSet.outside(ranges).list())
}

// Returns the numbers that are in none of the ranges.
pub fn RangeSet.outside(ranges: [Range]) -> RangeSet {
  proved require are_forward(ranges)

  claim every number: Int { result.has(number) != is_in_any(number, ranges) }

  var ends = OrderedSet<(Int, Int)>()
  ends.add(key_of(all_numbers))
  var numbers = RangeSet { ends }
  numbers.remove_all(ranges)
  numbers
}

// Returns the ranges in ascending order.
pub fn RangeSet.list(self) -> List<Range> {
  claim every range: Range { result.has(range) == @has_range(range) }
  claim every number: Int { is_in_any(number, result) == @has(number) }
  claim are_tidy(result)

  @ends.list().map(range_of)
}

// Returns the ranges of the numbers that aren't in the set.
pub fn RangeSet.gaps(self) -> List<Range> {
  claim are_gaps(result, self) and are_forward(result)

  RangeSet.outside(@list()).list()
}

pub fn RangeSet.contains(self, number: Int) -> Bool {
  claim result == @has(number)

  @run_from(number) is some(run) and run.low == number
}

pub fn RangeSet.contains_range(self, range: Range) -> Bool {
  claim result == @has_range(range)

  @range_reaching(range.high) == range
}

// Returns the lowest and the highest number, or none if the set is empty.
pub fn RangeSet.bounds(self) -> Range? {
  claim if result is some(bounds) { @has(bounds.low) and @has(bounds.high) }
  claim every number: Int {
    if @has(number) { result is some(bounds) and bounds.has(number) }
  }

  first = try @run_from(Int.min_value())
  last = range_of(try @ends.last())
  Range { low: first.low, high: last.high }
}

// Whether some number is in both sets. Each pass skips a range of each, so the smaller set limits
// the work.
pub fn RangeSet.overlaps(self, other: RangeSet) -> Bool {
  claim result == any number: Int { @has(number) and other.has(number) }

  var start = Int.min_value()
  loop {
    invariant every number: Int { number >= start or not (@has(number) and other.has(number)) }
    decreases Int.max_value() - start

    ours = @run_from(start) else return false
    theirs = other.run_from(ours.low) else return false
    prove other.has(theirs.low)
    if theirs.low <= ours.high { return true }
    start = theirs.low
  }
}

// Whether every number in this set is also in the other. The smaller set limits the work here too.
pub fn RangeSet.is_within(self, other: RangeSet) -> Bool {
  claim result == every number: Int { not @has(number) or other.has(number) }

  var start = Int.min_value()
  loop {
    invariant every number: Int { number >= start or not @has(number) or other.has(number) }
    decreases Int.max_value() - start

    ours = @run_from(start) else return true
    prove @has(ours.low)
    theirs = other.run_from(ours.low) else return false
    if theirs.low != ours.low { return false }
    if theirs.high == Int.max_value() { return true }
    start = theirs.high + 1
  }
}

// Takes out the numbers in these ranges, and returns each range that the set gained or lost.
pub fn RangeSet.remove_all(edit self, cuts: [Range]) -> ignorable List<Range> {
  proved require are_forward(cuts)

  claim every number: Int {
    @has(number) == ((old self).has(number) and not is_in_any(number, cuts))
  }

  claim @is_same_except(result, old self)

  var changed = List<Range>()
  for cut in cuts { @remove(cut, edit changed) }
  changed
}

fn RangeSet.remove(edit self, cut: Range, edit changed: List<Range>) {
  proved require cut.low <= cut.high

  claim every number: Int {
    @has(number) == ((old self).has(number) and not cut.has(number))
  }

  claim @is_same_except(changed, old self)
  claim every range in old changed { changed.has(range) }

  var start = cut.low
  while @range_reaching(start) is some(hit) and hit.low <= cut.high {
    invariant every number: Int {
      @has(number) == ((old self).has(number) and not cut.low <= number < start)
    }

    decreases cut.high - start

    @replace_with_rest(hit, cut, edit changed)
    if hit.high >= cut.high { return }
    start = hit.high + 1
  }
}

// Replaces one of the set's ranges with whatever it has on each side of the cut.
fn RangeSet.replace_with_rest(edit self, hit: Range, cut: Range, edit changed: List<Range>) {
  proved require @has_range(hit)
  proved require cut.low <= cut.high and cut.low <= hit.high and hit.low <= cut.high

  claim every number: Int {
    @has(number) == ((old self).has(number) and not (hit.has(number) and cut.has(number)))
  }

  claim @is_same_except(changed, old self)
  claim every range in old changed { changed.has(range) }

  below = if hit.low < cut.low { Range { low: hit.low, high: cut.low - 1 } } else { none }
  above = if cut.high < hit.high { Range { low: cut.high + 1, high: hit.high } } else { none }
  if below is some(rest) {
    @ends.add(key_of(rest))
    changed.push(rest)
  }

  if above is some(rest) {
    @ends.add(key_of(rest))
    changed.push(rest)
  }

  @ends.remove(key_of(hit))
  changed.push(hit)

  // The new ranges lie inside the one that went, so they touch no other.
  prove every range: Range {
    @has_range(range)
      == (((old self).has_range(range) and range != hit) or below == range or above == range)
  }
}

// Returns the first unbroken run of numbers from `start` on.
pub fn RangeSet.run_from(self, start: Int) -> Range? {
  claim if result is some(run) {
    start <= run.low <= run.high and every number: Int { not run.has(number) or @has(number) }
  }

  claim every number: Int {
    if @has(number) and start <= number { result is some(run) and run.low <= number }
  }

  range = try @range_reaching(start)
  Range { low: max(range.low, start), high: range.high }
}

// Returns the first range that has a number from `start` on.
fn RangeSet.range_reaching(self, start: Int) -> Range? {
  claim if result is some(first) { @has_range(first) and start <= first.high }
  claim every range: Range {
    if @has_range(range) and start <= range.high {
      result is some(first) and first.low <= range.low
    }
  }

  range_of(try @ends.first_from((start, Int.min_value())))
}

// Whether the number is in one of the ranges that `list` returned. It's quicker than `contains`.
pub fn is_in_tidy(number: Int, ranges: [Range]) -> Bool {
  proved require are_tidy(ranges)

  claim result == is_in_any(number, ranges)

  // A lone range is tested in one comparison, since a processor can't predict which side of it a
  // number is on.
  if ranges is [only] {
    return u64.wrap(number -% only.low) <= u64.wrap(only.high -% only.low)
  }

  next = ranges.get(ranges.partition_point(range => range.high < number)) else return false
  next.low <= number
}

fn key_of(range: Range) -> (Int, Int) { (range.high, range.low) }
fn range_of(key: (Int, Int)) -> Range { Range { low: key.1, high: key.0 } }

// Whether this is one of the set's ranges, and not just part of one.
pub spec fn RangeSet.has_range(self, range: Range) -> Bool { @ends.has(key_of(range)) }

pub spec fn RangeSet.has(self, number: Int) -> Bool {
  any range: Range { @has_range(range) and range.has(number) }
}

pub spec fn RangeSet.is_same_except(self, changed: [Range], before: RangeSet) -> Bool {
  every range: Range {
    changed.has(range) or @has_range(range) == before.has_range(range)
  }
}

pub spec fn is_in_any(number: Int, ranges: [Range]) -> Bool {
  any range in ranges { range.low <= number <= range.high }
}

// Whether no range has its low end above its high end.
pub spec fn are_forward(ranges: [Range]) -> Bool {
  every range in ranges { range.low <= range.high }
}

// Whether the gaps hold just the numbers that the set doesn't, and each is as wide as it can be.
pub spec fn are_gaps(gaps: [Range], numbers: RangeSet) -> Bool {
  (every number: Int { is_in_any(number, gaps) != numbers.has(number) }) and every gap in gaps {
    (gap.low == Int.min_value() or numbers.has(gap.low - 1))
      and (gap.high == Int.max_value() or numbers.has(gap.high + 1))
  }
}

// Whether the ranges are in ascending order, and none is empty, or overlaps or touches another.
pub spec fn are_tidy(ranges: [Range]) -> Bool {
  every later, range in ranges {
    range.low <= range.high and every earlier in 0..later { ranges[earlier].high + 1 < range.low }
  }
}
