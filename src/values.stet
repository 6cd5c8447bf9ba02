// Sets of values, for what a field may hold and for what a query accepts.

import ./listed { Listing, restrict_none_of, restrict_one_of }
import ./number { number_of, spell }
import ./range_set { Range, are_forward }
import ./ranged { Ranged, lies_in }

// The listed values, every value but those, or a set that a range has touched. Intersecting two of
// these gives another, so no evidence is ever approximated.
pub type Values = one_of(Set<Text>) | none_of(Set<Text>) | ranged(Ranged)

// What an unknown field may hold.
pub const unknown_values: Values = :none_of(Set())

// The numbers in any of these ranges, and nothing else.
pub fn inside(ranges: [Range]) -> Values {
  proved require are_forward(ranges)

  claim every value: Text? { result.allows(value) == lies_in(value, ranges) }

  :ranged(Ranged.inside(ranges))
}

// Every value but the numbers in this range.
pub fn outside(range: Range) -> Values {
  proved require range.low <= range.high

  claim every value: Text? { result.allows(value) != lies_in(value, [range]) }

  :ranged(Ranged.outside([range]))
}

// The meaning of a set, which all the claims build on. There are always more values than the ones
// that have been named, and `none` stands for one of those others.
pub spec fn Values.allows(self, value: Text?) -> Bool {
  match self {
    :one_of(listed) => value is some(name) and listed.has(name)
    :none_of(ruled_out) => not (value is some(name) and ruled_out.has(name))
    :ranged(ranged) => ranged.allows(value)
  }
}

// A set is open if it has values that nobody has named. Otherwise it's closed, and has only the
// values that it lists one by one and the numbers in its ranges.
internal fn Values.is_open(self) -> Bool {
  claim result == @allows(none)

  match self {
    :one_of(_) => false
    :none_of(_) => true
    :ranged(ranged) => ranged.other_text() is :none_of(_)
  }
}

internal fn Values.is_empty(self) -> Bool {
  claim result == every value: Text? { not @allows(value) }

  proof witnesses(self)
  match self {
    :one_of(listed) => listed.is_empty()
    :none_of(_) => false
    :ranged(ranged) => ranged.has_only(Set())
  }
}

// Returns the values that the set lists or rules out one by one, and not as part of a range.
internal fn Values.named(self) -> read Set<Text> {
  match self {
    :one_of(named) | :none_of(named) => named
    :ranged(ranged) => ranged.other_text().named()
  }
}

// Whether the set is closed, and names this as one of its options.
pub spec fn Values.lists(self, value: Text) -> Bool { not @is_open() and @named().has(value) }

// Whether the set is closed, and this is one of its ranges.
pub spec fn Values.lists_range(self, range: Range) -> Bool {
  not @is_open() and self is :ranged(ranged) and ranged.numbers.has_range(range)
}

// Whether the set has just the values that are in both of these.
pub spec fn Values.is_common_part(self, ours: Values, theirs: Values) -> Bool {
  every value: Text? {
    @allows(value) == (ours.allows(value) and theirs.allows(value))
  }
}

// Whether some value is in both sets.
pub spec fn Values.meets(self, other: Values) -> Bool {
  any value: Text? { @allows(value) and other.allows(value) }
}

pub fn Values.has(self, value: Str) -> Bool {
  claim result == @allows(value)

  match self {
    :one_of(listed) => listed.has(value)
    :none_of(ruled_out) => not ruled_out.has(value)
    :ranged(ranged) => ranged.has(value)
  }
}

// Whether the set rules nothing out, however it's written.
pub fn is_unknown(values: Values) -> Bool {
  claim result == every value: Text? { values.allows(value) }

  proof witnesses(values)
  match values {
    :one_of(_) => false
    :none_of(ruled_out) => ruled_out.is_empty()
    :ranged(ranged) => ranged.lacks_only(Set())
  }
}

// Returns the lowest and the highest value, if there are some and all are numbers.
pub fn bounds(values: Values) -> Range? {
  claim if result is some(ends) {
    values.allows(spell(ends.low))
      and values.allows(spell(ends.high))
      and every value: Text? { not values.allows(value) or lies_in(value, [ends]) }
  }

  claim if result is none {
    (every value: Text? { not values.allows(value) })
      or any value: Text? { values.allows(value) and number_of(value) is none }
  }

  proof witnesses(values)
  match values {
    :one_of(listed) => Ranged.one_of(listed).bounds()
    :none_of(_) => none
    :ranged(ranged) => ranged.bounds()
  }
}

// Whether some value is in both sets.
pub fn Values.overlaps(self, other: Values) -> Bool {
  claim result == any value: Text? { @allows(value) and other.allows(value) }

  match (self, other) {
    (:one_of(_) | :none_of(_), :one_of(_) | :none_of(_)) => @listing().overlaps(other.listing())
    (:one_of(listed), :ranged(theirs)) => listed.any(value => theirs.has(value))
    (:none_of(ruled_out), :ranged(theirs)) => not theirs.has_only(ruled_out)
    (:ranged(ours), :ranged(theirs)) => ours.overlaps(theirs)
    (:ranged(ours), _) => ours.overlaps(other.to_ranged())
  }
}

// Whether every value in this set is also in the other.
pub fn Values.is_within(self, other: Values) -> Bool {
  claim result == every value: Text? { not @allows(value) or other.allows(value) }

  match (self, other) {
    (:one_of(_) | :none_of(_), :one_of(_) | :none_of(_)) => @listing().is_within(other.listing())
    (:one_of(listed), :ranged(theirs)) => listed.all(value => theirs.has(value))
    (:none_of(ruled_out), :ranged(theirs)) => theirs.lacks_only(ruled_out)
    (:ranged(ours), :ranged(theirs)) => ours.is_within(theirs)
    (:ranged(ours), _) => ours.is_within(other.to_ranged())
  }
}

// Keeps only the values that are also in the other set.
pub fn Values.restrict(edit self, other: Values) {
  claim every value: Text? {
    @allows(value) == ((old self).allows(value) and other.allows(value))
  }

  if self is not :ranged(_) and other is :ranged(theirs) {
    self = :ranged(common_part(@to_ranged(), theirs))
    return
  }

  match edit self {
    :one_of(listed) => restrict_one_of(edit listed, other.listing())
    :none_of(ruled_out) => if restrict_none_of(edit ruled_out, other.listing()) is some(left) {
      self = :one_of(left)
    }
    :ranged(ours) => ours.restrict(other.to_ranged())
  }
}

fn Values.listing(self) -> Listing {
  proved require self is not :ranged(_)

  claim every value: Text? { result.allows(value) == @allows(value) }

  match self {
    :one_of(listed) => :one_of(listed)
    :none_of(ruled_out) => :none_of(ruled_out)
    :ranged(_) => never
  }
}

// Returns the same values, with the numbers among them kept as ranges.
internal fn Values.to_ranged(self) -> Ranged {
  claim every value: Text? { result.allows(value) == @allows(value) }

  match self {
    :one_of(listed) => Ranged.one_of(listed)
    :none_of(ruled_out) => Ranged.none_of(ruled_out)
    :ranged(ranged) => ranged
  }
}

fn common_part(take ours: Ranged, theirs: Ranged) -> Ranged {
  ours.restrict(theirs)
  ours
}

// Names the values that can show how two sets differ, so that the prover tries them.
proof fn witnesses(values: Values) {
  claim values is :ranged(_) or values.allows(none) == (values is :none_of(_))
  claim if values is :one_of(listed) {
    every name in listed { values.allows(name) }
  }

  claim if values is :none_of(ruled_out) {
    every name in ruled_out { not values.allows(name) }
  }
}
