// The part of a ranged set of values that isn't numbers.

import ./listed { keep_only, rule_out }
import ./number { number_of }

// Either the listed values, or every value but those.
pub type OtherText = one_of(Set<Text>) | none_of(Set<Text>)

pub spec fn OtherText.allows(self, value: Text?) -> Bool {
  match self {
    :one_of(listed) => value is some(name) and listed.has(name)
    :none_of(ruled_out) => not (value is some(name) and ruled_out.has(name))
  }
}

// Returns the values that are listed or ruled out.
pub fn OtherText.named(self) -> read Set<Text> {
  match self {
    :one_of(named) | :none_of(named) => named
  }
}

pub spec fn OtherText.names_no_number(self) -> Bool {
  every value in @named() { number_of(value) is none }
}

pub fn OtherText.has(self, value: Str) -> Bool {
  claim result == @allows(value)

  @named().has(value) == (self is :one_of(_))
}

pub fn OtherText.overlaps(self, other: OtherText) -> Bool {
  claim result == any value: Text? { @allows(value) and other.allows(value) }

  proof witnesses(self)
  proof witnesses(other)
  match (self, other) {
    (:one_of(ours), :one_of(theirs)) => ours.has_any(theirs)
    (:one_of(listed), :none_of(ruled_out)) => not ruled_out.has_all(listed)
    (:none_of(ruled_out), :one_of(listed)) => not ruled_out.has_all(listed)
    (:none_of(_), :none_of(_)) => true
  }
}

pub fn OtherText.is_within(self, other: OtherText) -> Bool {
  claim result == every value: Text? { not @allows(value) or other.allows(value) }

  proof witnesses(self)
  proof witnesses(other)
  match (self, other) {
    (:one_of(ours), :one_of(theirs)) => theirs.has_all(ours)
    (:one_of(listed), :none_of(ruled_out)) => not ruled_out.has_any(listed)
    (:none_of(_), :one_of(_)) => false
    (:none_of(ours), :none_of(theirs)) => ours.has_all(theirs)
  }
}

pub fn OtherText.restrict(edit self, other: OtherText) {
  claim every value: Text? {
    @allows(value) == ((old self).allows(value) and other.allows(value))
  }

  claim if (old self).names_no_number() and other.names_no_number() { @names_no_number() }

  match edit self {
    :one_of(listed) => match other {
      :one_of(kept) => keep_only(edit listed, kept)
      :none_of(ruled_out) => rule_out(edit listed, ruled_out)
    }
    :none_of(ruled_out) => match other {
      :one_of(listed) => self = :one_of(listed.difference(ruled_out))
      :none_of(more) => ruled_out.add_all(more)
    }
  }
}

// Names the values that can show how two sets differ, so that the prover tries them.
proof fn witnesses(text: OtherText) {
  claim text.allows(none) == (text is :none_of(_))
  claim every name in text.named() { text.allows(name) == (text is :one_of(_)) }
}
