// The part of a ranged set of values that isn't numbers.

import ./listed { Listing, restrict_none_of, restrict_one_of }
import ./number { number_of }

// Either the listed values, or every value but those.
pub type OtherText = one_of(Set<Text>) | none_of(Set<Text>)

pub spec fn OtherText.allows(self, value: Text?) -> Bool {
  match self {
    :one_of(listed) => value is some(name) and listed.has(name)
    :none_of(ruled_out) => not (value is some(name) and ruled_out.has(name))
  }
}

// Returns the values that are listed or ruled out.
pub fn OtherText.named(self) -> read Set<Text> {
  match self {
    :one_of(named) | :none_of(named) => named
  }
}

pub spec fn OtherText.names_no_number(self) -> Bool {
  every value in @named() { number_of(value) is none }
}

pub fn OtherText.has(self, value: Str) -> Bool {
  claim result == @allows(value)

  @named().has(value) == (self is :one_of(_))
}

pub fn OtherText.overlaps(self, other: OtherText) -> Bool {
  claim result == any value: Text? { @allows(value) and other.allows(value) }

  @listing().overlaps(other.listing())
}

pub fn OtherText.is_within(self, other: OtherText) -> Bool {
  claim result == every value: Text? { not @allows(value) or other.allows(value) }

  @listing().is_within(other.listing())
}

pub fn OtherText.restrict(edit self, other: OtherText) {
  claim every value: Text? {
    @allows(value) == ((old self).allows(value) and other.allows(value))
  }

  claim if (old self).names_no_number() and other.names_no_number() { @names_no_number() }

  limit = other.listing()
  match edit self {
    :one_of(listed) => restrict_one_of(edit listed, limit)
    :none_of(ruled_out) => if restrict_none_of(edit ruled_out, limit) is some(left) {
      self = :one_of(left)
    }
  }
}

fn OtherText.listing(self) -> Listing {
  claim every value: Text? { result.allows(value) == @allows(value) }

  match self {
    :one_of(listed) => :one_of(listed)
    :none_of(ruled_out) => :none_of(ruled_out)
  }
}
