// Compares and intersects sets that name their values one by one. Values and OtherText both have
// such cases, and both leave them to this module. Its functions are inline, since they run for
// every record that is judged or narrowed.

// Either the listed values, or every value but those. It borrows them from a Values or an
// OtherText.
pub type Listing = one_of(read Set<Text>) | none_of(read Set<Text>)

pub spec fn Listing.allows(self, value: Text?) -> Bool {
  match self {
    :one_of(listed) => value is some(name) and listed.has(name)
    :none_of(ruled_out) => not (value is some(name) and ruled_out.has(name))
  }
}

pub inline fn Listing.overlaps(self, other: Listing) -> Bool {
  claim result == any value: Text? { @allows(value) and other.allows(value) }

  proof witnesses(self)
  proof witnesses(other)
  match (self, other) {
    (:one_of(ours), :one_of(theirs)) => ours.has_any(theirs)
    (:one_of(listed), :none_of(ruled_out)) => not ruled_out.has_all(listed)
    (:none_of(ruled_out), :one_of(listed)) => not ruled_out.has_all(listed)
    (:none_of(_), :none_of(_)) => true
  }
}

pub inline fn Listing.is_within(self, other: Listing) -> Bool {
  claim result == every value: Text? { not @allows(value) or other.allows(value) }

  proof witnesses(self)
  proof witnesses(other)
  match (self, other) {
    (:one_of(ours), :one_of(theirs)) => theirs.has_all(ours)
    (:one_of(listed), :none_of(ruled_out)) => not ruled_out.has_any(listed)
    (:none_of(_), :one_of(_)) => false
    (:none_of(ours), :none_of(theirs)) => ours.has_all(theirs)
  }
}

// Keeps only the listed values that the limit allows, and gives back the room of the others.
pub inline fn restrict_one_of(edit listed: Set<Text>, limit: Listing) {
  claim every value: Text {
    listed.has(value) == ((old listed).has(value) and limit.allows(value))
  }

  size_before = listed.size
  match limit {
    :one_of(kept) => listed.retain_all(kept)

    // Set's own `remove_all` would visit every option, however few are ruled out.
    :none_of(ruled_out) => for value in ruled_out { listed.swap_remove(value) }
  }

  give_back_room(edit listed, size_before)
}

// Restricts the set of every value but these. If the limit is a list, it returns the list that
// takes the set's place. Otherwise it rules more values out.
pub inline fn restrict_none_of(edit ruled_out: Set<Text>, limit: Listing) -> Set<Text>? {
  claim (result is not none) == (limit is :one_of(_))
  claim every value: Text {
    (not (old ruled_out).has(value) and limit.allows(value))
      == if result is some(left) { left.has(value) } else { not ruled_out.has(value) }
  }

  match limit {
    :one_of(listed) => listed.difference(ruled_out)
    :none_of(more) => {
      ruled_out.add_all(more)
      none
    }
  }
}

// A set keeps its room until it's shrunk, and that visits every option. Shrinking only when the
// size drops below a power of two keeps the total work linear.
fn give_back_room(edit options: Set<Text>, size_before: Size) {
  if options.size.bit_width() < size_before.bit_width() { options.shrink_to_fit() }
}

// Names the values that can show how two sets differ, so that the prover tries them.
proof fn witnesses(listing: Listing) {
  claim listing.allows(none) == (listing is :none_of(_))
  claim match listing {
    :one_of(listed) => every name in listed { listing.allows(name) }
    :none_of(ruled_out) => every name in ruled_out { not listing.allows(name) }
  }
}
