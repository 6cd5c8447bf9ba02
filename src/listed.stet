// Narrows a list of options, and gives back the room of those that it loses.

pub fn keep_only(edit options: Set<Text>, kept: Set<Text>) {
  claim every value: Text {
    options.has(value) == ((old options).has(value) and kept.has(value))
  }

  size_before = options.size
  options.retain_all(kept)
  give_back_room(edit options, size_before)
}

pub fn rule_out(edit options: Set<Text>, ruled_out: Set<Text>) {
  claim every value: Text {
    options.has(value) == ((old options).has(value) and not ruled_out.has(value))
  }

  size_before = options.size

  // Set's own `remove_all` would visit every option, however few are ruled out.
  for value in ruled_out { options.swap_remove(value) }
  give_back_room(edit options, size_before)
}

// A set keeps its room until it's shrunk, and that visits every option. Shrinking only when the
// size drops below a power of two keeps the total work linear.
fn give_back_room(edit options: Set<Text>, size_before: Size) {
  if options.size.bit_width() < size_before.bit_width() { options.shrink_to_fit() }
}
