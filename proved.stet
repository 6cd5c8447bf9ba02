// Laws about several calls. This file is only here for its proofs, and users can't import it.

import ./src/condition { accepts }
import ./uncertain { Condition, Index, Matches, Ranged, exactly }

pub data Evidence { id: Text, conditions: List<Condition> }

// Runs the same search before and after any evidence about any records, refused or not.
pub fn search_around_narrowing(
  edit index: Index,
  query: [Condition],
  evidence: [Evidence],
) -> (Matches, Matches) {
  // A certain match is never undone.
  claim every id in result.0.certain { result.1.certain.has(id) }

  // An excluded record is never revived.
  claim every id: Text { is_listed(result.0, id) or not is_listed(result.1, id) }

  before = index.search(query)
  for piece in evidence {
    invariant is_narrower(index, old index)

    index.narrow(piece.id, piece.conditions) catch _ { continue }
  }

  // A record matches just when each field can pass, and a field that can now could before.
  prove every id: Text {
    is_match(old index, id, query) or not is_match(index, id, query)
  } by {
    match_can_pass(old index, id, query)
    match_can_pass(index, id, query)
  }

  (before, index.search(query))
}

// Searches an index in which one record's true values are `truth`, though the index may not know
// them yet. A field that `truth` leaves out has a value that nobody has named.
pub fn search_knowing_truth(
  index: Index,
  query: [Condition],
  id: Text,
  truth: Map<Text, Text>,
) -> Matches {
  proved require every field: Text { index.allows(id, field, truth.get(field)) }

  spec is_true_match = every condition in query {
    condition.values.allows(truth.get(condition.field))
  }

  // A certain match never turns out to be wrong.
  claim if result.certain.has(id) { is_true_match }

  // A record that really matches is never left out.
  claim if is_true_match { is_listed(result, id) }

  index.search(query)
}

// Searches before and after the best news that a record could get: that it meets the query.
pub fn search_around_confirming(
  edit index: Index,
  query: [Condition],
  id: Text,
) -> (Matches, Matches) {
  // A possible match is never a false hope.
  claim is_listed(result.0, id) == result.1.certain.has(id)

  before = index.search(query)
  index.narrow(id, query) catch _ {}
  (before, index.search(query))
}

// Settles just the fields that a possible match lists, and searches again. `truth` has the values
// that they turn out to hold.
pub fn search_after_settling(
  edit index: Index,
  query: [Condition],
  id: Text,
  truth: Map<Text, Text>,
) -> Matches {
  proved require every field, value in truth { index.allows(id, field, value) }
  proved require every condition in query { truth.has(condition.field) }

  // The truth is never refused, and there's no other field to look into.
  claim succeeds and not result.has_possible(id)

  matches = index.search(query)
  found = matches.possible.first_where(other => other.id == id) else return matches
  evidence = found.unsettled.map(field => exactly(field, truth[field]))

  prove every field: Text {
    every value: Text? {
      accepts(evidence, field, value)
        == (not found.unsettled.has(field) or value == truth.get(field))
    }
  }

  prove every field: Text { index.can_pass(id, evidence, field) }
  index.narrow(id, evidence)
  prove every field: Text {
    every value: Text? {
      if index.allows(id, field, value) {
        if found.unsettled.has(field) {
          value == truth.get(field)
        } else {
          accepts(query, field, value)
        }
      }
    }
  }

  prove not index.is_possible(id, query)
  index.search(query)
}

// Saves an index as README.md says to, and loads that into a new one.
pub fn save_and_load(index: Index) -> Index {
  // What was saved is never refused, and no record or option is lost or gained.
  claim succeeds and every id: Text { is_same_record(id, result, index) }

  ids = index.ids()
  var loaded = Index.new()
  for at, id in ids {
    invariant every other: Text { loaded.has(other) == ids[..at].has(other) }
    invariant every other in ids[..at] { is_same_record(other, loaded, index) }

    prove not loaded.has(id)
    loaded.add(id, index.get(id) else never)
  }

  loaded
}

// Takes a ranged set apart, as a caller does to write it out, and rebuilds it.
pub fn take_apart_and_rebuild(values: Ranged) -> Ranged? {
  claim result is some(rebuilt)
    and every value: Text? { rebuilt.allows(value) == values.allows(value) }

  Ranged.of(values.ranges(), values.other_text())
}

// The same, by the conversions that JSON and the other formats use.
pub fn convert_and_back(values: Ranged) -> Ranged? {
  claim result is some(rebuilt)
    and every value: Text? { rebuilt.allows(value) == values.allows(value) }

  Ranged.from_stand_in(values.stand_in())
}

pub spec fn is_same_record(id: Text, ours: Index, theirs: Index) -> Bool {
  ours.has(id) == theirs.has(id) and every field: Text {
    every value: Text? {
      ours.allows(id, field, value) == theirs.allows(id, field, value)
    }
  }
}

pub spec fn is_listed(matches: Matches, id: Text) -> Bool {
  matches.certain.has(id) or matches.has_possible(id)
}

spec fn is_narrower(after: Index, before: Index) -> Bool {
  every id: Text {
    after.has(id) == before.has(id) and every field: Text {
      every value: Text? {
        not after.allows(id, field, value) or before.allows(id, field, value)
      }
    }
  }
}

spec fn is_match(index: Index, id: Text, query: [Condition]) -> Bool {
  index.is_certain(id, query) or index.is_possible(id, query)
}

proof fn match_can_pass(index: Index, id: Text, query: [Condition]) {
  claim is_match(index, id, query)
    == (index.has(id) and every field: Text { index.can_pass(id, query, field) })
}
