// Laws about several calls. This file is only here for its proofs, and users can't import it.

import ./src/condition { accepts }
import ./src/number { spell }
import ./uncertain { Condition, Index, Matches, Ranged, between, exactly, none_of, one_of, outside }

pub data Evidence { id: Text, conditions: List<Condition> }

// Runs the same search before and after any evidence about any records, refused or not.
pub fn search_around_narrowing(
  edit index: Index,
  query: [Condition],
  evidence: [Evidence],
) -> (Matches, Matches) {
  // A certain match is never undone.
  claim every id in result.0.certain { result.1.certain.has(id) }

  // An excluded record is never revived.
  claim every id: Text { is_returned(result.0, id) or not is_returned(result.1, id) }

  before = index.search(query)
  for piece in evidence {
    invariant is_narrower(index, old index)

    index.narrow(piece.id, piece.conditions) catch _ { continue }
  }

  proof decided_stays_decided(index, old index, query)
  (before, index.search(query))
}

// Runs the same search before and after filling in a field, refused or not.
pub fn search_around_filling_in(
  edit index: Index,
  query: [Condition],
  fact: Condition,
) -> (Matches, Matches) {
  // A certain match is never undone.
  claim every id in result.0.certain { result.1.certain.has(id) }

  // An excluded record is never revived.
  claim every id: Text { is_returned(result.0, id) or not is_returned(result.1, id) }

  before = index.search(query)
  _ = index.fill_in(fact) catch _ {}
  proof decided_stays_decided(index, old index, query)
  (before, index.search(query))
}

// Searches an index in which one record's true values are `truth`, though the index may not know
// them yet. A field that `truth` leaves out has a value that nobody has named.
pub fn search_knowing_truth(
  index: Index,
  query: [Condition],
  id: Text,
  truth: Map<Text, Text>,
) -> Matches {
  proved require every field: Text { index.allows(id, field, truth.get(field)) }

  spec is_true_match = every condition in query {
    condition.values.allows(truth.get(condition.field))
  }

  // A certain match never turns out to be wrong.
  claim if result.certain.has(id) { is_true_match }

  // A record that really matches is never left out.
  claim if is_true_match { is_returned(result, id) }

  index.search(query)
}

// Searches before and after the best news that a record could get: that it meets the query.
pub fn search_around_confirming(
  edit index: Index,
  query: [Condition],
  id: Text,
) -> (Matches, Matches) {
  // A possible match is never a false hope.
  claim is_returned(result.0, id) == result.1.certain.has(id)

  before = index.search(query)
  index.narrow(id, query) catch _ {}
  (before, index.search(query))
}

// Settles just the fields that a possible match lists, and searches again. `truth` has the values
// that they turn out to hold.
pub fn search_after_settling(
  edit index: Index,
  query: [Condition],
  id: Text,
  truth: Map<Text, Text>,
) -> Matches {
  proved require every field, value in truth { index.allows(id, field, value) }
  proved require every condition in query { truth.has(condition.field) }

  // The truth is never refused, and there's no other field to look into.
  claim succeeds and not result.has_possible(id)

  matches = index.search(query)
  found = matches.possible.first_where(other => other.id == id) else return matches
  evidence = found.unsettled.map(field => exactly(field, truth[field]))

  prove every field: Text {
    every value: Text? {
      accepts(evidence, field, value)
        == (not found.unsettled.has(field) or value == truth.get(field))
    }
  }

  prove every field: Text { index.can_pass(id, evidence, field) }
  index.narrow(id, evidence)
  prove every field: Text {
    every value: Text? {
      if index.allows(id, field, value) {
        if found.unsettled.has(field) {
          value == truth.get(field)
        } else {
          accepts(query, field, value)
        }
      }
    }
  }

  prove not index.is_possible(id, query)
  index.search(query)
}

// Saves an index as README.md says to, and loads that into a new one.
pub fn save_and_load(index: Index) -> Index {
  // What was saved is never refused, and no record or option is lost or gained.
  claim succeeds and every id: Text { is_same_record(id, result, index) }

  ids = index.ids()
  var loaded = Index.new()
  for at, id in ids {
    invariant every other: Text { loaded.has(other) == ids[..at].has(other) }
    invariant every other in ids[..at] { is_same_record(other, loaded, index) }

    prove not loaded.has(id)
    loaded.add(id, index.get(id) else never)
  }

  loaded
}

// Takes a ranged set apart, as a caller does to write it out, and rebuilds it.
pub fn take_apart_and_rebuild(values: Ranged) -> Ranged? {
  claim result is some(rebuilt)
    and every value: Text? { rebuilt.allows(value) == values.allows(value) }

  Ranged.of(values.ranges(), values.other_text())
}

// The same, by the conversions that JSON and the other formats use.
pub fn convert_and_back(values: Ranged) -> Ranged? {
  claim result is some(rebuilt)
    and every value: Text? { rebuilt.allows(value) == values.allows(value) }

  Ranged.from_stand_in(values.stand_in())
}

// A range allows just what a list of its numbers does. The next two laws show that nothing else
// about a condition matters.
pub proof fn range_means_its_list(field: Text, low: Int, high: Int, numbers: List<Text>) {
  require low <= high
  require every value: Text {
    numbers.has(value) == any number: Int { low <= number <= high and value == spell(number) }
  }

  claim mean_the_same([between(field, low, high)], [one_of(field, numbers)])
  claim mean_the_same([outside(field, low, high)], [none_of(field, numbers)])
}

// Runs a search in two wordings, on two indexes in which a record has the same options.
pub fn search_both_ways(
  ranged: Index,
  listed: Index,
  by_range: [Condition],
  by_list: [Condition],
  id: Text,
) -> (Matches, Matches) {
  proved require is_same_record(id, ranged, listed) and mean_the_same(by_range, by_list)

  claim result.0.certain.has(id) == result.1.certain.has(id)
  claim result.0.has_possible(id) == result.1.has_possible(id)
  claim every ours in result.0.possible {
    every theirs in result.1.possible {
      if ours.id == id and theirs.id == id {
        every field: Text { ours.unsettled.has(field) == theirs.unsettled.has(field) }
      }
    }
  }

  proof same_verdict(ranged, listed, by_range, by_list, id)
  (ranged.search(by_range), listed.search(by_list))
}

// The same for evidence.
pub fn narrow_both_ways(
  edit ranged: Index,
  edit listed: Index,
  by_range: [Condition],
  by_list: [Condition],
  id: Text,
) -> (Bool, Bool) {
  proved require is_same_record(id, ranged, listed) and mean_the_same(by_range, by_list)

  // Both refuse it or neither does, and the same options are left.
  claim result.0 == result.1 and is_same_record(id, ranged, listed)

  var refused = (false, false)
  ranged.narrow(id, by_range) catch _ { refused.0 = true }
  listed.narrow(id, by_list) catch _ { refused.1 = true }
  refused
}

pub spec fn mean_the_same(ours: [Condition], theirs: [Condition]) -> Bool {
  every field: Text {
    every value: Text? { accepts(ours, field, value) == accepts(theirs, field, value) }
  }
}

pub spec fn is_same_record(id: Text, ours: Index, theirs: Index) -> Bool {
  ours.has(id) == theirs.has(id) and every field: Text {
    every value: Text? {
      ours.allows(id, field, value) == theirs.allows(id, field, value)
    }
  }
}

pub spec fn is_returned(matches: Matches, id: Text) -> Bool {
  matches.certain.has(id) or matches.has_possible(id)
}

spec fn is_narrower(after: Index, before: Index) -> Bool {
  every id: Text {
    after.has(id) == before.has(id) and every field: Text {
      every value: Text? {
        not after.allows(id, field, value) or before.allows(id, field, value)
      }
    }
  }
}

spec fn is_match(index: Index, id: Text, query: [Condition]) -> Bool {
  index.is_certain(id, query) or index.is_possible(id, query)
}

proof fn decided_stays_decided(after: Index, before: Index, query: [Condition]) {
  require is_narrower(after, before)

  claim every id: Text {
    not before.is_certain(id, query) or after.is_certain(id, query)
  }

  // A record matches just when each field can pass, and a field that can now could before.
  claim every id: Text {
    is_match(before, id, query) or not is_match(after, id, query)
  } by {
    match_can_pass(before, id, query)
    match_can_pass(after, id, query)
  }
}

proof fn match_can_pass(index: Index, id: Text, query: [Condition]) {
  claim is_match(index, id, query)
    == (index.has(id) and every field: Text { index.can_pass(id, query, field) })
}

proof fn same_verdict(ours: Index, theirs: Index, one: [Condition], other: [Condition], id: Text) {
  require is_same_record(id, ours, theirs) and mean_the_same(one, other)

  claim ours.is_certain(id, one) == theirs.is_certain(id, other)
  claim is_match(ours, id, one) == is_match(theirs, id, other)
  claim every fields: List<Text> {
    not ours.are_unsettled(id, fields, one) or theirs.are_unsettled(id, fields, other)
  }

  prove every field: Text {
    ours.can_pass(id, one, field) == theirs.can_pass(id, other, field)
  }

  match_can_pass(ours, id, one)
  match_can_pass(theirs, id, other)
}
