// Checks an index's postings against its records, which takes its private fields. The tests in
// tests/ see only what a user does.

import random
import ./tests/helpers { museum }

fn random_lists(edit rng: random.Rng) -> List<Condition> {
  List.filled_by(1 + rng.below(3), _ => {
    field = "field {rng.below(4)}"
    values = List.filled_by(1 + rng.below(3), _ => "value {rng.below(6)}")
    if rng.below(5) == 0 { none_of(field, values) } else { one_of(field, values) }
  })
}

fn random_dates(edit rng: random.Rng) -> List<Condition> {
  List.filled_by(1 + rng.below(3), _ => {
    field = "field {rng.below(4)}"
    values = List.filled_by(1 + rng.below(6), _ => "{rng.below(20)}") + ["value {rng.below(2)}"]
    low = rng.below(20)
    match rng.below(4) {
      0 => one_of(field, values)
      1 => none_of(field, values)
      2 => between(field, low - 10, low + rng.below(10))
      else => outside(field, low, low + rng.below(4))
    }
  })
}

fn random_conditions(edit rng: random.Rng, has_dates: Bool) -> List<Condition> {
  if has_dates { random_dates(edit rng) } else { random_lists(edit rng) }
}

fn search_by_scanning(index: Index, conditions: [Condition]) -> Matches {
  var query = Query(conditions)
  var matches = Matches { certain: [], possible: [] }
  for id in index.ids() {
    match query.judge(index.records[id]) {
      :certain => matches.certain.push(id)
      :possible(unsettled) => matches.possible.push(PossibleMatch { id, unsettled })
      :excluded(_) => {}
    }
  }

  matches
}

// The postings that these records would have if none had ever been narrowed or removed.
fn fresh_postings(index: Index) -> Postings {
  var postings = Postings()
  for position, record in index.records.values() { postings.add(index.rows.at(position), record) }
  postings
}

// The model in tests/ has three records, so its rows never leave the first word of a bit set.
test "the postings change no answer while hundreds of records come and go" {
  has_dates = each(false, true)
  var rng = random.new(each(1, 2, 3)), index = Index.new()
  for step in 0..3000 {
    id = "item {rng.below(400)}"
    if not index.has(id) {
      index.add(id, random_conditions(edit rng, has_dates)) catch NoOptionsLeft(_) {}
    } else if rng.below(3) == 0 {
      index.remove(id)
    } else {
      index.narrow(id, random_conditions(edit rng, has_dates)) catch NoOptionsLeft(_) {}
    }

    if step % 20 == 0 {
      query = random_conditions(edit rng, has_dates)
      expect index.search(query) == search_by_scanning(index, query)
      expect index.postings == fresh_postings(index)
    }
  }

  expect index.size() > 200
  for id in index.ids() { index.remove(id) }
  expect index.postings == Postings()
}

test "filling in files a record under its own row, after a removal has moved it" {
  var index = museum()
  index.remove("pot")
  index.add("urn", [exactly("date", "-250")])
  expect index.fill_in(each(exactly("date", "-500"), between("date", -700, -300)))
    == ["cup", "helmet"]
  expect index.postings == fresh_postings(index)
}
