// Compares the package with a model that takes SPEC.md literally. A record is a list of all the
// ways that it could turn out, and a query is tried on each of them.

import uncertain {
  Condition, DuplicateId, Index, Matches, NoOptionsLeft, NoSuchRecord, PossibleMatch,
}

type Id = cup | pot | urn
type Field = age | material | region
type Value = a | b | c
type Clause = one_of(Field, List<Value>) | none_of(Field, List<Value>)

// Longer lists nearly always contradict themselves.
type Clauses = List<Clause> where it.size <= 3
type Step = add(Id, Clauses) | narrow(Id, Clauses) | remove(Id)

// A value for each Field. `none` is a value that no clause names.
type Outcome = [Value?; 3]

fn all_outcomes() -> List<Outcome> {
  values: List<Value?> = [:a, :b, :c, none]
  var outcomes = List<Outcome>()
  for age in values {
    for material in values {
      for region in values { outcomes.push([age, material, region]) }
    }
  }

  outcomes
}

fn satisfies(outcome: Outcome, clauses: [Clause]) -> Bool {
  clauses.all(clause => match clause {
    :one_of(field, values) => values.any(value => outcome[Int(field)] == value)
    :none_of(field, values) => values.all(value => outcome[Int(field)] != value)
  })
}

// Whether changing this field alone can turn a match into a miss.
fn matters(field: Field, outcomes: [Outcome], query: [Clause]) -> Bool {
  outcomes.filter(outcome => satisfies(outcome, query)).any(hit => outcomes.any(other => {
    var changed = hit
    changed[Int(field)] = other[Int(field)]
    not satisfies(changed, query)
  }))
}

fn field_of(clause: Clause) -> Field {
  match clause {
    :one_of(field, _) | :none_of(field, _) => field
  }
}

// Returns the first field mentioned whose own clauses are enough to rule out every outcome.
fn field_to_blame(outcomes: [Outcome], clauses: [Clause]) -> Field {
  clauses.map(field_of).first_where(field => {
    own = clauses.filter(clause => field_of(clause) == field)
    not outcomes.any(outcome => satisfies(outcome, own))
  }) else panic("fields are independent, so one of them is to blame")
}

fn model_search(model: Map<Id, List<Outcome>>, query: [Clause]) -> Matches {
  var fields = List<Field>(), matches = Matches { certain: [], possible: [] }
  for clause in query { fields.push_unique(field_of(clause)) }

  for id in Id.all {
    outcomes = model.get(id) else continue
    if outcomes.all(outcome => satisfies(outcome, query)) {
      matches.certain.push(id.name)
    } else if outcomes.any(outcome => satisfies(outcome, query)) {
      unsettled: List<Text> =
        fields.filter(field => matters(field, outcomes, query)).map(field => field.name)
      matches.possible.push(PossibleMatch { id: id.name, unsettled })
    }
  }

  matches
}

fn conditions(clauses: [Clause]) -> List<Condition> {
  clauses.map(clause => match clause {
    :one_of(field, values) => uncertain.one_of(field.name, values.map(value => "{value.name}"))
    :none_of(field, values) => uncertain.none_of(field.name, values.map(value => "{value.name}"))
  })
}

fn take_step(edit index: Index, edit model: Map<Id, List<Outcome>>, step: Step) {
  match step {
    :add(id, facts) => {
      left = all_outcomes().filter(outcome => satisfies(outcome, facts))
      if model.has(id) {
        expect index.add(id.name, conditions(facts)) fails DuplicateId { .. }
      } else if left.is_empty() {
        blamed = field_to_blame(all_outcomes(), facts)
        expect index.add(id.name, conditions(facts)) fails NoOptionsLeft(refusal)
          and refusal == NoOptionsLeft { id: id.name, field: blamed.name }
      } else {
        index.add(id.name, conditions(facts))
        model[id] = left
      }
    }
    :narrow(id, evidence) => {
      left = (model.get(id) else []).filter(outcome => satisfies(outcome, evidence))
      if not model.has(id) {
        expect index.narrow(id.name, conditions(evidence)) fails NoSuchRecord { .. }
      } else if left.is_empty() {
        blamed = field_to_blame(model[id], evidence)
        expect index.narrow(id.name, conditions(evidence)) fails NoOptionsLeft(refusal)
          and refusal == NoOptionsLeft { id: id.name, field: blamed.name }
      } else {
        index.narrow(id.name, conditions(evidence))
        model[id] = left
      }
    }
    :remove(id) => {
      expect index.remove(id.name) == (model.swap_remove(id) is not none)
    }
  }
}

test "searches agree with trying every outcome" (steps: List<Step>, queries: [Clauses; 3]) {
  var index = Index.new(), model = Map<Id, List<Outcome>>()
  for step in steps {
    take_step(edit index, edit model, step)
    expect index.size() == model.size
    for query in queries {
      expect index.search(conditions(query)) == model_search(model, query)
    }
  }

  // What `ids` and `get` return is enough to rebuild the index.
  var rebuilt = Index.new()
  for id in index.ids() {
    rebuilt.add(id, index.get(id) else panic("a listed id has a record"))
  }

  for query in queries {
    expect rebuilt.search(conditions(query)) == model_search(model, query)
  }
}
