// Compares the package with a model that takes SPEC.md literally. A record is a list of all the
// ways that it could turn out, and a query is tried on each of them.

import uncertain {
  BackwardRange, Condition, DuplicateId, Index, Matches, NoOptionsLeft, NoSuchRecord, PossibleMatch,
  Range,
}
import ./helpers { rebuild }

type Id = cup | pot | urn
type Field = age | material | region
type Value = a | b | c
type Clause = one_of(Field, List<Value>) | none_of(Field, List<Value>) | aged(Ages)

// Only the age is given numbers, which keeps the outcomes few.
type Ages =
  | listed(List<Number>, List<Value>)
  | unlisted(List<Number>, List<Value>)
  | between(Number, Number)
  | at_least(Number)
  | at_most(Number)
  | in_ranges(List<(Number, Number)>)
  | outside(Number, Number)

table Number | value: Int {
  lowest     | Int.min_value()
  minus_one  | -1
  zero       | 0
  one        | 1
  highest    | Int.max_value()
}

// Longer lists nearly always contradict themselves.
type Clauses = List<Clause> where it.size <= 3
type Step = add(Id, Clauses) | narrow(Id, Clauses) | fill_in(Clause) | remove(Id)

// `unnamed` is text that no clause names.
type Held = named(Value) | unnamed | number(Int)

// A value for each Field.
type Outcome = [Held; 3]

const texts: List<Held> = [:named(:a), :named(:b), :named(:c), :unnamed]

// -50 and 50 stand for the numbers that lie between the ones that clauses name.
const ages: List<Held> =
  texts + Number.all.map(n => Held.number(n.value)) + [:number(-50), :number(50)]

fn all_outcomes() -> List<Outcome> {
  var outcomes = List<Outcome>()
  for age in ages {
    for material in texts {
      for region in texts { outcomes.push([age, material, region]) }
    }
  }

  outcomes
}

fn satisfies(outcome: Outcome, clauses: [Clause]) -> Bool {
  clauses.all(clause => match clause {
    :one_of(field, values) => values.any(value => outcome[Int(field)] == :named(value))
    :none_of(field, values) => values.all(value => outcome[Int(field)] != :named(value))
    :aged(wanted) => is_among(outcome[Int(Field.age)], wanted)
  })
}

fn is_among(age: Held, wanted: Ages) -> Bool {
  match wanted {
    :listed(numbers, values) =>
      numbers.any(n => age == :number(n.value)) or values.any(value => age == :named(value))
    :unlisted(numbers, values) => not is_among(age, :listed(numbers, values))
    :between(low, high) => age is :number(n) and low.value <= n <= high.value
    :at_least(low) => age is :number(n) and n >= low.value
    :at_most(high) => age is :number(n) and n <= high.value
    :in_ranges(ranges) => ranges.any(((low, high)) => is_among(age, :between(low, high)))
    :outside(low, high) => not is_among(age, :between(low, high))
  }
}

fn options_of(field: Field, outcomes: [Outcome]) -> Set<Held> {
  Set.of(outcomes.map(outcome => outcome[Int(field)]))
}

// Whether changing this field alone can turn a match into a miss.
fn matters(field: Field, outcomes: [Outcome], query: [Clause]) -> Bool {
  options = options_of(field, outcomes)
  outcomes.filter(outcome => satisfies(outcome, query)).any(hit => options.any(other => {
    var changed = hit
    changed[Int(field)] = other
    not satisfies(changed, query)
  }))
}

fn field_of(clause: Clause) -> Field {
  match clause {
    :one_of(field, _) | :none_of(field, _) => field
    :aged(_) => :age
  }
}

// Returns the first field mentioned whose own clauses are enough to rule out every outcome.
fn field_to_blame(outcomes: [Outcome], clauses: [Clause]) -> Field {
  clauses.map(field_of).first_where(field => {
    own = clauses.filter(clause => field_of(clause) == field)
    not outcomes.any(outcome => satisfies(outcome, own))
  }) else panic("fields are independent, so one of them is to blame")
}

fn model_search(model: Map<Id, List<Outcome>>, query: [Clause]) -> Matches {
  var fields = List<Field>(), matches = Matches { certain: [], possible: [] }
  for clause in query { fields.push_unique(field_of(clause)) }

  for id in Id.all {
    outcomes = model.get(id) else continue
    if outcomes.all(outcome => satisfies(outcome, query)) {
      matches.certain.push(id.name)
    } else if outcomes.any(outcome => satisfies(outcome, query)) {
      unsettled: List<Text> =
        fields.filter(field => matters(field, outcomes, query)).map(field => field.name)
      matches.possible.push(PossibleMatch { id: id.name, unsettled })
    }
  }

  matches
}

fn conditions(clauses: [Clause]) -> List<Condition> {
  clauses.map(clause => match clause {
    :one_of(field, values) => uncertain.one_of(field.name, values.map(value => "{value.name}"))
    :none_of(field, values) => uncertain.none_of(field.name, values.map(value => "{value.name}"))
    :aged(wanted) => age_condition(wanted)
  })
}

fn age_condition(wanted: Ages) -> Condition {
  match wanted {
    :listed(numbers, values) => uncertain.one_of("age", spellings(numbers, values))
    :unlisted(numbers, values) => uncertain.none_of("age", spellings(numbers, values))
    :between(low, high) => uncertain.between("age", low.value, high.value)
    :at_least(low) => uncertain.at_least("age", low.value)
    :at_most(high) => uncertain.at_most("age", high.value)
    :in_ranges(ranges) => uncertain.in_ranges("age", ranges.map(((low, high)) => Range {
      low: low.value,
      high: high.value,
    }))
    :outside(low, high) => uncertain.outside("age", low.value, high.value)
  }
}

fn spellings(numbers: [Number], values: [Value]) -> List<Text> {
  numbers.map(n => "{n.value}") + values.map(value => "{value.name}")
}

fn expect_ages(index: Index, id: Id, outcomes: [Outcome]) {
  left = options_of(:age, outcomes)
  options = index.options(id.name, "age") else panic("the model has this record")
  for age in ages {
    expect left.has(age) == match age {
      :named(value) => options.has(value.name)
      :unnamed => options.has("01")
      :number(n) => options.has("{n}")
    }
  }

  numbers = left.filter_map(age => if age is :number(n) { n } else { none })
  bounds = index.bounds(id.name, "age")
  expect (bounds is not none) == (numbers.size == left.size)
  if bounds is some(Range { low, high }) {
    expect stand_in_for(low) == numbers.min() and stand_in_for(high) == numbers.max()
  }
}

fn stand_in_for(number: Int) -> Int {
  if Number.all.any(n => n.value == number) { number } else { 50 * number.sign() }
}

fn fill_in_both(edit index: Index, edit model: Map<Id, List<Outcome>>, fact: Clause) {
  field = field_of(fact)
  condition = conditions([fact])[0]
  var filled = copy model
  for id, outcomes in model {
    if options_of(field, outcomes).has(:unnamed) {
      filled[id] = outcomes.filter(outcome => satisfies(outcome, [fact]))
    }
  }

  if Id.all.first_where(id => filled.get(id) is some([])) is some(blamed) {
    expect index.fill_in(condition) fails NoOptionsLeft(refusal)
      and refusal == NoOptionsLeft { id: blamed.name, field: field.name }
  } else {
    changed = Id.all.filter(id => filled.get(id) != model.get(id))
    expect index.fill_in(condition) == changed.map(id => "{id.name}")
    model = filled
  }
}

// Returns the refusal for the first range whose low end is above its high end.
fn first_backward(clauses: [Clause]) -> BackwardRange? {
  ranges = clauses.flat_map(ranges_in)
  (low, high) = try ranges.first_where(((low, high)) => low.value > high.value)
  BackwardRange { field: "age", low: low.value, high: high.value }
}

fn ranges_in(clause: Clause) -> List<(Number, Number)> {
  match clause {
    :aged(:between(low, high)) | :aged(:outside(low, high)) => [(low, high)]
    :aged(:in_ranges(ranges)) => ranges
    else => []
  }
}

// Checks that any backward range is refused, and returns the clauses as the user would mend them.
fn mended(clauses: [Clause]) -> List<Clause> {
  if first_backward(clauses) is some(expected) {
    expect conditions(clauses) fails BackwardRange(refusal) and refusal == expected
  }

  clauses.map(clause => match clause {
    :aged(:between(start, end)) => :aged(:between(lower(start, end), higher(start, end)))
    :aged(:outside(start, end)) => :aged(:outside(lower(start, end), higher(start, end)))
    :aged(:in_ranges(ranges)) =>
      :aged(:in_ranges(ranges.map(((start, end)) => (lower(start, end), higher(start, end)))))
    else => clause
  })
}

fn lower(start: Number, end: Number) -> Number {
  if start.value < end.value { start } else { end }
}

fn higher(start: Number, end: Number) -> Number {
  if start.value < end.value { end } else { start }
}

fn take_step(edit index: Index, edit model: Map<Id, List<Outcome>>, step: Step) {
  match step {
    :add(id, given) => {
      facts = mended(given)
      left = all_outcomes().filter(outcome => satisfies(outcome, facts))
      if model.has(id) {
        expect index.add(id.name, conditions(facts)) fails DuplicateId { .. }
      } else if left.is_empty() {
        blamed = field_to_blame(all_outcomes(), facts)
        expect index.add(id.name, conditions(facts)) fails NoOptionsLeft(refusal)
          and refusal == NoOptionsLeft { id: id.name, field: blamed.name }
      } else {
        index.add(id.name, conditions(facts))
        model[id] = left
      }
    }
    :narrow(id, given) => {
      evidence = mended(given)
      left = (model.get(id) else []).filter(outcome => satisfies(outcome, evidence))
      if not model.has(id) {
        expect index.narrow(id.name, conditions(evidence)) fails NoSuchRecord { .. }
      } else if left.is_empty() {
        blamed = field_to_blame(model[id], evidence)
        expect index.narrow(id.name, conditions(evidence)) fails NoOptionsLeft(refusal)
          and refusal == NoOptionsLeft { id: id.name, field: blamed.name }
      } else {
        index.narrow(id.name, conditions(evidence))
        model[id] = left
      }
    }
    :fill_in(fact) => fill_in_both(edit index, edit model, mended([fact])[0])
    :remove(id) => {
      expect index.remove(id.name) == (model.swap_remove(id) is not none)
    }
  }
}

test "searches agree with trying every outcome" (steps: List<Step>, asked: [Clauses; 3]) {
  queries = asked.map(query => mended(query))
  var index = Index.new(), model = Map<Id, List<Outcome>>()
  for step in steps {
    take_step(edit index, edit model, step)
    expect index.size() == model.size
    for id, outcomes in model { expect_ages(index, id, outcomes) }
    for query in queries {
      expect index.search(conditions(query)) == model_search(model, query)
    }
  }

  // What `ids` and `get` return is enough to rebuild the index.
  rebuilt = rebuild(index)
  for query in queries {
    expect rebuilt.search(conditions(query)) == model_search(model, query)
  }
}
