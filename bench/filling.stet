// Times filling in a field against narrowing each record. Its argument is the number of records.

import random
import uncertain { Condition, Index, between, exactly, none_of, outside }
import ./timing { time }

fn catalog(ids: [Text], known: [Condition]) -> Index {
  var index = Index.new()
  for id in ids { index.add(id, known) }
  index
}

fn compare(label: Str, ids: [Text], known: [Condition], fact: Condition) {
  var narrowed = catalog(ids, known), filled = catalog(ids, known)
  evidence = [fact]
  time("{label}, by narrowing", () => {
    for id in ids { narrowed.narrow(id, evidence) }
    "{ids.size} records"
  })

  time("{label}, by filling in", () => "{filled.fill_in(fact).size} records")
}

fn main() -> u8 {
  count = Env.args().first()?.to_int() else {
    Log.line("usage: filling RECORDS")
    return 2
  }

  // Only filling in has to sort the ids, so shuffling them counts against it.
  var rng = random.new(1), ids = List.filled_by(count, n => "inventory number {n}")
  rng.shuffle(edit ids)

  clay = [exactly("material", "clay")]
  compare("one value", ids, clay, exactly("site", "Olynthus"))
  compare("a value ruled out", ids, clay, none_of("region", ["Crete"]))
  compare("a range", ids, clay, between("date", -700, -300))
  compare("a range with a gap", ids, [outside("date", -480, -479)], between("date", -700, -300))
  0
}
