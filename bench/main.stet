// Times a made-up catalog. Its argument is the number of records.

import random
import uncertain { Condition, Index, exactly, none_of, one_of }
import ./timing { time, time_search }

// Of every 100 fields, 1 is unknown, 9 have two options, and the rest are known.
fn random_fact(edit rng: random.Rng, field: Str, value_count: Int) -> Condition {
  match rng.below(100) {
    0 => uncertain.unknown(field)
    1..=9 => one_of(field, ["{rng.below(value_count)}", "{rng.below(value_count)}"])
    else => exactly(field, "{rng.below(value_count)}")
  }
}

fn main() -> u8 {
  count = Env.args().first()?.to_int() else {
    Log.line("usage: bench RECORDS")
    return 2
  }

  var rng = random.new(1), index = Index.new()
  time("add", () => {
    for n in 0..count {
      index.add("item {n}", [
        random_fact(edit rng, "material", 10),
        random_fact(edit rng, "region", 200),
        random_fact(edit rng, "maker", 20_000),
      ])
    }

    "{index.size()} records"
  })

  time_search("region and material", index, [exactly("region", "7"), exactly("material", "3")])
  time_search("maker", index, [exactly("maker", "7")])
  time_search("material", index, [one_of("material", ["1", "2"])])
  time_search("ruling out", index, [none_of("material", ["1", "2"])])

  time("narrow", () => {
    for n in 0..count {
      index.narrow("item {n}", [random_fact(edit rng, "century", 30)])
    }

    "{count} records"
  })

  time("remove", () => {
    for n in 0..count { index.remove("item {n}") }
    "{count - index.size()} records"
  })

  0
}
