// Times a made-up catalog of dated objects. Its argument is the number of records.

import random
import uncertain {
  Condition, Index, Range, at_least, at_most, between, exactly, in_ranges, none_of, outside,
}
import ./timing { time, time_search }

// The dates are spread over this many years, so that one year matches about 1 record in 1,000.
const span = 100_000

fn random_period(edit rng: random.Rng) -> Range {
  low = -rng.below(span)
  Range { low, high: low + rng.below(200) }
}

// Of every 100 objects, 10 have a known year, 5 have two periods, 1 is from before all the others,
// and the rest have one period.
fn random_date(edit rng: random.Rng) -> Condition {
  period = random_period(edit rng)
  match rng.below(100) {
    0 => at_most("date", period.low - span)
    1..=10 => exactly("date", "{period.low}")
    11..=15 => in_ranges("date", [period, random_period(edit rng)])
    else => between("date", period.low, period.high)
  }
}

fn main() -> u8 {
  count = Env.args().first()?.to_int() else {
    Log.line("usage: dates RECORDS")
    return 2
  }

  var rng = random.new(1), index = Index.new()
  time("add", () => {
    for n in 0..count {
      index.add("item {n}", [random_date(edit rng), exactly("region", "{rng.below(1000)}")])
    }

    "{index.size()} records"
  })

  time_search("region", index, [exactly("region", "7")])
  time_search("one year", index, [exactly("date", "-500")])
  time_search("a decade", index, [between("date", -2510, -2501)])
  time_search("outside", index, [outside("date", Int.min_value(), -1)])
  time_search("half of all time", index, [at_least("date", -span / 2)])

  time("narrow", () => {
    for n in 0..count {
      dates = index.bounds("item {n}", "date") else panic("every record is dated")
      index.narrow("item {n}", [at_least("date", dates.high - 10)])
    }

    "{count} records"
  })

  time("remove", () => {
    for n in 0..count { index.remove("item {n}") }
    "{count - index.size()} records"
  })

  for n in 0..count {
    index.add("item {n}", [exactly("weight", "{rng.below(1000 * count)}")])
  }

  time_search("range among numbers that all differ", index, [
    between("weight", 500 * count, 501 * count),
  ])

  time("rule out of one range", () => {
    index.add("hoard", [at_least("count", 0)])
    for _ in 0..count {
      index.narrow("hoard", [none_of("count", ["{rng.below(1 << 40)}"])])
    }

    "{count} numbers"
  })

  0
}
