// Times searches that find one record, worded in several ways. Its argument is the number of
// records.

import uncertain { Condition, Index, at_most, between, exactly, none_of, outside }
import ./timing { time }

fn time_many(label: Str, index: Index, query: [Condition]) {
  time("1,000 searches by {label}", () => {
    var count = 0
    for _ in 0..1000 { count += index.search(query).certain.size }
    "{count} certain"
  })
}

fn main() -> u8 {
  count = Env.args().first()?.to_int() else {
    Log.line("usage: searching RECORDS")
    return 2
  }

  var index = Index.new()
  for n in 0..count {
    low = -700 + n % 300
    index.add("find {n}", [
      exactly("inventory", "INV-{n}"),
      between("date", low, low + 50),
      exactly("site", if n == 7 { "Pella" } else { "Olynthus" }),
    ])
  }

  number = exactly("inventory", "INV-7")
  time_many("inventory number", index, [number])
  time_many("that and a range", index, [number, between("date", -700, -300)])
  time_many("that and at_most", index, [number, at_most("date", 0)])
  time_many("that and outside", index, [number, outside("date", 100, 200)])
  time_many("a range and that", index, [between("date", -700, -300), number])
  time_many("site", index, [exactly("site", "Pella")])
  time_many("none_of", index, [none_of("site", ["Olynthus"])])
  0
}
