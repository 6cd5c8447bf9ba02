// Large records and long runs of evidence, for the tests of work.

import uncertain {
  Condition, Range, at_least, exactly, in_ranges, none_of, one_of, outside, unknown,
}
import ./helpers { names, years }

// The ways that a record can be large.
pub type Bulk = options | ruled_out | fields | numbers | wide_range | many_ranges | holes

pub fn large_record(bulk: Bulk, size: Size) -> List<Condition> {
  match bulk {
    :options => [one_of("maker", names(size))]
    :ruled_out => [none_of("maker", names(size))]
    :fields => names(size).map(field => one_of(field, ["yes", "no"]))
    :numbers => [one_of("maker", years(3 * size))]
    :wide_range => [at_least("maker", 0)]
    :many_ranges => [
      in_ranges("maker", List.filled_by(size, n => Range { low: 4 * n, high: 4 * n + 2 })),
    ]
    :holes => [
      none_of("maker", names(size)),
      outside("maker", -9, -1),
      none_of("maker", years(size)),
    ]
  }
}

// The kinds of short evidence that leave a large record large.
pub type Clue =
  | rule_out
  | rule_out_again
  | rule_out_unlisted
  | nothing_new
  | other_field
  | impossible
  | rule_out_number
  | rule_out_range

pub fn nth_clue(clue: Clue, n: Int) -> Condition {
  match clue {
    :rule_out => none_of("maker", ["name {n}"])
    :rule_out_again => none_of("maker", ["name 1"])
    :rule_out_unlisted => none_of("maker", ["stranger {n}"])
    :nothing_new => unknown("maker")
    :other_field => exactly("name {n}", "yes")
    :impossible => one_of("maker", [])
    :rule_out_number => none_of("maker", ["{2 * n + 1}"])
    :rule_out_range => outside("maker", 2 * n, 2 * n + 1)
  }
}
