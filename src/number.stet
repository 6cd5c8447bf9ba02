// Says which values are numbers. Each number has just one spelling, so a range means the same as a
// list of the numbers in it.

// Returns none unless the value is written just as an Int prints, so "+7" and "007" aren't numbers.
pub fn to_number(value: Str) -> Int? {
  claim result == number_of(value)

  number = try value.to_int()
  digits = value.bytes[if number < 0 { 1 } else { 0 }..]
  proof one_decimal(digits)
  if value == "0" or digits.first() is some('1'..='9') { number } else { none }
}

pub fn spell(number: Int) -> Text {
  claim never panics
  claim result.bytes == signed_decimal(number) and number_of(result) == number

  "{number}"
}

// The number that a value is, if any. A value that nobody has named isn't one.
pub spec fn number_of(value: Str?) -> Int? {
  opaque  // Other proofs only need the lemma below.

  text = try value
  number = try parsed_int(text)
  if Int.min_value() <= number <= Int.max_value() and text.bytes == signed_decimal(number) {
    number
  } else {
    none
  }
}

// A number has just one spelling.
pub proof fn numbers_are_spelled() {
  claim every value: Text? {
    if number_of(value) is some(number) { value == spell(number) }
  }
}
