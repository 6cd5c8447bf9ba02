expect to_number("0") == 0 and to_number("7") == 7 and to_number("-450") == -450
expect to_number("9223372036854775807") == Int.max_value()
expect to_number("-9223372036854775808") == Int.min_value()

test "any other way of writing a number is ordinary text" {
  value = each("", "-", "-0", "+0", "00", "+7", "007", "-07", "--7", "7.0", " 7", "7 ", "1_0", "٧")
  expect to_number(value) is none
}

expect to_number("9223372036854775808") is none and to_number("-9223372036854775809") is none

test "a number reads back from its spelling" (number: Int) {
  expect to_number(spell(number)) == number
}
