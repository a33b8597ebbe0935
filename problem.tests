test "the messages name the position" {
  expect "{Problem.bad_hex(5)}" == "malformed hex at position 5: expected 32 hex digits and a colon"
  expect "{Problem.bad_layout(35)}"
    == "malformed layout at position 35: expected widths such as 24,48"
}

test "the messages name the lane" {
  expect "{Problem.bad_width(1)}" == "lane 1 must be from 1 to 64 bits wide"
  expect "{Problem.too_wide(2)}" == "lane 2 doesn't fit: the widths add up to more than 128 bits"
}

test "the messages say what's wrong with a lane" {
  expect "{Problem.no_such_lane(4)}" == "the layout has no lane 4"
  expect "{Problem.value_too_large(1)}" == "the value is too large for lane 1"
  expect "{Problem.wrong_value_count(2)}" == "the layout needs 2 values"
}

test "a message gives the number that its problem holds, however large" (n: Int) {
  expect "{Problem.bad_hex(n)}".contains(" position {n}:")
  expect "{Problem.bad_layout(n)}".contains(" position {n}:")
  expect "{Problem.bad_width(n)}".starts_with("lane {n} ")
  expect "{Problem.too_wide(n)}".starts_with("lane {n} ")
  expect "{Problem.no_such_lane(n)}".ends_with(" lane {n}")
  expect "{Problem.value_too_large(n)}".ends_with(" lane {n}")
}

test "a message gives the number of values that a layout needs" {
  count = each(0..=128)
  expect "{Problem.wrong_value_count(count)}"
    == "the layout needs {count} {if count == 1 { "value" } else { "values" }}"
}
