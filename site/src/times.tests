expect is_quicker(359.0 / 60.0, 6.0) and not is_quicker(6.0, 359.0 / 60.0)

test "a tie isn't quicker, unless rounding makes it look so" {
  expect not is_quicker(6.0, 6.0) and not is_quicker(5.999999999, 6.0)
  expect is_quicker(8.549999999, 8.550000001)
}
