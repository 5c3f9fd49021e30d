test "an angle's slope is its tangent, to the nearest thousandth" {
  expect bank_slope(10) == 176
  expect bank_slope(33.7) == 667
  expect bank_slope(45) == 1000
  expect bank_slope(63.4) == 1997
  expect bank_slope(85) == 11_430
}
