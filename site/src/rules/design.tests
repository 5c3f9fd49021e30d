test "an angle's slope is its tangent, to the nearest thousandth" {
  expect bank_slope(10) == 176
  expect bank_slope(33.7) == 667
  expect bank_slope(45) == 1000
  expect bank_slope(63.4) == 1997
  expect bank_slope(85) == 11_430
}

// The wall rule's claims take `bank_slope` on trust, so every angle is tried, by its arctangent.
test "every angle's slope leads back to that angle" {
  for tenths in 100..=850 {
    slope = F64(bank_slope(Tenths.units(tenths)))
    (flatter, steeper) = ((slope - 0.5).atan2(1000.0), (slope + 0.5).atan2(1000.0))
    expect flatter.to_degrees() <= F64(tenths) / 10.0 <= steeper.to_degrees()
  }
}
