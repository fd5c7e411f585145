test "a number is compared before it's rounded" {
  expect ratio(9, 10).side_of(0.9) == :equal
  expect ratio(1, 3).side_of(0.333333) == :above
  expect ratio(-1, 3).side_of(-0.333333) == :below
  expect over_root(1, 1, 2).side_of(0.707106) == :above
  expect over_root(1, 1, 2).side_of(0.707107) == :below
  expect over_root(-3, 2, 18).side_of(-0.5) == :equal
  expect ratio(-1, 2).side_of(0.5) == :below
}

test "a difference that's too small for a float still counts" {
  huge = i128(1_000_000_000_000_000) * 1_000_000_000_000_000
  expect ratio(9 * huge - 1, 10 * huge).side_of(0.9) == :below
  expect over_root(huge, huge - 1, huge + 1).side_of(1) == :above
}

test "halves round away from zero" {
  expect ratio(1, 8).rounded(2) == "0.13" and ratio(-1, 8).rounded(2) == "-0.13"
  expect ratio(1999, 200).rounded(1) == "10.0"
  expect ratio(20, 1).rounded(0) == "20"
  expect over_root(1, 1, 2).rounded(6) == "0.707107"
}

test "only a true zero has no sign" {
  expect ratio(0, 5).rounded_with_sign(3) == "0.000"
  expect ratio(1, 99999).rounded_with_sign(3) == "+0.000"
  expect ratio(-1, 99999).rounded_with_sign(3) == "-0.000"
}

test "rounding agrees with floats" (numerator: i16, left: u8, right: u8) {
  shown = over_root(numerator, Int(left) + 1, Int(right) + 1).rounded(3).to_float()
  expected = F64(numerator) / F64((Int(left) + 1) * (Int(right) + 1)).sqrt()
  expect shown is some(number) and (number - expected).abs() < 0.00050001
}
