test "fractions are compared by value, however they're written" {
  expect Fraction(2, 6).equals(Fraction(1, 3))
  expect not Fraction(2, 6).is_before(Fraction(1, 3))
  expect not Fraction(33_333_333, 100_000_000).equals(Fraction(1, 3))
  expect Fraction(33_333_333, 100_000_000).is_before(Fraction(1, 3))
}

test "a label is in lowest terms" {
  expect Fraction(4, 6).label() == "2/3"
  expect Fraction(2, 3).times(6).label() == "4"
  expect Fraction(0, 7).label() == "0"
}
