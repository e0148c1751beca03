test "thirds and halves are counted in six" {
  expect fewest_pulses([Fraction(1, 3), Fraction(2, 3), Fraction(1, 2)]) == 6
}

test "a shared factor is only counted once" {
  expect fewest_pulses([Fraction(1, 4), Fraction(1, 6)]) == 12
  expect fewest_pulses([Fraction(6, 12), Fraction(0, 7), Fraction(5, 5)]) == 2
  expect fewest_pulses([]) == 1
}

test "a count that's too large is none, and not an overflow" {
  expect fewest_pulses([Fraction(84_000_000, 84_934_655), Fraction(84_000_001, 84_934_656)]) is none
}

test "a million pulses can be counted, and one more can't" {
  expect fewest_pulses([Fraction(1, 64), Fraction(1, 15_625)]) == 1_000_000
  expect fewest_pulses([Fraction(1, 101), Fraction(1, 9901)]) is none
}
