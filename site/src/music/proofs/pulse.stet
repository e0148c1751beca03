part of pulse

proof fn multiple_divides(factor: Int, divisor: Int) {
  require factor >= 0 and divisor >= 1
  claim factor * divisor % divisor == 0

  division_is_unique(factor * divisor, divisor, factor, 0)
}

proof fn stays_on_pulse(time: Fraction, pulses: Int, finer: Int) {
  require pulses >= 1 and finer >= 1 and finer % pulses == 0 and is_on_pulse(time, pulses)
  claim is_on_pulse(time, finer)

  scaling_keeps_divisor(time.top, pulses, finer, time.bottom)
}

proof fn scaling_keeps_divisor(n: Int, small: Int, large: Int, divisor: Int) {
  require n >= 0 and small >= 1 and large >= 1 and divisor >= 1
  require large % small == 0 and n * small % divisor == 0
  claim n * large % divisor == 0

  prove n * large == (n * small / divisor) * (large / small) * divisor

  multiple_divides((n * small / divisor) * (large / small), divisor)
}

// Euclid's algorithm, which also writes the divisor that it finds as x * a + y * b.
spec fn bezout(a: Int, b: Int) -> Bezout {
  require a >= 0 and b >= 1
  decreases b
  claim result.divisor >= 1 and result.divisor == result.x * a + result.y * b
  claim a == result.into_a * result.divisor and b == result.into_b * result.divisor
  claim result.into_a >= 0 and result.into_b >= 0

  if a % b == 0 {
    return Bezout { divisor: b, x: 0, y: 1, into_a: a / b, into_b: 1 }
  }

  next = bezout(b, a % b)
  Bezout {
    divisor: next.divisor,
    x: next.y,
    y: next.x - a / b * next.y,
    into_a: a / b * next.into_a + next.into_b,
    into_b: next.into_a,
  }
}

spec data Bezout { divisor: Int, x: Int, y: Int, into_a: Int, into_b: Int }

// Euclid's lemma: if b divides a * k, then it divides gcd(a, b) * k.
proof fn divides_through_gcd(a: Int, b: Int, common: Int, k: Int) {
  require a >= 0 and b >= 1 and common >= 1 and k >= 1 and a * k % b == 0
  require every d: Int {
    if d > 0 and a % d == 0 and b % d == 0 { common % d == 0 }
  }

  claim k * common % b == 0

  found = bezout(a, b)
  multiple_divides(found.into_a, found.divisor)
  multiple_divides(found.into_b, found.divisor)
  prove common % found.divisor == 0
  quotient = found.x * (a * k / b) + found.y * k
  prove k * found.divisor == quotient * b
  multiple_divides(quotient, b)
  scaling_keeps_divisor(k, found.divisor, common, b)
}

proof fn refinement_fits(time: Fraction, pulses: Int, common: Int) {
  require pulses >= 1 and common >= 1
  require time.top * pulses % common == 0 and time.bottom % common == 0

  spec finer = pulses * (time.bottom / common)
  claim finer >= 1 and finer % pulses == 0 and is_on_pulse(time, finer)

  multiple_divides(time.bottom / common, pulses)
  prove time.top * finer == (time.top * pulses / common) * time.bottom
  multiple_divides(time.top * pulses / common, time.bottom)
}

proof fn refinement_is_least(time: Fraction, pulses: Int, common: Int, other: Int) {
  require pulses >= 1 and common >= 1 and time.bottom % common == 0
  require time.top * pulses <= Int.max_value()
  require every d: Int {
    if d > 0 and time.top * pulses % d == 0 and time.bottom % d == 0 { common % d == 0 }
  }

  require other >= 1 and other % pulses == 0 and is_on_pulse(time, other)
  claim other % (pulses * (time.bottom / common)) == 0

  k = other / pulses
  prove other == k * pulses and time.top * pulses * k == time.top * other
  divides_through_gcd(time.top * pulses, time.bottom, common, k)
  quotient = k * common / time.bottom
  prove k * common == quotient * (time.bottom / common) * common
  prove k == quotient * (time.bottom / common)
  multiple_divides(quotient, pulses * (time.bottom / common))
}
