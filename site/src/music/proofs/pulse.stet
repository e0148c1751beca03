part of pulse

// Euclid's algorithm, which also writes the divisor that it finds as x * a + y * b.
spec fn bezout(a: Int, b: Int) -> Bezout {
  require a >= 0 and b >= 1
  decreases b
  claim result.divisor >= 1 and result.divisor == result.x * a + result.y * b
  claim a == result.into_a * result.divisor and b == result.into_b * result.divisor
  claim result.into_a >= 0 and result.into_b >= 0

  if a % b == 0 {
    return Bezout { divisor: b, x: 0, y: 1, into_a: a / b, into_b: 1 }
  }

  next = bezout(b, a % b)
  Bezout {
    divisor: next.divisor,
    x: next.y,
    y: next.x - a / b * next.y,
    into_a: a / b * next.into_a + next.into_b,
    into_b: next.into_a,
  }
}

spec data Bezout { divisor: Int, x: Int, y: Int, into_a: Int, into_b: Int }

// Euclid's lemma: if b divides a * k, then it divides gcd(a, b) * k.
proof fn divides_through_gcd(a: Int, b: Int, common: Int, k: Int) {
  require a >= 0 and b >= 1 and common >= 1 and k >= 1 and a * k % b == 0
  require every d: Int {
    if d > 0 and a % d == 0 and b % d == 0 { common % d == 0 }
  }

  claim k * common % b == 0

  found = bezout(a, b)
  prove common % found.divisor == 0

  // k * divisor is x * a * k + y * b * k, and b divides both of those terms.
  prove k * found.divisor == (found.x * (a * k / b) + found.y * k) * b
}

// A multiple of `pulses` that has a pulse at `time` is a multiple of what `refine` returns.
proof fn refinement_is_least(time: Fraction, pulses: Int, common: Int, other: Int) {
  require pulses >= 1 and common >= 1 and time.bottom % common == 0
  require time.top * pulses <= Int.max_value()
  require every d: Int {
    if d > 0 and time.top * pulses % d == 0 and time.bottom % d == 0 { common % d == 0 }
  }

  require other >= 1 and other % pulses == 0 and is_on_pulse(time, other)
  claim other % (pulses * (time.bottom / common)) == 0

  k = other / pulses
  divides_through_gcd(time.top * pulses, time.bottom, common, k)
  quotient = k * common / time.bottom
  prove k * common == quotient * (time.bottom / common) * common
}
