// Exact fractions. Every time in a song is one, and floats are only for drawing and for sound.
part specs/fraction, proofs/fraction

// A fraction isn't kept in lowest terms, so compare two with `equals` and not with `==`.
pub data Fraction { top: Int, bottom: Int } where top >= 0 and bottom >= 1

// The outline's limits never cut a bar finer than this, which is (8 × 12)⁴.
pub const max_ticks = 84_934_656

// A time as a share of its bar. Any two can be compared without overflow.
pub type BarTime = Fraction where it.top <= it.bottom <= max_ticks

pub fn Fraction.new(top: Int, bottom: Int) -> Fraction { Fraction { top, bottom } }

pub fn Fraction.equals(self, other: Fraction) -> Bool {
  claim result == is_same(self, other)

  @top * other.bottom == other.top * @bottom
}

pub fn Fraction.is_before(self, other: Fraction) -> Bool {
  claim result == is_less(self, other)

  @top * other.bottom < other.top * @bottom
}

pub fn Fraction.times(self, factor: Int) -> Fraction { Fraction(@top * factor, @bottom) }

pub fn Fraction.in_lowest_terms(self) -> Fraction {
  claim is_same(result, self)

  divisor = @top.gcd(@bottom)
  Fraction(@top / divisor, @bottom / divisor)
}

pub fn Fraction.to_float(self) -> F64 { F64(@top) / F64(@bottom) }

// Writes it in lowest terms, as in "2/3" or "4".
pub fn Fraction.label(self) -> Text {
  lowest = @in_lowest_terms()
  if lowest.bottom == 1 { "{lowest.top}" } else { "{lowest.top}/{lowest.bottom}" }
}
