// Says how two fractions compare.
part of fraction

pub spec fn is_same(a: Fraction, b: Fraction) -> Bool { a.top * b.bottom == b.top * a.bottom }

pub spec fn is_less(a: Fraction, b: Fraction) -> Bool { a.top * b.bottom < b.top * a.bottom }
