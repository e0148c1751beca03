part of fraction

pub proof fn same_is_transitive(a: Fraction, b: Fraction, c: Fraction) {
  require is_same(a, b) and is_same(b, c)
  claim is_same(a, c)
}

// Wherever `b` is, it's after `a` or before `c`.
pub proof fn order_is_linear() {
  claim every a: Fraction, b: Fraction, c: Fraction {
    if is_less(a, c) { is_less(a, b) or is_less(b, c) }
  }
}
