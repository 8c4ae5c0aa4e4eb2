// Lemmas for the claims in fractions.stet.
part of fractions

proof fn is_asymmetric(a: Fraction, b: Fraction) {
  about a.is_greater(b)
  claim not (a.is_greater(b) and b.is_greater(a))
}

// If `a` is greater than `c`, then anything else is less than the one or greater than the other.
proof fn has_no_gap(a: Fraction, b: Fraction, c: Fraction) {
  about a.is_greater(c), a.is_greater(b)
  claim if a.is_greater(c) { a.is_greater(b) or b.is_greater(c) }
}
