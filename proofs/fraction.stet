// Why a reduced fraction is in lowest terms, and why a value has just one such fraction.

part of fraction

import ./numbers { euclid_keeps_multiples }

// A factor of the reduced parts would make a greater common divisor of the original ones.
proof fn no_factor_is_left(original: Fraction, reduced: Fraction, divisor: Int) {
  require divisor == euclid(original.numerator, original.denominator)
  require original.numerator == divisor * reduced.numerator
  require original.denominator == divisor * reduced.denominator
  claim is_in_lowest_terms(reduced)

  prove every factor in 2..=reduced.denominator {
    not (divides(factor, reduced.numerator) and divides(factor, reduced.denominator))
  } by {
    if divides(factor, reduced.numerator) and divides(factor, reduced.denominator) {
      euclid_keeps_multiples(factor * divisor, 1, original.numerator, original.denominator)
    }
  }
}

// Each denominator divides the other.
pub proof fn lowest_terms_are_unique(a: Fraction, b: Fraction) {
  require is_in_lowest_terms(a), is_in_lowest_terms(b), at_most(a, b), at_most(b, a)
  claim a == b

  denominator_divides(a, b)
  denominator_divides(b, a)
}

proof fn denominator_divides(lowest: Fraction, other: Fraction) {
  require is_in_lowest_terms(lowest)
  require lowest.numerator * other.denominator == other.numerator * lowest.denominator
  claim divides(lowest.denominator, other.denominator)

  euclid_keeps_multiples(
    lowest.denominator, other.denominator, lowest.numerator, lowest.denominator,
  )
}
