// Exact fractions, for overloads and tolerances.

part proofs/fraction

import ./proofs/numbers { divides, euclid, is_no_greater }
import ./wide

// A fraction that isn't negative. An overload's parts are each the product of two Ints, so they're
// i128s. Every fraction that the package returns is in lowest terms, so `==` compares values.
pub type Fraction { pub readonly numerator: i128, pub readonly denominator: i128 }
  where numerator >= 0 and denominator >= 1

// The overload of weights that have no error.
internal const one = Fraction { numerator: 1, denominator: 1 }

// Returns numerator / denominator in lowest terms.
pub fn Fraction.new(numerator: i128, denominator: i128 = 1) -> Fraction {
  require numerator >= 0, denominator >= 1
  claim result.numerator * denominator == numerator * result.denominator
  claim is_in_lowest_terms(result)

  Fraction { numerator, denominator }.reduced()
}

// A search makes many fractions only to compare them, and reducing each would take most of its
// time.
internal fn Fraction.unreduced(numerator: i128, denominator: i128) -> Fraction {
  require numerator >= 0, denominator >= 1

  Fraction { numerator, denominator }
}

internal fn Fraction.reduced(self) -> Fraction {
  claim at_most(result, self) and at_most(self, result)
  claim is_in_lowest_terms(result)

  divisor = greatest_common_divisor(@numerator, @denominator)
  lowest = Fraction { numerator: @numerator / divisor, denominator: @denominator / divisor }
  proof no_factor_is_left(self, lowest, divisor)
  lowest
}

// Returns -1, 0 or 1, as this fraction is less than, equal to or greater than the other.
pub fn Fraction.compare(self, other: Fraction) -> Int {
  claim -1 <= result <= 1
  claim (result <= 0) == at_most(self, other)
  claim (result >= 0) == at_most(other, self)
  claim never panics
  claim terminates

  if Int.of(@numerator) is some(a)
      and Int.of(@denominator) is some(b)
      and Int.of(other.numerator) is some(c)
      and Int.of(other.denominator) is some(d) {
    return Int((i128(a) * d - i128(c) * b).sign())
  }

  wide.product(@numerator, other.denominator).compare(wide.product(other.numerator, @denominator))
}

pub fn Fraction.exceeds(self, other: Fraction) -> Bool {
  claim result == not at_most(self, other)

  @compare(other) > 0
}

// Returns an approximation, for a chart or a log.
pub fn Fraction.to_float(self) -> F64 { F64(@numerator) / F64(@denominator) }

pub Fraction is Shown {
  fn text(self) -> Text {
    if @denominator == 1 { "{@numerator}" } else { "{@numerator}/{@denominator}" }
  }
}

// std has this only for an Int.
fn greatest_common_divisor(a: i128, b: i128) -> i128 {
  require a >= 0, b >= 1
  claim result >= 1 and divides(result, a) and divides(result, b)
  claim result == euclid(a, b)

  var divisor = b, rest = a % b
  while rest > 0 {
    invariant divisor >= 1 and rest >= 0 and euclid(divisor, rest) == euclid(a, b)

    (divisor, rest) = (rest, divisor % rest)
  }

  divisor
}

pub spec fn at_most(a: Fraction, b: Fraction) -> Bool {
  is_no_greater(a.numerator, a.denominator, b.numerator, b.denominator)
}

pub spec fn is_in_lowest_terms(fraction: Fraction) -> Bool {
  opaque
  every factor in 2..=fraction.denominator {
    not (divides(factor, fraction.numerator) and divides(factor, fraction.denominator))
  }
}

pub proof fn at_most_is_transitive(a: Fraction, b: Fraction, c: Fraction) {
  claim if at_most(a, b) and at_most(b, c) { at_most(a, c) }
}
