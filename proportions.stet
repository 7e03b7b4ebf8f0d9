// The smallest whole weights that have the same proportions as some others.

part proofs/proportions

import ./proofs/numbers { divides }
import ./rules { is_acceptable, is_multiple, is_scaled }

// Returns the reduced weights, and the factor that they were divided by.
internal fn reduce(weights: [Int]) -> (List<Int>, Int) {
  proved require is_acceptable(weights)
  claim is_multiple(weights, result.0) and is_reduced(result.0)
  claim result.0.count(weight => weight > 0) == weights.count(weight => weight > 0)
  claim result.1 >= 1 and weights.sum() == result.1 * result.0.sum()

  factor = common_factor(weights)
  reduced = weights.map(weight => weight / factor)
  prove is_scaled(weights, reduced, factor)
  prove every other: Int {
    if weights.sum() > 0 and other > 1 { not divides_all(other, reduced) }
  } by {
    nothing_is_left(weights, reduced, factor, other)
  }

  (reduced, factor)
}

// Returns the greatest common divisor, or 1 if no weight is positive.
fn common_factor(weights: [Int]) -> Int {
  proved require every weight in weights { weight >= 0 }
  claim result >= 1 and divides_all(result, weights)
  claim if weights.sum() > 0 { is_greatest_factor(result, weights) }

  var factor = 0
  for at, weight in weights {
    invariant every i in 0..at {
      if factor == 0 { weights[i] == 0 } else { divides(factor, weights[i]) }
    }

    invariant every other: Int {
      if divides_all(other, weights) { divides(other, factor) }
    }

    factor = factor.gcd(weight)
  }

  if factor == 0 { 1 } else { factor }
}

internal spec fn is_reduced(weights: [Int]) -> Bool {
  is_acceptable(weights) and (weights.sum() == 0 or has_no_common_factor(weights))
}

internal spec fn divides_all(factor: Int, weights: [Int]) -> Bool {
  factor >= 1 and every weight in weights { divides(factor, weight) }
}

internal spec fn has_no_common_factor(weights: [Int]) -> Bool {
  opaque
  every factor: Int {
    if factor > 1 { not divides_all(factor, weights) }
  }
}
