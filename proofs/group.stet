// Why a group's weights have no common factor left.

part of group

pub spec fn divides_all(factor: Int, weights: [Int]) -> Bool {
  factor >= 1 and every weight in weights { divides(factor, weight) }
}

pub spec fn has_no_common_factor(weights: [Int]) -> Bool {
  opaque
  every factor: Int {
    if factor > 1 { not divides_all(factor, weights) }
  }
}

spec fn is_greatest_factor(factor: Int, weights: [Int]) -> Bool {
  every other: Int {
    if divides_all(other, weights) { other <= factor }
  }
}

// A factor of the reduced weights would make a greater factor of the precise ones.
proof fn nothing_is_left(precise: [Int], reduced: [Int], factor: Int, other: Int) {
  require is_scaled(precise, reduced, factor), is_greatest_factor(factor, precise)
  require is_acceptable(precise), precise.sum() > 0, other > 1
  claim not divides_all(other, reduced)

  if divides_all(other, reduced) {
    prove every i in 0..precise.size { divides(factor * other, precise[i]) }
  }
}
