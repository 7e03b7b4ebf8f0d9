// Why reduced weights have no common factor left.

part of proportions

spec fn is_greatest_factor(factor: Int, weights: [Int]) -> Bool {
  every other: Int {
    if divides_all(other, weights) { other <= factor }
  }
}

// A factor of the reduced weights would make a greater factor of the precise ones.
proof fn nothing_is_left(precise: [Int], reduced: [Int], factor: Int, other: Int) {
  require is_scaled(precise, reduced, factor), is_greatest_factor(factor, precise)
  require is_acceptable(precise), precise.sum() > 0, other > 1
  claim not divides_all(other, reduced)

  if divides_all(other, reduced) {
    prove every i in 0..precise.size { divides(factor * other, precise[i]) }
  }
}
