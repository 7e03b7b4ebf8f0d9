// A group's precise weights, once they've been checked.

part proofs/group

import ./problem { MemberPosition, Problem }
import ./proofs/numbers { divides }
import ./proofs/overloads { scaled_sum }
import ./rules { is_acceptable, is_flaw_of, is_multiple, is_scaled }

// The weights have no common factor, so groups with the same proportions are equal, and the total
// is the size of the smallest table that has no error.
internal type Group {
  internal readonly weights: List<Int>,
  internal readonly total: Int,
  internal readonly positive_count: Int,
}
  claim every weight in @weights { weight >= 0 }
  claim @total == @weights.sum()
  claim @positive_count == @weights.count(weight => weight > 0)
  claim @positive_count <= @total and (@positive_count == 0) == (@total == 0)
  claim @total == 0 or has_no_common_factor(@weights)

// The group's position is only used to report a problem.
internal fn Group.new(precise: [Int], position: Int) -> Group fails Problem {
  claim succeeds == is_acceptable(precise)
  claim if fails refusal { is_flaw_of(precise, position, refusal) }
  claim if succeeds { is_multiple(precise, result.weights) }
  claim if succeeds { result.positive_count == precise.count(weight => weight > 0) }
  claim if succeeds { (result.total == 0) == (precise.sum() == 0) }

  if precise.find_where(weight => weight < 0) is some(member) {
    fail :negative_weight(MemberPosition { group: position, member })
  }

  var total = 0
  for weight in precise {
    total = total.checked_add(weight) else fail :total_too_large(position)
  }

  factor = common_factor(precise)
  weights = precise.map(weight => weight / factor)
  prove is_scaled(precise, weights, factor)
  proof scaled_sum(precise, weights, factor)
  proof overloads.sums_of_kept(weights, weights)
  prove every other: Int {
    if total > 0 and other > 1 { not divides_all(other, weights) }
  } by {
    nothing_is_left(precise, weights, factor, other)
  }

  Group { weights, total: total / factor, positive_count: precise.count(weight => weight > 0) }
}

// Returns the greatest common divisor, or 1 if no weight is positive.
fn common_factor(weights: [Int]) -> Int {
  require every weight in weights { weight >= 0 }
  claim result >= 1 and divides_all(result, weights)
  claim if weights.sum() > 0 { is_greatest_factor(result, weights) }

  var factor = 0
  for at, weight in weights {
    invariant every i in 0..at {
      if factor == 0 { weights[i] == 0 } else { divides(factor, weights[i]) }
    }

    invariant every other: Int {
      if divides_all(other, weights) { divides(other, factor) }
    }

    factor = factor.gcd(weight)
  }

  if factor == 0 { 1 } else { factor }
}
