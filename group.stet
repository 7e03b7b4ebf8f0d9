// A group's precise weights, once they've been checked.

import ./problem { MemberPosition, Problem }

// The weights have no common factor, so groups with the same proportions are equal, and the total
// is the size of the smallest table that has no error.
internal type Group {
  internal readonly weights: List<Int>,
  internal readonly total: Int,
  internal readonly positive_count: Int,
}

// The group's position is only used to report a problem.
internal fn Group.new(precise: [Int], position: Int) -> Group fails Problem {
  if precise.find_where(weight => weight < 0) is some(member) {
    fail :negative_weight(MemberPosition { group: position, member })
  }

  var total = 0
  for weight in precise {
    total = total.checked_add(weight) else fail :total_too_large(position)
  }

  factor = common_factor(precise)
  Group {
    weights: precise.map(weight => weight / factor),
    total: total / factor,
    positive_count: precise.count(weight => weight > 0),
  }
}

// Returns the greatest common divisor, or 1 if no weight is positive.
fn common_factor(weights: [Int]) -> Int {
  var factor = 0
  for weight in weights { factor = factor.gcd(weight) }
  if factor == 0 { 1 } else { factor }
}
