// A group's precise weights, once they've been checked.

import ./problem { MemberPosition, Problem }
import ./proportions { has_no_common_factor, reduce }
import ./rules { is_acceptable, is_flaw_of, is_multiple }

// The weights have no common factor, so groups with the same proportions are equal, and the total
// is the size of the smallest table that has no error.
internal type Group {
  internal readonly weights: List<Int>,
  internal readonly total: Int,
  internal readonly positive_count: Int,
}
  claim every weight in @weights { weight >= 0 }
  claim @total == @weights.sum()
  claim @positive_count == @weights.count(weight => weight > 0)
  claim @positive_count <= @total and (@positive_count == 0) == (@total == 0)
  claim @total == 0 or has_no_common_factor(@weights)

// The group's position is only used to report a problem.
internal fn Group.new(precise: [Int], position: Int) -> Group fails Problem {
  claim succeeds == is_acceptable(precise)
  claim if fails refusal { is_flaw_of(precise, position, refusal) }
  claim if succeeds { is_multiple(precise, result.weights) }
  claim if succeeds { result.positive_count == precise.count(weight => weight > 0) }
  claim if succeeds { (result.total == 0) == (precise.sum() == 0) }

  if precise.find_where(weight => weight < 0) is some(member) {
    fail :negative_weight(MemberPosition { group: position, member })
  }

  var total = 0
  for weight in precise {
    total = total.checked_add(weight) else fail :total_too_large(position)
  }

  (weights, factor) = reduce(precise)
  Group { weights, total: total / factor, positive_count: precise.count(weight => weight > 0) }
}
