expect Group([40, 0, 60], 0) == Group { weights: [2, 0, 3], total: 5, positive_count: 2 }
expect Group([0, 0], 0) == Group { weights: [0, 0], total: 0, positive_count: 0 }
expect Group([Int.max_value() - 1, 1], 0).total == Int.max_value()
expect Group([Int.max_value(), 1], 4) fails :total_too_large(4)
expect Group([1, Int.min_value()], 4) fails :negative_weight(MemberPosition { group: 4, member: 1 })

test "scaling the weights gives the same group" (weights: [u16], factor: u32) {
  scaled = weights.map(weight => Int(weight) * (Int(factor) + 1))
  expect Group(scaled, 1) == Group(weights.map(weight => Int(weight)), 0)
}
