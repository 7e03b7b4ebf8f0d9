test "starting at a size is the same as growing to it" (weights: [u8], last: u8, extra: u8) {
  group = Group(weights.map(weight => Int(weight)) + [Int(last) + 1], 0)
  var grown = Rounding(group, group.positive_count)
  for _ in 0..extra { grown.grow() }
  expect Rounding(group, group.positive_count + extra).block() == grown.block()
}
