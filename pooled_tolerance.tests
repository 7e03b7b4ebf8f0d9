test "a shared block of 65,536 entries is found, and the search gives up past that" {
  (light, is_found) = each((32_767, true), (32_768, false))
  scale = 1_000_000_000
  groups = [1, 2].map(nudge => Group([light * scale + nudge, 32_769 * scale], 0))
  pool = smallest_pool(groups, Fraction(1000 * scale + 1, 1000 * scale), Int.max_value())
  if is_found { expect pool?.size == 65_536 } else { expect pool is none }
}

test "a larger one is found if a light member is all that makes it large" (
  weights: [u32],
  over: u8,
) {
  heavy = weights.map(weight => Int(weight) + 1_000_000) + [1_000_000_000]
  groups = [Group(heavy + [1000], 0), Group(heavy + [1001], 0)]
  tolerance = Fraction(101 + Int(over), 100)
  expect smallest_pool(groups, tolerance, Int.max_value())?.size
    == smallest_block(groups[0], tolerance, Int.max_value())?.entries
}
