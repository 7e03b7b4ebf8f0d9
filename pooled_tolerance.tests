import ./tests/samples { Triples, triples_of }

test "a shared block of 65,536 entries is found, and the search gives up past that" {
  (light, is_found) = each((32_767, true), (32_768, false))
  scale = 1_000_000_000
  groups = [1, 2].map(nudge => Group([light * scale + nudge, 32_769 * scale], 0))
  pool = smallest_pool(groups, Fraction(1000 * scale + 1, 1000 * scale), Int.max_value())
  if is_found { expect pool?.size == 65_536 } else { expect pool is none }
}

test "a shared block above 65,536 entries is found if a light member is all that makes it large" (
  weights: [u32],
  over: u8,
) {
  heavy = weights.map(weight => Int(weight) + 1_000_000) + [1_000_000_000]
  groups = [Group(heavy + [1000], 0), Group(heavy + [1001], 0)]
  tolerance = Fraction(101 + Int(over), 100)
  expect smallest_pool(groups, tolerance, Int.max_value())?.size
    == smallest_block(groups[0], tolerance, Int.max_value())?.entries
}

test "a pool's shortcuts skip no block that's within the tolerance" (
  weights: [(u8, u8)],
  over: u8,
) {
  a = Group(weights.map(((weight, _)) => 8 * (Int(weight) + 1)) + [1], 0)
  b = Group(weights.map(((weight, nudge)) => 8 * (Int(weight) + 1) + nudge % 8) + [1], 0)
  tolerance = Fraction(100 + Int(over), 100)
  var grown = Pool.of([a, b]) else panic("they may share")
  skipped = Pool.at_level([a, b], grown.shares, starting_level(grown.shares, tolerance))
  while grown.size < skipped.size {
    expect grown.overload().exceeds(tolerance)
    grown.grow()
  }

  expect skipped.counts == grown.counts and skipped.overload().compare(grown.overload()) == 0

  // The other shortcuts lose nothing either.
  most = grown.size + 100
  while grown.size < most and grown.overload().exceeds(tolerance) { grown.grow() }
  found = smallest_pool([a, b], tolerance, most)
  if grown.overload().exceeds(tolerance) {
    expect found is none
  } else {
    expect found?.counts == grown.counts
  }
}

test "a tolerance that growing reaches is never ruled out" (
  triples: Triples,
  steps: u8,
  spare: u8,
) {
  groups = triples_of(triples).map(precise => Group(precise, 0))
  start = Pool.of(groups) else panic("they may share")
  var grown = copy start
  for _ in 0..=steps {
    expect may_reach(start, grown.overload(), grown.size + spare)
    grown.grow()
  }
}

test "a tolerance is ruled out until the first size that's within it" {
  pool = Pool.of([Group([1, 1, 1], 0), Group([3, 2, 4], 1)]) else panic("they may share")
  expect not may_reach(pool, Fraction(6, 5), 4) and may_reach(pool, Fraction(6, 5), 5)
  expect may_reach(pool, Fraction(i128.max_value()), Int.max_value())
}
