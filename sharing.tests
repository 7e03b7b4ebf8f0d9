expect Sharing([[1, 2], [2, 1], [50, 100], [1, 2, 0], [6, 3]]).positions == [0, 1, 0, 2, 1]
expect Sharing([[1], [1], [Int.max_value(), 1]]) fails :total_too_large(2)

type Tiny = Int where 0 <= it <= 4

test "groups share exactly when their proportions are the same" (pairs: [(Tiny, Tiny)]) {
  sharing = Sharing(pairs.map(((a, b)) => [Int(a), Int(b)]))
  for i, (a, b) in pairs {
    for j, (c, d) in pairs {
      is_identical = a * d == b * c and (a + b == 0) == (c + d == 0)
      expect (sharing.positions[i] == sharing.positions[j]) == is_identical
    }
  }

  expect Set.of(sharing.positions).size == sharing.distinct.size
}
