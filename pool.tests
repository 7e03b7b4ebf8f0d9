import ./rounding { Rounding }
import ./tests/model { Ratio }
import ./tests/samples { Triples, ratio_of, triples_of }

fn pool_of(groups: [List<Int>]) -> Pool? { Pool.of(groups.map(precise => Group(precise, 0))) }

expect pool_of([[1, 2], [1, 2, 0]]) is none
expect pool_of([[1, 2, 0], [1, 0, 2]]) is none
expect pool_of([[0, 0]])?.overload() == one

test "the earlier member wins a tie between shares of different totals" {
  var pool = pool_of([[1, 2], [1, 1]]) else panic("they may share")
  for _ in 0..2 { pool.grow() }
  expect pool.counts == [2, 2]
}

test "a pool of one group is rounded as that group is" (weights: [u8], last: u8, extra: u8) {
  group = Group(weights.map(weight => Int(weight)) + [Int(last) + 1], 0)
  var pool = Pool.of([group]) else panic("a group may share with itself")
  for _ in 0..extra { pool.grow() }
  block = Rounding(group, pool.size).block()
  expect pool.counts == block.weights and pool.overload().reduced() == block.overload
}

test "a pool's block is the best of its size, and never beats its floor" (triples: Triples) {
  groups = triples_of(triples)
  var pool = pool_of(groups) else panic("they may share")
  for size in 3..10 {
    overload = ratio_of(pool.overload())
    expect pool.size == size == pool.counts.sum() and model.keeps_members(groups[0], pool.counts)
    expect overload.equals(model.worst_overload(groups, pool.counts))
    expect not overload.is_below(ratio_of(pool.floor))
    for rival in model.fillings(groups[0], size) {
      expect not model.worst_overload(groups, rival).is_below(overload)
    }

    pool.grow()
  }
}
