import ./rounding { Rounding }
import ./tests/model { Ratio }
import ./tests/samples { Weight, ratio_of, weights_of }

fn pool_of(groups: [List<Int>]) -> Pool? { Pool.of(groups.map(precise => Group(precise, 0))) }

expect pool_of([[1, 2], [1, 2, 0]]) is none
expect pool_of([[1, 2, 0], [1, 0, 2]]) is none
expect pool_of([[0, 0]])?.overload() == one

test "the earlier member wins a tie between shares of different totals" {
  var pool = pool_of([[1, 2], [1, 1]]) else panic("they may share")
  for _ in 0..2 { pool.grow() }
  expect pool.counts == [2, 2]
}

test "a pool of one group is rounded as that group is" (weights: [u8], last: u8, extra: u8) {
  group = Group(weights.map(weight => Int(weight)) + [Int(last) + 1], 0)
  var pool = Pool.of([group]) else panic("a group may share with itself")
  for _ in 0..extra { pool.grow() }
  block = Rounding(group, pool.size).block()
  expect pool.counts == block.weights and pool.overload().reduced() == block.overload
}

type Triples = List<(Weight, Weight, Weight)> where 1 <= it.size <= 3

test "a pool's block is the best of its size, and never beats its floor" (triples: Triples) {
  groups = triples.map(((a, b, c)) => weights_of([a, b, c]).map(weight => weight + 1) + [0])
  var pool = pool_of(groups) else panic("they may share")
  for size in 3..10 {
    overload = ratio_of(pool.overload())
    expect pool.size == size == pool.counts.sum() and model.keeps_members(groups[0], pool.counts)
    expect overload.equals(model.worst_overload(groups, pool.counts))
    expect not overload.is_below(ratio_of(pool.floor))
    for rival in model.fillings(groups[0], size) {
      expect not model.worst_overload(groups, rival).is_below(overload)
    }

    pool.grow()
  }
}

test "starting short of a tolerance skips no block that's within it" (
  weights: [(u8, u8)],
  over: u8,
) {
  a = Group(weights.map(((weight, _)) => 8 * (Int(weight) + 1)) + [1], 0)
  b = Group(weights.map(((weight, nudge)) => 8 * (Int(weight) + 1) + nudge % 8) + [1], 0)
  tolerance = Fraction(100 + Int(over), 100)
  var grown = Pool.of([a, b]) else panic("they may share")
  skipped = Pool.short_of([a, b], tolerance) else {
    expect grown.floor.exceeds(tolerance)
    return
  }

  while grown.size < skipped.size {
    expect grown.overload().exceeds(tolerance)
    grown.grow()
  }

  expect skipped.counts == grown.counts and skipped.overload().compare(grown.overload()) == 0
}

test "a tolerance that growing reaches is never ruled out" (
  triples: Triples,
  steps: u8,
  spare: u8,
) {
  groups = triples.map(((a, b, c)) => weights_of([a, b, c]).map(weight => weight + 1) + [0])
  start = pool_of(groups) else panic("they may share")
  var grown = copy start
  for _ in 0..=steps {
    expect start.may_reach(grown.overload(), grown.size + spare)
    grown.grow()
  }
}

test "a tolerance is ruled out until the first size that's within it" {
  pool = pool_of([[1, 1, 1], [3, 2, 4]]) else panic("they may share")
  expect not pool.may_reach(Fraction(6, 5), 4) and pool.may_reach(Fraction(6, 5), 5)
  expect pool.may_reach(Fraction(i128.max_value()), Int.max_value())
}
