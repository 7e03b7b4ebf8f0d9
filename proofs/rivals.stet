// Why a search among the distinct groups misses no table for the groups that the caller gave.
//
// Any such table can be narrowed to one block for each distinct group, and is then no larger and no
// worse. And a table for the distinct groups serves the caller's, once the identical ones share.

import ../fraction { Fraction, at_most, one }
import ../rules {
  Table, are_identical, is_beyond_cap, is_capped, is_multiple, is_scaled, is_within, keeps_members,
  members_fit, needs, reaches, size_of, some_table_beats, some_table_meets, some_table_serves,
}
import ../search_rules {
  all_fit, can_meet, is_lowest, is_table, some_outgrow, table_is_within, table_reaches,
}
import ../sharing { Sharing }
import ./overloads { limits_are_ordered, scaled_sum, scaling_keeps_overloads }

pub proof fn none_beats_the_lowest(
  groups: [List<Int>],
  shared: Sharing,
  limit: Fraction,
  entries: Int,
  cap: Int,
) {
  require shared.stands_for(groups), shared.shares_identical(groups)
  require is_lowest(shared.distinct, limit, entries, cap)
  claim not some_table_beats(groups, limit, entries, cap)

  prove every rival: Table {
    if rival.beats(groups, limit) and is_capped(rival.blocks, cap) {
      size_of(rival.blocks) > entries
    }
  } by {
    narrowing_is_no_worse(groups, shared, rival, limit, cap)
  }
}

pub proof fn same_limits_are_met(
  groups: [List<Int>],
  shared: Sharing,
  limit: Fraction,
  entries: Int,
  cap: Int,
) {
  require shared.stands_for(groups), shared.shares_identical(groups)
  claim some_table_meets(groups, limit, entries, cap)
    == can_meet(shared.distinct, limit, entries, cap)

  prove every rival: Table {
    if rival.meets(groups, limit)
        and size_of(rival.blocks) <= entries
        and is_capped(rival.blocks, cap) {
      can_meet(shared.distinct, limit, entries, cap)
    }
  } by {
    narrowing_is_no_worse(groups, shared, rival, limit, cap)
  }

  prove every blocks: List<List<Int>> {
    if table_is_within(shared.distinct, blocks, limit)
        and size_of(blocks) <= entries
        and is_capped(blocks, cap) {
      some_table_meets(groups, limit, entries, cap)
    }
  } by {
    sharing_is_no_worse(groups, shared, Table { blocks, block_of: shared.positions }, limit)
  }
}

pub proof fn same_caps_fit(groups: [List<Int>], shared: Sharing) {
  require shared.stands_for(groups)
  claim every i in 0..groups.size {
    groups[i].count(weight => weight > 0) == shared.distinct[shared.positions[i]].positive_count
  }

  claim every cap: Int { members_fit(groups, cap) == all_fit(shared.distinct, cap) }
}

pub proof fn members_fit_any_table(groups: [List<Int>], entries: Int, cap: Int) {
  require rules.some_pooled_table_serves(groups, entries, cap)
  claim members_fit(groups, cap)
}

pub proof fn same_groups_outgrow(groups: [List<Int>], shared: Sharing, limit: Fraction, cap: Int) {
  require shared.stands_for(groups)
  claim if some_outgrow(shared.distinct, limit, cap) { is_beyond_cap(groups, limit, cap) }

  prove every i in 0..groups.size {
    if needs(shared.distinct[shared.positions[i]].weights, limit, cap + 1) {
      needs(groups[i], limit, cap + 1)
    }
  } by {
    prove every rival: List<Int> {
      if is_within(groups[i], rival, limit) { rival.sum() > cap }
    } by {
      scaling_keeps_overloads(groups[i], shared.distinct[shared.positions[i]].weights, rival, limit)
    }
  }
}

// It takes one entry for each positive weight of each distinct group, and no more.
pub proof fn fewest_that_serve(groups: [List<Int>], shared: Sharing) {
  require shared.stands_for(groups), shared.shares_identical(groups)
  claim every entries: Int {
    some_table_serves(groups, entries)
      == (entries >= shared.distinct.sum(group => group.positive_count))
  }

  spec fewest = shared.distinct.sum(group => group.positive_count)
  prove every rival: Table {
    if rival.serves(groups) { size_of(rival.blocks) >= fewest }
  } by {
    narrowing_is_no_worse(groups, shared, rival, one, Int.max_value())
  }

  spec blocks = shared.distinct.map(group => one_each(group.weights))
  spec least = Table { blocks, block_of: shared.positions }
  sharing_is_no_worse(groups, shared, least, one)
}

spec fn one_each(weights: [Int]) -> List<Int> {
  claim result.sum() == weights.count(weight => weight > 0)

  weights.map(weight => if weight > 0 { 1 } else { 0 })
}

pub proof fn meeting_beats_a_higher_limit(
  groups: [List<Int>],
  low: Fraction,
  high: Fraction,
  entries: Int,
  cap: Int,
) {
  require some_table_meets(groups, low, entries, cap), not at_most(high, low)
  claim some_table_beats(groups, high, entries, cap)

  prove every rival: Table {
    if rival.meets(groups, low) { rival.beats(groups, high) }
  } by {
    prove every i in 0..groups.size {
      not reaches(groups[i], rival.blocks[rival.block_of[i]], high)
    } by {
      spec small = rival.blocks[rival.block_of[i]]
      if reaches(groups[i], small, high) { limits_are_ordered(groups[i], small, high, low) }
    }
  }
}

// The position of the rival's block for the first of the groups that a distinct one stands for.
spec fn pick(shared: Sharing, rival: Table, distinct: Int) -> Int {
  first = shared.positions.find_where(position => position == distinct) else return 0
  rival.block_of.get(first) else 0
}

spec fn picks(shared: Sharing, rival: Table) -> [Int] {
  claim result.size == shared.distinct.size
  claim every at in 0..result.size { result[at] == pick(shared, rival, at) }

  range_list(0, shared.distinct.size).map(at => pick(shared, rival, at))
}

spec fn narrowed(shared: Sharing, rival: Table) -> [List<Int>] {
  picks(shared, rival).map(at => rival.blocks.get(at) else [])
}

proof fn narrowing_is_no_worse(
  groups: [List<Int>],
  shared: Sharing,
  rival: Table,
  limit: Fraction,
  cap: Int,
) {
  require shared.stands_for(groups), shared.shares_identical(groups), rival.serves(groups)
  claim is_table(shared.distinct, narrowed(shared, rival))
  claim size_of(narrowed(shared, rival)) <= size_of(rival.blocks)
  claim if is_capped(rival.blocks, cap) { is_capped(narrowed(shared, rival), cap) }
  claim if rival.meets(groups, limit) {
    table_is_within(shared.distinct, narrowed(shared, rival), limit)
  }

  claim if rival.beats(groups, limit) {
    not table_reaches(shared.distinct, narrowed(shared, rival), limit)
  }

  spec picked = picks(shared, rival)
  spec blocks = narrowed(shared, rival)
  prove every at in 0..blocks.size {
    0 <= picked[at] < rival.blocks.size
      and blocks[at] == rival.blocks[picked[at]]
      and keeps_members(shared.distinct[at].weights, blocks[at])
      and (if rival.meets(groups, limit) {
        is_within(shared.distinct[at].weights, blocks[at], limit)
      })
      and (if rival.beats(groups, limit) {
        not reaches(shared.distinct[at].weights, blocks[at], limit)
      })
  } by {
    spec first = shared.positions.find_where(position => position == at) else 0
    scaling_keeps_overloads(groups[first], shared.distinct[at].weights, blocks[at], limit)
  }

  // Only identical groups share in the rival, so distinct ones pick different blocks.
  prove every i in 0..picked.size {
    every j in 0..i { picked[i] != picked[j] }
  }

  picked_blocks_are_no_larger(rival.blocks.map(small => small.sum()), picked, blocks)
}

// No block is picked twice, so each one's size can be struck out as it's picked.
pub proof fn picked_blocks_are_no_larger(sizes: [Int], picked: [Int], blocks: [List<Int>]) {
  require blocks.size == picked.size, every size in sizes { size >= 0 }
  require every i in 0..picked.size {
    0 <= picked[i] < sizes.size and blocks[i].sum() <= sizes[picked[i]]
  }

  require every i in 0..picked.size {
    every j in 0..i { picked[i] != picked[j] }
  }

  claim size_of(blocks) <= sizes.sum()
  decreases picked.size

  if picked.size > 0 {
    spec last = picked.size - 1
    picked_blocks_are_no_larger(sizes.with_item_at(picked[last], 0), picked[..last], blocks[..last])
  }
}

proof fn sharing_is_no_worse(
  groups: [List<Int>],
  shared: Sharing,
  widened: Table,
  limit: Fraction,
) {
  require shared.stands_for(groups), widened.block_of == shared.positions
  require is_table(shared.distinct, widened.blocks)
  claim widened.serves(groups)
  claim if table_is_within(shared.distinct, widened.blocks, limit) { widened.meets(groups, limit) }

  spec blocks = widened.blocks
  prove every i in 0..groups.size {
    keeps_members(groups[i], blocks[shared.positions[i]])
      and if table_is_within(shared.distinct, blocks, limit) {
        is_within(groups[i], blocks[shared.positions[i]], limit)
      }
  } by {
    spec at = shared.positions[i]
    scaling_keeps_overloads(groups[i], shared.distinct[at].weights, blocks[at], limit)
  }

  only_identical_share(groups, shared)
}

pub proof fn only_identical_share(groups: [List<Int>], shared: Sharing) {
  require shared.stands_for(groups)
  claim every i in 0..groups.size {
    every j in 0..groups.size {
      if shared.positions[i] == shared.positions[j] { are_identical(groups[i], groups[j]) }
    }
  } by {
    multiples_are_identical(groups[i], groups[j], shared.distinct[shared.positions[i]].weights)
  }
}

pub proof fn multiples_are_identical(a: [Int], b: [Int], reduced: [Int]) {
  require is_multiple(a, reduced), is_multiple(b, reduced)
  claim are_identical(a, b)

  prove every factor_a: Int {
    every factor_b: Int {
      if is_scaled(a, reduced, factor_a) and is_scaled(b, reduced, factor_b) { are_identical(a, b) }
    }
  } by {
    scaled_sum(a, reduced, factor_a)
    scaled_sum(b, reduced, factor_b)
  }
}
