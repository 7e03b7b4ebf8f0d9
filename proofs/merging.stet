// Why merging leaves no two blocks alike, and never makes a block or a table larger.

part of merging

import ../pool_rules { is_paid_for }
import ../rules { are_identical, is_capped, size_of }
import ./rivals { picked_blocks_are_no_larger }
import ./sizes { identical_reduce_alike, proportional_are_equal }

internal proof fn merged_blocks_differ(smalls: [List<Int>], merged: Merged) {
  require merged.stands_for(smalls)
  claim every a in 0..merged.weights.size {
    every b in 0..a { not are_identical(merged.weights[a], merged.weights[b]) }
  } by {
    if are_identical(merged.weights[a], merged.weights[b]) {
      proportional_are_equal(merged.weights[a], merged.weights[b])
    }
  }
}

internal proof fn equal_weights_are_merged(smalls: [List<Int>], merged: Merged) {
  require merged.stands_for(smalls)
  claim every i in 0..smalls.size {
    every j in 0..smalls.size {
      if smalls[i] == smalls[j] { merged.positions[i] == merged.positions[j] }
    }
  } by {
    spec mine = merged.weights[merged.positions[i]]
    spec theirs = merged.weights[merged.positions[j]]
    identical_reduce_alike(smalls[i], mine, smalls[j], theirs)
  }
}

spec fn Merged.first_user(self, block: Int) -> Int {
  @positions.find_where(position => position == block) else 0
}

proof fn reduced_is_no_larger(small: [Int], reduced: [Int]) {
  require is_multiple(small, reduced), is_reduced(reduced)
  claim reduced.sum() <= small.sum()
}

internal proof fn merging_keeps_the_cap(smalls: [List<Int>], merged: Merged, cap: Int) {
  require merged.stands_for(smalls), is_capped(smalls, cap)
  claim every at in 0..merged.weights.size { merged.weights[at].sum() <= cap } by {
    reduced_is_no_larger(smalls[merged.first_user(at)], merged.weights[at])
  }
}

// Each merged block comes from a different one of those that were paid for.
internal proof fn merging_saves_entries(smalls: [List<Int>], merged: Merged, entries: Int) {
  require merged.stands_for(smalls), is_paid_for(smalls, entries)
  claim size_of(merged.weights) <= entries

  equal_weights_are_merged(smalls, merged)
  prove every paid: List<List<Int>> {
    if (every block in paid { block.sum() >= 0 }) and every small in smalls { paid.has(small) } {
      size_of(merged.weights) <= size_of(paid)
    }
  } by {
    spec picked = range_list(0, merged.weights.size).map(at => source_of(smalls, merged, paid, at))
    prove every at in 0..picked.size {
      0 <= picked[at] < paid.size
        and merged.positions[merged.first_user(at)] == at
        and paid[picked[at]] == smalls[merged.first_user(at)]
        and merged.weights[at].sum() <= paid[picked[at]].sum()
    } by {
      reduced_is_no_larger(smalls[merged.first_user(at)], merged.weights[at])
    }

    picked_blocks_are_no_larger(paid.map(block => block.sum()), picked, merged.weights)
  }
}

// Where the small weights that a merged block came from are in `paid`.
spec fn source_of(smalls: [List<Int>], merged: Merged, paid: [List<Int>], block: Int) -> Int {
  small = smalls.get(merged.first_user(block)) else return 0
  paid.find(small) else 0
}
