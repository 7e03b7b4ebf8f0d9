// The terms that the pooled searches' claims are written in.

import ./fraction { Fraction, at_most }
import ./group { Group }
import ./rules { is_within, reaches, size_of }

// The groups can all use these small weights, and none has an overload above the limit.
internal spec fn suits(groups: [Group], small: [Int], limit: Fraction) -> Bool {
  every group in groups { is_within(group.weights, small, limit) }
}

// This is exactly the worst of the groups' overloads.
internal spec fn has_worst(groups: [Group], small: [Int], overload: Fraction) -> Bool {
  suits(groups, small, overload) and any group in groups { reaches(group.weights, small, overload) }
}

// No block for all the groups has a lower overload, whatever its size.
internal spec fn no_block_beats(groups: [Group], overload: Fraction) -> Bool {
  opaque
  every rival: List<Int> {
    every limit: Fraction {
      if suits(groups, rival, limit) { at_most(overload, limit) }
    }
  }
}

// None of this size has.
internal spec fn none_at_size_beats(groups: [Group], size: Int, overload: Fraction) -> Bool {
  opaque
  every rival: List<Int> {
    every limit: Fraction {
      if suits(groups, rival, limit) and rival.sum() == size { at_most(overload, limit) }
    }
  }
}

// No smaller one has.
internal spec fn none_smaller_beats(groups: [Group], size: Int, overload: Fraction) -> Bool {
  opaque
  every rival: List<Int> {
    every limit: Fraction {
      if suits(groups, rival, limit) and rival.sum() < size { at_most(overload, limit) }
    }
  }
}

// Every block for all the groups has at least this many entries.
internal spec fn blocks_need(groups: [Group], size: Int) -> Bool {
  opaque
  every rival: List<Int> {
    every limit: Fraction {
      if suits(groups, rival, limit) { rival.sum() >= size }
    }
  }
}

// The groups have the same length, and their positive weights are in the same positions.
internal spec fn may_share(groups: [Group]) -> Bool {
  groups.size > 0 and every group in groups { have_one_pattern(groups[0].weights, group.weights) }
}

internal spec fn have_one_pattern(a: [Int], b: [Int]) -> Bool {
  a.size == b.size and every member in 0..a.size { (a[member] > 0) == (b[member] > 0) }
}

// The table's small weights are all among some blocks that have at most this many entries.
internal spec fn is_paid_for(table: [List<Int>], entries: Int) -> Bool {
  opaque
  any blocks: List<List<Int>> {
    size_of(blocks) <= entries
      and (every block in blocks { block.sum() >= 0 })
      and every small in table { blocks.has(small) }
  }
}
