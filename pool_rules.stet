// The terms that the pooled searches' claims are written in. The first are about one block for
// several groups, and those that take a clustering are about whole tables.

import ./clustering { Clustering }
import ./fraction { Fraction, at_most, one }
import ./group { Group }
import ./problem { Problem }
import ./rules { is_within, reaches, size_of }

// The groups can all use these small weights, and none has an overload above the limit.
internal spec fn suits(groups: [Group], small: [Int], limit: Fraction) -> Bool {
  every group in groups { is_within(group.weights, small, limit) }
}

// This is exactly the worst of the groups' overloads.
internal spec fn has_worst(groups: [Group], small: [Int], overload: Fraction) -> Bool {
  suits(groups, small, overload) and any group in groups { reaches(group.weights, small, overload) }
}

// No block for all the groups has a lower overload, whatever its size.
internal spec fn no_block_beats(groups: [Group], overload: Fraction) -> Bool {
  opaque
  every rival: List<Int> {
    every limit: Fraction {
      if suits(groups, rival, limit) { at_most(overload, limit) }
    }
  }
}

// None of this size has.
internal spec fn none_at_size_beats(groups: [Group], size: Int, overload: Fraction) -> Bool {
  opaque
  every rival: List<Int> {
    every limit: Fraction {
      if suits(groups, rival, limit) and rival.sum() == size { at_most(overload, limit) }
    }
  }
}

// No smaller one has.
internal spec fn none_smaller_beats(groups: [Group], size: Int, overload: Fraction) -> Bool {
  opaque
  every rival: List<Int> {
    every limit: Fraction {
      if suits(groups, rival, limit) and rival.sum() < size { at_most(overload, limit) }
    }
  }
}

// Every block for all the groups has at least this many entries.
internal spec fn blocks_need(groups: [Group], size: Int) -> Bool {
  opaque
  every rival: List<Int> {
    every limit: Fraction {
      if suits(groups, rival, limit) { rival.sum() >= size }
    }
  }
}

// The groups have the same length, and their positive weights are in the same positions.
internal spec fn may_share(groups: [Group]) -> Bool {
  groups.size > 0 and every group in groups { have_one_pattern(groups[0].weights, group.weights) }
}

internal spec fn have_one_pattern(a: [Int], b: [Int]) -> Bool {
  a.size == b.size and every member in 0..a.size { (a[member] > 0) == (b[member] > 0) }
}

// The table's small weights are all among some blocks that have at most this many entries.
internal spec fn is_paid_for(table: [List<Int>], entries: Int) -> Bool {
  opaque
  any blocks: List<List<Int>> {
    size_of(blocks) <= entries
      and (every block in blocks { block.sum() >= 0 })
      and every small in table { blocks.has(small) }
  }
}

// So many entries keep a cluster's groups within the limit, in one block or half by half. No block
// is above the cap.
internal spec fn can_pool(
  clustering: Clustering,
  at: Int,
  limit: Fraction,
  entries: Int,
  cap: Int,
) -> Bool {
  decreases clustering.clusters.size - at

  0 <= at < clustering.clusters.size
    and ((any small: List<Int> {
      suits(clustering.groups_at(at), small, limit)
        and small.sum() <= entries
        and small.sum() <= cap
    })
      or (clustering.clusters[at].halves is some((first, second)) and any part: Int {
        can_pool(clustering, first, limit, part, cap)
          and can_pool(clustering, second, limit, entries - part, cap)
      }))
}

// Some table that pools only clusters, in at most this many entries, is within the limit and the
// cap.
internal spec fn can_meet_pooled(
  clustering: Clustering,
  limit: Fraction,
  entries: Int,
  cap: Int,
) -> Bool {
  opaque
  if clustering.clusters.size == 0 {
    entries >= 0 and at_most(one, limit)
  } else {
    can_pool(clustering, 0, limit, entries, cap)
  }
}

// There's such a table for some limit.
internal spec fn can_serve_pooled(clustering: Clustering, entries: Int, cap: Int) -> Bool {
  any limit: Fraction { can_meet_pooled(clustering, limit, entries, cap) }
}

// No such table has a lower worst overload.
internal spec fn is_lowest_pooled(
  clustering: Clustering,
  overload: Fraction,
  entries: Int,
  cap: Int,
) -> Bool {
  opaque
  every limit: Fraction {
    if can_meet_pooled(clustering, limit, entries, cap) { at_most(overload, limit) }
  }
}

// The problem is a true reason that the budget is too small.
internal spec fn is_lack_of_room(
  clustering: Clustering,
  budget: Int,
  problem: Problem,
  cap: Int,
) -> Bool {
  match problem {
    :too_few_entries(fewest) => budget < fewest
      and can_serve_pooled(clustering, fewest, cap)
      and not can_serve_pooled(clustering, fewest - 1, cap)
    :table_too_large => not can_serve_pooled(clustering, Int.max_value(), cap)
    else => false
  }
}
