// Why no table at all is smaller than the smallest one that pools only clusters.

import ../clustering { Clustering, have_no_pattern_in_common }
import ../fraction { Fraction }
import ../group { Group }
import ../pool_rules { can_meet_pooled, can_pool, can_serve_pooled, have_one_pattern, may_share }
import ../rules { Table, is_capped, is_within, keeps_members, size_of, some_pooled_table_serves }
import ./numbers { is_no_greater }
import ./overloads
import ./pooled_tables { pools_more_easily }

// The size of the block if one of the groups could use it, and otherwise 0.
spec fn size_for(groups: [Group], block: [Int]) -> Int {
  if any group in groups { keeps_members(group.weights, block) } { block.sum() } else { 0 }
}

spec fn sizes_for(groups: [Group], blocks: [List<Int>]) -> Int {
  blocks.sum(block => size_for(groups, block))
}

// No overload is above a group's total, so any block that keeps its members is within this.
proof fn kept_is_within_the_most(group: Group, small: [Int], most: Fraction) {
  require keeps_members(group.weights, small),
    most.numerator == Int.max_value(),
    most.denominator == 1
  claim is_within(group.weights, small, most)

  prove every member in 0..small.size {
    is_no_greater(
      small[member] * group.total,
      group.weights[member] * small.sum(),
      most.numerator,
      1,
    )
  }
}

// No block is of use to both halves, so each can be given its own.
proof fn halves_use_other_blocks(groups: [Group], middle: Int, blocks: [List<Int>]) {
  require 0 <= middle <= groups.size, have_no_pattern_in_common(groups[..middle], groups[middle..])
  require every block in blocks { block.sum() >= 0 }
  claim sizes_for(groups[..middle], blocks) + sizes_for(groups[middle..], blocks)
    <= sizes_for(groups, blocks)
  claim sizes_for(groups[..middle], blocks) >= 0 and sizes_for(groups[middle..], blocks) >= 0
  decreases blocks.size

  if blocks.last() is some(last) {
    halves_use_other_blocks(groups, middle, blocks[..blocks.size - 1])
    prove every a in groups[..middle] {
      every b in groups[middle..] {
        if keeps_members(a.weights, last) and keeps_members(b.weights, last) {
          have_one_pattern(a.weights, b.weights)
        }
      }
    }
  }
}

proof fn blocks_make_a_choice(
  clustering: Clustering,
  at: Int,
  blocks: [List<Int>],
  most: Fraction,
  cap: Int,
) {
  require 0 <= at < clustering.clusters.size,
    most.numerator == Int.max_value(),
    most.denominator == 1
  require every block in blocks { block.sum() >= 0 }, size_of(blocks) <= Int.max_value()
  require is_capped(blocks, cap)
  require every group in clustering.sharing.distinct {
    any block in blocks { keeps_members(group.weights, block) }
  }

  require every block in blocks {
    block.size <= Size.max_items()
      and every count in block { Int.min_value() <= count <= Int.max_value() }
  }

  claim can_pool(clustering, at, most, sizes_for(clustering.groups_at(at), blocks), cap)
  decreases clustering.clusters.size - at

  spec groups = clustering.groups_at(at)
  if may_share(groups) {
    spec block = blocks[blocks.find_where(small => keeps_members(groups[0].weights, small)) else 0]
    prove every group in groups { is_within(group.weights, block, most) } by {
      kept_is_within_the_most(group, block, most)
    }
  } else if clustering.clusters[at].halves is some((first, second)) {
    spec middle = clustering.clusters[first].to - clustering.clusters[at].from
    prove clustering.groups_at(first) == groups[..middle]
      and clustering.groups_at(second) == groups[middle..]
    halves_use_other_blocks(groups, middle, blocks)
    blocks_make_a_choice(clustering, first, blocks, most, cap)
    blocks_make_a_choice(clustering, second, blocks, most, cap)
    spec part = sizes_for(clustering.groups_at(first), blocks)
    spec rest = sizes_for(clustering.groups_at(second), blocks)
    prove sizes_for(groups, blocks) <= size_of(blocks)
    pools_more_easily(clustering, at, most, part + rest, most, sizes_for(groups, blocks), cap)
  }
}

pub proof fn any_table_makes_a_choice(
  groups: [List<Int>],
  clustering: Clustering,
  entries: Int,
  cap: Int,
) {
  require clustering.sharing.stands_for(groups),
    some_pooled_table_serves(groups, entries, cap),
    entries <= Int.max_value()
  claim can_serve_pooled(clustering, entries, cap)

  spec most = Fraction.unreduced(Int.max_value(), 1)
  spec distinct = clustering.sharing.distinct
  prove every rival: Table {
    if rival.serves_pooled(groups)
        and size_of(rival.blocks) <= entries
        and is_capped(rival.blocks, cap) {
      can_meet_pooled(clustering, most, entries, cap)
    }
  } by {
    prove every at in 0..distinct.size {
      any block in rival.blocks { keeps_members(distinct[at].weights, block) }
    } by {
      spec first = clustering.sharing.positions.find_where(position => position == at) else 0
      overloads.scaling_keeps_overloads(
        groups[first],
        distinct[at].weights,
        rival.blocks[rival.block_of[first]],
        most,
      )
    }

    if clustering.clusters.size > 0 {
      blocks_make_a_choice(clustering, 0, rival.blocks, most, cap)
      pools_more_easily(
        clustering,
        0,
        most,
        sizes_for(clustering.groups_at(0), rival.blocks),
        most,
        entries,
        cap,
      )
    }
  }
}
