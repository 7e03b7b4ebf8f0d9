// How one table is divided among all the groups.

part proofs/plan

import ./descent { Point }
import ./fraction { Fraction, at_most, is_in_lowest_terms, one }
import ./problem { Problem }
import ./proofs/overloads
import ./proofs/tables { first_groups_need }
import ./rounding { Block }
import ./rules { are_acceptable, is_within, needs }
import ./search_rules { can_meet, is_lowest, is_smallest }
import ./sharing { Sharing, is_in_order }
import ./tolerance { smallest_block }

pub type Plan {
  // What the table holds. Identical groups have one block between them.
  pub readonly blocks: List<Block>,
  // The size of the table, which is that of all the blocks together.
  pub readonly entries: Int,
  // The worst overload of any block.
  pub readonly overload: Fraction,
  internal readonly sharing: Sharing,
}
  claim @entries == @blocks.sum(block => block.entries)
  claim is_worst_of(@blocks, @overload) and is_in_lowest_terms(@overload)
  claim is_smallest(@sharing.distinct, @overload, @entries)
  claim is_lowest(@sharing.distinct, @overload, @entries)
  claim every position in @sharing.positions { position < @blocks.size }
  claim @blocks.size == @sharing.distinct.size and every i in 0..@blocks.size {
    @blocks[i].describes(@sharing.distinct[i].weights)
      and @blocks[i].is_best_for(@sharing.distinct[i].weights)
  }

// Returns how many groups the plan was made for, including the identical ones.
pub fn Plan.group_count(self) -> Size { @sharing.positions.size }

// Returns the position in `blocks` of the block that a group uses.
pub fn Plan.block_of(self, group: Size) -> Size {
  require group < @group_count()
  claim result == @sharing.positions[group]

  @sharing.positions[group]
}

// Returns a group's small weights.
pub fn Plan.weights(self, group: Size) -> [Int] {
  require group < @group_count()
  claim result == @blocks[@sharing.positions[group]].weights

  @blocks[@block_of(group)].weights
}

// Returns a group's overload, which is measured against its own precise weights.
pub fn Plan.overload_of(self, group: Size) -> Fraction {
  require group < @group_count()

  @blocks[@block_of(group)].overload
}

// Returns what smaller tables could do: each size at which the worst overload falls, from the
// smallest possible table up to this one. It's worked out on request, since it may have a point for
// every entry.
pub fn Plan.trade_off(self) -> List<Point> {
  claim descent.is_trade_off(@sharing.distinct, result, @entries)
  claim every point in result { is_in_lowest_terms(point.overload) }
  claim result.last() == Point { entries: @entries, overload: @overload }
  claim never panics
  claim terminates

  points = descent.trade_off(@sharing.distinct, @entries)
  proof last_point_is_the_plans(self, points[points.size - 1])
  points
}

internal fn smallest_plan(take sharing: Sharing, tolerance: Fraction) -> Plan fails Problem {
  proved require at_most(one, tolerance)
  proved require every position in sharing.positions { position < sharing.distinct.size }
  claim succeeds == can_meet(old sharing.distinct, tolerance, Int.max_value())
  claim if fails { fails :table_too_large }
  claim if succeeds {
    result.sharing == old sharing and at_most(result.overload, tolerance)
  }

  claim if succeeds {
    is_smallest(result.sharing.distinct, tolerance, result.entries)
  }

  var blocks = List<Block>(), entries = 0, overload = one
  for at, group in sharing.distinct {
    invariant blocks.size == at and entries == blocks.sum(block => block.entries)
    invariant every i in 0..at { blocks[i].describes(sharing.distinct[i].weights) }
    invariant every i in 0..at { blocks[i].is_best_for(sharing.distinct[i].weights) }
    invariant every i in 0..at {
      needs(sharing.distinct[i].weights, tolerance, blocks[i].entries)
    }

    invariant is_worst_of(blocks, overload) and at_most(overload, tolerance)
    invariant first_groups_need(sharing.distinct, tolerance, at, entries)

    block = smallest_block(group, tolerance)
    proof tables.next_group_needs(sharing.distinct, tolerance, at, entries, block.entries)
    proof worst_with_one_more(blocks, overload, block)
    entries = entries.checked_add(block.entries) else fail :table_too_large
    if block.overload.exceeds(overload) { overload = block.overload }
    blocks.push(block)
  }

  proof tables.smallest_for_a_lower_limit(sharing.distinct, tolerance, overload, entries)
  proof smallest_blocks_are_lowest(sharing.distinct, blocks, tolerance, overload)
  plan = Plan { blocks, entries, overload, sharing }
  proof plan_meets(plan, tolerance, Int.max_value())
  plan
}

// The plan gives each group a block that describes it and is the best of its size. Those come in
// the order that their groups first appear, and there are no others.
pub spec fn Plan.describes(self, groups: [List<Int>]) -> Bool {
  are_acceptable(groups)
    and @sharing.stands_for(groups)
    and @sharing.shares_identical(groups)
    and is_in_order(@sharing.positions)
    and every i in 0..groups.size {
      @blocks[@sharing.positions[i]].describes(groups[i])
        and @blocks[@sharing.positions[i]].is_best_for(groups[i])
    }
}

// The overload is the greatest of the blocks', or 1 if there are none.
spec fn is_worst_of(blocks: [Block], overload: Fraction) -> Bool {
  at_most(one, overload)
    and (every block in blocks { at_most(block.overload, overload) })
    and (overload == one or any block in blocks { block.overload == overload })
}
