// How one table is divided among all the groups.

part proofs/plan

import ./clustering { Clustering }
import ./descent { Point }
import ./fraction { Fraction, at_most, is_in_lowest_terms, one }
import ./pooled_descent
import ./problem { Problem }
import ./proofs/overloads
import ./proofs/tables { first_groups_need }
import ./rounding { Block }
import ./rules { are_acceptable, is_within, needs }
import ./search_rules { can_meet, is_lowest, is_smallest }
import ./sharing { Sharing, is_in_order, share }
import ./tolerance { smallest_block }

pub type Plan {
  // What the table holds. Identical groups have one block between them.
  pub readonly blocks: List<Block>,
  // The size of the table, which is that of all the blocks together.
  pub readonly entries: Int,
  // The worst overload of any block.
  pub readonly overload: Fraction,
  // Which groups share each block. That goes by their precise weights, or in a pooled plan by their
  // small ones.
  internal readonly sharing: Sharing,
  internal readonly pooling: Pooling? = none,
}
  claim @entries == @blocks.sum(block => block.entries)
  claim is_worst_of(@blocks, @overload) and is_in_lowest_terms(@overload)
  claim if @pooling is none { is_smallest(@sharing.distinct, @overload, @entries) }
  claim if @pooling is none { is_lowest(@sharing.distinct, @overload, @entries) }
  claim every position in @sharing.positions { position < @blocks.size }
  claim @blocks.size == @sharing.distinct.size
    and if @pooling is none {
      every i in 0..@blocks.size {
        @blocks[i].describes(@sharing.distinct[i].weights)
          and @blocks[i].is_best_for(@sharing.distinct[i].weights)
      }
    }

// What only a pooled plan needs.
internal data Pooling {
  clustering: Clustering,
  overloads: List<Fraction>,  // For each of the caller's groups.
  // The table's size as the search counted it, before the blocks that came out alike were merged.
  budget: Int,
}

// Returns how many groups the plan was made for, including the identical ones.
pub fn Plan.group_count(self) -> Size { @sharing.positions.size }

// Returns the position in `blocks` of the block that a group uses.
pub fn Plan.block_of(self, group: Size) -> Size {
  require group < @group_count()
  claim result == @sharing.positions[group]

  @sharing.positions[group]
}

// Returns a group's small weights.
pub fn Plan.weights(self, group: Size) -> [Int] {
  require group < @group_count()
  claim result == @blocks[@sharing.positions[group]].weights

  @blocks[@block_of(group)].weights
}

// Returns a group's overload, which is measured against its own precise weights.
pub fn Plan.overload_of(self, group: Size) -> Fraction {
  require group < @group_count()

  if @pooling is some(pooling) { return pooling.overloads[group] }
  @blocks[@block_of(group)].overload
}

// Returns what smaller tables could do: each size at which the worst overload falls, from the
// smallest possible table up to this one. It's worked out on request, since it may have a point for
// every entry. A pooled plan's has each budget at which the pooled overload falls, and ends with
// the first that's as good as this plan.
pub fn Plan.trade_off(self) -> List<Point> {
  claim if @pooling is none { descent.is_trade_off(@sharing.distinct, result, @entries) }
  claim every point in result { is_in_lowest_terms(point.overload) }
  claim if @pooling is none {
    result.last() == Point { entries: @entries, overload: @overload }
  }

  claim never panics
  claim terminates

  if @pooling is some(pooling) {
    goal = Point { entries: pooling.budget, overload: @overload }
    return pooled_descent.trade_off(pooling.clustering, goal)
  }

  points = descent.trade_off(@sharing.distinct, @entries)
  proof last_point_is_the_plans(self, points[points.size - 1])
  points
}

internal fn smallest_plan(take sharing: Sharing, tolerance: Fraction) -> Plan fails Problem {
  proved require at_most(one, tolerance)
  proved require every position in sharing.positions { position < sharing.distinct.size }
  claim succeeds == can_meet(old sharing.distinct, tolerance, Int.max_value())
  claim if fails { fails :table_too_large }
  claim if succeeds {
    result.pooling is none and result.sharing == old sharing and at_most(result.overload, tolerance)
  }

  claim if succeeds {
    is_smallest(result.sharing.distinct, tolerance, result.entries)
  }

  var blocks = List<Block>(), entries = 0, overload = one
  for at, group in sharing.distinct {
    invariant blocks.size == at and entries == blocks.sum(block => block.entries)
    invariant every i in 0..at { blocks[i].describes(sharing.distinct[i].weights) }
    invariant every i in 0..at { blocks[i].is_best_for(sharing.distinct[i].weights) }
    invariant every i in 0..at {
      needs(sharing.distinct[i].weights, tolerance, blocks[i].entries)
    }

    invariant is_worst_of(blocks, overload) and at_most(overload, tolerance)
    invariant first_groups_need(sharing.distinct, tolerance, at, entries)

    block = smallest_block(group, tolerance)
    proof tables.next_group_needs(sharing.distinct, tolerance, at, entries, block.entries)
    proof worst_with_one_more(blocks, overload, block)
    entries = entries.checked_add(block.entries) else fail :table_too_large
    if block.overload.exceeds(overload) { overload = block.overload }
    blocks.push(block)
  }

  proof tables.smallest_for_a_lower_limit(sharing.distinct, tolerance, overload, entries)
  proof smallest_blocks_are_lowest(sharing.distinct, blocks, tolerance, overload)
  plan = Plan { blocks, entries, overload, sharing }
  proof plan_meets(plan, tolerance, Int.max_value())
  plan
}

// `table` has small weights for each distinct group, and a search fitted those into `budget`. All
// that have the same proportions become one block, even if they're from different clusters.
internal fn pooled_plan(take clustering: Clustering, table: [List<Int>], budget: Int) -> Plan {
  precise = clustering.sharing
  sharing = share(precise.positions.map(position => table[position])) catch _ {
    panic("small weights within a budget are acceptable")
  }

  overloads = List.filled_by(precise.positions.size, group => {
    rounding.overload_of(
      precise.distinct[precise.positions[group]],
      sharing.distinct[sharing.positions[group]],
    )
  })

  blocks = blocks_of(sharing, overloads)
  Plan {
    blocks,
    entries: blocks.sum(block => block.entries),
    overload: worst_of(blocks),
    sharing,
    pooling: Pooling { clustering, overloads, budget },
  }
}

// Each block takes the worst overload of the groups that use it.
fn blocks_of(sharing: Sharing, overloads: [Fraction]) -> List<Block> {
  var blocks = sharing.distinct.map(small => {
    Block { weights: small.weights, entries: small.total, overload: one }
  })

  for group, overload in overloads {
    edit block = blocks[sharing.positions[group]]
    if overload.exceeds(block.overload) { block.overload = overload }
  }

  blocks
}

fn worst_of(blocks: [Block]) -> Fraction {
  var worst = one
  for block in blocks {
    if block.overload.exceeds(worst) { worst = block.overload }
  }

  worst
}

// The plan isn't pooled. It gives each group a block that describes it and is the best of its size.
// Those come in the order that their groups first appear, and there are no others.
pub spec fn Plan.describes(self, groups: [List<Int>]) -> Bool {
  @pooling is none
    and are_acceptable(groups)
    and @sharing.stands_for(groups)
    and @sharing.shares_identical(groups)
    and is_in_order(@sharing.positions)
    and every i in 0..groups.size {
      @blocks[@sharing.positions[i]].describes(groups[i])
        and @blocks[@sharing.positions[i]].is_best_for(groups[i])
    }
}

// The overload is the greatest of the blocks', or 1 if there are none.
spec fn is_worst_of(blocks: [Block], overload: Fraction) -> Bool {
  at_most(one, overload)
    and (every block in blocks { at_most(block.overload, overload) })
    and (overload == one or any block in blocks { block.overload == overload })
}
