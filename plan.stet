// How one table is divided among all the groups.

part pooled_plan, unpooled_plan, proofs/pooled_plan, proofs/unpooled_plan

import ./clustering { Clustering }
import ./descent { Point }
import ./fraction { Fraction, at_most, is_in_lowest_terms, one }
import ./group { Group }
import ./merging { Merged, merge }
import ./pool_rules { can_meet_pooled, is_lowest_pooled, is_paid_for }
import ./pooled_descent
import ./problem { Problem }
import ./proofs/numbers
import ./proofs/overloads
import ./proofs/tables { first_groups_need }
import ./rounding { Block }
import ./rules { are_acceptable, has_overload, is_valid_request, is_within, needs }
import ./search_rules { all_fit, can_meet, is_lowest, is_smallest, some_outgrow, table_is_within }
import ./selection { SelectedTable }
import ./sharing { Sharing, identical_groups_share, is_in_order }
import ./tolerance { smallest_block }

pub type Plan {
  // What the table holds. Identical groups have one block between them.
  pub readonly blocks: List<Block>,
  // The size of the table, which is that of all the blocks together.
  pub readonly entries: Int,
  // The worst overload of any block.
  pub readonly overload: Fraction,
  internal readonly positions: List<Size>,  // For each group, where its block is in `blocks`.
  internal readonly cap: Int,               // The trade-off keeps to this too.
  internal readonly origin: Origin,
}
  claim @entries == @blocks.sum(block => block.entries)
  claim every block in @blocks { block.entries <= @cap }
  claim is_worst_of(@blocks, @overload) and is_in_lowest_terms(@overload)
  claim every position in @positions { position < @blocks.size }
  claim match @origin {
    :unpooled(distinct) => are_best_blocks(distinct, @blocks)
      and all_fit(distinct, @cap)
      and is_smallest(distinct, @overload, @entries, @cap)
      and is_lowest(distinct, @overload, @entries, @cap)
    :pooled(origin) => origin.overloads.size == @positions.size
      and all_fit(origin.clustering.sharing.distinct, @cap)
      and can_meet_pooled(origin.clustering, @overload, origin.unmerged_entries, @cap)
  }

// What a plan was made from. Its trade-off searches that again.
internal type Origin =
  | unpooled(List<Group>)  // The one distinct group that each block is for.
  | pooled(PooledOrigin)

// Returns how many groups the plan was made for, including the identical ones.
pub fn Plan.group_count(self) -> Size { @positions.size }

// Returns the position in `blocks` of the block that a group uses.
pub fn Plan.block_of(self, group: Size) -> Size {
  require group < @group_count()
  claim result == @positions[group]

  @positions[group]
}

// Returns a group's small weights.
pub fn Plan.weights(self, group: Size) -> [Int] {
  require group < @group_count()
  claim result == @blocks[@positions[group]].weights

  @blocks[@block_of(group)].weights
}

// Returns a group's overload, which is measured against its own precise weights.
pub fn Plan.overload_of(self, group: Size) -> Fraction {
  require group < @group_count()

  match @origin {
    :unpooled(_) => @blocks[@block_of(group)].overload
    :pooled(origin) => origin.overloads[group]
  }
}

// Returns what smaller tables could do: each size at which the worst overload falls, from the
// smallest possible table up to this one. It's worked out on request, since it may have a point for
// every entry. A pooled plan's has each budget at which the pooled overload falls, and ends with
// the first that's as good as this plan. Every point is for this plan's cap.
pub fn Plan.trade_off(self) -> List<Point> {
  claim never panics
  claim terminates
  claim every point in result { is_in_lowest_terms(point.overload) }
  claim match @origin {
    :unpooled(distinct) => descent.is_trade_off(distinct, result, @entries, @cap)
      and result.last() == Point { entries: @entries, overload: @overload }
    :pooled(origin) => pooled_descent.is_trade_off(origin.clustering, result, @overload, @cap)
  }

  match @origin {
    :unpooled(distinct) => {
      points = descent.trade_off(distinct, @entries, @cap)
      proof last_point_is_the_plans(self, points[points.size - 1])
      points
    }
    :pooled(origin) => {
      goal = Point { entries: origin.unmerged_entries, overload: @overload }
      pooled_descent.trade_off(origin.clustering, goal, @cap)
    }
  }
}

// The plan was made for these groups, with pooling or without.
pub spec fn Plan.is_for(self, groups: [List<Int>]) -> Bool {
  @is_unpooled_for(groups) or @is_pooled_for(groups)
}

// The distinct groups that the plan was made for, and which of those each of the caller's is.
internal spec fn Plan.sharing(self) -> Sharing {
  match @origin {
    :unpooled(distinct) => Sharing { distinct, positions: @positions }
    :pooled(origin) => origin.clustering.sharing
  }
}

// The overload is the greatest of the blocks', or 1 if there are none.
spec fn is_worst_of(blocks: [Block], overload: Fraction) -> Bool {
  at_most(one, overload)
    and (every block in blocks { at_most(block.overload, overload) })
    and (overload == one or any block in blocks { block.overload == overload })
}
