// How one table is divided among all the groups.

part proofs/plan, proofs/pooled_plan

import ./clustering { Clustering }
import ./descent { Point }
import ./fraction { Fraction, at_most, is_in_lowest_terms, one }
import ./pool_rules { can_meet_pooled, is_lowest_pooled, is_paid_for }
import ./pooled_descent
import ./problem { Problem }
import ./proofs/numbers
import ./proofs/overloads
import ./proofs/pooled_tables { meets_more_easily }
import ./proofs/tables { first_groups_need }
import ./rounding { Block }
import ./rules { are_acceptable, has_overload, is_valid_request, is_within, needs }
import ./search_rules { all_fit, can_meet, is_lowest, is_smallest, some_outgrow, table_is_within }
import ./selection { SelectedTable }
import ./sharing { Sharing, is_in_order }
import ./tolerance { smallest_block }

pub type Plan {
  // What the table holds. Identical groups have one block between them.
  pub readonly blocks: List<Block>,
  // The size of the table, which is that of all the blocks together.
  pub readonly entries: Int,
  // The worst overload of any block.
  pub readonly overload: Fraction,
  // Which groups share each block. That goes by their precise weights, or in a pooled plan by their
  // small ones.
  internal readonly sharing: Sharing,
  internal readonly cap: Int,  // The trade-off keeps to this too.
  internal readonly pooling: Pooling? = none,
}
  claim @entries == @blocks.sum(block => block.entries)
  claim every block in @blocks { block.entries <= @cap }
  claim is_worst_of(@blocks, @overload) and is_in_lowest_terms(@overload)
  claim if @pooling is none { is_smallest(@sharing.distinct, @overload, @entries, @cap) }
  claim if @pooling is none { is_lowest(@sharing.distinct, @overload, @entries, @cap) }
  claim if @pooling is none { all_fit(@sharing.distinct, @cap) }
  claim every position in @sharing.positions { position < @blocks.size }
  claim @blocks.size == @sharing.distinct.size
    and if @pooling is none {
      every i in 0..@blocks.size {
        @blocks[i].describes(@sharing.distinct[i].weights)
          and @blocks[i].is_best_for(@sharing.distinct[i].weights)
      }
    }

  claim if @pooling is some(pooling) {
    pooling.overloads.size == @sharing.positions.size
      and all_fit(pooling.clustering.sharing.distinct, @cap)
      and can_meet_pooled(pooling.clustering, @overload, pooling.budget, @cap)
  }

// What only a pooled plan needs.
internal data Pooling {
  clustering: Clustering,
  overloads: List<Fraction>,  // For each of the caller's groups.
  // The table's size as the search counted it, before the blocks that came out alike were merged.
  budget: Int,
}

// Returns how many groups the plan was made for, including the identical ones.
pub fn Plan.group_count(self) -> Size { @sharing.positions.size }

// Returns the position in `blocks` of the block that a group uses.
pub fn Plan.block_of(self, group: Size) -> Size {
  require group < @group_count()
  claim result == @sharing.positions[group]

  @sharing.positions[group]
}

// Returns a group's small weights.
pub fn Plan.weights(self, group: Size) -> [Int] {
  require group < @group_count()
  claim result == @blocks[@sharing.positions[group]].weights

  @blocks[@block_of(group)].weights
}

// Returns a group's overload, which is measured against its own precise weights.
pub fn Plan.overload_of(self, group: Size) -> Fraction {
  require group < @group_count()

  if @pooling is some(pooling) { return pooling.overloads[group] }
  @blocks[@block_of(group)].overload
}

// Returns what smaller tables could do: each size at which the worst overload falls, from the
// smallest possible table up to this one. It's worked out on request, since it may have a point for
// every entry. A pooled plan's has each budget at which the pooled overload falls, and ends with
// the first that's as good as this plan. Every point is for this plan's cap.
pub fn Plan.trade_off(self) -> List<Point> {
  claim if @pooling is none {
    descent.is_trade_off(@sharing.distinct, result, @entries, @cap)
  }

  claim if @pooling is some(pooling) {
    pooled_descent.is_trade_off(pooling.clustering, result, @overload, @cap)
  }

  claim every point in result { is_in_lowest_terms(point.overload) }
  claim if @pooling is none {
    result.last() == Point { entries: @entries, overload: @overload }
  }

  claim never panics
  claim terminates

  if @pooling is some(pooling) {
    goal = Point { entries: pooling.budget, overload: @overload }
    return pooled_descent.trade_off(pooling.clustering, goal, @cap)
  }

  points = descent.trade_off(@sharing.distinct, @entries, @cap)
  proof last_point_is_the_plans(self, points[points.size - 1])
  points
}

internal fn smallest_plan(take sharing: Sharing, tolerance: Fraction, cap: Int) -> Plan
    fails Problem {
  proved require at_most(one, tolerance), all_fit(sharing.distinct, cap)
  proved require every position in sharing.positions { position < sharing.distinct.size }
  claim succeeds == can_meet(old sharing.distinct, tolerance, Int.max_value(), cap)
  claim if fails refusal {
    refusal is :table_too_large
      or (refusal is :tolerance_beyond_cap and some_outgrow(old sharing.distinct, tolerance, cap))
  }

  claim if succeeds {
    result.pooling is none and result.sharing == old sharing and at_most(result.overload, tolerance)
  }

  claim if succeeds {
    result.cap == cap and is_smallest(result.sharing.distinct, tolerance, result.entries, cap)
  }

  proof tables.outgrown_cap_is_unmet(sharing.distinct, tolerance, Int.max_value(), cap)
  var blocks = List<Block>(), entries = 0, overload = one
  for at, group in sharing.distinct {
    invariant blocks.size == at and entries == blocks.sum(block => block.entries)
    invariant every block in blocks { block.entries <= cap }
    invariant every i in 0..at { blocks[i].describes(sharing.distinct[i].weights) }
    invariant every i in 0..at { blocks[i].is_best_for(sharing.distinct[i].weights) }
    invariant every i in 0..at {
      needs(sharing.distinct[i].weights, tolerance, blocks[i].entries)
    }

    invariant is_worst_of(blocks, overload) and at_most(overload, tolerance)
    invariant first_groups_need(sharing.distinct, tolerance, at, entries)

    block = smallest_block(group, tolerance, cap) else fail :tolerance_beyond_cap
    proof tables.next_group_needs(sharing.distinct, tolerance, at, entries, block.entries, cap)
    proof worst_with_one_more(blocks, overload, block)
    entries = entries.checked_add(block.entries) else fail :table_too_large
    if block.overload.exceeds(overload) { overload = block.overload }
    blocks.push(block)
  }

  proof tables.smallest_for_a_lower_limit(sharing.distinct, tolerance, overload, entries, cap)
  proof smallest_blocks_are_lowest(sharing.distinct, blocks, tolerance, overload, cap)
  plan = Plan { blocks, entries, overload, sharing, cap }
  proof plan_meets(plan, tolerance, Int.max_value())
  plan
}

// All the small weights that have the same proportions become one block, even if they're from
// different clusters.
internal fn pooled_plan(clustering: Clustering, found: SelectedTable, cap: Int) -> Plan {
  proved require found.is_for(clustering, cap), all_fit(clustering.sharing.distinct, cap)
  claim result.is_made_from(clustering) and result.cap == cap and result.entries <= found.entries
  claim at_most(result.overload, found.overload) and at_most(found.overload, result.overload)
  claim result.pooling is some(pooling) and pooling.budget == found.entries

  precise = clustering.sharing
  smalls = precise.positions.map(position => found.weights[position])
  proof dealt_weights_fit(clustering, found.weights, smalls, found.overload, found.entries)
  merged = Sharing(smalls) catch _ { panic("small weights within a budget are acceptable") }
  proof merging_saves_entries(smalls, merged, found.entries)
  proof merging_keeps_members(clustering, found.weights, merged, found.overload)
  proof merging_keeps_the_cap(smalls, merged, cap)
  proof merged_blocks_differ(smalls, merged)

  each_own = overloads_of(precise, merged)
  blocks = blocks_of(merged, each_own)
  overload = worst_of(blocks)
  proof each_block_has_a_worst_group(precise, merged, each_own, blocks)
  proof merging_keeps_the_worst(
    clustering, found.weights, merged, each_own, blocks, found.overload, overload,
  )
  proof meets_more_easily(clustering, found.overload, found.entries, overload, found.entries, cap)
  proof numbers.sums_by_position(
    blocks,
    block => block.entries,
    merged.distinct,
    small => small.total,
  )
  Plan {
    blocks,
    entries: Int(blocks.sum(block => i128(block.entries))),
    overload,
    sharing: merged,
    cap,
    pooling: Pooling { clustering, overloads: each_own, budget: found.entries },
  }
}

fn overloads_of(precise: Sharing, merged: Sharing) -> List<Fraction> {
  proved require precise.positions.size == merged.positions.size,
    every i in 0..merged.positions.size {
      precise.positions[i] < precise.distinct.size
        and merged.positions[i] < merged.distinct.size
        and keeps_members(
          precise.distinct[precise.positions[i]].weights,
          merged.distinct[merged.positions[i]].weights,
        )
    }

  claim are_overloads(precise, merged, result)

  List.filled_by(precise.positions.size, group => {
    rounding.overload_of(
      precise.distinct[precise.positions[group]],
      merged.distinct[merged.positions[group]],
    )
  })
}

// Each block takes the worst overload of the groups that use it.
fn blocks_of(merged: Sharing, each_own: [Fraction]) -> List<Block> {
  proved require each_own.size == merged.positions.size
  proved require every position in merged.positions { position < merged.distinct.size }
  claim have_worst_of(result, merged, each_own, each_own.size)

  var blocks = merged.distinct.map(small => {
    Block { weights: small.weights, entries: small.total, overload: one }
  })

  for group, overload in each_own {
    invariant have_worst_of(blocks, merged, each_own, group)

    at = merged.positions[group]

    if overload.exceeds(blocks[at].overload) { blocks[at].overload = overload }
  }

  blocks
}

fn worst_of(blocks: [Block]) -> Fraction {
  claim is_worst_of(blocks, result)

  var worst = one
  for block in blocks {
    if block.overload.exceeds(worst) { worst = block.overload }
  }

  worst
}

// The plan isn't pooled. It gives each group a block that describes it and is the best of its size.
// Those come in the order that their groups first appear, and there are no others.
pub spec fn Plan.is_unpooled_for(self, groups: [List<Int>]) -> Bool {
  @pooling is none
    and is_valid_request(groups, @cap)
    and @sharing.stands_for(groups)
    and @sharing.shares_identical(groups)
    and is_in_order(@sharing.positions)
    and every i in 0..groups.size {
      @blocks[@sharing.positions[i]].describes(groups[i])
        and @blocks[@sharing.positions[i]].is_best_for(groups[i])
    }
}

// The plan is pooled, and tells each group the exact overload of its block. Identical groups share.
pub spec fn Plan.is_pooled_for(self, groups: [List<Int>]) -> Bool {
  @pooling is some(pooling)
    and is_valid_request(groups, @cap)
    and Clustering(groups) returns clustered
    and pooling.clustering == clustered
    and @has_tidy_blocks()
    and @sharing.shares_identical(groups)
    and every i in 0..groups.size {
      has_overload(groups[i], @blocks[@sharing.positions[i]].weights, pooling.overloads[i])
    }
}

// The same, in terms of the distinct groups that were clustered.
internal spec fn Plan.is_made_from(self, clustering: Clustering) -> Bool {
  @pooling is some(pooling)
    and pooling.clustering == clustering
    and @has_tidy_blocks()
    and are_overloads(clustering.sharing, @sharing, pooling.overloads)
    and (every at in 0..@blocks.size { @blocks[at].weights == @sharing.distinct[at].weights })
    and every i in 0..@sharing.positions.size {
      every j in 0..@sharing.positions.size {
        if clustering.sharing.positions[i] == clustering.sharing.positions[j] {
          @sharing.positions[i] == @sharing.positions[j]
        }
      }
    }
}

// Of the tables within the budget and the cap that pool only clusters, the plan is the best, and no
// smaller one is as good.
internal spec fn Plan.is_best_of(self, clustering: Clustering, budget: Int) -> Bool {
  @is_made_from(clustering)
    and can_meet_pooled(clustering, @overload, budget, @cap)
    and is_lowest_pooled(clustering, @overload, budget, @cap)
    and not can_meet_pooled(clustering, @overload, @entries - 1, @cap)
}

// Each block has the worst overload of its groups, and there's at least one of those. The blocks
// come in the order that their groups first appear, and no two have the same proportions.
spec fn Plan.has_tidy_blocks(self) -> Bool {
  @pooling is some(pooling)
    and is_in_order(@sharing.positions)
    and (every i in 0..pooling.overloads.size {
      is_in_lowest_terms(pooling.overloads[i])
        and at_most(pooling.overloads[i], @blocks[@sharing.positions[i]].overload)
    })
    and every at in 0..@blocks.size {
      @blocks[at].entries == @blocks[at].weights.sum()
        and (any i in 0..pooling.overloads.size {
          @sharing.positions[i] == at and pooling.overloads[i] == @blocks[at].overload
        })
        and every earlier in 0..at {
          not are_identical(@blocks[at].weights, @blocks[earlier].weights)
        }
    }
}

// The overload is the greatest of the blocks', or 1 if there are none.
spec fn is_worst_of(blocks: [Block], overload: Fraction) -> Bool {
  at_most(one, overload)
    and (every block in blocks { at_most(block.overload, overload) })
    and (overload == one or any block in blocks { block.overload == overload })
}
