// Plans in which groups that are nearly alike may share a block too.

part of plan

internal data PooledOrigin {
  clustering: Clustering,
  // Each group's own overload, which may be below its block's.
  overloads: List<Fraction>,
  // The table's size as the search counted it, before the blocks that came out alike were merged.
  unmerged_entries: Int,
}

// Merges the blocks that came out alike, and measures each group against the one that it's left
// with.
internal fn pooled_plan(clustering: Clustering, found: SelectedTable, cap: Int) -> Plan {
  proved require found.is_for(clustering, cap), all_fit(clustering.sharing.distinct, cap)
  claim result.is_made_from(clustering) and result.cap == cap and result.entries <= found.entries
  claim at_most(result.overload, found.overload) and at_most(found.overload, result.overload)
  claim result.origin is :pooled(origin) and origin.unmerged_entries == found.entries

  precise = clustering.sharing
  smalls = precise.positions.map(position => found.weights[position])
  proof paid_weights_are_acceptable(precise.distinct, found.weights, found.overload, found.entries)
  merged = merge(smalls)
  proof merging_saves_entries(smalls, merged, found.entries)
  proof merging_keeps_members(clustering, found.weights, merged, found.overload)
  proof merging_keeps_the_cap(smalls, merged, cap)  // It only ever divides a block's weights.
  proof merged_blocks_differ(smalls, merged)
  proof equal_weights_are_merged(smalls, merged)

  each_own = overloads_of(precise, merged)
  blocks = blocks_of(merged, each_own)
  overload = worst_of(blocks)
  proof each_block_has_a_worst_group(precise, merged, each_own, blocks)
  proof merging_keeps_the_worst(
    clustering, found.weights, merged, each_own, blocks, found.overload, overload,
  )
  proof meets_more_easily(clustering, found.overload, found.entries, overload, found.entries, cap)
  proof numbers.sums_by_position(
    blocks,
    block => block.entries,
    merged.weights,
    small => small.sum(),
  )
  Plan {
    blocks,
    entries: Int(blocks.sum(block => i128(block.entries))),
    overload,
    positions: merged.positions,
    cap,
    origin: :pooled(PooledOrigin {
      clustering,
      overloads: each_own,
      unmerged_entries: found.entries,
    }),
  }
}

fn overloads_of(precise: Sharing, merged: Merged) -> List<Fraction> {
  proved require are_acceptable(merged.weights)
  proved require precise.positions.size == merged.positions.size,
    every i in 0..merged.positions.size {
      precise.positions[i] < precise.distinct.size
        and merged.positions[i] < merged.weights.size
        and keeps_members(
          precise.distinct[precise.positions[i]].weights,
          merged.weights[merged.positions[i]],
        )
    }

  claim are_overloads(precise, merged, result)

  List.filled_by(precise.positions.size, group => {
    rounding.overload_of(
      precise.distinct[precise.positions[group]],
      merged.weights[merged.positions[group]],
    )
  })
}

// Each block takes the worst overload of the groups that use it.
fn blocks_of(merged: Merged, each_own: [Fraction]) -> List<Block> {
  proved require each_own.size == merged.positions.size, are_acceptable(merged.weights)
  proved require every position in merged.positions { position < merged.weights.size }
  claim have_worst_of(result, merged, each_own, each_own.size)

  var blocks = List<Block>()
  for at, weights in merged.weights {
    invariant blocks.size == at and every i in 0..at {
      blocks[i].weights == merged.weights[i]
        and blocks[i].entries == merged.weights[i].sum()
        and blocks[i].overload == one
    }

    blocks.push(Block { weights, entries: weights.sum(), overload: one })
  }

  for group, overload in each_own {
    invariant have_worst_of(blocks, merged, each_own, group)

    at = merged.positions[group]
    if overload.exceeds(blocks[at].overload) { blocks[at].overload = overload }
  }

  blocks
}

fn worst_of(blocks: [Block]) -> Fraction {
  claim is_worst_of(blocks, result)

  var worst = one
  for block in blocks {
    if block.overload.exceeds(worst) { worst = block.overload }
  }

  worst
}

// The plan is pooled, and tells each group the exact overload of its block. Identical groups share.
pub spec fn Plan.is_pooled_for(self, groups: [List<Int>]) -> Bool {
  @origin is :pooled(origin)
    and is_valid_request(groups, @cap)
    and Clustering.of(groups) returns clustered
    and origin.clustering == clustered
    and @has_tidy_blocks()
    and identical_groups_share(groups, @positions)
    and every i in 0..groups.size {
      has_overload(groups[i], @blocks[@positions[i]].weights, origin.overloads[i])
    }
}

// The same, in terms of the distinct groups that were clustered.
internal spec fn Plan.is_made_from(self, clustering: Clustering) -> Bool {
  @origin is :pooled(origin)
    and origin.clustering == clustering
    and @has_tidy_blocks()
    and @positions.size == clustering.sharing.positions.size
    and (every i in 0..@positions.size {
      has_overload(
        clustering.sharing.distinct[clustering.sharing.positions[i]].weights,
        @blocks[@positions[i]].weights,
        origin.overloads[i],
      )
    })
    and every i in 0..@positions.size {
      every j in 0..@positions.size {
        if clustering.sharing.positions[i] == clustering.sharing.positions[j] {
          @positions[i] == @positions[j]
        }
      }
    }
}

// Of the tables within the budget and the cap that pool only clusters, the plan is the best, and no
// smaller one is as good.
internal spec fn Plan.is_best_of(self, clustering: Clustering, budget: Int) -> Bool {
  @is_made_from(clustering)
    and can_meet_pooled(clustering, @overload, budget, @cap)
    and is_lowest_pooled(clustering, @overload, budget, @cap)
    and not can_meet_pooled(clustering, @overload, @entries - 1, @cap)
}

// Each block has the worst overload of its groups, and there's at least one of those. The blocks
// come in the order that their groups first appear, and no two have the same proportions.
spec fn Plan.has_tidy_blocks(self) -> Bool {
  @origin is :pooled(origin)
    and is_in_order(@positions)
    and (every i in 0..origin.overloads.size {
      is_in_lowest_terms(origin.overloads[i])
        and at_most(origin.overloads[i], @blocks[@positions[i]].overload)
    })
    and every at in 0..@blocks.size {
      @blocks[at].entries == @blocks[at].weights.sum()
        and (any i in 0..origin.overloads.size {
          @positions[i] == at and origin.overloads[i] == @blocks[at].overload
        })
        and every earlier in 0..at {
          not are_identical(@blocks[at].weights, @blocks[earlier].weights)
        }
    }
}
