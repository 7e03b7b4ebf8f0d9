// Why merging the blocks that are alike changes no overload.

part of plan

import ../fraction { at_most_is_transitive, lowest_terms_are_unique }
import ../merging {
  equal_weights_are_merged, merged_blocks_differ, merging_keeps_the_cap, merging_saves_entries,
}
import ../rules { are_identical, is_multiple, keeps_members, reaches }
import ./pooled_tables { lowest_for_a_lower_limit, meets_more_easily }

proof fn paid_weights_are_acceptable(
  groups: [Group],
  table: [List<Int>],
  limit: Fraction,
  entries: Int,
) {
  require table_is_within(groups, table, limit),
    is_paid_for(table, entries),
    entries <= Int.max_value()
  claim are_acceptable(table)
}

// The merged block of each of the caller's groups overloads it just as its weights in the table do.
spec fn is_merged(precise: Sharing, table: [List<Int>], merged: Merged) -> Bool {
  merged.positions.size == precise.positions.size and every i in 0..merged.positions.size {
    precise.positions[i] < table.size
      and merged.positions[i] < merged.weights.size
      and is_multiple(table[precise.positions[i]], merged.weights[merged.positions[i]])
  }
}

proof fn merging_keeps_members(
  clustering: Clustering,
  table: [List<Int>],
  merged: Merged,
  limit: Fraction,
) {
  require table_is_within(clustering.sharing.distinct, table, limit),
    is_merged(clustering.sharing, table, merged)
  claim every i in 0..merged.positions.size {
    keeps_members(
      clustering.sharing.distinct[clustering.sharing.positions[i]].weights,
      merged.weights[merged.positions[i]],
    )
  }
}

spec fn are_overloads(precise: Sharing, merged: Merged, each_own: [Fraction]) -> Bool {
  each_own.size == precise.positions.size == merged.positions.size and every i in 0..each_own.size {
    precise.positions[i] < precise.distinct.size
      and merged.positions[i] < merged.weights.size
      and is_in_lowest_terms(each_own[i])
      and has_overload(
        precise.distinct[precise.positions[i]].weights,
        merged.weights[merged.positions[i]],
        each_own[i],
      )
  }
}

// Each block has the worst overload of the first so many groups that use it, or else 1.
spec fn have_worst_of(blocks: [Block], merged: Merged, each_own: [Fraction], count: Int) -> Bool {
  blocks.size == merged.weights.size
    and 0 <= count <= each_own.size == merged.positions.size
    and (every i in 0..count {
      merged.positions[i] < blocks.size
        and at_most(each_own[i], blocks[merged.positions[i]].overload)
    })
    and every at in 0..blocks.size {
      blocks[at].weights == merged.weights[at]
        and blocks[at].entries == merged.weights[at].sum()
        and (blocks[at].overload == one or any i in 0..count {
          merged.positions[i] == at and each_own[i] == blocks[at].overload
        })
    }
}

// So the plan's overload is the one that the search found.
proof fn merging_keeps_the_worst(
  clustering: Clustering,
  table: [List<Int>],
  merged: Merged,
  each_own: [Fraction],
  blocks: [Block],
  found: Fraction,
  worst: Fraction,
) {
  require table_is_within(clustering.sharing.distinct, table, found)
  require table_reaches(clustering.sharing.distinct, table, found)
  require is_merged(clustering.sharing, table, merged),
    are_overloads(clustering.sharing, merged, each_own)
  require have_worst_of(blocks, merged, each_own, each_own.size), is_worst_of(blocks, worst)
  claim at_most(worst, found) and at_most(found, worst)

  spec precise = clustering.sharing
  prove every i in 0..each_own.size {
    at_most(each_own[i], found)
      and if reaches(
        precise.distinct[precise.positions[i]].weights,
        table[precise.positions[i]],
        found,
      ) {
        at_most(found, worst)
      }
  } by {
    spec weights = precise.distinct[precise.positions[i]].weights
    spec block = blocks[merged.positions[i]]
    overloads.scaling_small_keeps_overloads(
      weights,
      table[precise.positions[i]],
      block.weights,
      found,
    )
    if reaches(weights, block.weights, found) {
      overloads.limits_are_ordered(weights, block.weights, found, each_own[i])
    }
  }
}

// A block whose overload never rose above 1 has a group whose overload is just that.
proof fn each_block_has_a_worst_group(
  precise: Sharing,
  merged: Merged,
  each_own: [Fraction],
  blocks: [Block],
) {
  require are_overloads(precise, merged, each_own),
    have_worst_of(blocks, merged, each_own, each_own.size)
  require every at in 0..merged.weights.size { merged.positions.has(at) }
  claim every at in 0..blocks.size {
    is_in_lowest_terms(blocks[at].overload) and any i in 0..each_own.size {
      merged.positions[i] == at and each_own[i] == blocks[at].overload
    }
  } by {
    if blocks[at].overload == one
        and merged.positions.find_where(position => position == at) is some(first) {
      lowest_terms_are_unique(each_own[first], one)
    }
  }
}

internal proof fn plan_is_pooled_for(plan: Plan, clustering: Clustering, groups: [List<Int>]) {
  require plan.is_made_from(clustering),
    Clustering.of(groups) returns clustered and clustered == clustering
  require clustering.sharing.stands_for(groups), clustering.sharing.shares_identical(groups)
  require is_valid_request(groups, plan.cap)
  claim plan.is_pooled_for(groups)

  if plan.origin is :pooled(origin) {
    prove every i in 0..groups.size {
      has_overload(groups[i], plan.blocks[plan.positions[i]].weights, origin.overloads[i])
    } by {
      overloads.scaling_keeps_overloads(
        groups[i],
        clustering.sharing.distinct[clustering.sharing.positions[i]].weights,
        plan.blocks[plan.positions[i]].weights,
        origin.overloads[i],
      )
    }
  }
}

internal proof fn best_table_makes_best_plan(
  plan: Plan,
  clustering: Clustering,
  found: SelectedTable,
  budget: Int,
) {
  require found.is_best_of(clustering, budget, plan.cap)
  require plan.is_made_from(clustering), plan.entries <= found.entries
  require at_most(plan.overload, found.overload), at_most(found.overload, plan.overload)
  claim plan.is_best_of(clustering, budget)

  spec cap = plan.cap
  meets_more_easily(clustering, found.overload, found.entries, plan.overload, budget, cap)
  lowest_for_a_lower_limit(clustering, found.overload, plan.overload, budget, cap)
  if can_meet_pooled(clustering, plan.overload, plan.entries - 1, cap) {
    meets_more_easily(
      clustering,
      plan.overload,
      plan.entries - 1,
      found.overload,
      found.entries - 1,
      cap,
    )
  }
}
