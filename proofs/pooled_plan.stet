// Why merging the blocks that are alike changes no overload, and never makes a table larger.

part of plan

import ../fraction { at_most_is_transitive, lowest_terms_are_unique }
import ../rules {
  Table, are_identical, is_acceptable, is_multiple, keeps_members, reaches, some_table_meets,
}
import ./sizes

// Each of the caller's groups has its small weights from the table.
spec fn is_dealt(precise: Sharing, table: [List<Int>], smalls: [List<Int>]) -> Bool {
  smalls.size == precise.positions.size and every i in 0..smalls.size {
    precise.positions[i] < table.size and smalls[i] == table[precise.positions[i]]
  }
}

proof fn dealt_weights_fit(
  clustering: Clustering,
  table: [List<Int>],
  smalls: [List<Int>],
  limit: Fraction,
  budget: Int,
) {
  require table_is_within(clustering.sharing.distinct, table, limit), is_paid_for(table, budget)
  require is_dealt(clustering.sharing, table, smalls),
    budget <= Int.max_value(),
    smalls.size <= Size.max_items()
  claim are_acceptable(smalls) and some_table_meets(smalls, one, budget, Int.max_value())

  prove every small in smalls {
    every weight in small { weight >= 0 }
  }

  prove every blocks: List<List<Int>> {
    if size_of(blocks) <= budget
        and (every block in blocks { block.sum() >= 0 })
        and every small in table { blocks.has(small) } {
      are_acceptable(smalls) and some_table_meets(smalls, one, budget, Int.max_value())
    }
  } by {
    prove every i in 0..smalls.size { blocks.has(smalls[i]) }
    spec rival = Table { blocks, block_of: smalls.map(small => Size(blocks.find(small) else 0)) }
    blocks_are_exact(smalls, rival)
  }
}

proof fn blocks_are_exact(smalls: [List<Int>], rival: Table) {
  require rival.block_of.size == smalls.size, every block in rival.blocks { block.sum() >= 0 }
  require every small in smalls {
    every weight in small { weight >= 0 }
  }

  require every i in 0..smalls.size {
    rival.block_of[i] < rival.blocks.size and rival.blocks[rival.block_of[i]] == smalls[i]
  }

  claim rival.meets(smalls, one) and every small in smalls { small.sum() <= size_of(rival.blocks) }
}

// The merged blocks are the smallest that have the small weights' proportions.
proof fn merging_saves_entries(smalls: [List<Int>], merged: Sharing, budget: Int) {
  require merged.stands_for(smalls),
    merged.shares_identical(smalls),
    some_table_meets(smalls, one, budget, Int.max_value())
  claim merged.distinct.sum(small => small.total) <= budget

  rivals.same_limits_are_met(smalls, merged, one, budget, Int.max_value())
  prove every table: List<List<Int>> {
    if table_is_within(merged.distinct, table, one) {
      merged.distinct.sum(small => small.total) <= size_of(table)
    }
  } by {
    prove every i in 0..table.size { merged.distinct[i].total <= table[i].sum() } by {
      sizes.exactness_needs_total(merged.distinct[i], one)
    }
  }
}

// Merging only ever divides a block's weights.
proof fn merging_keeps_the_cap(smalls: [List<Int>], merged: Sharing, cap: Int) {
  require merged.stands_for(smalls), rules.is_capped(smalls, cap)
  claim every at in 0..merged.distinct.size { merged.distinct[at].total <= cap } by {
    spec i = merged.positions.find_where(position => position == at) else 0
    prove every factor: Int {
      if rules.is_scaled(smalls[i], merged.distinct[at].weights, factor) {
        merged.distinct[at].total <= cap
      }
    }
  }
}

// The merged block of each of the caller's groups overloads it just as its weights in the table do.
spec fn is_merged(precise: Sharing, table: [List<Int>], merged: Sharing) -> Bool {
  merged.positions.size == precise.positions.size and every i in 0..merged.positions.size {
    precise.positions[i] < table.size
      and merged.positions[i] < merged.distinct.size
      and is_multiple(table[precise.positions[i]], merged.distinct[merged.positions[i]].weights)
  }
}

proof fn merging_keeps_members(
  clustering: Clustering,
  table: [List<Int>],
  merged: Sharing,
  limit: Fraction,
) {
  require table_is_within(clustering.sharing.distinct, table, limit),
    is_merged(clustering.sharing, table, merged)
  claim every i in 0..merged.positions.size {
    keeps_members(
      clustering.sharing.distinct[clustering.sharing.positions[i]].weights,
      merged.distinct[merged.positions[i]].weights,
    )
  }
}

spec fn are_overloads(precise: Sharing, merged: Sharing, each_own: [Fraction]) -> Bool {
  each_own.size == precise.positions.size == merged.positions.size and every i in 0..each_own.size {
    precise.positions[i] < precise.distinct.size
      and merged.positions[i] < merged.distinct.size
      and is_in_lowest_terms(each_own[i])
      and has_overload(
        precise.distinct[precise.positions[i]].weights,
        merged.distinct[merged.positions[i]].weights,
        each_own[i],
      )
  }
}

// Each block has the worst overload of the first so many groups that use it, or else 1.
spec fn have_worst_of(blocks: [Block], merged: Sharing, each_own: [Fraction], count: Int) -> Bool {
  blocks.size == merged.distinct.size
    and 0 <= count <= each_own.size == merged.positions.size
    and (every i in 0..count {
      merged.positions[i] < blocks.size
        and at_most(each_own[i], blocks[merged.positions[i]].overload)
    })
    and every at in 0..blocks.size {
      blocks[at].weights == merged.distinct[at].weights
        and blocks[at].entries == merged.distinct[at].total
        and (blocks[at].overload == one or any i in 0..count {
          merged.positions[i] == at and each_own[i] == blocks[at].overload
        })
    }
}

// So the plan's overload is the one that the search found.
proof fn merging_keeps_the_worst(
  clustering: Clustering,
  table: [List<Int>],
  merged: Sharing,
  each_own: [Fraction],
  blocks: [Block],
  found: Fraction,
  worst: Fraction,
) {
  require table_is_within(clustering.sharing.distinct, table, found)
  require table_reaches(clustering.sharing.distinct, table, found)
  require is_merged(clustering.sharing, table, merged),
    are_overloads(clustering.sharing, merged, each_own)
  require have_worst_of(blocks, merged, each_own, each_own.size), is_worst_of(blocks, worst)
  claim at_most(worst, found) and at_most(found, worst)

  spec precise = clustering.sharing
  prove every i in 0..each_own.size {
    at_most(each_own[i], found)
      and if reaches(
        precise.distinct[precise.positions[i]].weights,
        table[precise.positions[i]],
        found,
      ) {
        at_most(found, worst)
      }
  } by {
    spec weights = precise.distinct[precise.positions[i]].weights
    spec block = blocks[merged.positions[i]]
    overloads.scaling_small_keeps_overloads(
      weights,
      table[precise.positions[i]],
      block.weights,
      found,
    )
    if reaches(weights, block.weights, found) {
      overloads.limits_are_ordered(weights, block.weights, found, each_own[i])
    }
  }
}

// A block whose overload never rose above 1 has a group whose overload is just that.
proof fn each_block_has_a_worst_group(
  precise: Sharing,
  merged: Sharing,
  each_own: [Fraction],
  blocks: [Block],
) {
  require are_overloads(precise, merged, each_own),
    have_worst_of(blocks, merged, each_own, each_own.size)
  require every at in 0..merged.distinct.size { merged.positions.has(at) }
  claim every at in 0..blocks.size {
    is_in_lowest_terms(blocks[at].overload) and any i in 0..each_own.size {
      merged.positions[i] == at and each_own[i] == blocks[at].overload
    }
  } by {
    if blocks[at].overload == one
        and merged.positions.find_where(position => position == at) is some(first) {
      lowest_terms_are_unique(each_own[first], one)
    }
  }
}

proof fn merged_blocks_differ(smalls: [List<Int>], merged: Sharing) {
  require merged.stands_for(smalls), merged.shares_identical(smalls)
  claim every a in 0..merged.distinct.size {
    every b in 0..a {
      not are_identical(merged.distinct[a].weights, merged.distinct[b].weights)
    }
  } by {
    if are_identical(merged.distinct[a].weights, merged.distinct[b].weights) {
      sizes.proportional_are_equal(merged.distinct[a].weights, merged.distinct[b].weights)
      spec i = merged.positions.find_where(position => position == a) else 0
      spec j = merged.positions.find_where(position => position == b) else 0
      rivals.multiples_are_identical(smalls[i], smalls[j], merged.distinct[a].weights)
    }
  }

  claim every i in 0..smalls.size {
    every j in 0..smalls.size {
      if smalls[i] == smalls[j] { merged.positions[i] == merged.positions[j] }
    }
  }
}

internal proof fn pooled_plan_describes(plan: Plan, clustering: Clustering, groups: [List<Int>]) {
  require plan.is_made_from(clustering),
    Clustering(groups) returns clustered and clustered == clustering
  require clustering.sharing.stands_for(groups), clustering.sharing.shares_identical(groups)
  require is_valid_request(groups, plan.cap)
  claim plan.is_pooled_for(groups)

  if plan.origin is :pooled(origin) {
    prove every i in 0..groups.size {
      has_overload(groups[i], plan.blocks[plan.positions[i]].weights, origin.overloads[i])
    } by {
      overloads.scaling_keeps_overloads(
        groups[i],
        clustering.sharing.distinct[clustering.sharing.positions[i]].weights,
        plan.blocks[plan.positions[i]].weights,
        origin.overloads[i],
      )
    }
  }
}
