// Plans in which only identical groups share a block.

part of plan

internal fn smallest_plan(take sharing: Sharing, tolerance: Fraction, cap: Int) -> Plan
    fails Problem {
  proved require at_most(one, tolerance), all_fit(sharing.distinct, cap)
  proved require every position in sharing.positions { position < sharing.distinct.size }
  claim succeeds == can_meet(old sharing.distinct, tolerance, Int.max_value(), cap)
  claim if fails refusal {
    refusal is :table_too_large
      or (refusal is :tolerance_beyond_cap and some_outgrow(old sharing.distinct, tolerance, cap))
  }

  claim if succeeds {
    result.origin is :unpooled(_)
      and result.sharing() == old sharing
      and at_most(result.overload, tolerance)
  }

  claim if succeeds {
    result.cap == cap and is_smallest(result.sharing().distinct, tolerance, result.entries, cap)
  }

  proof tables.outgrown_cap_is_unmet(sharing.distinct, tolerance, Int.max_value(), cap)
  var blocks = List<Block>(), entries = 0, overload = one
  for at, group in sharing.distinct {
    invariant blocks.size == at and entries == blocks.sum(block => block.entries)
    invariant every block in blocks { block.entries <= cap }
    invariant every i in 0..at { blocks[i].describes(sharing.distinct[i].weights) }
    invariant every i in 0..at { blocks[i].is_best_for(sharing.distinct[i].weights) }
    invariant every i in 0..at {
      needs(sharing.distinct[i].weights, tolerance, blocks[i].entries)
    }

    invariant is_worst_of(blocks, overload) and at_most(overload, tolerance)
    invariant first_groups_need(sharing.distinct, tolerance, at, entries)

    block = smallest_block(group, tolerance, cap) else fail :tolerance_beyond_cap
    proof tables.next_group_needs(sharing.distinct, tolerance, at, entries, block.entries, cap)
    proof worst_with_one_more(blocks, overload, block)
    entries = entries.checked_add(block.entries) else fail :table_too_large
    if block.overload.exceeds(overload) { overload = block.overload }
    blocks.push(block)
  }

  proof tables.smallest_for_a_lower_limit(sharing.distinct, tolerance, overload, entries, cap)
  proof smallest_blocks_are_lowest(sharing.distinct, blocks, tolerance, overload, cap)
  Sharing { distinct, positions } = take sharing
  plan = Plan { blocks, entries, overload, positions, cap, origin: :unpooled(distinct) }
  proof plan_meets(plan, tolerance, Int.max_value())
  plan
}

// The plan isn't pooled. It gives each group a block that describes it and is the best of its size.
// Those come in the order that their groups first appear, and there are no others.
pub spec fn Plan.is_unpooled_for(self, groups: [List<Int>]) -> Bool {
  @origin is :unpooled(_)
    and is_valid_request(groups, @cap)
    and @sharing().stands_for(groups)
    and @sharing().shares_identical(groups)
    and is_in_order(@positions)
    and every i in 0..groups.size {
      @blocks[@positions[i]].describes(groups[i]) and @blocks[@positions[i]].is_best_for(groups[i])
    }
}

// Each distinct group has a block of its own, which is the best of its size.
spec fn are_best_blocks(distinct: [Group], blocks: [Block]) -> Bool {
  blocks.size == distinct.size and every i in 0..blocks.size {
    blocks[i].describes(distinct[i].weights) and blocks[i].is_best_for(distinct[i].weights)
  }
}
