// Facts about plans that aren't pooled.

part of plan

import ../rules { size_of }
import ../search_rules { is_table, table_reaches }
import ./rivals

proof fn worst_with_one_more(blocks: [Block], worst: Fraction, added: Block) {
  require is_worst_of(blocks, worst)
  claim is_worst_of(
    blocks + [added],
    if at_most(added.overload, worst) { worst } else { added.overload },
  )
}

// A better table is within the tolerance too, so it needs as many entries for every group, and more
// for the worst one.
proof fn smallest_blocks_are_lowest(
  groups: [Group],
  blocks: [Block],
  tolerance: Fraction,
  worst: Fraction,
  cap: Int,
) {
  require blocks.size == groups.size, is_worst_of(blocks, worst), at_most(worst, tolerance)
  require every i in 0..groups.size {
    needs(groups[i].weights, tolerance, blocks[i].entries)
      and blocks[i].is_best_for(groups[i].weights)
  }

  claim is_lowest(groups, worst, blocks.sum(block => block.entries), cap)

  prove every table: List<List<Int>> {
    if is_table(groups, table) and not table_reaches(groups, table, worst) {
      size_of(table) > blocks.sum(block => block.entries)
    }
  } by {
    prove every i in 0..groups.size { blocks[i].entries <= table[i].sum() } by {
      overloads.within_unless_it_reaches(groups[i].weights, table[i], worst)
      overloads.within_a_higher_limit(groups[i].weights, table[i], worst, tolerance)
    }

    // The worst block is already the best of its size.
    prove every i in 0..groups.size {
      if blocks[i].overload == worst { blocks[i].entries < table[i].sum() }
    }
  }
}

proof fn last_point_is_the_plans(plan: Plan, last: Point) {
  require plan.origin is :unpooled(_),
    last.entries <= plan.entries,
    is_in_lowest_terms(last.overload)
  require can_meet(plan.sharing().distinct, last.overload, last.entries, plan.cap)
  require is_lowest(plan.sharing().distinct, last.overload, plan.entries, plan.cap)
  claim last.entries == plan.entries and last.overload == plan.overload

  spec groups = plan.sharing().distinct
  plan_meets(plan, plan.overload, plan.entries)
  tables.lowest_is_below_any_met(groups, last.overload, plan.overload, plan.entries, plan.cap)
  fraction.lowest_terms_are_unique(last.overload, plan.overload)
}

proof fn plan_meets(plan: Plan, limit: Fraction, entries: Int) {
  require plan.origin is :unpooled(_), at_most(plan.overload, limit), plan.entries <= entries
  claim can_meet(plan.sharing().distinct, limit, entries, plan.cap)

  spec groups = plan.sharing().distinct
  spec table = plan.blocks.map(block => block.weights)
  prove every i in 0..groups.size { is_within(groups[i].weights, table[i], plan.overload) } by {
    overloads.within_a_higher_limit(
      groups[i].weights,
      table[i],
      plan.blocks[i].overload,
      plan.overload,
    )
  }
}

internal proof fn plan_is_a_table(plan: Plan, groups: [List<Int>], limit: Fraction, entries: Int) {
  require plan.is_unpooled_for(groups), at_most(plan.overload, limit), plan.entries <= entries
  claim rules.some_table_meets(groups, limit, entries, plan.cap)

  plan_meets(plan, limit, entries)
  rivals.same_limits_are_met(groups, plan.sharing(), limit, entries, plan.cap)
}

internal proof fn plan_is_unpooled_for(plan: Plan, groups: [List<Int>]) {
  require plan.origin is :unpooled(_),
    is_valid_request(groups, plan.cap),
    is_in_order(plan.positions)
  require plan.sharing().stands_for(groups), plan.sharing().shares_identical(groups)
  claim plan.is_unpooled_for(groups)

  prove every i in 0..groups.size {
    plan.blocks[plan.positions[i]].describes(groups[i])
      and plan.blocks[plan.positions[i]].is_best_for(groups[i])
  } by {
    spec block = plan.blocks[plan.positions[i]]
    spec reduced = plan.sharing().distinct[plan.positions[i]].weights
    rounding.scaling_keeps_the_block(groups[i], reduced, block)
  }
}

internal proof fn lowest_overload_makes_best_plan(
  plan: Plan,
  groups: [List<Int>],
  lowest: Fraction,
  budget: Int,
) {
  require plan.is_unpooled_for(groups), at_most(plan.overload, lowest)
  require can_meet(plan.sharing().distinct, lowest, budget, plan.cap)
  require is_lowest(plan.sharing().distinct, lowest, budget, plan.cap)
  require is_smallest(plan.sharing().distinct, lowest, plan.entries, plan.cap)
  claim plan.entries <= budget
    and not rules.some_table_beats(groups, plan.overload, budget, plan.cap)
  claim not rules.some_table_meets(groups, plan.overload, plan.entries - 1, plan.cap)

  spec shared = plan.sharing()
  tables.lowest_for_a_lower_limit(shared.distinct, lowest, plan.overload, budget, plan.cap)
  rivals.none_beats_the_lowest(groups, shared, plan.overload, budget, plan.cap)
  rivals.same_limits_are_met(groups, shared, plan.overload, plan.entries - 1, plan.cap)
}
