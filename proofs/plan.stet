// Facts about plans.

part of plan

import ./rivals

proof fn worst_with_one_more(blocks: [Block], worst: Fraction, added: Block) {
  require is_worst_of(blocks, worst)
  claim is_worst_of(
    blocks + [added],
    if at_most(added.overload, worst) { worst } else { added.overload },
  )
}

proof fn plan_meets(plan: Plan, limit: Fraction, entries: Int) {
  require at_most(plan.overload, limit), plan.entries <= entries
  claim can_meet(plan.sharing.distinct, limit, entries)

  spec groups = plan.sharing.distinct
  spec table = plan.blocks.map(block => block.weights)
  prove every i in 0..groups.size { is_within(groups[i].weights, table[i], plan.overload) } by {
    overloads.within_a_higher_limit(
      groups[i].weights,
      table[i],
      plan.blocks[i].overload,
      plan.overload,
    )
  }
}

internal proof fn plan_is_a_table(plan: Plan, groups: [List<Int>], limit: Fraction, entries: Int) {
  require plan.describes(groups), at_most(plan.overload, limit), plan.entries <= entries
  claim rules.some_table_meets(groups, limit, entries)

  plan_meets(plan, limit, entries)
  rivals.same_limits_are_met(groups, plan.sharing, limit, entries)
}

internal proof fn plan_describes(plan: Plan, groups: [List<Int>]) {
  require are_acceptable(groups), is_in_order(plan.sharing.positions)
  require plan.sharing.stands_for(groups), plan.sharing.shares_identical(groups)
  claim plan.describes(groups)

  prove every i in 0..groups.size {
    plan.blocks[plan.sharing.positions[i]].describes(groups[i])
      and plan.blocks[plan.sharing.positions[i]].is_best_for(groups[i])
  } by {
    spec block = plan.blocks[plan.sharing.positions[i]]
    spec reduced = plan.sharing.distinct[plan.sharing.positions[i]].weights
    overloads.scaling_keeps_overloads(groups[i], reduced, block.weights, block.overload)
    overloads.scaling_keeps_lowest(groups[i], reduced, block.entries, block.overload)
    overloads.scaling_keeps_ties(groups[i], reduced, block.weights)
  }
}
