// Approximates precise proportions with small whole weights, and divides one table among many
// groups so that the worst overload is as low as it can be.

pub module

must not panic

import ./descent
import ./fraction { at_most }
import ./group { Group }
import ./plan
import ./problem
import ./proofs/overloads
import ./proofs/rivals
import ./proofs/tables
import ./rounding { Rounding }
import ./rules { is_acceptable, is_lowest_at, some_table_beats, some_table_meets }
import ./search_rules { can_meet, is_lowest, is_smallest }
import ./sharing { share }

pub type Fraction = fraction.Fraction
pub type Problem = problem.Problem
pub type MemberPosition = problem.MemberPosition
pub type Block = rounding.Block
pub type Plan = plan.Plan
pub type Point = descent.Point

// Returns the table with the lowest worst overload that has at most `budget` entries. It leaves
// entries unused if they wouldn't lower that overload. The time taken grows with the budget.
pub fn fit_budget(groups: [List<Int>], budget: Int) -> Plan fails Problem {
  claim never panics
  claim terminates
  claim if succeeds { result.describes(groups) and result.entries <= budget }
  claim if succeeds { not some_table_beats(groups, result.overload, budget) }
  claim if succeeds {
    not some_table_meets(groups, result.overload, result.entries - 1)
  }

  claim if succeeds { is_lowest(result.sharing.distinct, result.overload, budget) }
  claim if succeeds {
    is_smallest(result.sharing.distinct, result.overload, result.entries)
  }

  claim if share(groups) returns shared {
    if succeeds { result.sharing == shared }
  } else {
    fails
  }

  claim if share(groups) returns shared {
    succeeds == (budget >= shared.distinct.sum(group => group.positive_count))
  }

  sharing = share(groups)

  // No machine holds enough weights for this to fail, but their types allow it.
  needed = Int.of(descent.fewest_entries(sharing.distinct)) else fail :table_too_large
  if budget < needed { fail :too_few_entries(needed) }
  overload = descent.lowest_overload(sharing.distinct, budget)
  best = plan.smallest_plan(sharing, overload)
  proof plan.plan_describes(best, groups)
  proof tables.smallest_fits(best.sharing.distinct, overload, best.entries, budget)
  proof tables.lowest_for_a_lower_limit(best.sharing.distinct, overload, best.overload, budget)
  proof tables.smallest_for_a_lower_limit(
    best.sharing.distinct, overload, best.overload, best.entries,
  )
  proof rivals.none_beats_the_lowest(groups, best.sharing, best.overload, budget)
  proof rivals.same_limits_are_met(groups, best.sharing, best.overload, best.entries - 1)
  best
}

// Returns the smallest table in which no member gets more than `tolerance` times its fair share.
// A tolerance that's barely above 1 can take as long as a budget of the size that it needs.
pub fn fit_tolerance(groups: [List<Int>], tolerance: Fraction) -> Plan fails Problem {
  claim never panics
  claim terminates
  claim if succeeds {
    result.describes(groups) and at_most(result.overload, tolerance)
  }

  claim if succeeds { not some_table_meets(groups, tolerance, result.entries - 1) }
  claim if succeeds {
    is_smallest(result.sharing.distinct, tolerance, result.entries)
  }

  claim if share(groups) returns sharing {
    succeeds == can_meet(sharing.distinct, tolerance, Int.max_value())
  } else {
    fails
  }

  if fraction.one.exceeds(tolerance) { fail :tolerance_below_one }
  smallest = plan.smallest_plan(share(groups), tolerance)
  proof plan.plan_describes(smallest, groups)
  proof rivals.same_limits_are_met(groups, smallest.sharing, tolerance, smallest.entries - 1)
  smallest
}

// Returns the small weights that add up to exactly `size` and have the lowest overload, as for a
// pattern of a fixed length. A shorter pattern may have a lower one.
pub fn fit_size(weights: [Int], size: Int) -> Block fails Problem {
  claim never panics
  claim terminates
  claim succeeds
    == (is_acceptable(weights)
      and size >= weights.count(weight => weight > 0)
      and (size == 0 or weights.sum() > 0))
  claim if succeeds { result.entries == size and result.describes(weights) }
  claim if succeeds { is_lowest_at(weights, size, result.overload) }

  group = Group(weights, 0)
  if size < group.positive_count { fail :too_few_entries(group.positive_count) }
  if size > 0 and group.total == 0 { fail :no_positive_weight }
  block = Rounding(group, size).block()
  proof overloads.scaling_keeps_overloads(weights, group.weights, block.weights, block.overload)
  proof overloads.scaling_keeps_lowest(weights, group.weights, size, block.overload)
  block
}
