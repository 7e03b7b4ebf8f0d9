// Approximates precise proportions with small whole weights, and divides one table among many
// groups so that the worst overload is as low as it can be.

pub module

must not panic

import ./clustering { Clustering }
import ./descent
import ./fraction { at_most }
import ./group { Group }
import ./plan
import ./pool_rules { can_serve_pooled, is_lack_of_room }
import ./pooled_descent
import ./pooled_tolerance
import ./problem
import ./proofs/rivals
import ./request { check_request }
import ./rounding { Rounding }
import ./rules {
  is_acceptable, is_beyond_cap, is_flaw_in_request, is_flaw_of, is_valid_request, some_table_beats,
  some_table_meets, some_table_serves,
}

pub type Fraction = fraction.Fraction
pub type Problem = problem.Problem
pub type MemberPosition = problem.MemberPosition
pub type Block = rounding.Block
pub type Plan = plan.Plan
pub type Point = descent.Point

// No block could have more entries than this, so it rules nothing out.
pub const no_cap: Int = Int.max_value()

// Returns the table with the lowest worst overload that has at most `budget` entries, and at most
// `cap` in any one block. It leaves entries unused if they wouldn't lower that overload. The time
// taken grows with as much of the budget as the cap can use.
pub fn fit_budget(groups: [List<Int>], budget: Int, cap: Int = no_cap) -> Plan fails Problem {
  claim never panics
  claim terminates
  claim if succeeds {
    result.is_unpooled_for(groups) and result.cap == cap and result.entries <= budget
  }

  claim if succeeds { not some_table_beats(groups, result.overload, budget, cap) }
  claim if succeeds {
    not some_table_meets(groups, result.overload, result.entries - 1, cap)
  }

  claim succeeds == (is_valid_request(groups, cap) and some_table_serves(groups, budget))
  claim if fails refusal {
    match refusal {
      :too_few_entries(fewest) => is_valid_request(groups, cap)
        and budget < fewest
        and some_table_serves(groups, fewest)
        and not some_table_serves(groups, fewest - 1)
      :table_too_large =>
        is_valid_request(groups, cap) and not some_table_serves(groups, Int.max_value())
      else => is_flaw_in_request(groups, cap, refusal)
    }
  }

  sharing = check_request(groups, cap)
  proof rivals.fewest_that_serve(groups, sharing)
  overload = descent.lowest_overload(sharing.distinct, budget, cap)
  best = plan.smallest_plan(sharing, overload, cap)
  proof plan.plan_is_unpooled_for(best, groups)
  proof plan.lowest_overload_makes_best_plan(best, groups, overload, budget)
  best
}

// Returns the smallest table in which no member gets more than `tolerance` times its fair share,
// and no block has more than `cap` entries. A tolerance that's barely above 1 can take as long as a
// budget of the size that it needs.
pub fn fit_tolerance(groups: [List<Int>], tolerance: Fraction, cap: Int = no_cap) -> Plan
    fails Problem {
  claim never panics
  claim terminates
  claim if succeeds {
    result.is_unpooled_for(groups) and result.cap == cap and at_most(result.overload, tolerance)
  }

  claim if succeeds {
    not some_table_meets(groups, tolerance, result.entries - 1, cap)
  }

  claim succeeds
    == (is_valid_request(groups, cap) and some_table_meets(groups, tolerance, Int.max_value(), cap))
  claim if fails refusal {
    match refusal {
      :tolerance_below_one => tolerance.numerator < tolerance.denominator
      :tolerance_beyond_cap => is_valid_request(groups, cap)
        and tolerance.numerator >= tolerance.denominator
        and is_beyond_cap(groups, tolerance, cap)
      :table_too_large => is_valid_request(groups, cap)
        and tolerance.numerator >= tolerance.denominator
        and not some_table_meets(groups, tolerance, Int.max_value(), cap)
      else => is_flaw_in_request(groups, cap, refusal)
    }
  }

  sharing = check_request(groups, cap, tolerance)
  proof rivals.same_limits_are_met(groups, sharing, tolerance, Int.max_value(), cap)
  proof rivals.same_groups_outgrow(groups, sharing, tolerance, cap)
  smallest = plan.smallest_plan(sharing, tolerance, cap)
  proof plan.plan_is_unpooled_for(smallest, groups)
  smallest
}

// Like `fit_budget`, but groups that are nearly alike may share a block too, if their positive
// weights are in the same positions. The worst overload is never greater than `fit_budget`'s,
// though some other pooling may have a lower one.
pub fn fit_budget_pooled(groups: [List<Int>], budget: Int, cap: Int = no_cap) -> Plan
    fails Problem {
  claim never panics
  claim terminates
  claim if succeeds {
    result.is_pooled_for(groups) and result.cap == cap and result.entries <= budget
  }

  claim if succeeds { result.is_best_of(Clustering.of(groups), budget) }
  claim succeeds
    == (is_valid_request(groups, cap) and can_serve_pooled(Clustering.of(groups), budget, cap))
  claim if fails refusal {
    if is_valid_request(groups, cap) {
      is_lack_of_room(Clustering.of(groups), budget, refusal, cap)
    } else {
      is_flaw_in_request(groups, cap, refusal)
    }
  }

  clustered = Clustering(check_request(groups, cap))
  found = pooled_descent.best_table(clustered, budget, cap)
  best = plan.pooled_plan(clustered, found, cap)
  proof plan.plan_is_pooled_for(best, clustered, groups)
  proof plan.best_table_makes_best_plan(best, clustered, found, budget)
  best
}

// Like `fit_tolerance`, but groups that are nearly alike may share a block too. The table is never
// larger than `fit_tolerance`'s, though some other pooling may be smaller.
pub fn fit_tolerance_pooled(groups: [List<Int>], tolerance: Fraction, cap: Int = no_cap) -> Plan
    fails Problem {
  claim never panics
  claim terminates
  claim if succeeds {
    result.is_pooled_for(groups) and result.cap == cap and at_most(result.overload, tolerance)
  }

  claim if succeeds {
    not some_table_meets(groups, tolerance, result.entries - 1, cap)
  }

  claim if tolerance.numerator < tolerance.denominator { fails :tolerance_below_one }
  claim if fails refusal {
    match refusal {
      :tolerance_below_one => tolerance.numerator < tolerance.denominator
      :tolerance_beyond_cap => is_valid_request(groups, cap)
        and tolerance.numerator >= tolerance.denominator
        and is_beyond_cap(groups, tolerance, cap)
      :table_too_large => is_valid_request(groups, cap)
        and not some_table_meets(groups, tolerance, Int.max_value(), cap)
      else => is_flaw_in_request(groups, cap, refusal)
    }
  }

  clustered = Clustering(check_request(groups, cap, tolerance))
  proof rivals.same_groups_outgrow(groups, clustered.sharing, tolerance, cap)
  found = pooled_tolerance.smallest_table(clustered, tolerance, cap)
  smallest = plan.pooled_plan(clustered, found, cap)
  proof plan.plan_is_pooled_for(smallest, clustered, groups)
  proof rivals.same_limits_are_met(groups, clustered.sharing, tolerance, smallest.entries - 1, cap)
  smallest
}

// Returns the small weights that add up to exactly `size` and have the lowest overload, as for a
// pattern of a fixed length. A shorter pattern may have a lower one.
pub fn fit_size(weights: [Int], size: Int) -> Block fails Problem {
  claim never panics
  claim terminates
  claim succeeds
    == (is_acceptable(weights)
      and size >= weights.count(weight => weight > 0)
      and (size == 0 or weights.sum() > 0))
  claim if succeeds { result.entries == size and result.describes(weights) }
  claim if succeeds { result.is_best_for(weights) }
  claim if fails refusal {
    match refusal {
      :too_few_entries(fewest) => size < fewest == weights.count(weight => weight > 0)
      :no_positive_weight => size > 0 and weights.count(weight => weight > 0) == 0
      else => is_flaw_of(weights, 0, refusal)
    }
  }

  group = Group(weights, 0)
  if size < group.positive_count { fail :too_few_entries(group.positive_count) }
  if size > 0 and group.total == 0 { fail :no_positive_weight }
  block = Rounding(group, size).block()
  proof rounding.scaling_keeps_the_block(weights, group.weights, block)
  block
}
