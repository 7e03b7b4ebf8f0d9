// What the four calls that make a plan have in common.

import smallweights {
  Fraction, Plan, fit_budget, fit_budget_pooled, fit_tolerance, fit_tolerance_pooled,
}
import ./samples { points_of, summary }

// The test that calls this runs once for each of the four.
fn fit_each_way(groups: [List<Int>], budget: Int, tolerance: Fraction) -> Plan {
  match each(0..4) {
    0 => fit_budget(groups, budget)
    1 => fit_budget_pooled(groups, budget)
    2 => fit_tolerance(groups, tolerance)
    else => fit_tolerance_pooled(groups, tolerance)
  }
}

test "weights that add up to more than an Int are refused, even if they have a common factor" {
  huge = 5_000_000_000_000_000_000
  expect fit_each_way([[1, 2], [huge, huge]], 9, Fraction(2)) fails :total_too_large(1)
}

test "groups with no positive weight take no entries, and share if they have the same length" {
  plan = fit_each_way([[0, 0], [], [0, 0, 0], [0, 0]], 0, Fraction(1))
  expect summary(plan) == "[[0, 0], [], [0, 0, 0]] [0, 1, 2, 0] 1 1 1 1"
  expect plan.entries == 0 and plan.overload == Fraction(1)
  expect points_of(plan) == "0: 1"
}
