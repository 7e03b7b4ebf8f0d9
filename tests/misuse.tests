// The panics that README.md promises, for a caller's mistakes.

import sim
import smallweights { Fraction, fit_budget, fit_budget_pooled }
import tasks { StopReport }

// Of these three groups two share, so the last group is past the last block.
const groups: List<List<Int>> = [[1, 2], [2, 4], [3, 1]]

expect fit_budget(groups, 9).block_of(2) == 1
expect fit_budget(groups, 9).weights(2) == [3, 1]

test "asking for a group that a plan doesn't have panics" {
  plan = each(fit_budget(groups, 9), fit_budget_pooled(groups, 2))
  group = each(3, -1, Int.max_value(), Int.min_value())
  sim.allow_panics(3)
  expect tasks.isolated(() => plan.block_of(group)) fails StopReport { reason: :panic, .. }
  expect tasks.isolated(() => plan.weights(group).size) fails StopReport { reason: :panic, .. }
  expect tasks.isolated(() => plan.overload_of(group)) fails StopReport { reason: :panic, .. }
}

test "a plan for no groups has no group 0" {
  plan = fit_budget([], 9)
  sim.allow_panics(1)
  expect tasks.isolated(() => plan.weights(0).size) fails StopReport { reason: :panic, .. }
}

test "a fraction with a negative part or a denominator of 0 panics" {
  (numerator, denominator) = each((-1, 2), (1, -2), (-1, -2), (0, -1), (1, 0), (0, 0))
  sim.allow_panics(1)
  expect tasks.isolated(() => Fraction(numerator, denominator)) fails StopReport {
    reason: :panic,
    ..,
  }
}
