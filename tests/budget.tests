import random
import smallweights { Fraction, MemberPosition, fit_budget, fit_tolerance, no_cap }
import ./model
import ./samples { Budget, Cap, Drafts, expect_true_plan, groups_of, ratio_of, summary }

test "entries go to the group whose overload is worst" {
  plan = fit_budget([[49, 51], [10, 90]], 10)
  expect plan.weights(0) == [1, 1] and plan.weights(1) == [1, 7]
  expect plan.overload == Fraction(5, 4)
}

test "each group is told its own overload" {
  plan = fit_budget([[49, 51], [48, 52]], 4)
  expect plan.blocks.size == 2
  expect plan.overload_of(0) == Fraction(50, 49) and plan.overload_of(1) == Fraction(25, 24)
}

test "a tiny weight counts in full, and can take nearly the whole budget" {
  expect summary(fit_budget([[1, 1_000_000], [10, 90]], 1000))
    == "[[1, 997], [1, 1]] [0, 1] 1000001/998 5"
}

test "an entry that would make things worse isn't used" {
  expect fit_budget([[49, 51]], 3).weights(0) == [1, 1]
}

test "groups that tie only grow if they all can" {
  expect fit_budget([[1, 2], [2, 1]], 5).entries == 4
  expect fit_budget([[1, 2], [2, 1]], 6).overload == Fraction(1)
}

test "a budget with room for the exact weights is answered at once" {
  plan = fit_budget([[1 << 60, 3], [0]], Int.max_value())
  expect plan.weights(0) == [1 << 60, 3] and plan.overload == Fraction(1)
}

expect fit_budget([], 0).overload == Fraction(1)
expect fit_budget([[], [0]], 5).entries == 0
expect fit_budget([], Int.min_value()) fails :too_few_entries(0)
expect fit_budget([[1, 0, 2], [2, 0, 4], [5]], 2) fails :too_few_entries(3)

expect fit_budget([[1], [1, 1, -1]], 9) fails :negative_weight(MemberPosition {
  group: 1,
  member: 2,
})

test "no table within the budget is better, or as good and smaller" (
  drafts: Drafts,
  budget: Budget,
) {
  expect_models_answer(groups_of(drafts), budget)
}

test "no table within the budget and the cap is better, or as good and smaller" (
  drafts: Drafts,
  budget: Budget,
  cap: Cap,
) {
  expect_models_answer(groups_of(drafts), budget, cap)
}

type Spare = Int where 0 <= it <= 8

test "a budget with entries to spare has the model's trade-off" (drafts: Drafts, spare: Spare) {
  groups = groups_of(drafts)
  fewest = model.kinds(groups).sum(precise => precise.count(weight => weight > 0))
  expect_models_answer(groups, fewest + spare)
}

// The plan and its trade-off are the model's. If the model has no table, the request is refused.
fn expect_models_answer(groups: [List<Int>], budget: Int, cap: Int = no_cap) {
  expected = model.trade_off(groups, budget, cap)
  (entries, overload) = expected.last() else {
    if cap < model.least_cap(groups) {
      expect fit_budget(groups, budget, cap) fails :cap_too_small(least)
        and least == model.least_cap(groups)
    } else {
      expect fit_budget(groups, budget, cap) fails :too_few_entries(_)
    }

    return
  }

  plan = fit_budget(groups, budget, cap)
  expect_true_plan(groups, plan)
  expect plan.blocks.all(block => block.entries <= cap)
  expect plan.entries == entries and ratio_of(plan.overload).equals(overload)
  if cap < no_cap {
    expect not fit_budget(groups, budget, cap + 1).overload.exceeds(plan.overload)
  }

  points = plan.trade_off()
  expect points.size == expected.size
  for at, (size, lowest) in expected {
    expect points[at].entries == size and ratio_of(points[at].overload).equals(lowest)
    expect points[at].overload == Fraction(lowest.top, lowest.bottom)
  }
}

// These tables are too large for the model.
test "a larger budget never makes the worst overload greater" {
  var rng = random.new(each(1, 2, 3))
  limit = each(10, 1000, 1 << 58)
  groups = List.filled_by(6, size => List.filled_by(size + 2, _ => rng.below(limit)))
  var previous = fit_budget(groups, 27)
  for budget in 28..200 {
    plan = fit_budget(groups, budget)
    expect_true_plan(groups, plan)
    expect plan.entries <= budget and not plan.overload.exceeds(previous.overload)
    expect plan.entries
      == if plan.overload == previous.overload { previous.entries } else { budget }
    expect fit_tolerance(groups, plan.overload).blocks == plan.blocks
    previous = plan
  }
}
