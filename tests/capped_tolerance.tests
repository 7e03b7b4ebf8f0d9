import smallweights { Fraction, fit_tolerance }
import ./model
import ./samples { Cap, Drafts, Percent, expect_true_plan, groups_of, ratio_of }

test "a block may be as large as the cap, and a tolerance that needs more is refused" {
  groups: List<List<Int>> = [[490, 510, 0], [100, 300, 590], [49, 51, 0]]
  plan = fit_tolerance(groups, Fraction(105, 100), cap: 10)
  expect plan.blocks.map(block => block.weights) == [[1, 1, 0], [1, 3, 6]]
  expect plan.entries == 12 and plan.overload == Fraction(50, 49)
  expect fit_tolerance(groups, Fraction(105, 100), cap: 9) fails :tolerance_beyond_cap
}

test "a tolerance that's out of reach is refused without searching past the cap" {
  groups: List<List<Int>> = [[1 << 60, (1 << 60) + 1]]
  tolerance = each(Fraction(1), Fraction((1 << 62) + 1, 1 << 62))
  expect fit_tolerance(groups, tolerance, cap: 128) fails :tolerance_beyond_cap
}

test "the plan is the smallest within the tolerance and the cap, if there is one" (
  drafts: Drafts,
  percent: Percent,
  cap: Cap,
) {
  groups = groups_of(drafts)
  tolerance = Fraction(percent, 100)
  if cap < model.least_cap(groups) {
    expect fit_tolerance(groups, tolerance, cap) fails :cap_too_small(least)
      and least == model.least_cap(groups)
    return
  }

  points = model.trade_off(groups, groups.size * cap, cap)
  at = points.find_where(((_, overload)) => not ratio_of(tolerance).is_below(overload)) else {
    expect fit_tolerance(groups, tolerance, cap) fails :tolerance_beyond_cap
    return
  }

  plan = fit_tolerance(groups, tolerance, cap)
  expect_true_plan(groups, plan)
  expect plan.blocks.all(block => block.entries <= cap)
  expect plan.entries == points[at].0 and ratio_of(plan.overload).equals(points[at].1)
  expect plan.trade_off().map(point => point.entries) == points[..at + 1].map(point => point.0)
}
