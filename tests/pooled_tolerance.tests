import smallweights { Fraction, fit_budget_pooled, fit_tolerance, fit_tolerance_pooled, no_cap }
import ../bench/switch_routes { measured_routes }
import ./samples {
  Cap, Crowd, Drafts, Percent, crowd_of, expect_true_pooled_plan, groups_of, points_of, summary,
}

test "a tolerance gives the plan that its budget does" {
  groups: List<List<Int>> = [[33, 67], [50, 50], [34, 66], [51, 49]]
  plan = fit_tolerance_pooled(groups, Fraction(21, 20))
  expect summary(plan) == "[[1, 2], [1, 1]] [0, 1, 0, 1] 100/99 1 100/99 50/49"
  expect points_of(plan) == "2: 50/33, 3: 200/147, 5: 50/49"
  expect plan.entries == 5 and fit_tolerance(groups, Fraction(21, 20)).entries == 10
}

test "a tolerance of 1 pools only identical groups" {
  plan = fit_tolerance_pooled([[2, 3], [1, 2], [4, 6]], Fraction(1))
  expect summary(plan) == "[[2, 3], [1, 2]] [0, 1, 0] 1 1 1"
  expect points_of(plan) == "2: 3/2, 3: 10/9, 8: 1"
}

test "groups are left apart if their one block would be above the cap" {
  groups: List<List<Int>> = [[1, 1, 1], [3, 2, 4]]
  expect summary(fit_tolerance_pooled(groups, Fraction(6, 5), cap: 5))
    == "[[2, 1, 2]] [0, 0] 6/5 6/5"
  expect summary(fit_tolerance_pooled(groups, Fraction(6, 5), cap: 4))
    == "[[1, 1, 1], [1, 1, 2]] [0, 1] 1 9/8"
  expect fit_tolerance_pooled(groups, Fraction(6, 5), cap: 3) fails :tolerance_beyond_cap
}

test "raising the cap can make a pooled tolerance's table larger" {
  groups: List<List<Int>> = [
    [110, 92, 96, 114],
    [80, 82, 80, 112],
    [94, 106, 90, 111],
    [94, 80, 116, 83],
    [91, 117, 94, 82],
    [111, 119, 82, 120],
  ]
  tight = fit_tolerance_pooled(groups, Fraction(123, 100), cap: 6)
  expect tight.blocks.map(block => block.weights) == [[1, 1, 1, 1], [1, 2, 1, 2]]
  expect tight.overload == Fraction(144, 119)
  loose = fit_tolerance_pooled(groups, Fraction(123, 100), cap: 9)
  expect loose.blocks.map(block => block.weights) == [[2, 2, 2, 3], [1, 1, 1, 1]]
  expect loose.overload == Fraction(206, 171)
}

test "a pool may have no room to spare" {
  expect fit_tolerance_pooled([[49, 51], [51, 49]], Fraction(50, 49)).entries == 2
}

expect points_of(fit_tolerance_pooled([], Fraction(1))) == "0: 1"
expect fit_tolerance_pooled([[1, 9], [9, 1]], Fraction(i128.max_value())).entries == 2

test "a thousand routes of twenty shapes take a fraction of the entries" {
  routes = measured_routes()
  plan = fit_tolerance_pooled(routes, Fraction(105, 100))
  expect_true_pooled_plan(routes, plan)
  expect plan.entries <= 2000 and not plan.overload.exceeds(Fraction(105, 100))
  expect plan.trade_off().last()?.overload == plan.overload
}

test "a huge pooled table is found without growing to it" {
  big = 999_999_999_999_999
  expect fit_tolerance_pooled([[1, big], [1, big - 5]], Fraction(5, 4)).entries
    == 800_000_000_000_000
  close = List.filled_by(500, at => List.filled_by(2, member => (1 << 52) + at + member))
  expect fit_tolerance_pooled(close, Fraction(1)).blocks.size == 500
}

test "a table that's too large is refused, unless pooling makes it fit" {
  groups: List<List<Int>> = [[1, Int.max_value() - 1], [1, Int.max_value() - 2]]
  expect fit_tolerance_pooled(groups, Fraction(1)) fails :table_too_large
  expect fit_tolerance(groups, Fraction(11, 10)) fails :table_too_large
  expect_true_pooled_plan(groups, fit_tolerance_pooled(groups, Fraction(11, 10)))
}

// Their least shares add up to 1/2, give or take a few parts in 2^62.
test "a huge pool that's on the edge of the tolerance doesn't stall the search" {
  big = 1 << 61
  expect_sound_tolerance([[1, big, big + each(0..8)], [1, big, 1]], Fraction(2))
}

test "every tolerance keeps the rules, for groups of any pattern" (
  drafts: Drafts,
  percent: Percent,
) {
  expect_sound_tolerance(groups_of(drafts), Fraction(percent, 100))
}

test "every tolerance keeps the rules, for groups that are nearly alike" (
  crowd: Crowd,
  percent: Percent,
) {
  expect_sound_tolerance(crowd_of(crowd), Fraction(percent, 100))
}

test "every tolerance keeps the rules within a cap, or is refused as it is without pooling" (
  drafts: Drafts,
  crowd: Crowd,
  percent: Percent,
  cap: Cap,
) {
  groups = each(groups_of(drafts), crowd_of(crowd))
  tolerance = Fraction(percent, 100)
  _ = fit_tolerance(groups, tolerance, cap) catch problem {
    expect fit_tolerance_pooled(groups, tolerance, cap) fails refusal and refusal == problem
    return
  }

  expect_sound_tolerance(groups, tolerance, cap)
}

fn expect_sound_tolerance(groups: [List<Int>], tolerance: Fraction, cap: Int = no_cap) {
  plan = fit_tolerance_pooled(groups, tolerance, cap) catch :table_too_large {
    expect fit_tolerance(groups, tolerance, cap) fails :table_too_large
    return
  }

  expect_true_pooled_plan(groups, plan)
  expect not plan.overload.exceeds(tolerance)
  expect plan.blocks.all(block => block.entries <= cap)
  apart = fit_tolerance(groups, tolerance, cap) catch :table_too_large { return }
  expect plan.entries <= apart.entries
}

test "a tolerance gives the first plan on the trade-off that's within it" (
  crowd: Crowd,
  small: Cap,
) {
  groups = crowd_of(crowd)
  cap = each(no_cap, small + 2)
  points = fit_budget_pooled(groups, 50, cap).trade_off()
  for at, point in points {
    plan = fit_tolerance_pooled(groups, point.overload, cap)
    expect plan.trade_off() == points[..at + 1]
    expect summary(plan) == summary(fit_budget_pooled(groups, point.entries, cap))
  }
}
