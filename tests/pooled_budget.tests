import random
import smallweights { Fraction, MemberPosition, Point, fit_budget, fit_budget_pooled, no_cap }
import ../bench/switch_routes { measured_routes }
import ./model
import ./samples {
  Cap, Crowd, Drafts, crowd_of, expect_true_pooled_plan, groups_of, points_of, ratio_of, summary,
}

test "groups that are nearly alike fit a budget that they're otherwise refused" {
  groups: List<List<Int>> = [[49, 51], [48, 52]]
  plan = fit_budget_pooled(groups, 2)
  expect summary(plan) == "[[1, 1]] [0, 0] 50/49 25/24"
  expect plan.blocks[0].overload == plan.overload == Fraction(25, 24)
  expect fit_budget(groups, 2) fails :too_few_entries(4)
}

test "groups only share if their positive weights are in the same positions" {
  groups: List<List<Int>> = [[49, 51, 0], [48, 52, 0], [0, 50, 50], [49, 51], [0, 0, 0]]
  expect summary(fit_budget_pooled(groups, 6))
    == "[[1, 1, 0], [0, 1, 1], [1, 1], [0, 0, 0]] [0, 0, 1, 2, 3] 50/49 25/24 1 50/49 1"
  expect fit_budget_pooled(groups, 5) fails :too_few_entries(6)
}

test "groups that share needn't be next to each other" {
  plan = fit_budget_pooled([[33, 67], [50, 50], [34, 66], [51, 49]], 7)
  expect plan.entries == 5
  expect summary(plan) == "[[1, 2], [1, 1]] [0, 1, 0, 1] 100/99 1 100/99 50/49"
  expect points_of(plan) == "2: 50/33, 3: 200/147, 5: 50/49"
}

test "groups part once there's room for that to help" {
  groups: List<List<Int>> = [[2, 3], [1, 2], [4, 6]]
  expect summary(fit_budget_pooled(groups, 7)) == "[[1, 2]] [0, 0, 0] 10/9 1 10/9"
  expect summary(fit_budget_pooled(groups, 8)) == "[[2, 3], [1, 2]] [0, 1, 0] 1 1 1"
  expect points_of(fit_budget_pooled(groups, 8)) == "2: 3/2, 3: 10/9, 8: 1"
}

test "blocks that come out alike are merged, so a plan can be smaller than its point" {
  plan = fit_budget_pooled([[6, 8], [8, 7], [8, 5]], 7)
  expect summary(plan) == "[[1, 1], [2, 1]] [0, 0, 1] 7/6 15/14 13/12"
  expect plan.entries == 5
  expect plan.trade_off().last() == Point { entries: 7, overload: Fraction(7, 6) }
}

test "a plan may have a block that it could do without, though a smaller budget does worse" {
  groups: List<List<Int>> = [[96, 99], [118, 107], [117, 92]]
  plan = fit_budget_pooled(groups, 20)
  expect plan.blocks.map(block => block.entries) == [2, 11, 7]
  expect model.overload(groups[2], plan.weights(1)).is_below(ratio_of(plan.overload))
  expect fit_budget_pooled(groups, 19).overload.exceeds(plan.overload)
}

test "removing a group can make a pooled plan worse" {
  groups: List<List<Int>> = [[11, 2], [2, 5], [10, 2], [7, 4], [12, 3]]
  plan = fit_budget_pooled(groups, 8)
  expect summary(plan) == "[[4, 1], [1, 2]] [0, 1, 0, 0, 0] 13/10 7/6 6/5 44/35 1"
  expect points_of(plan) == "2: 13/4, 3: 7/3, 5: 13/6, 6: 7/4, 7: 13/8, 8: 13/10"
  fewer = fit_budget_pooled(groups[..4], 8)
  expect fewer.blocks.map(block => block.weights) == [[3, 1], [1, 1]]
  expect fewer.overload == Fraction(7, 4)
}

expect fit_budget_pooled([[1, 2], [3, -1]], 0) fails :negative_weight(MemberPosition {
  group: 1,
  member: 1,
})

expect fit_budget_pooled([], 0).blocks.is_empty()
expect fit_budget_pooled([], 0).overload == Fraction(1)
expect points_of(fit_budget_pooled([], 0)) == "0: 1"
expect fit_budget_pooled([], -1) fails :too_few_entries(0)

test "a thousand routes of twenty shapes fit a switch's table" {
  routes = measured_routes()
  expect routes[0] == [39604, 49505, 59406, 69307, 79208, 89109, 99010, 108911]
  plan = fit_budget_pooled(routes, 4096)
  expect_true_pooled_plan(routes, plan)
  expect plan.entries <= 4096 and not plan.overload.exceeds(Fraction(103, 100))
  expect fit_budget_pooled(routes, 8).blocks.map(block => block.weights) == [List.filled(8, 1)]
  expect fit_budget_pooled(routes, 7) fails :too_few_entries(8)
}

test "a budget with room for the exact weights is answered at once" {
  plan = fit_budget_pooled([[1 << 60, 3], [0], [1 << 60, 5]], Int.max_value())
  expect plan.weights(0) == [1 << 60, 3] and plan.overload == Fraction(1)
}

test "the largest weights are pooled exactly" {
  top = Int.max_value()
  expect_sound_budgets([[1, top - 1], [top - 1, 1], [top / 2, top / 2 + 1], [2, top - 2]], 40)
}

// Checks every rule at every budget, from one too few up to `spare` more than the fewest.
fn expect_sound_budgets(groups: [List<Int>], spare: Int, cap: Int = no_cap) {
  fewest = model.smallest_pooled_size(groups)
  expect fit_budget_pooled(groups, fewest - 1, cap) fails :too_few_entries(needed)
    and needed == fewest
  var points = List<Point>()
  for budget in fewest..=fewest + spare {
    plan = fit_budget_pooled(groups, budget, cap)
    expect_true_pooled_plan(groups, plan)
    expect plan.blocks.all(block => block.entries <= cap)
    if cap < no_cap {
      expect not fit_budget_pooled(groups, budget, cap + 1).overload.exceeds(plan.overload)
    }

    if points.last() is some(last) { expect not plan.overload.exceeds(last.overload) }
    if points.last()?.overload != plan.overload {
      points.push(Point { entries: budget, overload: plan.overload })
    }

    expect plan.trade_off() == points
    expect plan.entries <= points[points.size - 1].entries
    apart = fit_budget(groups, budget, cap) catch :too_few_entries(_) { continue }
    expect not plan.overload.exceeds(apart.overload)
  }
}

test "every budget keeps the rules, for groups of any pattern" (drafts: Drafts) {
  expect_sound_budgets(groups_of(drafts), 12)
}

test "every budget keeps the rules, for groups that are nearly alike" (crowd: Crowd) {
  expect_sound_budgets(crowd_of(crowd), 24)
}

test "every budget keeps the rules, for many groups whose blocks often come out alike" {
  var rng = random.new(each(1, 2, 3))
  members = each(2, 3)
  expect_sound_budgets(
    List.filled_by(30, _ => List.filled_by(members, _ => 5 + rng.below(30))),
    150,
  )
}

test "every budget keeps the rules within a cap" (drafts: Drafts, crowd: Crowd, cap: Cap) {
  groups = each(groups_of(drafts), crowd_of(crowd))
  least = model.least_cap(groups)
  if cap < least {
    expect fit_budget_pooled(groups, 99, cap) fails :cap_too_small(needed) and needed == least
    return
  }

  expect_sound_budgets(groups, 20, cap)

  // With room for every group to have its own block, pooling has nothing to add.
  huge = Int.max_value()
  expect fit_budget_pooled(groups, huge, cap).overload == fit_budget(groups, huge, cap).overload
}

test "a block that's at the cap gives way to its halves" {
  groups: List<List<Int>> = [[1, 1, 1], [3, 2, 4]]
  expect summary(fit_budget_pooled(groups, 6)) == "[[2, 1, 2]] [0, 0] 6/5 6/5"
  expect points_of(fit_budget_pooled(groups, 100, cap: 4)) == "3: 3/2, 7: 9/8"
}

test "a thousand routes fit a switch that takes no block above 128" {
  routes = measured_routes()
  expect fit_budget_pooled(routes, 4096).blocks.any(block => block.entries == 354)
  plan = fit_budget_pooled(routes, 4096, cap: 128)
  expect_true_pooled_plan(routes, plan)
  expect plan.entries <= 4096 and plan.blocks.all(block => block.entries <= 128)
  expect not plan.overload.exceeds(Fraction(103, 100))
  expect plan.trade_off().last()?.overload == plan.overload
}
