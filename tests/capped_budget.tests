import smallweights { Fraction, fit_budget, fit_budget_pooled }
import ./samples { points_of, summary }

test "a cap holds a block back though the budget has room" {
  expect summary(fit_budget([[10, 90]], 20, cap: 8)) == "[[1, 7]] [0] 5/4"
  expect summary(fit_budget([[10, 90]], 20, cap: 10)) == "[[1, 9]] [0] 1"
}

test "a huge budget is answered at once, and a block may be smaller than the cap" {
  budget = 1_000_000_000_000
  plan = each(fit_budget([[34, 66]], budget, cap: 4), fit_budget_pooled([[34, 66]], budget, cap: 4))
  expect summary(plan) == "[[1, 2]] [0] 100/99"
  expect points_of(plan) == "2: 25/17, 3: 100/99"
}

test "once the worst block is at the cap, no entries are spent on the others" {
  plan = fit_budget([[10, 90], [30, 70], [1, 9], [0, 0]], 100, cap: 8)
  expect plan.entries == 11
  expect summary(plan) == "[[1, 7], [1, 2], [0, 0]] [0, 1, 0, 2] 5/4 10/9 5/4 1"
  expect points_of(plan) == "4: 5, 5: 10/3, 6: 5/2, 7: 2, 8: 5/3, 10: 10/7, 11: 5/4"
}

test "a group that's held by the cap leaves the others coarse, unless it's fitted alone" {
  together = fit_budget([[1, 10_000], [10, 90]], 4096, cap: 128)
  expect summary(together) == "[[1, 127], [1, 1]] [0, 1] 10001/128 5"
  held = fit_budget([[1, 10_000]], 4096, cap: 128)
  expect fit_budget([[10, 90]], 4096 - held.entries, cap: 128).weights(0) == [1, 9]
}

test "a group that's held by the cap may share its block in a pooled plan" {
  expect summary(fit_budget_pooled([[1, 10_000], [10, 90]], 4096, cap: 128))
    == "[[1, 127]] [0, 0] 10001/128 635/576"
}

test "a group is no longer held by the cap once its tiny weight is 0" {
  groups: List<List<Int>> = [[0, 10_000], [10, 90]]
  plan = each(fit_budget(groups, 4096, cap: 128), fit_budget_pooled(groups, 4096, cap: 128))
  expect summary(plan) == "[[0, 1], [1, 9]] [0, 1] 1 1"
  expect plan.entries == 11 and plan.overload == Fraction(1)
}

test "exact weights that fit the cap are found at once, and ones that don't aren't used" {
  expect fit_budget([[1 << 60, 3]], Int.max_value(), cap: (1 << 60) + 3).weights(0) == [1 << 60, 3]
  expect fit_budget([[1 << 60, 3]], Int.max_value(), cap: 9).weights(0) == [8, 1]
}

expect fit_budget([[0, 0], [0, 7]], 9, cap: 1).entries == 1
expect fit_budget([], 0, cap: 1).entries == 0
