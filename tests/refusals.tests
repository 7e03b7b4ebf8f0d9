// Which problem is reported when a call has several.

import smallweights {
  Fraction, MemberPosition, fit_budget, fit_budget_pooled, fit_size, fit_tolerance,
  fit_tolerance_pooled,
}

const top = Int.max_value()

test "the first group that has a flaw is the one reported" {
  expect fit_budget([[1], [top, 1], [-1]], 9) fails :total_too_large(1)
  expect fit_tolerance([[1], [2, -1], [top, 1]], Fraction(2)) fails :negative_weight(
    MemberPosition { group: 1, member: 1 }
  )
}

test "a group's first negative weight comes before its total" {
  expect fit_size([top, top, -1, -2], 9) fails :negative_weight(MemberPosition {
    group: 0,
    member: 2,
  })
}

test "a flaw in the weights comes before a lack of room" {
  expect fit_budget([[1, 2], [top, 1]], 0) fails :total_too_large(1)
  expect fit_tolerance([[1, top - 1], [top - 1, 1], [top, 1]], Fraction(1)) fails :total_too_large(
    2
  )
  expect fit_size([top, 1], 0) fails :total_too_large(0)
}

test "a tolerance below 1 comes before anything else" {
  expect fit_tolerance([[-1]], Fraction(0)) fails :tolerance_below_one
}

test "a pooled request reports a tolerance below 1, then a flaw, and then a lack of room" {
  expect fit_tolerance_pooled([[1, 2], [3, -1]], Fraction(99, 100)) fails :tolerance_below_one
  expect fit_budget_pooled([[1], [top, 1], [-1]], 0) fails :total_too_large(1)
  expect fit_tolerance_pooled(
    [[1, top - 1], [top - 1, 1], [top, top, -1]],
    Fraction(1),
  ) fails :negative_weight(MemberPosition { group: 2, member: 2 })
}

test "a cap below 1 comes before a flaw in a group" {
  expect fit_budget([[1, 2], [3, -1]], 10, cap: each(0, -1, Int.min_value())) fails :cap_below_one
  expect fit_budget([], 0, cap: 0) fails :cap_below_one
  expect fit_budget([[1, 2], [3, -1]], 10, cap: 5) fails :negative_weight(MemberPosition {
    group: 1,
    member: 1,
  })
}

test "a cap that's too small for a group comes after a flaw, and before a budget that is" {
  expect fit_budget([[1, 2, 3], [top, 1]], 9, cap: 2) fails :total_too_large(1)
  expect fit_budget([[1, 2], [1, 2, 0, 3], [1]], 0, cap: 1) fails :cap_too_small(3)
  expect fit_budget([[1, 2], [1, 2, 0, 3], [1]], 0, cap: 3) fails :too_few_entries(6)
}

test "a tolerance's cap is checked after the tolerance, and otherwise as a budget's is" {
  flawed: List<List<Int>> = [[1, 2], [3, -1]]
  expect fit_tolerance(flawed, Fraction(99, 100), cap: 0) fails :tolerance_below_one
  expect fit_tolerance(flawed, Fraction(1), cap: 0) fails :cap_below_one
  expect fit_tolerance(flawed, Fraction(1), cap: 1) fails :negative_weight(_)
  expect fit_tolerance([[1, 9], [1, 1, 1]], Fraction(1), cap: 2) fails :cap_too_small(3)
}

test "a pooled budget checks a cap below 1, the weights, the room in the cap and then itself" {
  flawed: List<List<Int>> = [[1, 2], [3, -1]]
  expect fit_budget_pooled(flawed, 10, cap: 0) fails :cap_below_one
  expect fit_budget_pooled(flawed, 10, cap: each(1, 5)) fails :negative_weight(_)
  expect fit_budget_pooled([[1, 2], [1, 2, 0, 3], [1]], 0, cap: 1) fails :cap_too_small(3)
}

test "a pooled tolerance checks itself, a cap below 1, the weights and then the room in the cap" {
  flawed: List<List<Int>> = [[1, 2], [3, -1]]
  expect fit_tolerance_pooled(flawed, Fraction(99, 100), cap: 0) fails :tolerance_below_one
  expect fit_tolerance_pooled(flawed, Fraction(1), cap: 0) fails :cap_below_one
  expect fit_tolerance_pooled(flawed, Fraction(1), cap: 1) fails :negative_weight(_)
  expect fit_tolerance_pooled([[1, 9], [1, 1, 1]], Fraction(1), cap: 2) fails :cap_too_small(3)
}
