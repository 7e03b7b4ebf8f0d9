import smallweights { Fraction, fit_size, fit_tolerance }
import ./model
import ./samples { Drafts, Percent, expect_true_plan, groups_of, ratio_of }

test "an overload may equal the tolerance" {
  expect fit_tolerance([[2, 2, 3, 5]], Fraction(8, 7)).weights(0) == [1, 1, 2, 3]
  expect fit_tolerance([[2, 2, 3, 5]], Fraction(7999, 7000)).entries > 7
}

test "identical groups are paid for once" {
  plan = fit_tolerance([[100, 199], [0, 0], [300, 597], [199, 100]], Fraction(101, 100))
  expect plan.blocks.map(block => block.weights) == [[1, 2], [0, 0], [2, 1]]
  expect plan.block_of(2) == 0 and plan.entries == 6 and plan.overload == Fraction(598, 597)
}

expect fit_tolerance([], Fraction(1)).entries == 0
expect fit_tolerance([[1, 9]], Fraction(i128.max_value())).weights(0) == [1, 1]
expect fit_tolerance([[1, 2]], Fraction(5, 100)) fails :tolerance_below_one
expect fit_tolerance([[1, 1 << 62], [1 << 62, 1]], Fraction(1)) fails :table_too_large

test "a huge table is found without growing to it" {
  top = Int.max_value()
  expect fit_tolerance([[top / 2, top / 2 + 1]], Fraction(1)).entries == top
  expect fit_tolerance([[1, 999_999_999_999_999]], Fraction(5, 4)).entries == 800_000_000_000_000
  expect fit_tolerance([[1, top - 1]], Fraction(i128.max_value(), i128.max_value() - 1)).entries
    == top
}

test "no smaller table is within the tolerance" (drafts: Drafts, percent: Percent) {
  expect_smallest_plan(groups_of(drafts), Fraction(percent, 100))
}

test "a tolerance gets the smallest table up to the largest Int, and is refused past it" {
  expect_smallest_plan([[1, 1 << 62], [1, (1 << 62) - each(2, 3)]], Fraction(1))
}

fn expect_smallest_plan(groups: [List<Int>], tolerance: Fraction) {
  plan = fit_tolerance(groups, tolerance) catch :table_too_large {
    expect groups.sum(precise => i128(precise.sum())) > Int.max_value()
    return
  }

  expect_true_plan(groups, plan)
  expect not ratio_of(tolerance).is_below(ratio_of(plan.overload))
  for i, precise in groups {
    // The model tries the smallest sizes, and fit_size the ones just below the answer.
    size = plan.weights(i).sum()
    for smaller in 0..min(size, 10) {
      lowest = model.lowest_overload(precise, smaller) else continue
      expect ratio_of(tolerance).is_below(lowest)
    }

    for smaller in max(10, size - 100)..size {
      expect fit_size(precise, smaller).overload.exceeds(tolerance)
    }
  }
}
