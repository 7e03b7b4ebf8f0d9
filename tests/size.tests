import smallweights { Block, Fraction, MemberPosition, fit_size }
import ./model
import ./samples { Members, expect_true_block, ratio_of, weights_of }

expect fit_size([2, 2, 3, 5], 7)
  == Block { weights: [1, 1, 2, 3], entries: 7, overload: Fraction(8, 7) }

expect fit_size([1, 0, 1000], 2).weights == [1, 0, 1]
expect fit_size([7, 7, 7], 5).weights == [2, 2, 1]
expect fit_size([1, 100, 100], 21).weights == [1, 10, 10]  // [1, 19, 1] has the same overload.
expect fit_size([0, 0], 0) == Block { weights: [0, 0], entries: 0, overload: Fraction(1) }

test "a member that gets too little doesn't count toward the overload" {
  expect fit_size([80, 20], 8) == Block { weights: [7, 1], entries: 8, overload: Fraction(35, 32) }
}

expect fit_size([1, 0, 2], 1) fails :too_few_entries(2)
expect fit_size([], -1) fails :too_few_entries(0)
expect fit_size([0], 1) fails :no_positive_weight
expect fit_size([3, -1], 9) fails :negative_weight(MemberPosition { group: 0, member: 1 })

type SmallSize = Int where 0 <= it <= 12

test "no weights of the same size have a lower overload" (members: Members, size: SmallSize) {
  precise = weights_of(members)
  lowest = model.lowest_overload(precise, size) else {
    expect fit_size(precise, size) fails :too_few_entries(_) | :no_positive_weight
    return
  }

  block = fit_size(precise, size)
  expect_true_block(precise, block)
  expect block.entries == size
  expect ratio_of(block.overload).equals(lowest)
}

test "the largest size is filled at once, and exactly" {
  top = Int.max_value()
  precise: List<Int> = each([1, top - 1], [top / 3, 0, top / 2], [1], [3, 4])
  block = fit_size(precise, top)
  expect_true_block(precise, block)
  expect block.entries == top
}
