// Why no smaller weights are within a tolerance.

import ../fraction { Fraction, at_most, one }
import ../group { Group }
import ../proportions { is_reduced }
import ../rules {
  are_identical, is_lowest_at, is_multiple, is_scaled, is_within, keeps_members, needs,
}
import ./numbers { divides, euclid, euclid_keeps_multiples, is_no_greater, sums_keep_order }
import ./overloads { limits_are_ordered, scaled_sum }

// The precise weights themselves have no error.
pub proof fn exact_is_within(group: Group, tolerance: Fraction) {
  require at_most(one, tolerance)
  claim is_within(group.weights, group.weights, tolerance)
  claim group.total >= group.positive_count
}

pub proof fn needs_one_more(group: Group, tolerance: Fraction, size: Int, lowest: Fraction) {
  require needs(group.weights, tolerance, size), is_lowest_at(group.weights, size, lowest)
  require not at_most(lowest, tolerance)
  claim needs(group.weights, tolerance, size + 1)

  prove every rival: List<Int> {
    if is_within(group.weights, rival, tolerance) { rival.sum() > size }
  } by {
    if rival.sum() == size { limits_are_ordered(group.weights, rival, lowest, tolerance) }
  }
}

pub proof fn needs_no_more_than_total(group: Group, tolerance: Fraction, size: Int) {
  require at_most(one, tolerance), needs(group.weights, tolerance, size)
  claim size <= group.total
}

pub proof fn needs_every_member(group: Group, tolerance: Fraction) {
  claim needs(group.weights, tolerance, group.positive_count)
}

// A member's one entry must be a small enough part of the whole.
pub proof fn needs_room_for_member(
  group: Group,
  tolerance: Fraction,
  weight: Int,
  scaled_total: Int,
  size: Int,
) {
  require weight > 0, group.weights.has(weight)
  require (scaled_total - 1) * tolerance.numerator < group.total * tolerance.denominator
  require (size - 1) * weight < scaled_total
  claim needs(group.weights, tolerance, size)

  spec member = group.weights.find(weight) else 0
  prove every rival: List<Int> {
    if is_within(group.weights, rival, tolerance) { rival.sum() >= size }
  } by {
    prove is_no_greater(
      rival[member] * group.total,
      weight * rival.sum(),
      tolerance.numerator,
      tolerance.denominator,
    )
  }
}

pub proof fn exactness_needs_total(group: Group, tolerance: Fraction) {
  require at_most(tolerance, one)
  claim needs(group.weights, tolerance, group.total)

  prove every rival: List<Int> {
    if is_within(group.weights, rival, tolerance) { rival.sum() >= group.total }
  } by {
    sums_keep_order(rival, group.total, group.weights, rival.sum())
    if group.total > 0 {
      proportional_is_no_smaller(group.weights, rival, rival.sum())
    }
  }
}

// Smaller weights in the same proportions would show that the reduced ones have a common factor.
proof fn proportional_is_no_smaller(reduced: [Int], small: [Int], size: Int) {
  require is_reduced(reduced), reduced.sum() > 0, size > 0, keeps_members(reduced, small)
  require every i in 0..small.size { small[i] * reduced.sum() == reduced[i] * size }
  claim size >= reduced.sum()

  spec common = euclid(reduced.sum(), size)
  spec factor = reduced.sum() / common
  prove every i in 0..small.size { divides(factor, reduced[i]) } by {
    spec weight = reduced[i]
    euclid_keeps_multiples(reduced.sum(), weight, reduced.sum(), size)
    spec quotient = weight * common / reduced.sum()
    scaling_keeps_order(weight, quotient * factor, common)
  }

  // The weights have no common factor, so their total divides the size.
  prove factor == 1
}

// Weights with the same proportions reduce alike, since neither can be the smaller.
pub proof fn identical_reduce_alike(a: [Int], reduced_a: [Int], b: [Int], reduced_b: [Int]) {
  require are_identical(a, b), is_multiple(a, reduced_a), is_multiple(b, reduced_b)
  require is_reduced(reduced_a), is_reduced(reduced_b)
  claim reduced_a == reduced_b

  prove every factor_a: Int {
    every factor_b: Int {
      if is_scaled(a, reduced_a, factor_a) and is_scaled(b, reduced_b, factor_b) {
        reduced_a == reduced_b
      }
    }
  } by {
    scaled_sum(a, reduced_a, factor_a)
    scaled_sum(b, reduced_b, factor_b)
    prove every i in 0..a.size {
      reduced_a[i] * reduced_b.sum() == reduced_b[i] * reduced_a.sum()
    } by {
      scaling_keeps_order(
        reduced_a[i] * reduced_b.sum(),
        reduced_b[i] * reduced_a.sum(),
        factor_a * factor_b,
      )
    }

    proportional_are_equal(reduced_a, reduced_b)
  }
}

pub proof fn proportional_are_equal(a: [Int], b: [Int]) {
  require is_reduced(a), is_reduced(b), a.size == b.size, (a.sum() == 0) == (b.sum() == 0)
  require every i in 0..a.size { a[i] * b.sum() == b[i] * a.sum() }
  claim a == b

  if a.sum() > 0 {
    proportional_is_no_smaller(a, b, b.sum())
    proportional_is_no_smaller(b, a, a.sum())
  }
}
