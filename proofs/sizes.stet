// Why no smaller weights are within a tolerance.

import ../fraction { Fraction, at_most, one }
import ../group { Group, divides_all }
import ../rules {
  are_identical, is_lowest_at, is_multiple, is_scaled, is_within, keeps_members, needs,
}
import ./numbers { divides, euclid, euclid_keeps_multiples, is_no_greater, sums_keep_order }
import ./overloads { limits_are_ordered, scaled_sum }

// The precise weights themselves have no error.
pub proof fn exact_is_within(group: Group, tolerance: Fraction) {
  require at_most(one, tolerance)
  claim is_within(group.weights, group.weights, tolerance)
  claim group.total >= group.positive_count
}

pub proof fn needs_one_more(group: Group, tolerance: Fraction, size: Int, lowest: Fraction) {
  require needs(group.weights, tolerance, size), is_lowest_at(group.weights, size, lowest)
  require not at_most(lowest, tolerance)
  claim needs(group.weights, tolerance, size + 1)

  prove every rival: List<Int> {
    if is_within(group.weights, rival, tolerance) { rival.sum() > size }
  } by {
    if rival.sum() == size { limits_are_ordered(group.weights, rival, lowest, tolerance) }
  }
}

pub proof fn needs_no_more_than_total(group: Group, tolerance: Fraction, size: Int) {
  require at_most(one, tolerance), needs(group.weights, tolerance, size)
  claim size <= group.total
}

pub proof fn needs_every_member(group: Group, tolerance: Fraction) {
  claim needs(group.weights, tolerance, group.positive_count)
}

// A member's one entry must be a small enough part of the whole.
pub proof fn needs_room_for_member(
  group: Group,
  tolerance: Fraction,
  weight: Int,
  scaled_total: Int,
  size: Int,
) {
  require weight > 0, group.weights.has(weight)
  require (scaled_total - 1) * tolerance.numerator < group.total * tolerance.denominator
  require (size - 1) * weight < scaled_total
  claim needs(group.weights, tolerance, size)

  spec member = group.weights.find(weight) else 0
  prove every rival: List<Int> {
    if is_within(group.weights, rival, tolerance) { rival.sum() >= size }
  } by {
    prove is_no_greater(
      rival[member] * group.total,
      weight * rival.sum(),
      tolerance.numerator,
      tolerance.denominator,
    )
  }
}

pub proof fn exactness_needs_total(group: Group, tolerance: Fraction) {
  require at_most(tolerance, one)
  claim needs(group.weights, tolerance, group.total)

  prove every rival: List<Int> {
    if is_within(group.weights, rival, tolerance) { rival.sum() >= group.total }
  } by {
    sums_keep_order(rival, group.total, group.weights, rival.sum())
    if group.total > 0 { proportional_is_no_smaller(group, rival, rival.sum()) }
  }
}

// Smaller weights in the same proportions would show that the group has a common factor.
proof fn proportional_is_no_smaller(group: Group, small: [Int], size: Int) {
  require group.total > 0, size > 0, keeps_members(group.weights, small)
  require every i in 0..small.size { small[i] * group.total == group.weights[i] * size }
  claim size >= group.total

  spec common = euclid(group.total, size)
  spec factor = group.total / common
  prove every i in 0..small.size { divides(factor, group.weights[i]) } by {
    spec weight = group.weights[i]
    euclid_keeps_multiples(group.total, weight, group.total, size)
    spec quotient = weight * common / group.total
    scaling_keeps_order(weight, quotient * factor, common)
  }

  // The group has no common factor, so its total divides the size.
  prove factor == 1
}

// Groups with the same proportions reduce to the same weights, since neither can be the smaller.
pub proof fn identical_reduce_alike(a: [Int], reduced_a: Group, b: [Int], reduced_b: Group) {
  require are_identical(a, b), is_multiple(a, reduced_a.weights), is_multiple(b, reduced_b.weights)
  claim reduced_a.weights == reduced_b.weights

  prove every factor_a: Int {
    every factor_b: Int {
      if is_scaled(a, reduced_a.weights, factor_a) and is_scaled(b, reduced_b.weights, factor_b) {
        reduced_a.weights == reduced_b.weights
      }
    }
  } by {
    scaled_sum(a, reduced_a.weights, factor_a)
    scaled_sum(b, reduced_b.weights, factor_b)
    prove every i in 0..a.size {
      reduced_a.weights[i] * reduced_b.total == reduced_b.weights[i] * reduced_a.total
    } by {
      scaling_keeps_order(
        reduced_a.weights[i] * reduced_b.total,
        reduced_b.weights[i] * reduced_a.total,
        factor_a * factor_b,
      )
    }

    proportional_groups_are_equal(reduced_a, reduced_b)
  }
}

pub proof fn proportional_groups_are_equal(a: Group, b: Group) {
  require a.weights.size == b.weights.size, (a.total == 0) == (b.total == 0)
  require every i in 0..a.weights.size { a.weights[i] * b.total == b.weights[i] * a.total }
  claim a.weights == b.weights

  if a.total > 0 {
    proportional_is_no_smaller(a, b.weights, b.total)
    proportional_is_no_smaller(b, a.weights, a.total)
  }
}
