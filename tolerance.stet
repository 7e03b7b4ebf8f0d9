// Finds a group's smallest weights whose overload is tolerable.

import ./fraction { Fraction, at_most, one }
import ./group { Group }
import ./proofs/sizes
import ./rounding { Block, Rounding }
import ./rules { needs }

// The overload goes up as well as down as a group grows, so no size can be skipped once the search
// has begun. It takes at most members / (tolerance - 1) steps, since at that size every member's
// tolerated share leaves room to round it down. Returns none if the block would be above the cap.
internal fn smallest_block(group: Group, tolerance: Fraction, cap: Int) -> Block? {
  proved require at_most(one, tolerance)
  claim if result is some(block) {
    block.describes(group.weights) and at_most(block.overload, tolerance) and block.entries <= cap
  }

  claim if result is some(block) {
    needs(group.weights, tolerance, block.entries) and block.is_best_for(group.weights)
  }

  claim if result is none { needs(group.weights, tolerance, cap + 1) }

  size = first_size_to_try(group, tolerance)
  if size > cap { return none }
  var rounding = Rounding(group, size)
  while rounding.overload().exceeds(tolerance) {
    invariant rounding.group == group and needs(group.weights, tolerance, rounding.size)
    decreases group.total - rounding.size

    proof sizes.needs_one_more(group, tolerance, rounding.size, rounding.overload())
    proof sizes.needs_no_more_than_total(group, tolerance, rounding.size + 1)
    if rounding.size >= cap { return none }
    rounding.grow()
  }

  proof fraction.at_most_is_transitive(rounding.block().overload, rounding.overload(), tolerance)
  rounding.block()
}

// No smaller size can be within the tolerance.
fn first_size_to_try(group: Group, tolerance: Fraction) -> Int {
  claim needs(group.weights, tolerance, result)
  claim group.positive_count <= result and (group.total > 0 or result == 0)

  proof sizes.needs_every_member(group, tolerance)
  prove if at_most(tolerance, one) { needs(group.weights, tolerance, group.total) } by {
    sizes.exactness_needs_total(group, tolerance)
  }

  if not tolerance.exceeds(one) { return group.total }
  lightest = group.weights.filter(weight => weight > 0).min() else return 0

  // The lightest member's one entry gives it an overload of total / (lightest * size).
  scaled_total = i128(group.total).mul_div(tolerance.denominator, tolerance.numerator, :ceiling)
    else panic("dividing by a tolerance above 1 can't overflow")
  size = Int(scaled_total).ceil_div(lightest)
  proof sizes.needs_room_for_member(group, tolerance, lightest, scaled_total, size)
  max(group.positive_count, size)
}
