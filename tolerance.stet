// Finds a group's smallest weights whose overload is tolerable.

import ./fraction { Fraction, one }
import ./group { Group }
import ./rounding { Block, Rounding }

// The overload goes up as well as down as a group grows, so no size can be skipped once the search
// has begun. It takes at most members / (tolerance - 1) steps, since at that size every member's
// tolerated share leaves room to round it down.
internal fn smallest_block(group: Group, tolerance: Fraction) -> Block {
  require not one.exceeds(tolerance)

  var rounding = Rounding(group, first_size_to_try(group, tolerance))
  while rounding.overload().exceeds(tolerance) { rounding.grow() }
  rounding.block()
}

// No smaller size can be within the tolerance.
fn first_size_to_try(group: Group, tolerance: Fraction) -> Int {
  if not tolerance.exceeds(one) { return group.total }
  lightest = group.weights.filter(weight => weight > 0).min() else return 0

  // The lightest member's one entry gives it an overload of total / (lightest * size).
  scaled_total = i128(group.total).mul_div(tolerance.denominator, tolerance.numerator, :ceiling)
    else panic("dividing by a tolerance above 1 can't overflow")
  max(group.positive_count, Int(scaled_total).ceil_div(lightest))
}
