// Facts about overloads.

import ../fraction { Fraction, at_most, one }
import ../rules {
  favors_earlier, has_overload, is_evenly_spread, is_lowest_at, is_multiple, is_scaled, is_within,
  keeps_members, reaches,
}
import ./numbers { chain_ratios, is_no_greater, sums_keep_order }

pub proof fn sums_of_kept(precise: [Int], small: [Int]) {
  require keeps_members(precise, small)
  claim precise.sum() >= 0 and small.sum() >= precise.count(weight => weight > 0)
  claim (precise.sum() == 0) == (small.sum() == 0)
  claim every member in 0..precise.size {
    precise[member] <= precise.sum() and small[member] <= small.sum()
  }

  decreases precise.size

  if precise.size > 0 {
    sums_of_kept(precise[..precise.size - 1], small[..small.size - 1])
  }
}

pub proof fn within_a_higher_limit(precise: [Int], small: [Int], low: Fraction, high: Fraction) {
  require is_within(precise, small, low), at_most(low, high)
  claim is_within(precise, small, high)
}

pub proof fn within_unless_it_reaches(precise: [Int], small: [Int], limit: Fraction) {
  require keeps_members(precise, small), not reaches(precise, small, limit)
  claim is_within(precise, small, limit)
}

pub proof fn reaches_a_lower_limit(precise: [Int], small: [Int], high: Fraction, low: Fraction) {
  require reaches(precise, small, high), at_most(low, high)
  claim reaches(precise, small, low)

  prove every member in 0..precise.size {
    if is_no_greater(
      high.numerator,
      high.denominator,
      small[member] * precise.sum(),
      precise[member] * small.sum(),
    ) {
      is_no_greater(
        low.numerator,
        low.denominator,
        small[member] * precise.sum(),
        precise[member] * small.sum(),
      )
    }
  }
}

pub proof fn lowest_at_a_lower_limit(precise: [Int], size: Int, high: Fraction, low: Fraction) {
  require is_lowest_at(precise, size, high), at_most(low, high)
  claim is_lowest_at(precise, size, low)

  prove every rival: List<Int> {
    if keeps_members(precise, rival) and rival.sum() == size { reaches(precise, rival, low) }
  } by {
    reaches_a_lower_limit(precise, rival, high, low)
  }
}

// An overload that's at least `low` and at most `high` puts those two in order.
pub proof fn limits_are_ordered(precise: [Int], small: [Int], low: Fraction, high: Fraction) {
  require reaches(precise, small, low), is_within(precise, small, high)
  claim at_most(low, high)

  prove every member in 0..precise.size {
    if precise[member] > 0
        and is_no_greater(
          low.numerator,
          low.denominator,
          small[member] * precise.sum(),
          precise[member] * small.sum(),
        ) {
      at_most(low, high)
    }
  } by {
    chain_ratios(
      low.numerator,
      low.denominator,
      small[member] * precise.sum(),
      precise[member] * small.sum(),
      high.numerator,
      high.denominator,
    )
  }
}

// `reaches` asks for no member if the overload is 1. But then nobody gets too much, so nobody gets
// too little either.
pub proof fn some_member_has_the_overload(precise: [Int], small: [Int], overload: Fraction) {
  require has_overload(precise, small, overload), precise.sum() != 0
  claim any member in 0..precise.size {
    precise[member] > 0
      and small[member] * precise.sum() * overload.denominator
        == overload.numerator * (precise[member] * small.sum())
  }

  if at_most(overload, one) { sums_keep_order(small, precise.sum(), precise, small.sum()) }
}

// An overload depends only on the proportions of the precise weights.
pub proof fn scaling_keeps_overloads(
  precise: [Int],
  reduced: [Int],
  small: [Int],
  limit: Fraction,
) {
  require is_multiple(precise, reduced)
  claim keeps_members(precise, small) == keeps_members(reduced, small)
  claim is_within(precise, small, limit) == is_within(reduced, small, limit)
  claim reaches(precise, small, limit) == reaches(reduced, small, limit)

  prove every factor: Int {
    if is_scaled(precise, reduced, factor) { agree(precise, reduced, small, limit) }
  } by {
    scaled_weights_agree(precise, reduced, factor, small, limit)
  }
}

// It depends only on the proportions of the small weights, too.
pub proof fn scaling_small_keeps_overloads(
  precise: [Int],
  small: [Int],
  reduced: [Int],
  limit: Fraction,
) {
  require is_multiple(small, reduced)
  claim small_agree(precise, small, reduced, limit)

  prove every factor: Int {
    if is_scaled(small, reduced, factor) { small_agree(precise, small, reduced, limit) }
  } by {
    scaled_small_weights_agree(precise, small, reduced, factor, limit)
  }
}

pub spec fn small_agree(precise: [Int], small: [Int], reduced: [Int], limit: Fraction) -> Bool {
  keeps_members(precise, small) == keeps_members(precise, reduced)
    and is_within(precise, small, limit) == is_within(precise, reduced, limit)
    and reaches(precise, small, limit) == reaches(precise, reduced, limit)
}

proof fn scaled_small_weights_agree(
  precise: [Int],
  small: [Int],
  reduced: [Int],
  factor: Int,
  limit: Fraction,
) {
  require is_scaled(small, reduced, factor)
  claim small_agree(precise, small, reduced, limit)

  scaled_sum(small, reduced, factor)
  prove keeps_members(precise, small) == keeps_members(precise, reduced)
  if small.size == precise.size {
    spec top = limit.numerator
    spec bottom = limit.denominator
    spec total = precise.sum()
    prove every i in 0..precise.size {
      is_no_greater(small[i] * total, precise[i] * small.sum(), top, bottom)
          == is_no_greater(reduced[i] * total, precise[i] * reduced.sum(), top, bottom)
        and is_no_greater(top, bottom, small[i] * total, precise[i] * small.sum())
          == is_no_greater(top, bottom, reduced[i] * total, precise[i] * reduced.sum())
    } by {
      factor_cancels(
        small[i] * total,
        precise[i] * small.sum(),
        reduced[i] * total,
        precise[i] * reduced.sum(),
        factor,
        top,
        bottom,
      )
    }
  }
}

pub proof fn scaling_keeps_lowest(precise: [Int], reduced: [Int], size: Int, limit: Fraction) {
  require is_multiple(precise, reduced), is_lowest_at(reduced, size, limit)
  claim is_lowest_at(precise, size, limit)

  prove every rival: List<Int> {
    if keeps_members(precise, rival) and rival.sum() == size { reaches(precise, rival, limit) }
  } by {
    scaling_keeps_overloads(precise, reduced, rival, limit)
  }
}

pub proof fn scaling_keeps_spread(precise: [Int], reduced: [Int], small: [Int]) {
  require is_multiple(precise, reduced), is_evenly_spread(reduced, small)
  claim is_evenly_spread(precise, small)
}

pub proof fn scaling_keeps_ties(precise: [Int], reduced: [Int], small: [Int]) {
  require is_multiple(precise, reduced), favors_earlier(reduced, small)
  claim favors_earlier(precise, small)
}

spec fn agree(precise: [Int], reduced: [Int], small: [Int], limit: Fraction) -> Bool {
  keeps_members(precise, small) == keeps_members(reduced, small)
    and is_within(precise, small, limit) == is_within(reduced, small, limit)
    and reaches(precise, small, limit) == reaches(reduced, small, limit)
}

pub proof fn scaled_sum(precise: [Int], reduced: [Int], factor: Int) {
  require is_scaled(precise, reduced, factor)
  claim precise.sum() == factor * reduced.sum()
  claim every member in 0..precise.size {
    (precise[member] > 0) == (reduced[member] > 0)
      and (precise[member] == 0) == (reduced[member] == 0)
  }

  claim precise.count(weight => weight > 0) == reduced.count(weight => weight > 0)
  decreases precise.size

  if precise.size > 0 {
    scaled_sum(precise[..precise.size - 1], reduced[..reduced.size - 1], factor)
  }
}

proof fn scaled_weights_agree(
  precise: [Int],
  reduced: [Int],
  factor: Int,
  small: [Int],
  limit: Fraction,
) {
  require is_scaled(precise, reduced, factor)
  claim agree(precise, reduced, small, limit)

  scaled_sum(precise, reduced, factor)
  prove keeps_members(precise, small) == keeps_members(reduced, small)
  if small.size == precise.size {
    spec top = limit.numerator
    spec bottom = limit.denominator
    prove every member in 0..precise.size {
      is_no_greater(small[member] * precise.sum(), precise[member] * small.sum(), top, bottom)
          == is_no_greater(
            small[member] * reduced.sum(),
            reduced[member] * small.sum(),
            top,
            bottom,
          )
        and is_no_greater(top, bottom, small[member] * precise.sum(), precise[member] * small.sum())
          == is_no_greater(
            top,
            bottom,
            small[member] * reduced.sum(),
            reduced[member] * small.sum(),
          )
    } by {
      factor_cancels(
        small[member] * precise.sum(),
        precise[member] * small.sum(),
        small[member] * reduced.sum(),
        reduced[member] * small.sum(),
        factor,
        top,
        bottom,
      )
    }
  }
}

proof fn factor_cancels(scaled_a: Int, scaled_b: Int, a: Int, b: Int, factor: Int, c: Int, d: Int) {
  require factor >= 1, scaled_a == factor * a, scaled_b == factor * b
  claim is_no_greater(scaled_a, scaled_b, c, d) == is_no_greater(a, b, c, d)
  claim is_no_greater(c, d, scaled_a, scaled_b) == is_no_greater(c, d, a, b)
}
