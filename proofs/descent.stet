// Why the descent finds the lowest worst overload at every size.

part of descent

import ../fraction { at_most_is_transitive }
import ../rules {
  has_overload, is_capped, is_lowest_at, is_within, keeps_members, reaches, size_of,
}
import ../search_rules { is_table, table_is_within, table_reaches }
import ./numbers { sums_by_position }
import ./overloads { lowest_at_a_lower_limit, reaches_a_lower_limit, within_a_higher_limit }
import ./sizes { exact_is_within }
import ./tables

// Each group has a rounding, whose score is its overload.
spec fn are_scored(groups: [Group], roundings: [Rounding], scores: [Fraction]) -> Bool {
  roundings.size == groups.size and scores.size == groups.size and every i in 0..groups.size {
    roundings[i].group == groups[i]
      and has_overload(groups[i].weights, roundings[i].counts, scores[i])
      and is_lowest_at(groups[i].weights, roundings[i].size, scores[i])
  }
}

// No group could get below the limit with fewer entries than it has.
spec fn had_to_grow(roundings: [Rounding], limit: Fraction) -> Bool {
  every rounding in roundings {
    smaller_all_reach(rounding.group.weights, rounding.size, limit)
  }
}

spec fn smaller_all_reach(weights: [Int], size: Int, limit: Fraction) -> Bool {
  opaque
  every rival: List<Int> {
    if keeps_members(weights, rival) and rival.sum() < size { reaches(weights, rival, limit) }
  }
}

spec fn some_reach(scores: [Fraction], limit: Fraction) -> Bool {
  at_most(limit, one) or any score in scores { at_most(limit, score) }
}

proof fn starts_soundly(
  groups: [Group],
  roundings: [Rounding],
  scores: [Fraction],
  limit: Fraction,
) {
  require are_scored(groups, roundings, scores)
  require every i in 0..groups.size { roundings[i].size == groups[i].positive_count }
  claim roundings.sum(rounding => rounding.size) == groups.sum(group => group.positive_count)
  claim had_to_grow(roundings, limit)

  sums_by_position(roundings, rounding => rounding.size, groups, group => group.positive_count)
}

proof fn roundings_meet(
  groups: [Group],
  roundings: [Rounding],
  scores: [Fraction],
  worst: Fraction,
  cap: Int,
) {
  require are_scored(groups, roundings, scores), every score in scores { at_most(score, worst) }
  require worst == one or scores.has(worst), roundings.size <= Size.max_items()
  require every rounding in roundings { rounding.size <= cap }
  claim can_meet(groups, worst, roundings.sum(rounding => rounding.size), cap)

  spec table = roundings.map(rounding => rounding.counts)
  prove every i in 0..groups.size { is_within(groups[i].weights, table[i], worst) } by {
    within_a_higher_limit(groups[i].weights, table[i], scores[i], worst)
  }
}

internal proof fn exact_table_meets(groups: [Group], budget: Int, cap: Int) {
  require groups.sum(group => group.total) <= budget, groups.size <= Size.max_items()
  require every group in groups { group.total <= cap }
  claim can_meet(groups, one, budget, cap)

  spec table = groups.map(group => group.weights)
  prove every i in 0..groups.size { is_within(groups[i].weights, table[i], one) } by {
    exact_is_within(groups[i], one)
  }

  sums_by_position(table, small => small.sum(), groups, group => group.total)
  prove table_is_within(groups, table, one) and size_of(table) <= budget and is_capped(table, cap)
}

// The worst group can't get below the best overload at its present size, either.
proof fn leader_must_grow(descent: Descent, at: Int) {
  require 0 <= at < descent.roundings.size, not at_most(descent.best.overload, one)
  require every score in descent.overloads.scores { at_most(score, descent.overloads.scores[at]) }
  claim smaller_all_reach(
    descent.groups[at].weights,
    descent.roundings[at].size + 1,
    descent.best.overload,
  )
  claim descent.roundings[at].group.total > 0 and descent.roundings[at].size <= descent.entries

  prove every rounding in descent.roundings { rounding.size >= 0 }

  spec scores = descent.overloads.scores

  lowest_at_a_lower_limit(
    descent.groups[at].weights,
    descent.roundings[at].size,
    scores[at],
    descent.best.overload,
  )
  prove reaches(descent.groups[at].weights, descent.roundings[at].counts, scores[at])
  at_most_is_transitive(descent.best.overload, scores[at], one)
}

proof fn had_to_grow_for_a_lower_limit(roundings: [Rounding], high: Fraction, low: Fraction) {
  require had_to_grow(roundings, high), at_most(low, high)
  claim had_to_grow(roundings, low)

  prove every rounding in roundings {
    smaller_all_reach(rounding.group.weights, rounding.size, low)
  } by {
    prove every rival: List<Int> {
      if reaches(rounding.group.weights, rival, high) {
        reaches(rounding.group.weights, rival, low)
      }
    } by {
      reaches_a_lower_limit(rounding.group.weights, rival, high, low)
    }
  }
}

// A better table would need as many entries for every group, and more for the worst one.
proof fn best_is_lowest(descent: Descent, budget: Int) {
  require budget <= descent.entries or at_most(descent.best.overload, one)
  claim is_lowest(descent.groups, descent.best.overload, budget, descent.cap)

  spec groups = descent.groups
  spec limit = descent.best.overload
  prove every table: List<List<Int>> {
    if is_table(groups, table) and not table_reaches(groups, table, limit) {
      size_of(table) > descent.entries
    }
  } by {
    prove every i in 0..groups.size { descent.roundings[i].size <= table[i].sum() }

    prove every i in 0..groups.size {
      if at_most(limit, descent.overloads.scores[i]) { descent.roundings[i].size < table[i].sum() }
    } by {
      lowest_at_a_lower_limit(
        groups[i].weights,
        descent.roundings[i].size,
        descent.overloads.scores[i],
        limit,
      )
    }
  }
}

// No block within the cap gets the worst group below the best overload, whatever the budget.
proof fn cap_holds_the_best(descent: Descent, at: Int, budget: Int) {
  require 0 <= at < descent.roundings.size, not at_most(descent.best.overload, one)
  require every score in descent.overloads.scores { at_most(score, descent.overloads.scores[at]) }
  require descent.roundings[at].size >= descent.cap
  claim is_lowest(descent.groups, descent.best.overload, budget, descent.cap)

  leader_must_grow(descent, at)
}

// The points are the whole trade-off before the next one.
spec fn leads_up_to(groups: [Group], points: [Point], next: Point, cap: Int) -> Bool {
  if points.size == 0 {
    next.entries == groups.sum(group => group.positive_count)
  } else {
    is_trade_off(groups, points, next.entries - 1, cap)
      and not at_most(points[points.size - 1].overload, next.overload)
  }
}

// The point that's added is the best one, in lowest terms.
proof fn adds_point(
  groups: [Group],
  earlier: [Point],
  best: Point,
  point: Point,
  budget: Int,
  cap: Int,
) {
  require leads_up_to(groups, earlier, best, cap), point.entries == best.entries <= budget
  require at_most(point.overload, best.overload), at_most(best.overload, point.overload)
  require can_meet(groups, best.overload, best.entries, cap),
    is_lowest(groups, best.overload, budget, cap)
  claim is_trade_off(groups, earlier + [point], budget, cap)

  tables.lowest_for_a_lower_limit(groups, best.overload, point.overload, budget, cap)
  prove every table: List<List<Int>> {
    if table_is_within(groups, table, best.overload) {
      table_is_within(groups, table, point.overload)
    }
  } by {
    tables.table_within_a_higher_limit(groups, table, best.overload, point.overload)
  }
}
