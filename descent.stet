// Lowers the worst overload of several groups, by giving each entry to the group that has it.
//
// One more entry can make a group worse. It then stays the worst, and gets entries until it has
// really improved. So no group ever grows unless the worst overload can't fall without that. Once
// the worst group has as many entries as the cap allows, nothing can lower it.

part proofs/descent

import ./fraction { Fraction, at_most, is_in_lowest_terms, one }
import ./group { Group }
import ./problem { Problem }
import ./ranking { Ranking }
import ./rounding { Rounding }
import ./search_rules { all_fit, can_meet, is_lowest }

// A table's size, and the lowest worst overload that so many entries allow.
pub data Point { entries: Int, overload: Fraction }

type Descent {
  roundings: List<Rounding>,
  overloads: Ranking,
  entries: Int,
  cap: Int,
  best: Point,  // Where the worst overload last fell. The fraction isn't in lowest terms.
  groups: ProofOnly<List<Group>>,
}
  claim are_scored(@groups, @roundings, @overloads.scores)
  claim @entries == @roundings.sum(rounding => rounding.size)
  claim every rounding in @roundings { rounding.size <= @cap }
  claim @best.entries <= @entries and can_meet(@groups, @best.overload, @best.entries, @cap)
  claim had_to_grow(@roundings, @best.overload)
  claim some_reach(@overloads.scores, @best.overload)

// Starts with one entry for each positive weight.
fn Descent.new(groups: [Group], cap: Int) -> Descent {
  proved require groups.sum(group => group.positive_count) <= Int.max_value(), all_fit(groups, cap)
  claim result.groups == groups and result.cap == cap
  claim result.entries == groups.sum(group => group.positive_count)
    and result.best.entries == result.entries

  roundings = groups.map(group => Rounding(group, group.positive_count))
  overloads = Ranking(roundings.map(rounding => rounding.overload()))
  entries = Int(fewest_entries(groups))
  best = Point { entries, overload: worst_of(overloads) }
  proof starts_soundly(groups, roundings, overloads.scores, best.overload)
  proof roundings_meet(groups, roundings, overloads.scores, best.overload, cap)
  Descent { roundings, overloads, entries, cap, best, groups: proof_only(groups) }
}

// Adds entries until the worst overload is lower than it has been. Returns false if that can't be
// done within the budget and the cap.
fn Descent.improve(edit self, budget: Int) -> Bool {
  require @entries <= budget
  claim @groups == old @groups and @cap == old @cap and @entries <= budget
  claim if result {
    old @entries < @entries == @best.entries
      and not at_most(old @best.overload, @best.overload)
      and is_lowest(@groups, old @best.overload, @entries - 1, @cap)
  } else {
    @best == old @best and is_lowest(@groups, @best.overload, budget, @cap)
  }

  while @entries < budget and @best.overload.exceeds(one) {
    decreases budget - @entries

    proof best_is_lowest(self, @entries)
    if @roundings[@worst_group()].size >= @cap {
      proof cap_holds_the_best(self, @worst_group(), budget)
      return false
    }

    if @grow_worst() { return true }
  }

  proof best_is_lowest(self, budget)
  false
}

fn Descent.worst_group(self) -> Size {
  proved require not at_most(@best.overload, one)

  @overloads.leader()?.position else panic("an overload above 1 is some group's")
}

// Adds one entry, and returns whether that gave a new best.
fn Descent.grow_worst(edit self) -> Bool {
  proved require not at_most(@best.overload, one), @entries < Int.max_value()
  proved require @roundings[@worst_group()].size < @cap
  claim @groups == old @groups and @cap == old @cap and @entries == old @entries + 1
  claim if result {
    @best.entries == @entries and not at_most(old @best.overload, @best.overload)
  } else {
    @best == old @best
  }

  at = @worst_group()
  proof leader_must_grow(self, at)
  @roundings[at].grow()
  @entries += 1
  @overloads.rescore_leader(@roundings[at].overload())

  worst = worst_of(@overloads)
  if not @best.overload.exceeds(worst) { return false }

  proof had_to_grow_for_a_lower_limit(@roundings, @best.overload, worst)
  proof roundings_meet(@groups, @roundings, @overloads.scores, worst, @cap)
  @best = Point { entries: @entries, overload: worst }
  true
}

// Returns the lowest worst overload of any table within the budget and the cap.
internal fn lowest_overload(groups: [Group], budget: Int, cap: Int) -> Fraction fails Problem {
  proved require all_fit(groups, cap)

  spec fewest = groups.sum(group => group.positive_count)

  claim succeeds == (budget >= fewest)
  claim if succeeds {
    can_meet(groups, result, budget, cap) and is_lowest(groups, result, budget, cap)
  }

  claim if fails refusal {
    (refusal is :too_few_entries(least) and least == fewest)
      or (refusal is :table_too_large and fewest > Int.max_value())
  }

  // No machine holds enough weights for this to fail, but their types allow it.
  needed = Int.of(fewest_entries(groups)) else fail :table_too_large
  if budget < needed { fail :too_few_entries(needed) }

  // This saves a caller who has more than enough room from waiting for the whole descent.
  if exact_table_fits(groups, budget, cap) {
    proof exact_table_meets(groups, budget, cap)
    return one
  }

  var descent = Descent(groups, cap)
  loop {
    decreases budget - descent.entries

    if not descent.improve(budget) { return descent.best.overload }
  }
}

// Returns each size within the budget that does better than every smaller one.
internal fn trade_off(groups: [Group], budget: Int, cap: Int) -> List<Point> {
  proved require budget >= groups.sum(group => group.positive_count), all_fit(groups, cap)
  claim is_trade_off(groups, result, budget, cap)
  claim every point in result { is_in_lowest_terms(point.overload) }

  var descent = Descent(groups, cap), points = List<Point>()
  loop {
    decreases budget - descent.entries

    spec best = descent.best
    spec earlier = points
    point = Point { ..descent.best, overload: descent.best.overload.reduced() }
    points.push(point)
    has_improved = descent.improve(budget)
    proof adds_point(
      groups,
      earlier,
      best,
      point,
      if has_improved { descent.entries - 1 } else { budget },
      cap,
    )
    if not has_improved { return points }
    proof fraction.at_most_is_transitive(best.overload, point.overload, descent.best.overload)
  }
}

// The points start at the smallest table and improve in turn. Each can be met, and nothing is
// better until the next one, or after the last one until the budget has run out.
internal spec fn is_trade_off(groups: [Group], points: [Point], budget: Int, cap: Int) -> Bool {
  opaque
  points.size > 0
    and points[0].entries == groups.sum(group => group.positive_count)
    and points[points.size - 1].entries <= budget
    and (every point in points { can_meet(groups, point.overload, point.entries, cap) })
    and (every i in 1..points.size { follows(groups, points[i - 1], points[i], cap) })
    and is_lowest(groups, points[points.size - 1].overload, budget, cap)
}

spec fn follows(groups: [Group], point: Point, next: Point, cap: Int) -> Bool {
  point.entries < next.entries
    and not at_most(point.overload, next.overload)
    and is_lowest(groups, point.overload, next.entries - 1, cap)
}

internal fn fewest_entries(groups: [Group]) -> i128 {
  claim result == groups.sum(group => group.positive_count)

  groups.sum(group => i128(group.positive_count))
}

internal fn exact_table_fits(groups: [Group], budget: Int, cap: Int) -> Bool {
  groups.sum(group => i128(group.total)) <= budget and groups.all(group => group.total <= cap)
}

fn worst_of(overloads: Ranking) -> Fraction {
  claim every score in overloads.scores { at_most(score, result) }
  claim if overloads.scores.size == 0 { result == one } else { overloads.scores.has(result) }

  overloads.leader()?.score else one
}
