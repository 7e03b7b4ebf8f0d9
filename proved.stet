// The spec's promises, stated with just what a caller can see. This file is only here for its
// proofs. Overloads and proportions are spelled out again here, so that a slip in rules.stet shows.
//
// The sections and laws are in the order of "What's proved" in README.md, which names each of them.

import ./clustering { Clustering }
import ./fraction {
  Fraction, at_most, at_most_is_transitive, is_in_lowest_terms, lowest_terms_are_unique,
}
import ./plan { Plan, plan_is_a_table }
import ./proofs/overloads { some_member_has_the_overload, within_a_higher_limit }
import ./proofs/patterns { any_table_makes_a_choice }
import ./proofs/pooled_tables {
  apart_is_a_choice, meets_more_easily, meets_within_a_larger_cap, serves_with_more,
}
import ./proofs/rivals {
  fewest_that_serve, meeting_beats_a_higher_limit, none_beats_the_lowest, only_identical_share,
  same_limits_are_met,
}
import ./problem { Problem }
import ./rules {
  Table, size_of, some_pooled_table_serves, some_table_beats, some_table_meets, some_table_serves,
}
import ./smallweights { fit_budget, fit_budget_pooled, fit_tolerance, fit_tolerance_pooled, no_cap }

// The laws about a given plan require `is_unpooled_for`, `is_pooled_for`, or `is_for`, which means
// either. So they hold of whatever the calls return.
pub proof fn every_plan_is_for_its_request(
  groups: [List<Int>],
  budget: Int,
  tolerance: Fraction,
  cap: Int,
) {
  claim if fit_budget(groups, budget, cap) returns fitted {
    fitted.is_unpooled_for(groups) and fitted.cap == cap
  }

  claim if fit_tolerance(groups, tolerance, cap) returns fitted {
    fitted.is_unpooled_for(groups) and fitted.cap == cap
  }

  claim if fit_budget_pooled(groups, budget, cap) returns fitted {
    fitted.is_pooled_for(groups) and fitted.cap == cap
  }

  claim if fit_tolerance_pooled(groups, tolerance, cap) returns fitted {
    fitted.is_pooled_for(groups) and fitted.cap == cap
  }
}

// ---- A plan keeps to its limits ----

pub proof fn entries_never_exceed_the_budget(groups: [List<Int>], budget: Int, cap: Int) {
  claim if fit_budget(groups, budget, cap) returns fitted { fitted.entries <= budget }
  claim if fit_budget_pooled(groups, budget, cap) returns fitted { fitted.entries <= budget }
}

// This is positive if the member's overload is above the limit, and 0 if it's exactly the limit.
spec fn excess(precise: [Int], small: [Int], member: Int, limit: Fraction) -> Int {
  require 0 <= member < precise.size, small.size == precise.size

  small[member] * precise.sum() * limit.denominator
    - limit.numerator * (precise[member] * small.sum())
}

pub proof fn no_member_gets_more_than_is_tolerated(
  groups: [List<Int>],
  tolerance: Fraction,
  group: Size,
  member: Size,
  cap: Int,
) {
  require group < groups.size, member < groups[group].size
  claim if fit_tolerance(groups, tolerance, cap) returns fitted {
    excess(groups[group], fitted.weights(group), member, tolerance) <= 0
  }

  claim if fit_tolerance_pooled(groups, tolerance, cap) returns fitted {
    excess(groups[group], fitted.weights(group), member, tolerance) <= 0
  }

  if fit_tolerance(groups, tolerance, cap) returns fitted {
    members_are_within(groups, fitted, tolerance, group, member)
  }

  if fit_tolerance_pooled(groups, tolerance, cap) returns fitted {
    members_are_within(groups, fitted, tolerance, group, member)
  }
}

proof fn members_are_within(
  groups: [List<Int>],
  fitted: Plan,
  limit: Fraction,
  group: Size,
  member: Size,
) {
  require fitted.is_for(groups), at_most(fitted.overload, limit)
  require group < groups.size, member < groups[group].size
  claim excess(groups[group], fitted.weights(group), member, limit) <= 0

  spec own = fitted.overload_of(group)
  at_most_is_transitive(own, fitted.blocks[fitted.block_of(group)].overload, fitted.overload)
  within_a_higher_limit(groups[group], fitted.weights(group), own, limit)
}

spec fn has_no_block_above(fitted: Plan, cap: Int) -> Bool {
  every block in fitted.blocks { block.weights.sum() <= cap }
}

pub proof fn no_block_is_above_the_cap(
  groups: [List<Int>],
  budget: Int,
  tolerance: Fraction,
  cap: Int,
) {
  claim if fit_budget(groups, budget, cap) returns fitted { has_no_block_above(fitted, cap) }
  claim if fit_tolerance(groups, tolerance, cap) returns fitted { has_no_block_above(fitted, cap) }
  claim if fit_budget_pooled(groups, budget, cap) returns fitted { has_no_block_above(fitted, cap) }
  claim if fit_tolerance_pooled(groups, tolerance, cap) returns fitted {
    has_no_block_above(fitted, cap)
  }
}

// So without a cap, the claims about the tables that keep to one are about every table.
pub proof fn no_cap_rules_out_no_table(groups: [List<Int>], rival: Table) {
  require rival.serves_pooled(groups), size_of(rival.blocks) <= Int.max_value()
  claim rules.is_capped(rival.blocks, no_cap)
}

// So groups only share if their positive weights are in the same positions.
pub proof fn only_zero_weights_get_no_entries(
  groups: [List<Int>],
  fitted: Plan,
  group: Size,
  member: Size,
) {
  require fitted.is_for(groups), group < groups.size, member < groups[group].size
  claim fitted.group_count() == groups.size and fitted.weights(group).size == groups[group].size
  claim if groups[group][member] == 0 {
    fitted.weights(group)[member] == 0
  } else {
    fitted.weights(group)[member] >= 1
  }
}

// ---- A plan's numbers are exact ----

pub proof fn each_block_is_used_and_paid_for_once(groups: [List<Int>], fitted: Plan) {
  require fitted.is_for(groups)
  claim fitted.entries == fitted.blocks.sum(block => block.weights.sum())
  claim every block in fitted.blocks { block.entries == block.weights.sum() }
  claim every at in 0..fitted.blocks.size {
    any group in 0..groups.size { fitted.block_of(group) == at }
  }
}

pub proof fn a_groups_overload_is_exact(groups: [List<Int>], fitted: Plan, group: Size) {
  require fitted.is_for(groups), group < groups.size

  spec precise = groups[group]
  spec small = fitted.weights(group)
  spec own = fitted.overload_of(group)

  claim small == fitted.blocks[fitted.block_of(group)].weights and is_in_lowest_terms(own)
  claim every member in 0..precise.size { excess(precise, small, member, own) <= 0 }
  claim if precise.sum() == 0 {
    own.numerator == own.denominator
  } else {
    any member in 0..precise.size {
      precise[member] > 0 and excess(precise, small, member, own) == 0
    }
  }

  if precise.sum() != 0 { some_member_has_the_overload(precise, small, own) }
}

pub proof fn a_blocks_overload_is_its_worst_groups(groups: [List<Int>], fitted: Plan, at: Size) {
  require fitted.is_for(groups), at < fitted.blocks.size
  claim every group in 0..groups.size {
    if fitted.block_of(group) == at {
      not fitted.overload_of(group).exceeds(fitted.blocks[at].overload)
    }
  }

  claim any group in 0..groups.size {
    fitted.block_of(group) == at and fitted.overload_of(group) == fitted.blocks[at].overload
  }

  claim if fitted.is_unpooled_for(groups) {
    every group in 0..groups.size {
      fitted.overload_of(group) == fitted.blocks[fitted.block_of(group)].overload
    }
  }

  if fitted.is_unpooled_for(groups) and fitted.positions.find(at) is some(first) {
    prove fitted.block_of(first) == at and fitted.overload_of(first) == fitted.blocks[at].overload
  }
}

pub proof fn a_plans_overload_is_its_worst_blocks(groups: [List<Int>], fitted: Plan) {
  require fitted.is_for(groups), groups.size > 0
  claim every block in fitted.blocks { not block.overload.exceeds(fitted.overload) }
  claim any block in fitted.blocks { block.overload == fitted.overload }

  // No group is below 1, so if the plan's overload is 1, then so is the first group's block's.
  if fitted.overload == fraction.one {
    spec block = fitted.blocks[fitted.block_of(0)]
    at_most_is_transitive(fraction.one, fitted.overload_of(0), block.overload)
    lowest_terms_are_unique(block.overload, fitted.overload)
  }
}

// Every call that returns a fraction claims that it's in lowest terms.
pub proof fn equality_compares_values(a: Fraction, b: Fraction) {
  require is_in_lowest_terms(a), is_in_lowest_terms(b)
  claim (a == b) == (a.numerator * b.denominator == b.numerator * a.denominator)

  if at_most(a, b) and at_most(b, a) { lowest_terms_are_unique(a, b) }
}

// ---- Which groups share a block ----

spec fn have_the_same_proportions(a: [Int], b: [Int]) -> Bool {
  a.size == b.size
    and (a.sum() == 0) == (b.sum() == 0)
    and every member in 0..a.size { a[member] * b.sum() == b[member] * a.sum() }
}

pub proof fn identical_groups_share_a_block(groups: [List<Int>], fitted: Plan, a: Size, b: Size) {
  require fitted.is_for(groups), a < groups.size, b < groups.size
  claim if have_the_same_proportions(groups[a], groups[b]) {
    fitted.block_of(a) == fitted.block_of(b)
  }
}

pub proof fn only_identical_groups_share_unpooled(
  groups: [List<Int>],
  fitted: Plan,
  a: Size,
  b: Size,
) {
  require fitted.is_unpooled_for(groups), a < groups.size, b < groups.size
  claim if fitted.block_of(a) == fitted.block_of(b) {
    have_the_same_proportions(groups[a], groups[b])
  }

  only_identical_share(groups, fitted.sharing())
}

pub proof fn no_two_pooled_blocks_are_alike(groups: [List<Int>], fitted: Plan, a: Size, b: Size) {
  require fitted.is_pooled_for(groups), b < a < fitted.blocks.size
  claim not have_the_same_proportions(fitted.blocks[a].weights, fitted.blocks[b].weights)
}

pub proof fn blocks_come_in_the_order_of_their_groups(
  groups: [List<Int>],
  fitted: Plan,
  group: Size,
) {
  require fitted.is_for(groups), group < groups.size
  claim every at in 0..fitted.block_of(group) {
    any earlier in 0..group { fitted.block_of(earlier) == at }
  }
}

// ---- How good a plan is ----

pub proof fn a_budget_gets_the_best_table(groups: [List<Int>], budget: Int, cap: Int) {
  claim if fit_budget(groups, budget, cap) returns fitted {
    not some_table_beats(groups, fitted.overload, budget, cap)
      and not some_table_meets(groups, fitted.overload, fitted.entries - 1, cap)
  }
}

pub proof fn a_budget_below_a_pooled_plan_does_worse(
  groups: [List<Int>],
  budget: Int,
  smaller: Int,
  cap: Int,
) {
  claim if fit_budget_pooled(groups, budget, cap) returns fitted
      and smaller < fitted.entries
      and fit_budget_pooled(groups, smaller, cap) returns other {
    other.overload.exceeds(fitted.overload)
  }

  if fit_budget_pooled(groups, budget, cap) returns fitted
      and smaller < fitted.entries
      and fit_budget_pooled(groups, smaller, cap) returns other
      and Clustering.of(groups) returns clustered
      and at_most(other.overload, fitted.overload) {
    meets_more_easily(clustered, other.overload, smaller, fitted.overload, fitted.entries - 1, cap)
  }
}

pub proof fn a_tolerance_gets_the_smallest_table(
  groups: [List<Int>],
  tolerance: Fraction,
  cap: Int,
) {
  claim if fit_tolerance(groups, tolerance, cap) returns fitted {
    not some_table_meets(groups, tolerance, fitted.entries - 1, cap)
  }
}

// So a looser tolerance never takes more entries, and nor does the overload that a budget gave.
pub proof fn a_tolerance_that_a_plan_meets_takes_no_more_entries(
  groups: [List<Int>],
  fitted: Plan,
  tolerance: Fraction,
) {
  require fitted.is_unpooled_for(groups), not fitted.overload.exceeds(tolerance)
  claim fit_tolerance(groups, tolerance, fitted.cap).entries <= fitted.entries

  plan_is_a_table(fitted, groups, tolerance, fitted.entries)
}

pub proof fn pooling_never_costs_overload(groups: [List<Int>], budget: Int, cap: Int) {
  claim if fit_budget(groups, budget, cap) returns apart {
    fit_budget_pooled(groups, budget, cap) returns pooled
      and not pooled.overload.exceeds(apart.overload)
  }

  if fit_budget(groups, budget, cap) returns apart and Clustering.of(groups) returns clustered {
    plan_is_a_table(apart, groups, apart.overload, budget)
    same_limits_are_met(groups, clustered.sharing, apart.overload, budget, cap)
    apart_is_a_choice(clustered, apart.overload, budget, cap)
  }
}

pub proof fn pooling_never_costs_entries(groups: [List<Int>], tolerance: Fraction, cap: Int) {
  claim if fit_tolerance(groups, tolerance, cap) returns apart {
    fit_tolerance_pooled(groups, tolerance, cap) returns pooled and pooled.entries <= apart.entries
  }

  if fit_tolerance(groups, tolerance, cap) returns apart {
    if fit_tolerance_pooled(groups, tolerance, cap) returns pooled
        and pooled.entries > apart.entries {
      plan_is_a_table(apart, groups, tolerance, pooled.entries - 1)
    }
  }
}

pub proof fn a_block_is_the_best_of_its_size(groups: [List<Int>], fitted: Plan, group: Size) {
  require fitted.is_unpooled_for(groups), group < groups.size
  claim rules.is_lowest_at(groups[group], fitted.weights(group).sum(), fitted.overload_of(group))
}

// If the later member's last entry went to the earlier one, that one would have more for its weight
// than the later one has now.
pub proof fn the_earlier_member_wins_a_tie(
  groups: [List<Int>],
  fitted: Plan,
  group: Size,
  earlier: Size,
  later: Size,
) {
  require fitted.is_unpooled_for(groups), group < groups.size, earlier < later < groups[group].size

  spec small = fitted.weights(group)

  claim if small[later] > 1 {
    (small[earlier] + 1) * groups[group][later] > small[later] * groups[group][earlier]
  }
}

// This holds of all the members, and not just the one that sets the overload.
pub proof fn no_member_is_more_than_an_entry_behind_another(
  groups: [List<Int>],
  fitted: Plan,
  group: Size,
  member: Size,
  other: Size,
) {
  require fitted.is_unpooled_for(groups), group < groups.size
  require member < groups[group].size, other < groups[group].size

  spec precise = groups[group]
  spec small = fitted.weights(group)

  claim if small[other] > 1 {
    (small[member] + 1) * precise[other] >= small[other] * precise[member]
  }

  claim if precise[member] == precise[other] { small[member] + 1 >= small[other] }
  claim if precise[member] > precise[other] { small[member] >= small[other] }
}

// ---- More room is never worse ----

pub proof fn a_larger_budget_is_never_worse(
  groups: [List<Int>],
  smaller: Int,
  larger: Int,
  cap: Int,
) {
  require smaller <= larger
  claim if fit_budget(groups, smaller, cap) returns before {
    fit_budget(groups, larger, cap) returns after and not after.overload.exceeds(before.overload)
  }

  claim if fit_budget_pooled(groups, smaller, cap) returns before {
    fit_budget_pooled(groups, larger, cap) returns after
      and not after.overload.exceeds(before.overload)
  }

  if fit_budget(groups, smaller, cap) returns before
      and fit_budget(groups, larger, cap) returns after {
    plan_is_a_table(before, groups, before.overload, larger)
    if not at_most(after.overload, before.overload) {
      meeting_beats_a_higher_limit(groups, before.overload, after.overload, larger, cap)
    }
  }

  if fit_budget_pooled(groups, smaller, cap) returns before
      and Clustering.of(groups) returns clustered {
    meets_more_easily(clustered, before.overload, smaller, before.overload, larger, cap)
  }
}

pub proof fn a_larger_cap_is_never_worse(
  groups: [List<Int>],
  budget: Int,
  smaller: Int,
  larger: Int,
) {
  require smaller <= larger
  claim if fit_budget(groups, budget, smaller) returns before {
    fit_budget(groups, budget, larger) returns after and not after.overload.exceeds(before.overload)
  }

  claim if fit_budget_pooled(groups, budget, smaller) returns before {
    fit_budget_pooled(groups, budget, larger) returns after
      and not after.overload.exceeds(before.overload)
  }

  if fit_budget(groups, budget, smaller) returns before
      and fit_budget(groups, budget, larger) returns after
      and not at_most(after.overload, before.overload) {
    plan_is_a_table(before, groups, before.overload, budget)
    meeting_beats_a_higher_limit(groups, before.overload, after.overload, budget, larger)
  }

  if fit_budget_pooled(groups, budget, smaller) returns before
      and Clustering.of(groups) returns clustered {
    meets_within_a_larger_cap(clustered, before.overload, budget, smaller, larger)
  }
}

// ---- The trade-off ----

pub proof fn the_trade_off_runs_from_the_smallest_table_to_the_plan(
  groups: [List<Int>],
  fitted: Plan,
) {
  require fitted.is_unpooled_for(groups)
  claim if fitted.trade_off() returns points {
    points.last() is some(last)
      and last.entries == fitted.entries
      and last.overload == fitted.overload
      and not some_table_serves(groups, points[0].entries - 1)
  }

  fewest_that_serve(groups, fitted.sharing())
}

// The first point is at the least budget that's accepted. Each one is lower than the one before,
// and just the last is as good as the plan.
pub proof fn the_pooled_trade_off_runs_from_the_smallest_table_to_the_plan(
  groups: [List<Int>],
  fitted: Plan,
  budget: Int,
) {
  require fitted.is_pooled_for(groups)
  claim if fitted.trade_off() returns points {
    points.last() is some(last)
      and not last.overload.exceeds(fitted.overload)
      and (if budget < points[0].entries { fit_budget_pooled(groups, budget, fitted.cap) fails })
      and every at in 1..points.size {
        points[at - 1].entries < points[at].entries
          and points[at - 1].overload.exceeds(points[at].overload)
          and points[at - 1].overload.exceeds(fitted.overload)
      }
  }

  if fitted.trade_off() returns points
      and budget < points[0].entries
      and Clustering.of(groups) returns clustered {
    serves_with_more(clustered, budget, points[0].entries - 1, fitted.cap)
  }
}

// A table has each point's size and overload. None does better until the next point, which does.
pub proof fn the_trade_off_has_just_the_sizes_that_help(
  groups: [List<Int>],
  fitted: Plan,
  at: Size,
) {
  require fitted.is_unpooled_for(groups)
  claim if fitted.trade_off() returns points and points.get(at) is some(point) {
    some_table_meets(groups, point.overload, point.entries, fitted.cap)
      and if points.get(at + 1) is some(next) {
        point.entries < next.entries
          and point.overload.exceeds(next.overload)
          and not some_table_beats(groups, point.overload, next.entries - 1, fitted.cap)
      } else {
        not some_table_beats(groups, point.overload, point.entries, fitted.cap)
      }
  }

  if fitted.trade_off() returns points and points.get(at) is some(point) {
    spec until = if points.get(at + 1) is some(next) { next.entries - 1 } else { fitted.entries }
    same_limits_are_met(groups, fitted.sharing(), point.overload, point.entries, fitted.cap)
    none_beats_the_lowest(groups, fitted.sharing(), point.overload, until, fitted.cap)
  }
}

// A point's size gives just its overload with the same cap, and so does every budget until the next
// point.
pub proof fn each_point_is_what_its_budget_gives(
  groups: [List<Int>],
  fitted: Plan,
  at: Size,
  budget: Int,
) {
  require fitted.is_unpooled_for(groups)
  claim if fitted.trade_off() returns points
      and points.get(at) is some(point)
      and (budget == point.entries
        or (points.get(at + 1) is some(next) and point.entries < budget < next.entries)) {
    fit_budget(groups, budget, fitted.cap) returns again and again.overload == point.overload
  }

  the_trade_off_has_just_the_sizes_that_help(groups, fitted, at)
  if fitted.trade_off() returns points
      and points.get(at) is some(point)
      and (budget == point.entries
        or (points.get(at + 1) is some(next) and point.entries < budget < next.entries))
      and fit_budget(groups, budget, fitted.cap) returns again {
    plan_is_a_table(again, groups, again.overload, budget)
    if not at_most(again.overload, point.overload) {
      meeting_beats_a_higher_limit(groups, point.overload, again.overload, budget, fitted.cap)
    } else if not at_most(point.overload, again.overload) {
      meeting_beats_a_higher_limit(groups, again.overload, point.overload, budget, fitted.cap)
    } else {
      lowest_terms_are_unique(again.overload, point.overload)
    }
  }
}

// A point's size gives just its overload, and so does every budget until the next point.
pub proof fn each_pooled_point_is_what_its_budget_gives(
  groups: [List<Int>],
  fitted: Plan,
  at: Size,
  budget: Int,
) {
  require fitted.is_pooled_for(groups)
  claim if fitted.trade_off() returns points
      and points.get(at) is some(point)
      and (budget == point.entries
        or (points.get(at + 1) is some(next) and point.entries < budget < next.entries)) {
    fit_budget_pooled(groups, budget, fitted.cap) returns again and again.overload == point.overload
  }

  if fitted.trade_off() returns points
      and points.get(at) is some(point)
      and Clustering.of(groups) returns clustered
      and (budget == point.entries
        or (points.get(at + 1) is some(next) and point.entries < budget < next.entries)) {
    meets_more_easily(clustered, point.overload, point.entries, point.overload, budget, fitted.cap)
    if fit_budget_pooled(groups, budget, fitted.cap) returns again {
      spec until = if points.get(at + 1) is some(after) { after.entries - 1 } else { budget }
      meets_more_easily(clustered, again.overload, budget, again.overload, until, fitted.cap)
      lowest_terms_are_unique(again.overload, point.overload)
    }
  }
}

// ---- Refusals ----

// A plan is such a table, so a budget is refused just when there's none.
pub proof fn a_pooled_budget_is_accepted_if_any_table_fits(
  groups: [List<Int>],
  budget: Int,
  cap: Int,
) {
  require rules.are_acceptable(groups), cap >= 1, some_pooled_table_serves(groups, budget, cap)
  claim fit_budget_pooled(groups, budget, cap) succeeds

  rivals.members_fit_any_table(groups, budget, cap)
  if Clustering.of(groups) returns clustered {
    any_table_makes_a_choice(groups, clustered, budget, cap)
  }
}

pub proof fn the_budget_that_a_refusal_asks_for_is_the_least(
  groups: [List<Int>],
  refused: Int,
  budget: Int,
  cap: Int,
) {
  claim if fit_budget(groups, refused, cap) fails :too_few_entries(fewest) {
    (fit_budget(groups, budget, cap) succeeds) == (budget >= fewest)
  }

  claim if fit_budget_pooled(groups, refused, cap) fails :too_few_entries(fewest) {
    (fit_budget_pooled(groups, budget, cap) succeeds) == (budget >= fewest)
  }

  if fit_budget_pooled(groups, refused, cap) fails :too_few_entries(fewest)
      and Clustering.of(groups) returns clustered {
    if budget >= fewest {
      serves_with_more(clustered, fewest, budget, cap)
    } else {
      serves_with_more(clustered, budget, fewest - 1, cap)
    }
  }
}

pub proof fn a_cap_below_one_is_refused(
  groups: [List<Int>],
  budget: Int,
  tolerance: Fraction,
  cap: Int,
) {
  require cap < 1, tolerance.numerator >= tolerance.denominator
  claim fit_budget(groups, budget, cap) fails :cap_below_one
  claim fit_tolerance(groups, tolerance, cap) fails :cap_below_one
  claim fit_budget_pooled(groups, budget, cap) fails :cap_below_one
  claim fit_tolerance_pooled(groups, tolerance, cap) fails :cap_below_one
}

spec fn is_about_the_cap(refusal: Problem) -> Bool {
  refusal is :cap_below_one | :cap_too_small(_) | :tolerance_beyond_cap
}

pub proof fn no_cap_is_never_refused(groups: [List<Int>], budget: Int, tolerance: Fraction) {
  claim if fit_budget(groups, budget) fails refusal { not is_about_the_cap(refusal) }
  claim if fit_tolerance(groups, tolerance) fails refusal { not is_about_the_cap(refusal) }
  claim if fit_budget_pooled(groups, budget) fails refusal { not is_about_the_cap(refusal) }
  claim if fit_tolerance_pooled(groups, tolerance) fails refusal { not is_about_the_cap(refusal) }

  prove every precise in groups {
    if rules.is_acceptable(precise) and at_most(fraction.one, tolerance) {
      rules.is_within(precise, precise, tolerance)
    }
  }
}
