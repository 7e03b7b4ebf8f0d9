// Why the descent finds the lowest worst overload of any table that pools only clusters.

part of pooled_descent

import ../fraction { at_most_is_transitive }
import ../group { Group }
import ../pool_rules {
  blocks_need, has_worst, have_one_pattern, may_share, no_block_beats, none_at_size_beats,
  none_smaller_beats, suits,
}
import ../rules { is_within, needs }
import ../selection { is_no_worse, top_is_least, top_is_met, worst_is_on_offer }
import ./exactness { smallest_exact_table_is_best }
import ./pooled_tables {
  lowest_for_a_lower_limit, meets_more_easily, nothing_beats_one, outgrown_cap_pools_nothing,
  serves_with_more,
}
import ./sizes { exact_is_within }

// A cluster's offer is its pool's block, and no smaller block gets below the best overload. It has
// no offer only if no block within the cap does.
spec fn is_tracked(groups: [Group], pool: Pool?, offer: Offer?, best: Fraction, cap: Int) -> Bool {
  match offer {
    none => no_block_beats(groups, best) or none_smaller_beats(groups, cap + 1, best)
    some(own) => pool is some(grown)
      and is_offered(groups, grown, own)
      and own.entries <= cap
      and none_smaller_beats(groups, own.entries, best)
  }
}

spec fn is_offered(groups: [Group], pool: Pool, offer: Offer) -> Bool {
  pool.groups == groups
    and offer.entries == pool.size
    and (pool.size > 0 or offer.overload == one)
    and has_worst(groups, pool.counts, offer.overload)
    and none_at_size_beats(groups, pool.size, offer.overload)
}

spec fn are_tracked(selection: Selection, pools: [Pool?], best: Fraction, cap: Int) -> Bool {
  pools.size == selection.offers.size and every at in 0..pools.size {
    is_tracked(selection.clustering.groups_at(at), pools[at], selection.offers[at], best, cap)
  }
}

spec fn PooledDescent.is_at_best(self) -> Bool {
  @best.entries == @selection.top().entries and @best.overload == @selection.top().overload
}

// This falls whenever a block grows or is withdrawn.
spec fn room_in(offers: [Offer?]) -> Int { offers.sum(offer => room_for(offer)) }

spec fn room_for(offer: Offer?) -> Int {
  claim result >= 0

  if offer is some(own) { Int.max_value() - own.entries + 1 } else { 0 }
}

spec fn counts_of(pool: Pool?) -> List<Int> {
  if pool is some(grown) { grown.counts } else { [] }
}

proof fn tracked_top_is_met(selection: Selection, pools: [Pool?], best: Fraction, cap: Int) {
  require are_tracked(selection, pools, best, cap), selection.top().entries <= Int.max_value()
  claim can_meet_pooled(
    selection.clustering,
    selection.top().overload,
    selection.top().entries,
    cap,
  )

  top_is_met(selection, pools.map(pool => counts_of(pool)), cap)
}

proof fn suited_groups_may_share(groups: [Group], small: [Int], limit: Fraction) {
  require groups.size > 0, suits(groups, small, limit)
  claim may_share(groups)
}

spec fn is_fresh(groups: [Group], pool: Pool?, offer: Offer?) -> Bool {
  match offer {
    none => not may_share(groups)
    some(own) =>
      pool is some(ones) and is_offered(groups, ones, own) and blocks_need(groups, own.entries)
  }
}

proof fn starts_soundly(selection: Selection, pools: [Pool?], cap: Int) {
  require pools.size == selection.offers.size,
    every at in 0..pools.size {
      is_fresh(selection.clustering.groups_at(at), pools[at], selection.offers[at])
    }

  require all_fit(selection.clustering.sharing.distinct, cap)
  require every at in 0..pools.size {
    if pools[at] is some(ones) {
      ones.size == selection.clustering.groups_at(at)[0].positive_count
    }
  }

  claim are_tracked(selection, pools, selection.top().overload, cap)
  claim every entries: Int {
    if can_serve_pooled(selection.clustering, entries, cap) { entries >= selection.top().entries }
  }

  spec tree = selection.clustering
  prove every at in 0..pools.size {
    every rival: List<Int> {
      every limit: Fraction {
        if suits(tree.groups_at(at), rival, limit) {
          selection.offers[at] is some(own)
            and is_no_worse(own.entries, own.overload, rival.sum(), limit)
        }
      }
    }
  } by {
    suited_groups_may_share(tree.groups_at(at), rival, limit)
  }

  prove every entries: Int {
    every limit: Fraction {
      if can_meet_pooled(tree, limit, entries, cap) { entries >= selection.top().entries }
    }
  } by {
    top_is_least(selection, limit, entries, cap)
  }
}

// A better table takes at least as many entries as the one in use, and more unless that's better
// too.
proof fn best_is_lowest(
  selection: Selection,
  pools: [Pool?],
  best: Fraction,
  budget: Int,
  cap: Int,
) {
  require are_tracked(selection, pools, best, cap)
  require at_most(best, one)
    or is_no_worse(budget, best, selection.top().entries, selection.top().overload)
  claim is_lowest_pooled(selection.clustering, best, budget, cap)

  nothing_beats_one(selection.clustering, best, budget, cap)
  prove every limit: Fraction {
    if can_meet_pooled(selection.clustering, limit, budget, cap) { at_most(best, limit) }
  } by {
    if not at_most(best, limit) { top_is_least(selection, limit, budget, cap) }
  }
}

proof fn tracked_for_a_lower_best(
  selection: Selection,
  pools: [Pool?],
  high: Fraction,
  low: Fraction,
  cap: Int,
) {
  require are_tracked(selection, pools, high, cap), at_most(low, high)
  claim are_tracked(selection, pools, low, cap)

  prove every limit: Fraction {
    if at_most(high, limit) { at_most(low, limit) }
  }
}

// The worst block can't get below the best overload at its present size, either.
proof fn worst_must_grow(groups: [Group], pool: Pool?, offer: Offer?, best: Fraction, cap: Int) {
  require is_tracked(groups, pool, offer, best, cap), not at_most(best, one)
  require offer is some(own) and at_most(best, own.overload)
  claim pool is some(worst) and worst.size > 0 and none_smaller_beats(groups, worst.size + 1, best)
  claim if pool is some(worst) and at_most(best, worst.floor) {
    no_block_beats(groups, best) and groups.size != 1
  }

  if pool is some(worst) and offer is some(own) {
    prove every limit: Fraction {
      (if at_most(own.overload, limit) { at_most(best, limit) })
        and if at_most(best, worst.floor) and at_most(worst.floor, limit) { at_most(best, limit) }
    }
  }

  if groups.size == 1 { prove suits(groups, groups[0].weights, one) }
}

// No block within the cap gets the worst group below the best overload, whatever the budget.
proof fn cap_holds_the_best(
  selection: Selection,
  pools: [Pool?],
  best: Fraction,
  budget: Int,
  cap: Int,
) {
  require are_tracked(selection, pools, best, cap), not at_most(best, one)
  require at_most(best, selection.top().overload)
  require selection.top().worst < selection.offers.size
    and selection.offers[selection.top().worst] is some(own)
    and own.entries >= cap
    and selection.clustering.clusters[selection.top().worst].halves is none
  claim is_lowest_pooled(selection.clustering, best, budget, cap)

  spec tree = selection.clustering
  spec at = selection.top().worst
  spec group = tree.clusters[at].from
  worst_is_on_offer(selection, 0)
  worst_must_grow(tree.groups_at(at), pools[at], selection.offers[at], best, cap)
  prove every limit: Fraction {
    if not at_most(best, limit) { not can_meet_pooled(tree, limit, budget, cap) }
  } by {
    outgrown_cap_pools_nothing(tree, 0, group, limit, budget, cap)
  }
}

// If a budget meets a limit, so does the best of that budget, and of any that's larger.
internal proof fn lowest_is_below_any_met(
  clustering: Clustering,
  lowest: Point,
  met: Point,
  cap: Int,
) {
  require is_lowest_pooled(clustering, lowest.overload, lowest.entries, cap),
    met.entries <= lowest.entries
  require can_meet_pooled(clustering, met.overload, met.entries, cap)
  claim at_most(lowest.overload, met.overload)

  meets_more_easily(clustering, met.overload, met.entries, met.overload, lowest.entries, cap)
}

// The points are the whole trade-off before the next one.
spec fn leads_up_to(
  clustering: Clustering,
  points: [Point],
  next: Point,
  goal: Fraction,
  cap: Int,
) -> Bool {
  if points.size == 0 {
    not can_serve_pooled(clustering, next.entries - 1, cap)
  } else {
    are_steps(clustering, points, goal, cap)
      and follows(clustering, points[points.size - 1], next, goal, cap)
  }
}

// The point that's added is the best one, in lowest terms.
proof fn adds_point(
  clustering: Clustering,
  earlier: [Point],
  best: Point,
  point: Point,
  goal: Fraction,
  cap: Int,
) {
  require leads_up_to(clustering, earlier, best, goal, cap), point.entries == best.entries
  require at_most(point.overload, best.overload), at_most(best.overload, point.overload)
  require can_meet_pooled(clustering, best.overload, best.entries, cap),
    is_lowest_pooled(clustering, best.overload, best.entries, cap)
  claim are_steps(clustering, earlier + [point], goal, cap)

  lowest_for_a_lower_limit(clustering, best.overload, point.overload, best.entries, cap)
  meets_more_easily(clustering, best.overload, best.entries, point.overload, best.entries, cap)
}
