// Lowers the worst overload of pooled groups, as descent.stet does for groups that are apart.
//
// Every cluster has a block, and the smallest table among those is the one in use. New entries go
// to that table's worst block. A block that outgrows its halves' gives way to them, and comes back
// if they outgrow it in turn. One that can't grow for the cap gives way for good, and if it has no
// halves, then nothing can lower the worst overload.

part proofs/pooled_descent

import ./clustering { Clustering }
import ./descent { Point, exact_table_fits, exact_table_meets }
import ./fraction { Fraction, at_most, is_in_lowest_terms, one }
import ./pool { Pool }
import ./pool_rules { can_meet_pooled, can_serve_pooled, is_lack_of_room, is_lowest_pooled }
import ./pooled_tolerance { smallest_table }
import ./problem { Problem }
import ./search_rules { all_fit }
import ./selection { Offer, SelectedTable, Selection }

type PooledDescent {
  pools: List<Pool?>,  // For each cluster, unless its groups may not share.
  selection: Selection,
  cap: Int,
  best: Point,  // Where the worst overload last fell. The fraction isn't in lowest terms.
}
  claim are_tracked(@selection, @pools, @best.overload, @cap)
  claim can_meet_pooled(@selection.clustering, @best.overload, @best.entries, @cap)
  claim is_lowest_pooled(@selection.clustering, @best.overload, @best.entries, @cap)
  claim not can_meet_pooled(@selection.clustering, @best.overload, @best.entries - 1, @cap)

// Starts with the smallest pooled table.
fn PooledDescent.new(clustering: Clustering, cap: Int) -> PooledDescent fails Problem {
  proved require all_fit(clustering.sharing.distinct, cap)
  claim succeeds == can_serve_pooled(clustering, Int.max_value(), cap)
  claim if fails { fails :table_too_large }
  claim if succeeds {
    result.selection.clustering == clustering
      and result.cap == cap
      and result.is_at_best()
      and result.best.entries >= 0
      and every entries: Int {
        if can_serve_pooled(clustering, entries, cap) { entries >= result.best.entries }
      }
  }

  pools = List.filled_by(clustering.clusters.size, at => Pool.of(clustering.groups_of(at)))
  selection = Selection(clustering, pools.map(pool => offer_of(pool)))
  proof starts_soundly(selection, pools, cap)

  // No machine holds enough weights for this to fail, but their types allow it.
  entries = Int.of(selection.top().entries) else fail :table_too_large
  best = Point { entries, overload: selection.top().overload }
  proof tracked_top_is_met(selection, pools, best.overload, cap)
  proof best_is_lowest(selection, pools, best.overload, entries, cap)
  proof meets_more_easily(clustering, best.overload, entries, best.overload, Int.max_value(), cap)
  PooledDescent { pools, selection, cap, best }
}

// Adds entries until the worst overload is lower than it has been. Returns false if that can't be
// done within the budget and the cap.
fn PooledDescent.improve(edit self, budget: Int) -> Bool {
  proved require @is_at_best()
  claim @selection.clustering == old @selection.clustering and @cap == old @cap
  claim if result {
    @is_at_best()
      and old @best.entries < @best.entries <= budget
      and not at_most(old @best.overload, @best.overload)
      and is_lowest_pooled(@selection.clustering, old @best.overload, @best.entries - 1, @cap)
  } else {
    @best == old @best and is_lowest_pooled(@selection.clustering, @best.overload, budget, @cap)
  }

  while @selection.top().entries < budget and @best.overload.exceeds(one) {
    invariant @selection.top().entries > budget
      or at_most(@best.overload, @selection.top().overload)
    decreases room_in(@selection.offers)

    if @is_held_by_cap() {
      proof cap_holds_the_best(@selection, @pools, @best.overload, budget, @cap)
      return false
    }

    @grow_worst()
    top = @selection.top()
    if top.entries <= budget and @best.overload.exceeds(top.overload) {
      proof tracked_top_is_met(@selection, @pools, @best.overload, @cap)
      proof best_is_lowest(@selection, @pools, @best.overload, top.entries - 1, @cap)
      proof tracked_for_a_lower_best(@selection, @pools, @best.overload, top.overload, @cap)
      proof best_is_lowest(@selection, @pools, top.overload, top.entries, @cap)
      @best = Point { entries: Int(top.entries), overload: top.overload }
      prove old @best.entries < @best.entries by {
        if @best.entries <= old @best.entries {
          lowest_is_below_any_met(@selection.clustering, old @best, @best, @cap)
        }
      }

      return true
    }
  }

  proof best_is_lowest(@selection, @pools, @best.overload, budget, @cap)
  false
}

// Whether the worst block is a single group's, and at the cap.
fn PooledDescent.is_held_by_cap(self) -> Bool {
  proved require not at_most(@selection.top().overload, one)

  at = @selection.top().worst
  proof worst_is_on_offer(@selection, 0)
  @selection.offers[at] is some(own)
    and own.entries >= @cap
    and @selection.clustering.clusters[at].halves is none
}

// A block is withdrawn if it's at the cap, or its groups are too far apart to beat the best.
fn PooledDescent.grow_worst(edit self) {
  proved require not at_most(@best.overload, one),
    at_most(@best.overload, @selection.top().overload)
  proved require @selection.top().entries < Int.max_value(), not @is_held_by_cap()
  claim @selection.clustering == old @selection.clustering
    and @cap == old @cap
    and @best == old @best
  claim room_in(@selection.offers) < room_in(old @selection.offers)

  at = @selection.top().worst
  proof worst_is_on_offer(@selection, 0)
  proof worst_must_grow(
    @selection.clustering.groups_at(at),
    @pools[at],
    @selection.offers[at],
    @best.overload,
    @cap,
  )
  edit pool = @pools[at] else panic("an overload above 1 is some block's")
  if pool.size < @cap and @best.overload.exceeds(pool.floor) {
    grow_toward(edit pool, @best.overload, @cap)
    @selection.set_offer(at, offer_of(@pools[at]))
  } else {
    @selection.set_offer(at, none)
  }
}

// Grows a block until it beats the best overload. Offering each size on the way would update every
// cluster above it each time. It stops after an eighth, since its halves may be smaller by then.
fn grow_toward(edit pool: Pool, best: Fraction, cap: Int) {
  proved require 0 < pool.size < cap, none_smaller_beats(pool.groups, pool.size + 1, best)
  claim pool.groups == old pool.groups and old pool.size < pool.size <= cap
  claim none_smaller_beats(pool.groups, pool.size, best)

  last_size = pool.size + min(pool.size / 8, cap - pool.size)
  pool.grow()
  while pool.size < last_size and not best.exceeds(pool.overload()) {
    invariant none_smaller_beats(pool.groups, pool.size, best)
    decreases cap - pool.size

    pool.grow()
  }
}

fn offer_of(pool: Pool?) -> Offer? {
  claim (result is none) == (pool is none)
  claim if pool is some(grown) and result is some(offer) { is_offered(grown.groups, grown, offer) }

  pool.map(found => Offer { entries: found.size, overload: found.overload() })
}

// Returns the lowest worst overload within the budget, and the least budget that gives it.
fn best_point(clustering: Clustering, budget: Int, cap: Int) -> Point fails Problem {
  proved require all_fit(clustering.sharing.distinct, cap)
  claim succeeds == can_serve_pooled(clustering, budget, cap)
  claim if succeeds {
    result.entries <= budget
      and can_meet_pooled(clustering, result.overload, result.entries, cap)
      and is_lowest_pooled(clustering, result.overload, budget, cap)
  }

  claim if fails refusal { is_lack_of_room(clustering, budget, refusal, cap) }

  var descent = PooledDescent(clustering, cap)
  if budget < descent.best.entries { fail :too_few_entries(descent.best.entries) }
  proof serves_with_more(clustering, descent.best.entries, budget, cap)
  loop {
    decreases budget - descent.best.entries

    if not descent.improve(budget) { return descent.best }
  }
}

// Returns the table with the lowest worst overload within the budget, of those that pool only
// clusters.
internal fn best_table(clustering: Clustering, budget: Int, cap: Int) -> SelectedTable
    fails Problem {
  proved require all_fit(clustering.sharing.distinct, cap)
  claim succeeds == can_serve_pooled(clustering, budget, cap)
  claim if fails refusal { is_lack_of_room(clustering, budget, refusal, cap) }
  claim if succeeds { result.is_best_of(clustering, budget, cap) }

  // This saves a caller who has more than enough room from waiting for the whole descent.
  if exact_table_fits(clustering.sharing.distinct, budget, cap) {
    proof exact_table_meets(clustering.sharing.distinct, Int.max_value(), cap)
    exact = smallest_table(clustering, one, cap)
    proof smallest_exact_table_is_best(clustering, exact.overload, exact.entries, budget, cap)
    proof serves_with_more(clustering, exact.entries, budget, cap)
    return exact
  }

  descend(clustering, budget, cap)
}

// `best_point` goes past the best table before it knows that there's no better one, so this takes a
// second descent to stop there.
fn descend(clustering: Clustering, budget: Int, cap: Int) -> SelectedTable fails Problem {
  proved require all_fit(clustering.sharing.distinct, cap)
  claim succeeds == can_serve_pooled(clustering, budget, cap)
  claim if fails refusal { is_lack_of_room(clustering, budget, refusal, cap) }
  claim if succeeds { result.is_best_of(clustering, budget, cap) }

  goal = best_point(clustering, budget, cap)
  proof serves_with_more(clustering, goal.entries, Int.max_value(), cap)
  var descent = PooledDescent(clustering, cap)
  while descent.best.overload.exceeds(goal.overload) {
    invariant descent.selection.clustering == clustering
      and descent.cap == cap
      and descent.is_at_best()
    invariant descent.best.entries <= goal.entries
    decreases goal.entries - descent.best.entries

    if not descent.improve(goal.entries) { panic("the goal was reached before") }
  }

  proof lowest_for_a_lower_limit(clustering, goal.overload, descent.best.overload, budget, cap)
  descent.selection.table(descent.pools.map(pool => pool?.counts else []))
}

// Returns each budget that does better than every smaller one, until one is as good as the goal.
internal fn trade_off(clustering: Clustering, goal: Point, cap: Int) -> List<Point> {
  proved require all_fit(clustering.sharing.distinct, cap)
  proved require can_meet_pooled(clustering, goal.overload, goal.entries, cap)
  claim is_trade_off(clustering, result, goal.overload, cap)
  claim every point in result { is_in_lowest_terms(point.overload) }

  proof serves_with_more(clustering, goal.entries, Int.max_value(), cap)
  var descent = PooledDescent(clustering, cap) catch _ { panic("the goal's table fits in an Int") }
  var points = List<Point>()
  loop {
    decreases goal.entries - descent.best.entries

    spec best = descent.best
    point = Point { ..descent.best, overload: descent.best.overload.reduced() }
    proof adds_point(clustering, points, best, point, goal.overload, cap)
    proof at_most_is_transitive(point.overload, best.overload, goal.overload)
    points.push(point)
    if not descent.best.overload.exceeds(goal.overload) { return points }
    if not descent.improve(goal.entries) { panic("some table meets the goal") }
  }
}

// The points start at the smallest table, and end with the first that's as good as the goal.
internal spec fn is_trade_off(
  clustering: Clustering,
  points: [Point],
  goal: Fraction,
  cap: Int,
) -> Bool {
  points.size > 0
    and are_steps(clustering, points, goal, cap)
    and at_most(points[points.size - 1].overload, goal)
}

// Each point is the best for its size, and nothing is better until the next one.
spec fn are_steps(clustering: Clustering, points: [Point], goal: Fraction, cap: Int) -> Bool {
  opaque
  points.size > 0
    and not can_serve_pooled(clustering, points[0].entries - 1, cap)
    and (every point in points {
      can_meet_pooled(clustering, point.overload, point.entries, cap)
        and is_lowest_pooled(clustering, point.overload, point.entries, cap)
    })
    and every i in 1..points.size { follows(clustering, points[i - 1], points[i], goal, cap) }
}

spec fn follows(
  clustering: Clustering,
  point: Point,
  next: Point,
  goal: Fraction,
  cap: Int,
) -> Bool {
  point.entries < next.entries
    and not at_most(point.overload, next.overload)
    and not at_most(point.overload, goal)
    and is_lowest_pooled(clustering, point.overload, next.entries - 1, cap)
}
