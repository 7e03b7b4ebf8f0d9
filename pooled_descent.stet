// Lowers the worst overload of pooled groups, as descent.stet does for groups that are apart.
//
// Every cluster has a block, and the smallest table among those is the one in use. Each entry goes
// to that table's worst block. A block that outgrows its halves' gives way to them, and comes back
// if they outgrow it in turn.

import ./clustering { Clustering }
import ./descent { Point }
import ./fraction { Fraction, one }
import ./pool { Pool }
import ./problem { Problem }
import ./selection { Selection }

type PooledDescent {
  pools: List<Pool?>,  // For each cluster, unless its groups may not share.
  selection: Selection,
  best: Point,  // Where the worst overload last fell. The fraction isn't in lowest terms.
}

// Starts with the smallest pooled table.
fn PooledDescent.new(clustering: Clustering) -> PooledDescent fails Problem {
  pools = List.filled_by(clustering.clusters.size, at => Pool.of(clustering.groups_of(at)))
  selection = Selection(clustering, pools.map(pool => offer_of(pool)))

  // No machine holds enough weights for this to fail, but their types allow it.
  entries = Int.of(selection.top().entries) else fail :table_too_large
  best = Point { entries, overload: selection.top().overload }
  PooledDescent { pools, selection, best }
}

// Adds entries until the worst overload is lower than it has been. Returns false if that can't be
// done within the budget.
fn PooledDescent.improve(edit self, budget: Int) -> Bool {
  while @selection.top().entries < budget and @best.overload.exceeds(one) {
    @grow_worst()
    top = @selection.top()
    if top.entries <= budget and @best.overload.exceeds(top.overload) {
      @best = Point { entries: Int(top.entries), overload: top.overload }
      return true
    }
  }

  false
}

// A block whose groups are too far apart to beat the best is withdrawn, and doesn't grow.
fn PooledDescent.grow_worst(edit self) {
  at = @selection.top().worst
  edit pool = @pools[at] else panic("an overload above 1 is some block's")
  if @best.overload.exceeds(pool.floor) {
    pool.grow()
    @selection.set_offer(at, offer_of(@pools[at]))
  } else {
    @selection.set_offer(at, none)
  }
}

fn offer_of(pool: Pool?) -> Point? {
  pool.map(found => Point { entries: found.size, overload: found.overload() })
}

// Returns the lowest worst overload within the budget, and the least budget that gives it.
internal fn best_point(clustering: Clustering, budget: Int) -> Point fails Problem {
  var descent = PooledDescent(clustering)
  if budget < descent.best.entries { fail :too_few_entries(descent.best.entries) }
  while descent.improve(budget) {}
  descent.best
}

// Returns each distinct group's small weights at a point that `best_point` found. That goes past
// the point before it knows that there's no better one, so this descends again.
internal fn table_at(clustering: Clustering, point: Point) -> List<List<Int>> {
  var descent = PooledDescent(clustering) catch _ { panic("the point's table fits in an Int") }
  while descent.best.overload.exceeds(point.overload) {
    if not descent.improve(point.entries) { panic("the point was reached before") }
  }

  descent.selection.table(descent.pools.map(pool => pool?.counts else []))
}

// Returns each budget that does better than every smaller one, until one is as good as the goal.
internal fn trade_off(clustering: Clustering, goal: Point) -> List<Point> {
  var descent = PooledDescent(clustering) catch _ { panic("the goal's table fits in an Int") }
  var points = List<Point>()
  loop {
    points.push(Point { ..descent.best, overload: descent.best.overload.reduced() })
    if not descent.best.overload.exceeds(goal.overload) { return points }
    if not descent.improve(goal.entries) { panic("some table meets the goal") }
  }
}
