// Decides which groups may pool their entries, by halving them until each is alone.
//
// This doesn't look at the budget or the tolerance, so every request chooses among the same
// tables, and more room is never worse. The table in which each group is alone is always one of
// them, so pooling is never worse either. A poor split only makes a plan less good.

part proofs/clustering

import ./fraction { Fraction, at_most, one }
import ./group { Group }
import ./pool_rules { suits }
import ./problem { Problem }
import ./rules { are_acceptable, is_flaw_in }
import ./sharing { Sharing, lists_each_once, share }

// A run of the distinct groups. It has halves unless it's a single group.
internal data Cluster { from: Size, to: Size, parent: Size, halves: (Size, Size)? = none }

internal type Clustering {
  // The distinct groups are in an order that makes each cluster a run.
  internal readonly sharing: Sharing,
  // The first has all the groups, and is its own parent. A cluster comes before its halves.
  internal readonly clusters: List<Cluster>,
}
  claim is_tree(@clusters, @sharing.distinct.size)
  claim every position in @sharing.positions { position < @sharing.distinct.size }
  claim every at in 0..@sharing.distinct.size { @sharing.positions.has(at) }

internal fn Clustering.new(groups: [List<Int>]) -> Clustering fails Problem {
  claim succeeds == are_acceptable(groups)
  claim if fails refusal { is_flaw_in(groups, refusal) }
  claim if succeeds {
    result.sharing.stands_for(groups) and result.sharing.shares_identical(groups)
  }

  sharing = share(groups)
  var order = List<Size>.filled_by(sharing.distinct.size, at => at)
  spec first = order
  clusters = halve(edit order, sharing.distinct.map(group => shape_of(group)))
  proof order_has_each_once(order, first)
  reordered = sharing.reordered(order)
  proof reordering_keeps_sharing(groups, sharing, order, reordered)
  Clustering { sharing: reordered, clusters }
}

internal fn Clustering.groups_of(self, cluster: Size) -> [Group] {
  require cluster < @clusters.size
  claim result == @groups_at(cluster)

  @sharing.distinct[@clusters[cluster].from..@clusters[cluster].to]
}

// Which of a group's weights are positive, and their rough shares of its total.
data Shape { pattern: List<Bool>, shares: List<Portion> } where pattern.size == shares.size

const whole = 1 << 62

type Portion = Int where 0 <= it <= whole

fn shape_of(group: Group) -> Shape {
  proof overloads.sums_of_kept(group.weights, group.weights)
  Shape {
    pattern: group.weights.map(weight => weight > 0),
    shares: group.weights.map(weight => {
      if weight == 0 { Portion(0) } else { Portion(i128(weight) * whole / group.total) }
    }),
  }
}

fn halve(edit order: [Size], shapes: [Shape]) -> List<Cluster> {
  proved require every group in order { group < shapes.size }
  claim is_tree(result, order.size) and is_permutation(order, old order)

  var clusters = List<Cluster>(), at: Size = 0
  if order.size > 0 {
    clusters.push(Cluster { from: 0, to: order.size, parent: 0 })
  }

  while at < clusters.size {
    invariant is_halved_up_to(clusters, order.size, at) and is_permutation(order, old order)
    invariant every group in order { group < shapes.size }
    decreases clusters[at..].sum(cluster => eventual_count(cluster))

    Cluster { from, to, .. } = clusters[at]
    if to - from > 1 {
      middle = from + split(edit order[from..to], shapes)
      clusters[at].halves = (clusters.size, clusters.size + 1)
      clusters.push(Cluster { from, to: middle, parent: at })
      clusters.push(Cluster { from: middle, to, parent: at })
    }

    at += 1
  }

  clusters
}

// Sorts the groups by what they differ in most, and returns how many go in the first half. Patterns
// are parted first, and none is cut in two until it's alone, so each has a cluster of its own.
fn split(edit order: [Size], shapes: [Shape]) -> Size {
  proved require order.size > 1, every group in order { group < shapes.size }
  claim 0 < result < order.size and is_permutation(order, old order)

  if most_varied_member(order, shapes) is some(member) {
    order.sort_by_int(group => shapes[group].shares[member])
    return best_gap(order, (a, b) => shapes[b].shares[member] - shapes[a].shares[member])
  }

  order.sort_by(group => shapes[group].pattern[..])
  best_gap(order, (a, b) => if shapes[a].pattern == shapes[b].pattern { 0 } else { 1 })
}

// What a pool loses is the difference between shares, and not their ratio. Returns none if the
// patterns differ.
fn most_varied_member(order: [Size], shapes: [Shape]) -> Size? {
  proved require order.size > 0, every group in order { group < shapes.size }
  claim if result is some(member) {
    every group in order { member < shapes[group].shares.size }
  }

  first = shapes[order[0]]
  var lowest = copy first.shares, highest = copy first.shares
  for group in order {
    if shapes[group].pattern != first.pattern { return none }
    for member, portion in shapes[group].shares {
      lowest[member] = min(lowest[member], portion)
      highest[member] = max(highest[member], portion)
    }
  }

  List
    .filled_by(lowest.size, member => highest[member] - lowest[member])
    .find_max_by(spread => spread)
}

// A wide gap seldom parts groups that are nearly alike. One near the middle counts for more, since
// a search takes longer when there are many clusters above a group.
fn best_gap(order: [Size], gap: fn(Size, Size) -> Int) -> Size {
  require order.size > 1
  claim 0 < result < order.size

  var best: Size = order.size / 2, best_score: i128 = 0
  for at in 1..order.size {
    score = i128(gap(order[at - 1], order[at])) * min(at, order.size - at)
    if score > best_score { (best, best_score) = (at, score) }
  }

  best
}

internal spec fn is_tree(clusters: [Cluster], count: Int) -> Bool {
  has_root(clusters, count) and every at in 0..clusters.size {
    is_placed(clusters[at], at, count) and is_halved(clusters, at)
  }
}

spec fn has_root(clusters: [Cluster], count: Int) -> Bool {
  if clusters.size == 0 { count == 0 } else { clusters[0].from == 0 and clusters[0].to == count }
}

spec fn is_placed(cluster: Cluster, at: Int, count: Int) -> Bool {
  cluster.from < cluster.to <= count and (at == 0 or cluster.parent < at)
}

internal spec fn is_halved(clusters: [Cluster], at: Int) -> Bool {
  0 <= at < clusters.size and match clusters[at].halves {
    none => clusters[at].to == clusters[at].from + 1
    some((first, second)) => at < first < second < clusters.size
      and clusters[first].from == clusters[at].from
      and clusters[first].to == clusters[second].from
      and clusters[second].to == clusters[at].to
      and clusters[first].parent == at
      and clusters[second].parent == at
  }
}

internal spec fn Clustering.groups_at(self, at: Int) -> [Group] {
  if 0 <= at < @clusters.size {
    @sharing.distinct[@clusters[at].from..@clusters[at].to]
  } else {
    []
  }
}

// So many entries keep a cluster's groups within the limit, in one block or half by half.
internal spec fn Clustering.can_pool(self, at: Int, limit: Fraction, entries: Int) -> Bool {
  decreases @clusters.size - at

  0 <= at < @clusters.size
    and ((any small: List<Int> {
      suits(@groups_at(at), small, limit) and small.sum() <= entries
    })
      or (@clusters[at].halves is some((first, second)) and any part: Int {
        @can_pool(first, limit, part) and @can_pool(second, limit, entries - part)
      }))
}

// Some table that pools only clusters, in at most this many entries, is within the limit.
internal spec fn Clustering.can_meet(self, limit: Fraction, entries: Int) -> Bool {
  opaque
  if @clusters.size == 0 {
    entries >= 0 and at_most(one, limit)
  } else {
    @can_pool(0, limit, entries)
  }
}

// There's such a table for some limit.
internal spec fn Clustering.can_serve(self, entries: Int) -> Bool {
  any limit: Fraction { @can_meet(limit, entries) }
}

// No such table has a lower worst overload.
internal spec fn Clustering.is_lowest(self, overload: Fraction, entries: Int) -> Bool {
  opaque
  every limit: Fraction {
    if @can_meet(limit, entries) { at_most(overload, limit) }
  }
}

// The problem is a true reason that the budget is too small.
internal spec fn Clustering.refuses(self, budget: Int, problem: Problem) -> Bool {
  match problem {
    :too_few_entries(fewest) =>
      budget < fewest and @can_serve(fewest) and not @can_serve(fewest - 1)
    :table_too_large => not @can_serve(Int.max_value())
    else => false
  }
}
