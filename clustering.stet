// Decides which groups may pool their entries, by halving them until each is alone.
//
// This doesn't look at the budget or the tolerance, so every request chooses among the same
// tables, and more room is never worse. The table in which each group is alone is always one of
// them, so pooling is never worse either. A poor split only makes a plan less good.

import ./group { Group }
import ./problem { Problem }
import ./sharing { Sharing, share }

// A run of the distinct groups. It has halves unless it's a single group.
internal data Cluster { from: Size, to: Size, parent: Size, halves: (Size, Size)? = none }

internal type Clustering {
  // The distinct groups are in an order that makes each cluster a run.
  internal readonly sharing: Sharing,
  // The first has all the groups, and is its own parent. A cluster comes before its halves.
  internal readonly clusters: List<Cluster>,
}

internal fn Clustering.new(groups: [List<Int>]) -> Clustering fails Problem {
  sharing = share(groups)
  var order = List<Size>.filled_by(sharing.distinct.size, at => at)
  clusters = halve(edit order, sharing.distinct.map(group => shape_of(group)))
  Clustering { sharing: sharing.reordered(order), clusters }
}

internal fn Clustering.groups_of(self, cluster: Size) -> [Group] {
  @sharing.distinct[@clusters[cluster].from..@clusters[cluster].to]
}

// Which of a group's weights are positive, and their rough shares of its total.
data Shape { pattern: List<Bool>, shares: List<Portion> } where pattern.size == shares.size

const whole = 1 << 62

type Portion = Int where 0 <= it <= whole

fn shape_of(group: Group) -> Shape {
  Shape {
    pattern: group.weights.map(weight => weight > 0),
    shares: group.weights.map(weight => {
      if weight == 0 { Portion(0) } else { Portion(i128(weight) * whole / group.total) }
    }),
  }
}

fn halve(edit order: [Size], shapes: [Shape]) -> List<Cluster> {
  var clusters = List<Cluster>(), at: Size = 0
  if order.size > 0 {
    clusters.push(Cluster { from: 0, to: order.size, parent: 0 })
  }

  while at < clusters.size {
    Cluster { from, to, .. } = clusters[at]
    if to - from > 1 {
      middle = from + split(edit order[from..to], shapes)
      clusters[at].halves = (clusters.size, clusters.size + 1)
      clusters.push(Cluster { from, to: middle, parent: at })
      clusters.push(Cluster { from: middle, to, parent: at })
    }

    at += 1
  }

  clusters
}

// Sorts the groups by what they differ in most, and returns how many go in the first half. Patterns
// are parted first, and none is cut in two until it's alone, so each has a cluster of its own.
fn split(edit order: [Size], shapes: [Shape]) -> Size {
  if most_varied_member(order, shapes) is some(member) {
    order.sort_by_int(group => shapes[group].shares[member])
    return best_gap(order, (a, b) => shapes[b].shares[member] - shapes[a].shares[member])
  }

  order.sort_by(group => shapes[group].pattern[..])
  best_gap(order, (a, b) => if shapes[a].pattern == shapes[b].pattern { 0 } else { 1 })
}

// What a pool loses is the difference between shares, and not their ratio. Returns none if the
// patterns differ.
fn most_varied_member(order: [Size], shapes: [Shape]) -> Size? {
  first = shapes[order[0]]
  var lowest = copy first.shares, highest = copy first.shares
  for group in order {
    if shapes[group].pattern != first.pattern { return none }
    for member, portion in shapes[group].shares {
      lowest[member] = min(lowest[member], portion)
      highest[member] = max(highest[member], portion)
    }
  }

  List
    .filled_by(lowest.size, member => highest[member] - lowest[member])
    .find_max_by(spread => spread)
}

// A wide gap seldom parts groups that are nearly alike. One near the middle counts for more, since
// a search takes longer when there are many clusters above a group.
fn best_gap(order: [Size], gap: fn(Size, Size) -> Int) -> Size {
  var best: Size = order.size / 2, best_score: i128 = 0
  for at in 1..order.size {
    score = i128(gap(order[at - 1], order[at])) * min(at, order.size - at)
    if score > best_score { (best, best_score) = (at, score) }
  }

  best
}
