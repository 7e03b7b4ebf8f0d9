// Decides which groups may pool their entries, by halving them until each is alone.
//
// This doesn't look at the budget or the tolerance, so every request chooses among the same
// tables, and more room is never worse. The table in which each group is alone is always one of
// them, so pooling is never worse either. A poor split only makes a plan less good.

part proofs/clustering

import ./group { Group }
import ./pool_rules { have_one_pattern, may_share, suits }
import ./portion { Portion, portion_of }
import ./problem { Problem }
import ./rules { are_acceptable, is_flaw_in }
import ./sharing { Sharing, lists_each_once }

// A run of the distinct groups. It has halves unless it's a single group.
internal data Cluster {
  from: Size,
  to: Size,
  parent: Size,
  halves: (Size, Size)? = none,
  leeway: Size = most_lopsided_splits,  // How many more lopsided splits its groups may go through.
}

// A lopsided split can part a few odd groups from many that are nearly alike. But a search grows a
// block for each cluster that a group is in, so a long chain of those splits would make it slow.
const most_lopsided_splits = 16

internal type Clustering {
  // The distinct groups are in an order that makes each cluster a run.
  internal readonly sharing: Sharing,
  // The first has all the groups, and is its own parent. A cluster comes before its halves.
  internal readonly clusters: List<Cluster>,
}
  claim is_tree(@clusters, @sharing.distinct.size)
  claim every at in 0..@clusters.size { parts_patterns(@sharing.distinct, @clusters, at) }
  claim every position in @sharing.positions { position < @sharing.distinct.size }
  claim every at in 0..@sharing.distinct.size { @sharing.positions.has(at) }

internal fn Clustering.new(groups: [List<Int>]) -> Clustering fails Problem {
  claim succeeds == are_acceptable(groups)
  claim if fails refusal { is_flaw_in(groups, refusal) }
  claim if succeeds {
    result.sharing.stands_for(groups) and result.sharing.shares_identical(groups)
  }

  sharing = Sharing(groups)
  shapes = shapes_of(sharing.distinct)
  var order = List<Size>.filled_by(shapes.size, at => at)
  spec first = order
  order.sort_by_int(group => shapes[group].pattern)
  patterns = order.map(group => shapes[group].pattern)
  clusters = halve(edit order, shapes, patterns)
  proof order_has_each_once(order, first)
  reordered = sharing.reordered(order)
  proof reordering_keeps_sharing(groups, sharing, order, reordered)
  proof numbers_part_patterns(reordered.distinct, patterns, clusters)
  Clustering { sharing: reordered, clusters }
}

internal fn Clustering.groups_of(self, cluster: Size) -> [Group] {
  require cluster < @clusters.size
  claim result == @groups_at(cluster)

  @sharing.distinct[@clusters[cluster].from..@clusters[cluster].to]
}

data Shape {
  pattern: Size,          // A number for which of the group's weights are positive.
  shares: List<Portion>,  // Each weight's rough share of the total.
}

fn shapes_of(groups: [Group]) -> List<Shape> {
  claim result.size == groups.size and every i in 0..groups.size {
    result[i].shares.size == groups[i].weights.size and every j in 0..groups.size {
      (result[i].pattern == result[j].pattern)
        == have_one_pattern(groups[i].weights, groups[j].weights)
    }
  }

  var shapes = List<Shape>(), seen = Map<List<Bool>, Size>()
  for at, group in groups {
    invariant shapes.size == at and every i in 0..at {
      shapes[i].shares.size == groups[i].weights.size
        and seen.get(pattern_of(groups[i])) == shapes[i].pattern
    }

    invariant every positives, first in seen {
      first < at and pattern_of(groups[first]) == positives
    }

    pattern = seen.get_or_insert(pattern_of(group), at)
    proof overloads.sums_of_kept(group.weights, group.weights)
    shares = group.weights.map(weight => portion_of(weight, group.total))
    shapes.push(Shape { pattern, shares })
  }

  prove every a in groups {
    every b in groups {
      (pattern_of(a) == pattern_of(b)) == have_one_pattern(a.weights, b.weights)
    }
  }

  shapes
}

fn pattern_of(group: Group) -> List<Bool> { group.weights.map(weight => weight > 0) }

// `order` is sorted by pattern, and `patterns` has the number of each. Patterns are parted first,
// and none is cut in two until it's alone, so each has a cluster of its own.
fn halve(edit order: [Size], shapes: [Shape], patterns: [Int]) -> List<Cluster> {
  proved require has_patterns(order, shapes, patterns),
    is_rising(patterns),
    patterns_set_lengths(shapes)
  claim is_tree(result, order.size)
    and every at in 0..result.size { parts_numbers(result, at, patterns) }
  claim is_permutation(order, old order) and has_patterns(order, shapes, patterns)

  var clusters = List<Cluster>(), at: Size = 0
  if order.size > 0 {
    clusters.push(Cluster { from: 0, to: order.size, parent: 0 })
  }

  while at < clusters.size {
    invariant is_halved_up_to(clusters, order.size, at)
      and every i in 0..at { parts_numbers(clusters, i, patterns) }
    invariant is_permutation(order, old order) and has_patterns(order, shapes, patterns)
    decreases clusters[at..].sum(cluster => eventual_count(cluster))

    Cluster { from, to, .. } = clusters[at]
    if to - from > 1 {
      var leeway = clusters[at].leeway
      middle = from
        + if patterns[from] < patterns[to - 1] {
          best_gap(patterns[from..to])
        } else {
          half = split_by_share(edit order[from..to], shapes, leeway > 0)
          if leeway > 0 and is_lopsided(half, to - from) { leeway -= 1 }
          half
        }

      clusters[at].halves = (clusters.size, clusters.size + 1)
      clusters.push(Cluster { from, to: middle, parent: at, leeway })
      clusters.push(Cluster { from: middle, to, parent: at, leeway })
    }

    at += 1
  }

  clusters
}

// Sorts groups of one pattern into two halves, and returns how many go in the first. It goes by the
// member whose cut has the widest gap, and not by the one that varies most, since noise alone can
// spread a heavy member's shares further than a light member's really differ.
fn split_by_share(edit order: [Size], shapes: [Shape], may_be_lopsided: Bool) -> Size {
  proved require order.size > 1, patterns_set_lengths(shapes)
  proved require every group in order { group < shapes.size },
    every group in order { shapes[group].pattern == shapes[order[0]].pattern }
  claim 0 < result < order.size and is_permutation(order, old order)
  claim every group in order {
    group < shapes.size and shapes[group].pattern == shapes[(old order)[0]].pattern
  }

  margin = if may_be_lopsided { 0 } else { order.size / 4 }
  members = shapes[order[0]].shares.size
  cuts = List.filled_by(members, member => best_cut(order, shapes, member, margin))
  parted = first_half(cuts, order.size)
  order.sort_by_int(group => if parted.has(group) { 0 } else { 1 })
  if 0 < parted.size < order.size { parted.size } else { order.size / 2 }
}

// Returns the groups that the widest cut parts from the rest. If those are few, cuts that are
// nearly as wide add theirs. Groups that each stand out in a member of their own would otherwise
// leave one at a time. A much narrower cut is left out, since it may run through groups that are
// nearly alike.
fn first_half(take cuts: List<Cut>, count: Size) -> Set<Size> {
  cuts.sort_with((a, b) => a.gap > b.gap)
  var parted = Set<Size>()
  for cut in cuts {
    if not is_lopsided(parted.size, count) or cut.gap <= cuts[0].gap / 2 { break }
    parted.extend(cut.smaller_side)
  }

  parted
}

// Whether a half of this size has less than a quarter of the groups.
fn is_lopsided(half: Size, count: Size) -> Bool { half * 4 < count }

// A way to part some groups by one member's shares. The gap is a difference and not a ratio, since
// that's what a pool loses.
data Cut { smaller_side: List<Size>, gap: Int }

// Each side has more than `margin` groups.
fn best_cut(order: [Size], shapes: [Shape], member: Size, margin: Size) -> Cut {
  proved require order.size > 2 * margin + 1
  proved require every group in order { group < shapes.size and member < shapes[group].shares.size }

  var ranked = order.map(group => (group, shapes[group].shares[member]))
  ranked.sort_by_int(((_, portion)) => portion)
  at = margin + best_gap(ranked[margin..ranked.size - margin].map(((_, portion)) => Int(portion)))
  side = if at <= ranked.size / 2 { ranked[..at] } else { ranked[at..] }
  Cut { smaller_side: side.map(((group, _)) => group), gap: ranked[at].1 - ranked[at - 1].1 }
}

// Returns where to cut some sorted keys. A wide gap seldom parts groups that are nearly alike. One
// near the middle counts for more, since a search takes longer when there are many clusters above a
// group.
fn best_gap(keys: [Int]) -> Size {
  require keys.size > 1
  claim 0 < result < keys.size
  claim if keys[0] < keys[keys.size - 1] { keys[result - 1] < keys[result] }

  var best: Size = keys.size / 2, best_score: i128 = 0
  for at in 1..keys.size {
    invariant if best_score > 0 { keys[best - 1] < keys[best] } else { keys[at - 1] <= keys[0] }

    score = (i128(keys[at]) - keys[at - 1]) * min(at, keys.size - at)
    if score > best_score { (best, best_score) = (at, score) }
  }

  best
}

// Unless the cluster's groups all have one pattern, its halves have none in common.
spec fn parts_patterns(groups: [Group], clusters: [Cluster], at: Int) -> Bool {
  opaque
  0 <= at < clusters.size
    and clusters[at].from <= clusters[at].to <= groups.size
    and (may_share(groups[clusters[at].from..clusters[at].to])
      or (clusters[at].halves is some((first, _))
        and first < clusters.size
        and clusters[at].from <= clusters[first].to <= clusters[at].to
        and have_no_pattern_in_common(
          groups[clusters[at].from..clusters[first].to],
          groups[clusters[first].to..clusters[at].to],
        )))
}

internal spec fn have_no_pattern_in_common(some_groups: [Group], others: [Group]) -> Bool {
  every a in some_groups {
    every b in others { not have_one_pattern(a.weights, b.weights) }
  }
}

internal spec fn is_tree(clusters: [Cluster], count: Int) -> Bool {
  has_root(clusters, count) and every at in 0..clusters.size {
    is_placed(clusters[at], at, count) and is_halved(clusters, at)
  }
}

spec fn has_root(clusters: [Cluster], count: Int) -> Bool {
  if clusters.size == 0 { count == 0 } else { clusters[0].from == 0 and clusters[0].to == count }
}

spec fn is_placed(cluster: Cluster, at: Int, count: Int) -> Bool {
  cluster.from < cluster.to <= count and (at == 0 or cluster.parent < at)
}

internal spec fn is_halved(clusters: [Cluster], at: Int) -> Bool {
  0 <= at < clusters.size and match clusters[at].halves {
    none => clusters[at].to == clusters[at].from + 1
    some((first, second)) => at < first < second < clusters.size
      and clusters[first].from == clusters[at].from
      and clusters[first].to == clusters[second].from
      and clusters[second].to == clusters[at].to
      and clusters[first].parent == at
      and clusters[second].parent == at
  }
}

internal spec fn Clustering.groups_at(self, at: Int) -> [Group] {
  if 0 <= at < @clusters.size {
    @sharing.distinct[@clusters[at].from..@clusters[at].to]
  } else {
    []
  }
}
