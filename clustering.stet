// Decides which groups may pool their entries, by halving them until each is alone.
//
// This doesn't look at the budget or the tolerance, so every request chooses among the same
// tables, and more room is never worse. The table in which each group is alone is always one of
// them, so pooling is never worse either. halving.stet chooses the halves.

part proofs/clustering

import ./group { Group }
import ./halving {
  Shape, full_leeway, halve, has_patterns, is_rising, patterns_set_lengths, shapes_of,
}
import ./pool_rules { have_one_pattern, may_share }
import ./problem { Problem }
import ./search_rules { all_fit }
import ./sharing { Sharing, lists_each_once }

// A run of the distinct groups. It has halves unless it's a single group.
internal data Cluster { from: Size, to: Size, parent: Size, halves: (Size, Size)? = none }

internal type Clustering {
  // The distinct groups are in an order that makes each cluster a run.
  internal readonly sharing: Sharing,
  // The first has all the groups, and is its own parent. A cluster comes before its halves.
  internal readonly clusters: List<Cluster>,
}
  claim is_tree(@clusters, @sharing.distinct.size)
  claim every at in 0..@clusters.size { parts_patterns(@sharing.distinct, @clusters, at) }
  claim @sharing.is_sound()

internal fn Clustering.new(sharing: Sharing) -> Clustering {
  proved require sharing.is_sound()
  claim every cap: Int {
    all_fit(result.sharing.distinct, cap) == all_fit(sharing.distinct, cap)
  }

  claim every groups: List<List<Int>> {
    if sharing.stands_for(groups) and sharing.shares_identical(groups) {
      result.sharing.stands_for(groups) and result.sharing.shares_identical(groups)
    }
  }

  shapes = shapes_of(sharing.distinct)
  var order = List<Size>.filled_by(shapes.size, at => at)
  spec first = order
  order.sort_by_int(group => shapes[group].pattern)
  patterns = order.map(group => shapes[group].pattern)
  clusters = grow_tree(edit order, shapes, patterns)
  proof order_has_each_once(order, first)
  reordered = sharing.reordered(order)
  proof reordering_keeps_sharing(sharing, order, reordered)
  proof numbers_part_patterns(reordered.distinct, patterns, clusters)
  Clustering { sharing: reordered, clusters }
}

// The clustering that the pooled calls use for these groups, as claims and tests name it.
internal fn Clustering.of(groups: [List<Int>]) -> Clustering fails Problem {
  Clustering(Sharing(groups))
}

internal fn Clustering.groups_of(self, cluster: Size) -> [Group] {
  require cluster < @clusters.size
  claim result == @groups_at(cluster)

  @sharing.distinct[@clusters[cluster].from..@clusters[cluster].to]
}

// Halves each cluster in turn, starting with the one that has all the groups. `order` is sorted by
// pattern, and `patterns` has the number of each.
fn grow_tree(edit order: [Size], shapes: [Shape], patterns: [Int]) -> List<Cluster> {
  proved require has_patterns(order, shapes, patterns),
    is_rising(patterns),
    patterns_set_lengths(shapes)
  claim is_tree(result, order.size)
    and every at in 0..result.size { parts_numbers(result, at, patterns) }
  claim is_permutation(order, old order) and has_patterns(order, shapes, patterns)

  var clusters = List<Cluster>(), leeways = List<Size>(), at: Size = 0
  if order.size > 0 {
    clusters.push(Cluster { from: 0, to: order.size, parent: 0 })
    leeways.push(full_leeway)
  }

  while at < clusters.size {
    invariant is_halved_up_to(clusters, order.size, at)
      and every i in 0..at { parts_numbers(clusters, i, patterns) }
    invariant is_permutation(order, old order) and has_patterns(order, shapes, patterns)
    invariant leeways.size == clusters.size
    decreases clusters[at..].sum(cluster => eventual_count(cluster))

    Cluster { from, to, .. } = clusters[at]
    if to - from > 1 {
      split = halve(edit order[from..to], shapes, patterns[from..to], leeways[at])
      middle = from + split.first_size
      clusters[at].halves = (clusters.size, clusters.size + 1)
      clusters.push(Cluster { from, to: middle, parent: at })
      clusters.push(Cluster { from: middle, to, parent: at })
      leeways.grow_by(2, split.leeway)
    }

    at += 1
  }

  clusters
}

// Unless the cluster's groups all have one pattern, its halves have none in common.
spec fn parts_patterns(groups: [Group], clusters: [Cluster], at: Int) -> Bool {
  opaque
  0 <= at < clusters.size
    and clusters[at].from <= clusters[at].to <= groups.size
    and (may_share(groups[clusters[at].from..clusters[at].to])
      or (clusters[at].halves is some((first, _))
        and first < clusters.size
        and clusters[at].from <= clusters[first].to <= clusters[at].to
        and have_no_pattern_in_common(
          groups[clusters[at].from..clusters[first].to],
          groups[clusters[first].to..clusters[at].to],
        )))
}

internal spec fn have_no_pattern_in_common(some_groups: [Group], others: [Group]) -> Bool {
  every a in some_groups {
    every b in others { not have_one_pattern(a.weights, b.weights) }
  }
}

internal spec fn is_tree(clusters: [Cluster], count: Int) -> Bool {
  has_root(clusters, count) and every at in 0..clusters.size {
    is_placed(clusters[at], at, count) and is_halved(clusters, at)
  }
}

spec fn has_root(clusters: [Cluster], count: Int) -> Bool {
  if clusters.size == 0 { count == 0 } else { clusters[0].from == 0 and clusters[0].to == count }
}

spec fn is_placed(cluster: Cluster, at: Int, count: Int) -> Bool {
  cluster.from < cluster.to <= count and (at == 0 or cluster.parent < at)
}

internal spec fn is_halved(clusters: [Cluster], at: Int) -> Bool {
  0 <= at < clusters.size and match clusters[at].halves {
    none => clusters[at].to == clusters[at].from + 1
    some((first, second)) => at < first < second < clusters.size
      and clusters[first].from == clusters[at].from
      and clusters[first].to == clusters[second].from
      and clusters[second].to == clusters[at].to
      and clusters[first].parent == at
      and clusters[second].parent == at
  }
}

internal spec fn Clustering.groups_at(self, at: Int) -> [Group] {
  if 0 <= at < @clusters.size {
    @sharing.distinct[@clusters[at].from..@clusters[at].to]
  } else {
    []
  }
}
