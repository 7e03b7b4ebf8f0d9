// Why the clusters form a tree, in which each pattern has a cluster of its own.

part of clustering

// The clusters before `done` have been halved, unless they're single groups.
spec fn is_halved_up_to(clusters: [Cluster], count: Int, done: Int) -> Bool {
  has_root(clusters, count)
    and 0 <= done <= clusters.size
    and (every at in 0..clusters.size { is_placed(clusters[at], at, count) })
    and (every at in 0..done { is_halved(clusters, at) })
    and every at in done..clusters.size { clusters[at].halves is none }
}

// How many clusters there will be in this one, itself included.
spec fn eventual_count(cluster: Cluster) -> Int { 2 * (cluster.to - cluster.from) - 1 }

proof fn order_has_each_once(order: [Size], first: [Size]) {
  require is_permutation(order, first), every at in 0..first.size { first[at] == at }
  claim order.size == first.size and lists_each_once(order)
}

proof fn reordering_keeps_sharing(before: Sharing, order: [Size], after: Sharing) {
  require before.is_sound(), order.size == before.distinct.size
  require lists_each_once(order), after.is_reordering(before, order)
  claim after.is_sound()
  claim every cap: Int {
    all_fit(after.distinct, cap) == all_fit(before.distinct, cap)
  }

  claim every groups: List<List<Int>> {
    if before.stands_for(groups) and before.shares_identical(groups) {
      after.stands_for(groups) and after.shares_identical(groups)
    }
  }

  prove every at in 0..order.size { after.positions.has(at) } by {
    prove before.positions.has(order[at])
  }
}

// The cluster has one pattern's number throughout, or else it's halved between two.
spec fn parts_numbers(clusters: [Cluster], at: Int, patterns: [Int]) -> Bool {
  0 <= at < clusters.size
    and clusters[at].from < clusters[at].to <= patterns.size
    and (patterns[clusters[at].from] >= patterns[clusters[at].to - 1]
      or (clusters[at].halves is some((first, _))
        and first < clusters.size
        and 0 < clusters[first].to < patterns.size
        and patterns[clusters[first].to - 1] < patterns[clusters[first].to]))
}

proof fn numbers_part_patterns(groups: [Group], patterns: [Int], clusters: [Cluster]) {
  require is_tree(clusters, groups.size), patterns.size == groups.size, is_rising(patterns)
  require every at in 0..clusters.size { parts_numbers(clusters, at, patterns) }
  require every i in 0..groups.size {
    every j in 0..groups.size {
      (patterns[i] == patterns[j]) == have_one_pattern(groups[i].weights, groups[j].weights)
    }
  }

  claim every at in 0..clusters.size { parts_patterns(groups, clusters, at) }
}
