// Why a table with no error is no smaller for being pooled.

import ../clustering { Clustering }
import ../descent
import ../fraction { Fraction, at_most, one }
import ../group { Group }
import ../pool_rules { can_meet_pooled, can_pool, is_lowest_pooled, suits }
import ../rules { is_within }
import ../search_rules { is_smallest }
import ./numbers { sums_keep_order }
import ./pooled_tables { nothing_beats_one }
import ./sizes { exactness_needs_total, proportional_are_equal }

// Nobody gets too much, so nobody gets too little either.
proof fn exact_is_proportional(group: Group, small: [Int], limit: Fraction) {
  require is_within(group.weights, small, limit), at_most(limit, one)
  claim small.size == group.weights.size
    and small.sum() >= 0
    and (small.sum() == 0) == (group.total == 0)
  claim every i in 0..small.size { small[i] * group.total == group.weights[i] * small.sum() }

  sums_keep_order(small, group.total, group.weights, small.sum())
}

proof fn exact_block_has_one_group(a: Group, b: Group, small: [Int], limit: Fraction) {
  require is_within(a.weights, small, limit),
    is_within(b.weights, small, limit),
    at_most(limit, one)
  claim a.weights == b.weights

  exact_is_proportional(a, small, limit)
  exact_is_proportional(b, small, limit)

  proportional_are_equal(a.weights, b.weights)
}

spec fn total_of(groups: [Group]) -> Int { groups.sum(group => group.total) }

proof fn exact_cluster_takes_its_totals(
  clustering: Clustering,
  at: Int,
  limit: Fraction,
  entries: Int,
  cap: Int,
) {
  require can_pool(clustering, at, limit, entries, cap), at_most(limit, one)
  claim total_of(clustering.groups_at(at)) <= entries
  decreases clustering.clusters.size - at

  spec groups = clustering.groups_at(at)
  prove every small: List<Int> {
    if suits(groups, small, limit) { total_of(groups) <= small.sum() }
  } by {
    if groups.size > 1 {
      exact_block_has_one_group(groups[0], groups[1], small, limit)
    }

    exactness_needs_total(groups[0], limit)
  }

  if clustering.clusters[at].halves is some((first, second)) {
    prove every part: Int {
      if can_pool(clustering, first, limit, part, cap)
          and can_pool(clustering, second, limit, entries - part, cap) {
        total_of(groups) <= entries
      }
    } by {
      exact_cluster_takes_its_totals(clustering, first, limit, part, cap)
      exact_cluster_takes_its_totals(clustering, second, limit, entries - part, cap)
    }
  }
}

// Nothing is below an overload of 1, and a smaller pooled table that had it would make a smaller
// one that isn't pooled.
pub proof fn smallest_exact_table_is_best(
  clustering: Clustering,
  overload: Fraction,
  entries: Int,
  budget: Int,
  cap: Int,
) {
  require clustering.sharing.distinct.sum(group => group.total) <= budget
  require every group in clustering.sharing.distinct { group.total <= cap }
  require at_most(overload, one), is_smallest(clustering.sharing.distinct, one, entries, cap)
  claim entries <= budget and is_lowest_pooled(clustering, overload, budget, cap)
  claim not can_meet_pooled(clustering, overload, entries - 1, cap)

  spec distinct = clustering.sharing.distinct
  descent.exact_table_meets(distinct, budget, cap)
  nothing_beats_one(clustering, overload, budget, cap)
  if can_meet_pooled(clustering, overload, entries - 1, cap) {
    if clustering.clusters.size > 0 {
      exact_cluster_takes_its_totals(clustering, 0, overload, entries - 1, cap)
    }

    descent.exact_table_meets(distinct, entries - 1, cap)
  }
}
