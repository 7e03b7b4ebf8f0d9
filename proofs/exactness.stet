// Why a table with no error is no smaller for being pooled.

import ../clustering { Clustering }
import ../descent
import ../fraction { Fraction, at_most, one }
import ../group { Group }
import ../pool_rules { can_meet_pooled, can_pool, suits }
import ../rules { is_within }
import ../search_rules { can_meet }
import ./numbers { sums_keep_order }
import ./rivals { multiples_are_identical }
import ./sizes { exactness_needs_total, proportional_are_equal }

// Nobody gets too much, so nobody gets too little either.
proof fn exact_is_proportional(group: Group, small: [Int], limit: Fraction) {
  require is_within(group.weights, small, limit), at_most(limit, one)
  claim small.size == group.weights.size
    and small.sum() >= 0
    and (small.sum() == 0) == (group.total == 0)
  claim every i in 0..small.size { small[i] * group.total == group.weights[i] * small.sum() }

  sums_keep_order(small, group.total, group.weights, small.sum())
}

proof fn exact_block_has_one_group(a: Group, b: Group, small: [Int], limit: Fraction) {
  require is_within(a.weights, small, limit),
    is_within(b.weights, small, limit),
    at_most(limit, one)
  claim a.weights == b.weights

  exact_is_proportional(a, small, limit)
  exact_is_proportional(b, small, limit)

  proportional_are_equal(a.weights, b.weights)
}

spec fn total_of(groups: [Group]) -> Int { groups.sum(group => group.total) }

proof fn exact_cluster_takes_its_totals(
  clustering: Clustering,
  at: Int,
  limit: Fraction,
  entries: Int,
  cap: Int,
) {
  require can_pool(clustering, at, limit, entries, cap), at_most(limit, one)
  require every i in 1..clustering.sharing.distinct.size {
    clustering.sharing.distinct[i - 1].weights != clustering.sharing.distinct[i].weights
  }

  claim total_of(clustering.groups_at(at)) <= entries
  decreases clustering.clusters.size - at

  spec groups = clustering.groups_at(at)
  prove every small: List<Int> {
    if suits(groups, small, limit) { total_of(groups) <= small.sum() }
  } by {
    if groups.size > 1 {
      exact_block_has_one_group(groups[0], groups[1], small, limit)
    }

    exactness_needs_total(groups[0], limit)
  }

  if clustering.clusters[at].halves is some((first, second)) {
    prove every part: Int {
      if can_pool(clustering, first, limit, part, cap)
          and can_pool(clustering, second, limit, entries - part, cap) {
        total_of(groups) <= entries
      }
    } by {
      exact_cluster_takes_its_totals(clustering, first, limit, part, cap)
      exact_cluster_takes_its_totals(clustering, second, limit, entries - part, cap)
    }
  }
}

pub proof fn exact_tables_pool_nothing(
  groups: [List<Int>],
  clustering: Clustering,
  limit: Fraction,
  entries: Int,
  cap: Int,
) {
  require clustering.sharing.stands_for(groups), clustering.sharing.shares_identical(groups)
  require can_meet_pooled(clustering, limit, entries, cap), at_most(limit, one)
  require every group in clustering.sharing.distinct { group.total <= cap }
  claim can_meet(clustering.sharing.distinct, one, entries, cap)

  spec distinct = clustering.sharing.distinct
  prove every at in 1..distinct.size { distinct[at - 1].weights != distinct[at].weights } by {
    spec i = clustering.sharing.positions.find_where(position => position == at - 1) else 0
    spec j = clustering.sharing.positions.find_where(position => position == at) else 0
    if distinct[at - 1].weights == distinct[at].weights {
      multiples_are_identical(groups[i], groups[j], distinct[at].weights)
    }
  }

  if clustering.clusters.size > 0 {
    exact_cluster_takes_its_totals(clustering, 0, limit, entries, cap)
  }

  descent.exact_table_meets(distinct, entries, cap)
}
