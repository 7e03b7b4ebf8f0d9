// Facts about the tables that pool only clusters.

import ../clustering { Clustering }
import ../fraction { Fraction, at_most, one }
import ../pool_rules { can_meet_pooled, can_pool, can_serve_pooled, is_lowest_pooled, suits }
import ../rules { is_capped, is_within, needs, size_of }
import ../search_rules { can_meet, table_is_within }
import ./overloads { within_a_higher_limit }

pub proof fn meeting_takes_entries(
  clustering: Clustering,
  at: Int,
  limit: Fraction,
  entries: Int,
  cap: Int,
) {
  require can_pool(clustering, at, limit, entries, cap)
  claim entries >= 0 and at_most(one, limit)
  decreases clustering.clusters.size - at

  if clustering.clusters[at].halves is some((first, second)) {
    prove every part: Int {
      if can_pool(clustering, first, limit, part, cap)
          and can_pool(clustering, second, limit, entries - part, cap) {
        entries >= 0 and at_most(one, limit)
      }
    } by {
      meeting_takes_entries(clustering, first, limit, part, cap)
      meeting_takes_entries(clustering, second, limit, entries - part, cap)
    }
  }
}

pub proof fn pools_more_easily(
  clustering: Clustering,
  at: Int,
  low: Fraction,
  fewer: Int,
  high: Fraction,
  more: Int,
  cap: Int,
) {
  require can_pool(clustering, at, low, fewer, cap), at_most(low, high), fewer <= more
  claim can_pool(clustering, at, high, more, cap)
  decreases clustering.clusters.size - at

  spec groups = clustering.groups_at(at)
  prove every small: List<Int> {
    if suits(groups, small, low) { suits(groups, small, high) }
  } by {
    prove every group in groups { is_within(group.weights, small, high) } by {
      within_a_higher_limit(group.weights, small, low, high)
    }
  }

  if clustering.clusters[at].halves is some((first, second)) {
    prove every part: Int {
      if can_pool(clustering, first, low, part, cap)
          and can_pool(clustering, second, low, fewer - part, cap) {
        can_pool(clustering, at, high, more, cap)
      }
    } by {
      pools_more_easily(clustering, first, low, part, high, part, cap)
      pools_more_easily(clustering, second, low, fewer - part, high, more - part, cap)
    }
  }
}

pub proof fn meets_more_easily(
  clustering: Clustering,
  low: Fraction,
  fewer: Int,
  high: Fraction,
  more: Int,
  cap: Int,
) {
  require can_meet_pooled(clustering, low, fewer, cap), at_most(low, high), fewer <= more
  claim can_meet_pooled(clustering, high, more, cap) and at_most(one, low) and fewer >= 0

  if clustering.clusters.size > 0 {
    meeting_takes_entries(clustering, 0, low, fewer, cap)
    pools_more_easily(clustering, 0, low, fewer, high, more, cap)
  }
}

// Every group is a cluster, so a table that pools none of them is one of the choices.
pub proof fn apart_is_a_choice(clustering: Clustering, limit: Fraction, entries: Int, cap: Int) {
  require can_meet(clustering.sharing.distinct, limit, entries, cap), entries <= Int.max_value()
  claim can_meet_pooled(clustering, limit, entries, cap)

  prove every table: List<List<Int>> {
    if table_is_within(clustering.sharing.distinct, table, limit)
        and size_of(table) <= entries
        and is_capped(table, cap) {
      can_meet_pooled(clustering, limit, entries, cap)
    }
  } by {
    if clustering.clusters.size > 0 {
      run_apart_is_a_choice(clustering, 0, table, limit, cap)
      pools_more_easily(clustering, 0, limit, size_of(table), limit, entries, cap)
    }
  }
}

proof fn run_apart_is_a_choice(
  clustering: Clustering,
  at: Int,
  table: [List<Int>],
  limit: Fraction,
  cap: Int,
) {
  require 0 <= at < clustering.clusters.size,
    table_is_within(clustering.sharing.distinct, table, limit),
    is_capped(table, cap)
  require size_of(table[clustering.clusters[at].from..clustering.clusters[at].to])
    <= Int.max_value()
  claim can_pool(
    clustering,
    at,
    limit,
    size_of(table[clustering.clusters[at].from..clustering.clusters[at].to]),
    cap,
  )
  decreases clustering.clusters.size - at

  spec cluster = clustering.clusters[at]
  prove every group in 0..table.size { table[group].sum() >= 0 }

  if cluster.halves is some((first, second)) {
    spec middle = clustering.clusters[first].to
    sizes_add_up(table, cluster.from, middle, cluster.to)
    run_apart_is_a_choice(clustering, first, table, limit, cap)
    run_apart_is_a_choice(clustering, second, table, limit, cap)
  }
}

pub proof fn sizes_add_up(table: [List<Int>], from: Int, middle: Int, to: Int) {
  require 0 <= from <= middle <= to <= table.size, every small in table { small.sum() >= 0 }
  claim size_of(table[from..to]) == size_of(table[from..middle]) + size_of(table[middle..to])
  claim size_of(table[from..middle]) >= 0 and size_of(table[middle..to]) >= 0
}

pub proof fn halves_pool(
  clustering: Clustering,
  at: Int,
  limit: Fraction,
  part: Int,
  rest: Int,
  cap: Int,
) {
  require 0 <= at < clustering.clusters.size, 0 <= part <= Int.max_value()
  require clustering.clusters[at].halves is some((first, second))
    and can_pool(clustering, first, limit, part, cap)
    and can_pool(clustering, second, limit, rest, cap)
  claim can_pool(clustering, at, limit, part + rest, cap)
}

pub proof fn serves_with_more(clustering: Clustering, fewer: Int, more: Int, cap: Int) {
  require fewer <= more
  claim if can_serve_pooled(clustering, fewer, cap) {
    can_serve_pooled(clustering, more, cap) and fewer >= 0
  }

  prove every limit: Fraction {
    if can_meet_pooled(clustering, limit, fewer, cap) {
      can_serve_pooled(clustering, more, cap) and fewer >= 0
    }
  } by {
    meets_more_easily(clustering, limit, fewer, limit, more, cap)
  }
}

pub proof fn nothing_beats_one(clustering: Clustering, overload: Fraction, entries: Int, cap: Int) {
  claim if at_most(overload, one) { is_lowest_pooled(clustering, overload, entries, cap) }

  prove every limit: Fraction {
    if at_most(overload, one) and can_meet_pooled(clustering, limit, entries, cap) {
      at_most(overload, limit)
    }
  } by {
    meets_more_easily(clustering, limit, entries, limit, entries, cap)
  }
}

// Whichever cluster's block the group uses, it's within the limit for that group alone too.
pub proof fn outgrown_cap_pools_nothing(
  clustering: Clustering,
  at: Int,
  group: Int,
  limit: Fraction,
  entries: Int,
  cap: Int,
) {
  require 0 <= at < clustering.clusters.size
  require clustering.clusters[at].from <= group < clustering.clusters[at].to
  require needs(clustering.sharing.distinct[group].weights, limit, cap + 1)
  claim not can_pool(clustering, at, limit, entries, cap)
  decreases clustering.clusters.size - at

  if clustering.clusters[at].halves is some((first, second)) {
    prove every part: Int {
      not (can_pool(clustering, first, limit, part, cap)
        and can_pool(clustering, second, limit, entries - part, cap))
    } by {
      if group < clustering.clusters[first].to {
        outgrown_cap_pools_nothing(clustering, first, group, limit, part, cap)
      } else {
        outgrown_cap_pools_nothing(clustering, second, group, limit, entries - part, cap)
      }
    }
  }
}

proof fn pools_within_a_larger_cap(
  clustering: Clustering,
  at: Int,
  limit: Fraction,
  entries: Int,
  smaller: Int,
  larger: Int,
) {
  require can_pool(clustering, at, limit, entries, smaller), smaller <= larger
  claim can_pool(clustering, at, limit, entries, larger)
  decreases clustering.clusters.size - at

  if clustering.clusters[at].halves is some((first, second)) {
    prove every part: Int {
      if can_pool(clustering, first, limit, part, smaller)
          and can_pool(clustering, second, limit, entries - part, smaller) {
        can_pool(clustering, at, limit, entries, larger)
      }
    } by {
      pools_within_a_larger_cap(clustering, first, limit, part, smaller, larger)
      pools_within_a_larger_cap(clustering, second, limit, entries - part, smaller, larger)
    }
  }
}

pub proof fn meets_within_a_larger_cap(
  clustering: Clustering,
  limit: Fraction,
  entries: Int,
  smaller: Int,
  larger: Int,
) {
  require can_meet_pooled(clustering, limit, entries, smaller), smaller <= larger
  claim can_meet_pooled(clustering, limit, entries, larger)

  if clustering.clusters.size > 0 {
    pools_within_a_larger_cap(clustering, 0, limit, entries, smaller, larger)
  }
}

pub proof fn lowest_for_a_lower_limit(
  clustering: Clustering,
  high: Fraction,
  low: Fraction,
  entries: Int,
  cap: Int,
) {
  require is_lowest_pooled(clustering, high, entries, cap), at_most(low, high)
  claim is_lowest_pooled(clustering, low, entries, cap)
}
