// Why the table that's selected is the smallest on offer, and has the size and overload that its
// standing says.

part of selection

import ../fraction { at_most_is_transitive }
import ../pool_rules { can_meet_pooled, can_pool, has_worst, is_lowest_pooled, is_paid_for, suits }
import ../rules { is_capped, is_within, reaches, size_of }
import ../search_rules { table_is_within, table_reaches }
import ./overloads { sums_of_kept, within_a_higher_limit }
import ./pooled_tables { halves_pool, meeting_takes_entries, pools_more_easily, sizes_add_up }

spec fn is_offer_for(cluster: Cluster, offer: Offer?) -> Bool {
  if offer is some(own) { own.entries >= 0 } else { cluster.halves is not none }
}

spec fn is_in_range(cluster: Cluster, at: Int, standing: Standing) -> Bool {
  0 <= standing.entries <= (cluster.to - cluster.from) * Int.max_value() and standing.worst >= at
}

// The first table is smaller than the second, or the same size and no worse.
internal spec fn is_no_worse(
  entries: Int,
  overload: Fraction,
  other_entries: Int,
  other: Fraction,
) -> Bool {
  entries < other_entries or (entries == other_entries and at_most(overload, other))
}

spec fn worse_of(a: Standing, b: Standing) -> Standing {
  if at_most(b.overload, a.overload) { a } else { b }
}

spec fn is_alone(standing: Standing, offer: Offer?, at: Int) -> Bool {
  offer is some(own)
    and standing.entries == own.entries
    and standing.overload == own.overload
    and standing.worst == at
}

spec fn is_choice(chosen: Standing, offer: Offer?, at: Int, a: Standing, b: Standing) -> Bool {
  if offer is some(own)
      and is_no_worse(own.entries, own.overload, a.entries + b.entries, worse_of(a, b).overload) {
    is_alone(chosen, offer, at)
  } else {
    chosen.entries == a.entries + b.entries
      and chosen.overload == worse_of(a, b).overload
      and chosen.worst == worse_of(a, b).worst
  }
}

// The cluster's standing is up to date with its offer, and with its halves' standings.
spec fn is_settled(
  cluster: Cluster,
  at: Int,
  offer: Offer?,
  standings: [Standing],
  chosen: Standing,
) -> Bool {
  if cluster.halves is some((first, second)) {
    first < standings.size
      and second < standings.size
      and is_choice(chosen, offer, at, standings[first], standings[second])
  } else {
    is_alone(chosen, offer, at)
  }
}

// Each offer is the size and overload of that cluster's block.
internal spec fn Selection.is_backed_by(self, blocks: [List<Int>]) -> Bool {
  blocks.size == @offers.size and every at in 0..blocks.size {
    if @offers[at] is some(own) {
      blocks[at].sum() == own.entries
        and has_worst(@clustering.groups_at(at), blocks[at], own.overload)
    }
  }
}

internal spec fn Selection.keeps_to(self, cap: Int) -> Bool {
  every offer in @offers {
    if offer is some(own) { own.entries <= cap }
  }
}

// No cluster has a block within the limit and the cap that's better than its offer.
internal spec fn Selection.misses_nothing(self, limit: Fraction, cap: Int) -> Bool {
  every at in 0..@offers.size {
    every rival: List<Int> {
      if suits(@clustering.groups_at(at), rival, limit) and rival.sum() <= cap {
        @offers[at] is some(own) and is_no_worse(own.entries, own.overload, rival.sum(), limit)
      }
    }
  }
}

internal proof fn worst_is_on_offer(selection: Selection, at: Int) {
  require 0 <= at < selection.standings.size

  spec standing = selection.standings[at]

  claim standing.worst < selection.offers.size
    and selection.offers[standing.worst] is some(own)
    and own.overload == standing.overload
    and own.entries <= standing.entries

  decreases selection.standings.size - at

  if selection.clustering.clusters[at].halves is some((first, second)) {
    worst_is_on_offer(selection, first)
    worst_is_on_offer(selection, second)
  }
}

internal proof fn top_is_met(selection: Selection, blocks: [List<Int>], cap: Int) {
  require selection.is_backed_by(blocks),
    selection.keeps_to(cap),
    selection.top().entries <= Int.max_value()
  claim can_meet_pooled(
    selection.clustering,
    selection.top().overload,
    selection.top().entries,
    cap,
  )

  if selection.standings.size > 0 { standing_is_met(selection, blocks, 0, cap) }
}

proof fn standing_is_met(selection: Selection, blocks: [List<Int>], at: Int, cap: Int) {
  require selection.is_backed_by(blocks),
    selection.keeps_to(cap),
    0 <= at < selection.standings.size
  require selection.standings[at].entries <= Int.max_value()
  claim can_pool(
    selection.clustering,
    at,
    selection.standings[at].overload,
    selection.standings[at].entries,
    cap,
  )
  decreases selection.standings.size - at

  spec tree = selection.clustering
  spec limit = selection.standings[at].overload
  if selection.standings[at].worst != at and tree.clusters[at].halves is some((first, second)) {
    spec a = selection.standings[first]
    spec b = selection.standings[second]
    standing_is_met(selection, blocks, first, cap)
    standing_is_met(selection, blocks, second, cap)
    pools_more_easily(tree, first, a.overload, a.entries, limit, a.entries, cap)
    pools_more_easily(tree, second, b.overload, b.entries, limit, b.entries, cap)
    halves_pool(tree, at, limit, a.entries, b.entries, cap)
  } else {
    prove suits(tree.groups_at(at), blocks[at], limit)
      and blocks[at].sum() == selection.standings[at].entries
  }
}

internal proof fn top_is_least(selection: Selection, limit: Fraction, entries: Int, cap: Int) {
  require selection.misses_nothing(limit, cap),
    can_meet_pooled(selection.clustering, limit, entries, cap)
  claim is_no_worse(selection.top().entries, selection.top().overload, entries, limit)

  if selection.standings.size > 0 { standing_is_least(selection, 0, limit, entries, cap) }
}

proof fn standing_is_least(selection: Selection, at: Int, limit: Fraction, entries: Int, cap: Int) {
  require selection.misses_nothing(limit, cap), 0 <= at < selection.standings.size
  require can_pool(selection.clustering, at, limit, entries, cap)
  claim is_no_worse(
    selection.standings[at].entries,
    selection.standings[at].overload,
    entries,
    limit,
  )
  decreases selection.standings.size - at

  spec tree = selection.clustering
  spec chosen = selection.standings[at]

  if tree.clusters[at].halves is some((first, second)) {
    prove every part: Int {
      if can_pool(tree, first, limit, part, cap)
          and can_pool(tree, second, limit, entries - part, cap) {
        is_no_worse(chosen.entries, chosen.overload, entries, limit)
      }
    } by {
      standing_is_least(selection, first, limit, part, cap)
      standing_is_least(selection, second, limit, entries - part, cap)
    }
  }
}

// No single group's offer is larger than its weights in the table.
internal spec fn Selection.undercuts(self, table: [List<Int>]) -> Bool {
  table.size == @clustering.sharing.distinct.size and every at in 0..@offers.size {
    if @clustering.clusters[at].halves is none and @offers[at] is some(own) {
      own.entries <= table[@clustering.clusters[at].from].sum()
    }
  }
}

internal proof fn standing_undercuts(selection: Selection, table: [List<Int>], at: Int) {
  require selection.undercuts(table), every small in table { small.sum() >= 0 }
  require 0 <= at < selection.standings.size

  spec cluster = selection.clustering.clusters[at]

  claim selection.standings[at].entries <= size_of(table[cluster.from..cluster.to])

  decreases selection.standings.size - at

  if cluster.halves is some((first, second)) {
    standing_undercuts(selection, table, first)
    standing_undercuts(selection, table, second)
  }
}

// The cluster, in or at this one, whose block the group uses.
spec fn Selection.used_by(self, at: Int, group: Int) -> Int {
  require 0 <= at < @standings.size
  claim 0 <= result < @standings.size
  decreases @standings.size - at

  if @standings[at].worst != at and @clustering.clusters[at].halves is some((first, second)) {
    @used_by(if group < @clustering.clusters[first].to { first } else { second }, group)
  } else {
    at
  }
}

proof fn used_is_on_offer(selection: Selection, at: Int, group: Int) {
  require 0 <= at < selection.standings.size
  claim selection.offers[selection.used_by(at, group)] is not none
  decreases selection.standings.size - at

  if selection.clustering.clusters[at].halves is some((first, second)) {
    used_is_on_offer(selection, first, group)
    used_is_on_offer(selection, second, group)
  }
}

spec fn Selection.gives(self, blocks: [List<Int>], table: [List<Int>], at: Int) -> Bool {
  0 <= at < @standings.size
    and blocks.size == @standings.size
    and table.size == @clustering.sharing.distinct.size
    and every group in @clustering.clusters[at].from..@clustering.clusters[at].to {
      table[group] == blocks[@used_by(at, group)]
    }
}

proof fn table_has_the_overload(
  selection: Selection,
  blocks: [List<Int>],
  table: [List<Int>],
  at: Int,
) {
  require selection.is_backed_by(blocks), selection.gives(blocks, table, at)

  spec cluster = selection.clustering.clusters[at]
  spec groups = selection.clustering.sharing.distinct
  spec limit = selection.standings[at].overload

  claim every i in cluster.from..cluster.to { is_within(groups[i].weights, table[i], limit) }
  claim any i in cluster.from..cluster.to { reaches(groups[i].weights, table[i], limit) }

  decreases selection.standings.size - at

  if selection.standings[at].worst != at and cluster.halves is some((first, second)) {
    table_has_the_overload(selection, blocks, table, first)
    table_has_the_overload(selection, blocks, table, second)
    prove every i in cluster.from..cluster.to { is_within(groups[i].weights, table[i], limit) } by {
      spec half = if i < selection.clustering.clusters[first].to { first } else { second }
      within_a_higher_limit(groups[i].weights, table[i], selection.standings[half].overload, limit)
    }
  } else {
    spec members = selection.clustering.groups_at(at)
    prove has_worst(members, blocks[at], limit)
    prove every i in cluster.from..cluster.to {
      table[i] == blocks[at] and groups[i] == members[i - cluster.from]
    }

    if members.find_where(group => reaches(group.weights, blocks[at], limit)) is some(i) {
      prove reaches(groups[cluster.from + i].weights, table[cluster.from + i], limit)
    }
  }
}

// The blocks that a cluster's groups use.
spec fn Selection.used_in(self, blocks: [List<Int>], at: Int) -> [List<Int>] {
  require 0 <= at < @standings.size, blocks.size == @standings.size
  decreases @standings.size - at

  if @standings[at].worst != at and @clustering.clusters[at].halves is some((first, second)) {
    @used_in(blocks, first) + @used_in(blocks, second)
  } else {
    blocks[at..at + 1]
  }
}

proof fn table_has_the_size(
  selection: Selection,
  blocks: [List<Int>],
  table: [List<Int>],
  at: Int,
) {
  require selection.is_backed_by(blocks), selection.gives(blocks, table, at)

  spec cluster = selection.clustering.clusters[at]
  spec used = selection.used_in(blocks, at)

  claim size_of(used) == selection.standings[at].entries and used.size <= cluster.to - cluster.from
  claim every block in used { block.sum() >= 0 }
  claim every i in cluster.from..cluster.to { used.has(table[i]) }

  decreases selection.standings.size - at

  if selection.standings[at].worst != at and cluster.halves is some((first, second)) {
    table_has_the_size(selection, blocks, table, first)
    table_has_the_size(selection, blocks, table, second)
  } else {
    prove used == [blocks[at]]
  }
}

proof fn table_is_the_tops(selection: Selection, blocks: [List<Int>], table: [List<Int>]) {
  require selection.is_backed_by(blocks), table.size == selection.clustering.sharing.distinct.size
  require table.size == 0 or selection.gives(blocks, table, 0)
  claim table_is_within(selection.clustering.sharing.distinct, table, selection.top().overload)
  claim table_reaches(selection.clustering.sharing.distinct, table, selection.top().overload)
  claim is_paid_for(table, selection.top().entries)

  if table.size > 0 {
    table_has_the_overload(selection, blocks, table, 0)
    table_has_the_size(selection, blocks, table, 0)
  }
}
