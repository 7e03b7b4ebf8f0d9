// Chooses between one block for a whole cluster and the best that its halves can do apart.

part proofs/selection

import ./clustering { Cluster, Clustering, is_halved }
import ./fraction { Fraction, at_most, one }

// The size and overload of one block that all of a cluster's groups could use.
internal data Offer { entries: Int, overload: Fraction }

// The smallest table for a cluster's groups, and of those the one with the lowest overload.
internal data Standing {
  entries: i128,
  overload: Fraction,
  worst: Size,  // The cluster whose block has that overload.
}

// What a pooled search found.
internal data SelectedTable {
  weights: List<List<Int>>,  // Each distinct group's small weights.
  entries: Int,              // Each cluster's block is counted once.
  overload: Fraction,        // This isn't in lowest terms.
}

// The table pools only clusters, keeps to the cap, and has just that overload in no more than those
// entries.
internal spec fn SelectedTable.is_for(self, clustering: Clustering, cap: Int) -> Bool {
  table_is_within(clustering.sharing.distinct, @weights, @overload)
    and table_reaches(clustering.sharing.distinct, @weights, @overload)
    and is_paid_for(@weights, @entries)
    and is_capped(@weights, cap)
    and can_meet_pooled(clustering, @overload, @entries, cap)
}

// Of the tables within the budget and the cap that pool only clusters, this is the best, and no
// smaller one is as good.
internal spec fn SelectedTable.is_best_of(
  self,
  clustering: Clustering,
  budget: Int,
  cap: Int,
) -> Bool {
  @is_for(clustering, cap)
    and @entries <= budget
    and is_lowest_pooled(clustering, @overload, budget, cap)
    and not can_meet_pooled(clustering, @overload, @entries - 1, cap)
}

internal type Selection {
  internal readonly clustering: Clustering,
  // For each cluster that has a block of its own, as a single group always does.
  internal readonly offers: List<Offer?>,
  internal readonly standings: List<Standing>,
}
  claim @offers.size == @standings.size == @clustering.clusters.size
    and every at in 0..@offers.size {
      is_offer_for(@clustering.clusters[at], @offers[at])
        and is_in_range(@clustering.clusters[at], at, @standings[at])
        and is_settled(@clustering.clusters[at], at, @offers[at], @standings, @standings[at])
    }

internal fn Selection.new(take clustering: Clustering, take offers: List<Offer?>) -> Selection {
  proved require offers.size == clustering.clusters.size
  proved require every at in 0..offers.size { is_offer_for(clustering.clusters[at], offers[at]) }
  claim result.clustering == old clustering and result.offers == old offers

  var standings = List.filled(offers.size, Standing { entries: 0, overload: one, worst: 0 })
  for at in reverse 0..offers.size {
    invariant standings.size == offers.size and every i in at..offers.size {
      is_in_range(clustering.clusters[i], i, standings[i])
        and is_settled(clustering.clusters[i], i, offers[i], standings, standings[i])
    }

    standings[at] = standing(clustering.clusters, at, offers[at], standings)
  }

  Selection { clustering, offers, standings }
}

// Returns the standing of the whole table.
internal fn Selection.top(self) -> Standing {
  @standings.first() else Standing { entries: 0, overload: one, worst: 0 }
}

internal fn Selection.set_offer(edit self, cluster: Size, offer: Offer?) {
  proved require cluster < @offers.size, is_offer_for(@clustering.clusters[cluster], offer)
  claim @clustering == old @clustering and @offers == (old @offers).with_item_at(cluster, offer)

  @offers[cluster] = offer
  var at = cluster
  loop {
    invariant at < @standings.size == @offers.size and every i in 0..@offers.size {
      is_in_range(@clustering.clusters[i], i, @standings[i])
        and (i == at
          or is_settled(@clustering.clusters[i], i, @offers[i], @standings, @standings[i]))
    }

    decreases at

    @standings[at] = standing(@clustering.clusters, at, @offers[at], @standings)
    if at == 0 { return }
    at = @clustering.clusters[at].parent
  }
}

// Returns the table that's selected, given each cluster's own block.
internal fn Selection.table(self, blocks: [List<Int>]) -> SelectedTable {
  proved require @is_backed_by(blocks), @top().entries <= Int.max_value()
  claim every cap: Int {
    if @keeps_to(cap) { result.is_for(@clustering, cap) }
  }

  claim result.entries == @top().entries and result.overload == @top().overload

  table = List.filled_by(@clustering.sharing.distinct.size, group => blocks[@cluster_of(group)])
  proof table_is_the_tops(self, blocks, table)
  prove every cap: Int {
    if @keeps_to(cap) {
      is_capped(table, cap) and can_meet_pooled(@clustering, @top().overload, @top().entries, cap)
    }
  } by {
    top_is_met(self, blocks, cap)
    prove every group in 0..table.size { table[group].sum() <= cap } by {
      used_is_on_offer(self, 0, group)
    }
  }

  SelectedTable { weights: table, entries: Int(@top().entries), overload: @top().overload }
}

fn Selection.cluster_of(self, group: Size) -> Size {
  require @standings.size > 0
  claim result == @used_by(0, group)

  var at: Size = 0
  while @standings[at].worst != at and @clustering.clusters[at].halves is some((first, second)) {
    decreases @standings.size - at

    at = if group < @clustering.clusters[first].to { first } else { second }
  }

  at
}

fn standing(clusters: [Cluster], at: Size, offer: Offer?, standings: [Standing]) -> Standing {
  proved require at < clusters.size == standings.size,
    is_halved(clusters, at),
    is_offer_for(clusters[at], offer)
  proved require every i in at + 1..clusters.size { is_in_range(clusters[i], i, standings[i]) }
  claim is_in_range(clusters[at], at, result)
    and is_settled(clusters[at], at, offer, standings, result)

  (first, second) =
    clusters[at].halves else return alone(offer else panic("a single group always has a block"), at)

  apart = side_by_side(standings[first], standings[second])
  own = offer else return apart
  is_as_good = own.entries < apart.entries
    or (own.entries == apart.entries and not own.overload.exceeds(apart.overload))
  if is_as_good { alone(own, at) } else { apart }
}

fn alone(offer: Offer, cluster: Size) -> Standing {
  Standing { entries: offer.entries, overload: offer.overload, worst: cluster }
}

fn side_by_side(a: Standing, b: Standing) -> Standing {
  require 0 <= a.entries, 0 <= b.entries <= i128.max_value() - a.entries

  worse = if b.overload.exceeds(a.overload) { b } else { a }
  Standing { ..worse, entries: a.entries + b.entries }
}
