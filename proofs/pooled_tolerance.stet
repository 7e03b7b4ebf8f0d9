// Why pooling never makes a table larger.

part of pooled_tolerance

import ../rules { needs, size_of }
import ../selection { standing_undercuts, worst_is_on_offer }
import ./overloads { sums_of_kept }

// The offer is the block's, and within the tolerance and the cap. A single group has the smallest
// that is.
spec fn is_tolerable(
  clustering: Clustering,
  at: Int,
  tolerance: Fraction,
  block: [Int],
  offer: Offer?,
  cap: Int,
) -> Bool {
  0 <= at < clustering.clusters.size and match offer {
    none => clustering.clusters[at].halves is not none
    some(own) => own.entries == block.sum() >= 0
      and own.entries <= cap
      and has_worst(clustering.groups_at(at), block, own.overload)
      and at_most(own.overload, tolerance)
      and (clustering.clusters[at].halves is not none
        or needs(
          clustering.sharing.distinct[clustering.clusters[at].from].weights,
          tolerance,
          own.entries,
        ))
  }
}

spec fn are_tolerable(
  clustering: Clustering,
  tolerance: Fraction,
  blocks: [List<Int>],
  offers: [Offer?],
  cap: Int,
) -> Bool {
  blocks.size == offers.size and every at in 0..offers.size {
    is_tolerable(clustering, at, tolerance, blocks[at], offers[at], cap)
  }
}

proof fn top_is_tolerable(
  selection: Selection,
  tolerance: Fraction,
  blocks: [List<Int>],
  cap: Int,
) {
  require at_most(one, tolerance),
    are_tolerable(selection.clustering, tolerance, blocks, selection.offers, cap)
  claim selection.is_backed_by(blocks)
    and selection.keeps_to(cap)
    and at_most(selection.top().overload, tolerance)
  claim is_smallest(selection.clustering.sharing.distinct, tolerance, selection.top().entries, cap)

  spec groups = selection.clustering.sharing.distinct
  if selection.standings.size > 0 { worst_is_on_offer(selection, 0) }
  prove every table: List<List<Int>> {
    if table_is_within(groups, table, tolerance) { selection.top().entries <= size_of(table) }
  } by {
    if selection.standings.size > 0 { standing_undercuts(selection, table, 0) }
  }
}
