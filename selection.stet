// Chooses between one block for a whole cluster and the best that its halves can do apart.

import ./clustering { Cluster, Clustering }
import ./descent { Point }
import ./fraction { Fraction, one }

// The smallest table for a cluster's groups, and of those the one with the lowest overload.
internal data Standing {
  entries: i128,
  overload: Fraction,
  worst: Size,  // The cluster whose block has that overload.
}

internal type Selection {
  internal readonly clustering: Clustering,
  // The size and overload of each cluster's own block. A single group always has one.
  internal readonly offers: List<Point?>,
  internal readonly standings: List<Standing>,
}

internal fn Selection.new(take clustering: Clustering, take offers: List<Point?>) -> Selection {
  var standings = List.filled(offers.size, Standing { entries: 0, overload: one, worst: 0 })
  for at in reverse 0..offers.size {
    standings[at] = standing(clustering.clusters[at], at, offers[at], standings)
  }

  Selection { clustering, offers, standings }
}

// Returns the standing of the whole table.
internal fn Selection.top(self) -> Standing {
  @standings.first() else Standing { entries: 0, overload: one, worst: 0 }
}

internal fn Selection.set_offer(edit self, cluster: Size, offer: Point?) {
  @offers[cluster] = offer
  var at = cluster
  loop {
    @standings[at] = standing(@clustering.clusters[at], at, @offers[at], @standings)
    if at == 0 { return }
    at = @clustering.clusters[at].parent
  }
}

// Given each cluster's own block, returns the one that each distinct group uses.
internal fn Selection.table(self, blocks: [List<Int>]) -> List<List<Int>> {
  List.filled_by(@clustering.sharing.distinct.size, group => blocks[@cluster_of(group)])
}

fn Selection.cluster_of(self, group: Size) -> Size {
  var at: Size = 0
  while @standings[at].worst != at and @clustering.clusters[at].halves is some((first, second)) {
    at = if group < @clustering.clusters[first].to { first } else { second }
  }

  at
}

fn standing(cluster: Cluster, at: Size, offer: Point?, standings: [Standing]) -> Standing {
  (first, second) =
    cluster.halves else return alone(offer else panic("a single group always has a block"), at)

  apart = side_by_side(standings[first], standings[second])
  own = offer else return apart
  is_as_good = own.entries < apart.entries
    or (own.entries == apart.entries and not own.overload.exceeds(apart.overload))
  if is_as_good { alone(own, at) } else { apart }
}

fn alone(offer: Point, cluster: Size) -> Standing {
  Standing { entries: offer.entries, overload: offer.overload, worst: cluster }
}

fn side_by_side(a: Standing, b: Standing) -> Standing {
  worse = if b.overload.exceeds(a.overload) { b } else { a }
  Standing { ..worse, entries: a.entries + b.entries }
}
