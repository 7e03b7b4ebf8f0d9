fn offer_of(entries: Int, tenths: Int) -> Offer? {
  Offer { entries, overload: Fraction(10 + tenths, 10) }
}

test "a cluster's own block is chosen if it's smaller, or the same size and no worse" {
  var selection = Selection(Clustering.of([[1, 2], [1, 3]]), [none, offer_of(3, 1), offer_of(4, 2)])
  apart = Standing { entries: 7, overload: Fraction(12, 10), worst: 2 }
  expect selection.top() == apart
  (entries, tenths, is_chosen) = each((6, 9, true), (7, 2, true), (7, 3, false), (8, 0, false))
  selection.set_offer(0, offer_of(entries, tenths))
  expect (selection.top() != apart) == is_chosen
  expect [selection.cluster_of(0), selection.cluster_of(1)]
    == if is_chosen { [0, 0] } else { [1, 2] }
}

expect Selection(Clustering.of([]), []).top().entries == 0

test "changing offers is the same as starting with them" (changes: [(u8, u8, u8)]) {
  clustering = Clustering.of([[1, 9], [2, 7], [5, 4], [6, 5], [1, 0], [9, 1]])
  var selection = Selection(clustering, List.filled(clustering.clusters.size, offer_of(9, 0)))
  for (cluster, entries, tenths) in changes {
    selection.set_offer(cluster % clustering.clusters.size, offer_of(entries % 20, tenths % 3))
    expect selection.standings == Selection(clustering, selection.offers).standings
    used = Set.of(List.filled_by(6, group => selection.cluster_of(group))).keys()
    expect selection.top().entries == used.sum(at => selection.offers[at]?.entries else 0)
    expect used.has(selection.top().worst)
  }
}
