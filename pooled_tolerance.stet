// Finds a small pooled table whose overload is tolerable.

part proofs/pooled_tolerance

import ./clustering { Clustering }
import ./fraction { Fraction, at_most, one }
import ./group { Group }
import ./pool { Pool }
import ./pool_rules { has_worst }
import ./problem { Problem }
import ./search_rules { can_meet, is_smallest, some_outgrow, table_is_within }
import ./selection { Offer, SelectedTable, Selection }
import ./tolerance { smallest_block }

// Starts with the groups apart, and pools each cluster whose own block is no larger than its
// halves' or the cap. If a group has no block of its own within the cap, it has none to share.
internal fn smallest_table(clustering: Clustering, tolerance: Fraction, cap: Int) -> SelectedTable
    fails Problem {
  proved require at_most(one, tolerance)
  claim if fails refusal {
    (refusal is :tolerance_beyond_cap and some_outgrow(clustering.sharing.distinct, tolerance, cap))
      or (refusal is :table_too_large
        and not can_meet(clustering.sharing.distinct, tolerance, Int.max_value(), cap))
  }

  claim if succeeds {
    result.is_for(clustering, cap)
      and at_most(result.overload, tolerance)
      and is_smallest(clustering.sharing.distinct, tolerance, result.entries, cap)
  }

  var blocks = List<List<Int>>(), offers = List<Offer?>()
  for at, cluster in clustering.clusters {
    invariant offers.size == at and are_tolerable(clustering, tolerance, blocks, offers, cap)

    if cluster.halves is none {
      block = smallest_block(clustering.sharing.distinct[cluster.from], tolerance, cap)
        else fail :tolerance_beyond_cap
      blocks.push(block.weights)
      offers.push(Offer { entries: block.entries, overload: block.overload })
    } else {
      blocks.push([])
      offers.push(none)
    }
  }

  var selection = Selection(clustering, offers)
  for at, cluster in reverse clustering.clusters {
    // No block is exact for groups that differ.
    if cluster.halves is none or not tolerance.exceeds(one) { continue }

    most = Int(min(selection.standings[at].entries, cap))
    pool = smallest_pool(clustering.groups_of(at), tolerance, most) else continue
    blocks[at] = pool.counts
    selection.set_offer(at, Offer { entries: pool.size, overload: pool.overload() })
  }

  proof top_is_tolerable(selection, tolerance, blocks, cap)
  if selection.top().entries > Int.max_value() { fail :table_too_large }
  selection.table(blocks)
}

// A pool whose floor is close to the tolerance may never get there, and very uneven weights make
// `most` too large to wait for. So only the sizes up to this are all tried.
const largest_searched = 65_536

// Returns the groups' smallest block within the tolerance, if it finds one of at most `most`
// entries.
fn smallest_pool(groups: [Group], tolerance: Fraction, most: Int) -> Pool? {
  claim if result is some(found) {
    found.groups == groups and at_most(found.overload(), tolerance) and found.size <= most
  }

  proved require at_most(one, tolerance)

  var pool = try Pool.short_of(groups, tolerance)
  if pool.size > most { return none }

  // If the lightest member's one entry is all that makes the block large, then it's no more than an
  // entry for each member away.
  last_size = Int(min(most, max(largest_searched, i128(pool.size) + pool.counts.size)))
  if not pool.may_reach(tolerance, last_size) { return none }
  while pool.overload().exceeds(tolerance) {
    decreases Int.max_value() - pool.size

    if pool.size >= last_size { return none }
    pool.grow()
  }

  pool
}
