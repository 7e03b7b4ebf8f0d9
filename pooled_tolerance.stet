// Finds a small pooled table whose overload is tolerable.

import ./clustering { Clustering }
import ./descent { Point }
import ./fraction { Fraction, one }
import ./group { Group }
import ./pool { Pool }
import ./problem { Problem }
import ./selection { Selection }
import ./tolerance { smallest_block }

// Returns each distinct group's small weights, and the entries that they take. It starts with the
// groups apart, and pools each cluster whose own block is no larger than its halves'.
internal fn smallest_table(clustering: Clustering, tolerance: Fraction) -> (List<List<Int>>, Int)
    fails Problem {
  var blocks = List<List<Int>>(), offers = List<Point?>()
  for cluster in clustering.clusters {
    if cluster.halves is none {
      block = smallest_block(clustering.sharing.distinct[cluster.from], tolerance)
      blocks.push(block.weights)
      offers.push(Point { entries: block.entries, overload: block.overload })
    } else {
      blocks.push([])
      offers.push(none)
    }
  }

  var selection = Selection(clustering, offers)
  for at, cluster in reverse clustering.clusters {
    // No block is exact for groups that differ.
    if cluster.halves is none or not tolerance.exceeds(one) { continue }

    pool = smallest_pool(clustering.groups_of(at), tolerance, selection.standings[at].entries)
      else continue
    blocks[at] = pool.counts
    selection.set_offer(at, Point { entries: pool.size, overload: pool.overload() })
  }

  entries = Int.of(selection.top().entries) else fail :table_too_large
  (selection.table(blocks), entries)
}

// A pool whose floor is within 0.001% of the tolerance can take more steps than this, and may never
// get there. Very uneven weights make `most` too large to wait for, so its groups are left apart.
const steps_per_member = 100_000

// Returns the groups' smallest block within the tolerance, if it finds one of at most `most`
// entries.
fn smallest_pool(groups: [Group], tolerance: Fraction, most: i128) -> Pool? {
  var pool = try Pool.short_of(groups, tolerance)
  last_size = min(min(most, Int.max_value()), pool.size + i128(steps_per_member) * pool.counts.size)
  while pool.overload().exceeds(tolerance) {
    if pool.size >= last_size { return none }
    pool.grow()
  }

  pool
}
