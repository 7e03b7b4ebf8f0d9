// Finds a small pooled table whose overload is tolerable.

part proofs/pooled_tolerance

import ./clustering { Clustering }
import ./fair_share { FairShare, floor_of, least_shares, rounded_up }
import ./fraction { Fraction, at_most, one }
import ./group { Group }
import ./pool { Pool, counts_at, first_peak, overload_at }
import ./pool_rules { has_worst }
import ./portion { Portion, whole }
import ./problem { Problem }
import ./search_rules { can_meet, is_smallest, some_outgrow, table_is_within }
import ./selection { Offer, SelectedTable, Selection }
import ./tolerance { smallest_block }

// Starts with the groups apart, and pools each cluster whose own block is no larger than its
// halves' or the cap. If a group has no block of its own within the cap, it has none to share.
internal fn smallest_table(clustering: Clustering, tolerance: Fraction, cap: Int) -> SelectedTable
    fails Problem {
  proved require at_most(one, tolerance)
  claim if fails refusal {
    (refusal is :tolerance_beyond_cap and some_outgrow(clustering.sharing.distinct, tolerance, cap))
      or (refusal is :table_too_large
        and not can_meet(clustering.sharing.distinct, tolerance, Int.max_value(), cap))
  }

  claim if succeeds {
    result.is_for(clustering, cap)
      and at_most(result.overload, tolerance)
      and is_smallest(clustering.sharing.distinct, tolerance, result.entries, cap)
  }

  var blocks = List<List<Int>>(), offers = List<Offer?>()
  for at, cluster in clustering.clusters {
    invariant offers.size == at and are_tolerable(clustering, tolerance, blocks, offers, cap)

    if cluster.halves is none {
      block = smallest_block(clustering.sharing.distinct[cluster.from], tolerance, cap)
        else fail :tolerance_beyond_cap
      blocks.push(block.weights)
      offers.push(Offer { entries: block.entries, overload: block.overload })
    } else {
      blocks.push([])
      offers.push(none)
    }
  }

  var selection = Selection(clustering, offers)
  for at, cluster in reverse clustering.clusters {
    // No block is exact for groups that differ.
    if cluster.halves is none or not tolerance.exceeds(one) { continue }

    most = Int(min(selection.standings[at].entries, cap))
    pool = smallest_pool(clustering.groups_of(at), tolerance, most) else continue
    blocks[at] = pool.counts
    selection.set_offer(at, Offer { entries: pool.size, overload: pool.overload() })
  }

  proof top_is_tolerable(selection, tolerance, blocks, cap)
  if selection.top().entries > Int.max_value() { fail :table_too_large }
  selection.table(blocks)
}

// Returns the groups' smallest block within the tolerance, if it finds one of at most `most`
// entries. Trying every size could take far too long, so it has three shortcuts, none of which
// misses a block. Only `give_up_size` can.
fn smallest_pool(groups: [Group], tolerance: Fraction, most: Int) -> Pool? {
  proved require at_most(one, tolerance)
  claim if result is some(found) {
    found.groups == groups and at_most(found.overload(), tolerance) and found.size <= most
  }

  shares = try least_shares(groups)

  // 1. The groups may be too far apart for a block of any size.
  if floor_of(shares).exceeds(tolerance) { return none }

  // 2. Small blocks may be ruled out by the lightest member's one entry.
  level = starting_level(shares, tolerance)
  var pool = Pool.at_level(groups, shares, level)
  if pool.size > most { return none }

  // 3. The members may tolerate too few entries to fill any of the sizes that are left.
  last_size = min(most, give_up_size(pool))
  if not may_reach(pool, tolerance, last_size) { return none }

  while pool.overload().exceeds(tolerance) {
    decreases Int.max_value() - pool.size

    if pool.size >= last_size { return none }
    pool.grow()
  }

  pool
}

// Returns the highest level (see pool.stet) whose block is so small that the lightest member's one
// entry is more than it tolerates, or else 0. Up to that entry's load, a higher level has the same
// peak in a block that's no smaller. So the overload never rises, and a binary search will do.
fn starting_level(shares: [FairShare], tolerance: Fraction) -> Int {
  claim 0 <= result * first_peak(shares).denominator <= first_peak(shares).numerator
  claim result == 0 or (result > 0 and counts_at(shares, result).sum() <= Int.max_value())

  peak = first_peak(shares)
  var low = 0, high = Int(peak.numerator / peak.denominator)
  while low < high {
    invariant 0 <= low and high * peak.denominator <= peak.numerator and low <= high

    level = high - (high - low) / 2
    size = Int.of(counts_at(shares, level).sum(count => i128(count)))
    if size is some(entries) and overload_at(peak, entries).exceeds(tolerance) {
      low = level
    } else {
      high = level - 1
    }
  }

  low
}

// A pool whose floor is close to the tolerance may never get there, and very uneven weights leave
// too many sizes to wait for. So only the sizes up to this are all tried.
const largest_searched = 65_536

// Returns the last size to try for a pool that's at its starting level.
fn give_up_size(start: Pool) -> Int {
  // The limit makes an exception for a block that's only large because of its lightest member's one
  // entry. That's no more than an entry for each member away.
  just_past_start = start.size.saturating_add(start.counts.size)
  max(largest_searched, just_past_start)
}

// Returns false only if no size from the pool's up to `most` is within the tolerance.
//
// A size can only be within it if the entries that the members tolerate there add up to that size
// or more. They never tolerate more in a smaller block. So if they tolerate just 90 entries of 100,
// they can't fill any size from 91 to 100, and the next one to try is 90.
fn may_reach(pool: Pool, tolerance: Fraction, most: Int) -> Bool {
  portions = pool.shares.map(share => tolerated_portion(share, tolerance))
  var size = most
  while size >= pool.size {
    decreases size

    tolerated = portions.sum(portion => i128(Int(i128(portion) * size / whole)))
    if tolerated >= size { return true }
    size = Int(tolerated)
  }

  false
}

// The most of a block that a member can tolerate, rounded up. It can't have more than all of it.
fn tolerated_portion(share: FairShare, tolerance: Fraction) -> Portion {
  scaled = i128(rounded_up(share)).mul_div(tolerance.numerator, tolerance.denominator, :ceiling)
  Portion(if scaled is some(portion) and portion < whole { portion } else { whole })
}
