// The best small weights at each size for several groups that use one block.
//
// A member's entries overload it most in the group that gives it the least share. So a pool is
// rounded as one group is in rounding.stet, with those least shares in place of weights. They're
// fractions of different totals, and add up to less than 1 unless the groups are identical.

import ./fraction { Fraction, one }
import ./group { Group }
import ./ranking { Ranking }

// A member's weight, and its group's total.
data Share { weight: Int, total: Int } where 0 <= weight <= total

internal type Pool {
  internal readonly counts: List<Int>,
  internal readonly size: Int,
  // No block of any size has a lower overload than this.
  internal readonly floor: Fraction,
  shares: List<Share>,
  peak: Fraction,  // The most entries that any member has for its share.
  bids: Ranking,
}

// Starts with one entry for each positive weight. Returns none if the groups may not share.
internal fn Pool.of(groups: [Group]) -> Pool? { at_level(try least_shares(groups), 0) }

// Starts at a size that's close to the first that could be within the tolerance, and not past it.
// Returns none if the groups may not share, or are too far apart for the tolerance.
internal fn Pool.short_of(groups: [Group], tolerance: Fraction) -> Pool? {
  shares = try least_shares(groups)
  if floor_of(shares).exceeds(tolerance) { return none }

  // Up to this level, the lightest member's one entry sets the overload, which only falls.
  peak = first_peak(shares)
  var low = 0, high = Int(peak.numerator / peak.denominator)
  while low < high {
    level = high - (high - low) / 2
    size = Int.of(counts_at(shares, level).sum(count => i128(count)))
    if size is some(entries) and overload_at(peak, entries).exceeds(tolerance) {
      low = level
    } else {
      high = level - 1
    }
  }

  at_level(shares, low)
}

fn at_level(take shares: List<Share>, level: Int) -> Pool {
  counts = counts_at(shares, level)
  Pool {
    counts,
    size: counts.sum(),
    floor: floor_of(shares),
    shares,
    peak: first_peak(shares),
    bids: Ranking(List.filled_by(shares.size, member => bid(shares[member], counts[member]))),
  }
}

// Gives each member its share of `level` entries, rounded down, but at least one if its weight is
// positive. Growing one entry at a time would pass through these counts too.
fn counts_at(shares: [Share], level: Int) -> List<Int> {
  shares.map(share => {
    if share.weight == 0 { 0 } else { max(1, Int(i128(share.weight) * level / share.total)) }
  })
}

// The load of the lightest member's one entry, which no block can avoid.
fn first_peak(shares: [Share]) -> Fraction {
  var peak = Fraction.unreduced(0, 1)
  for share in shares {
    if share.weight > 0 and load(share, 1).exceeds(peak) { peak = load(share, 1) }
  }

  peak
}

// Moves on to the best block of the next size. Its overload may be higher than this one's.
internal fn Pool.grow(edit self) {
  winner = @bids.leader() else panic("a pool that has entries has members")
  member = winner.position
  @counts[member] += 1
  @size += 1
  @bids.rescore_leader(bid(@shares[member], @counts[member]))
  grown = load(@shares[member], @counts[member])
  if grown.exceeds(@peak) { @peak = grown }
}

// Returns the worst of the groups' overloads. This isn't in lowest terms.
internal fn Pool.overload(self) -> Fraction { overload_at(@peak, @size) }

fn overload_at(peak: Fraction, size: Int) -> Fraction {
  if size == 0 { one } else { Fraction.unreduced(peak.numerator, peak.denominator * size) }
}

// Returns none unless the groups have their positive weights in the same positions.
fn least_shares(groups: [Group]) -> List<Share>? {
  first = try groups.first()
  var shares = first.weights.map(weight => Share { weight, total: first.total })
  for group in groups {
    if group.weights.size != shares.size { return none }
    for member, weight in group.weights {
      least = shares[member]
      if (weight > 0) != (least.weight > 0) { return none }
      if i128(weight) * least.total < i128(least.weight) * group.total {
        shares[member] = Share { weight, total: group.total }
      }
    }
  }

  shares
}

const whole: i128 = 1 << 62

// A block's shares add up to 1, so its overload is at least 1 / the sum of the least shares. Their
// exact sum could have a huge denominator, so each is rounded up.
fn floor_of(shares: [Share]) -> Fraction {
  sum = shares.sum(share => rounded_up(share))
  if sum == 0 { one } else { Fraction.unreduced(whole, sum) }
}

fn rounded_up(share: Share) -> i128 {
  if share.weight == 0 { 0 } else { whole * share.weight / share.total + 1 }
}

// So many entries, divided by the share. Dividing that by a block's size gives an overload.
fn load(share: Share, count: Int) -> Fraction {
  Fraction.unreduced(i128(count) * share.total, share.weight)
}

// What a member bids for one more entry. A zero weight bids 0, and so never wins.
fn bid(share: Share, count: Int) -> Fraction {
  if share.weight == 0 { return Fraction.unreduced(0, 1) }
  Fraction.unreduced(share.weight, (i128(count) + 1) * share.total)
}
