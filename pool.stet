// The best small weights at each size for several groups that use one block.
//
// A member's entries overload it most in the group that gives it the least share. So a pool is
// rounded as one group is in rounding.stet, with those least shares in place of weights. They're
// fractions of different totals, and add up to less than 1 unless the groups are identical.
//
// A member's load is its entries divided by its least share, and the peak is the highest load. The
// peak divided by the block's size is its overload.
//
// A level is a load to fill every member up to. At level 10, a member whose least share is 1/4 has
// 2 entries, though no positive weight ever has less than one. Growing one entry at a time passes
// through the block of every level, so a level is a way to skip ahead.

part proofs/pool

import ./fair_share { FairShare, are_least, floor_of, least_shares, rounded_up }
import ./fraction { Fraction, at_most, one }
import ./group { Group }
import ./pool_rules {
  blocks_need, has_worst, have_one_pattern, may_share, no_block_beats, none_at_size_beats, suits,
}
import ./ranking { Ranking }

internal type Pool {
  internal readonly counts: List<Int>,
  internal readonly size: Int,
  // No block of any size has a lower overload than this.
  internal readonly floor: Fraction,
  internal readonly shares: List<FairShare>,
  peak: Fraction,
  bids: Ranking,
  internal readonly groups: ProofOnly<List<Group>>,
}
  claim are_least(@groups, @shares) and keeps(@shares, @counts) and @size == @counts.sum()
  claim loads_are_within(@shares, @counts, @peak) and is_forced(@shares, @size, @peak)
  claim @size >= 0 and @peak.denominator <= Int.max_value() and @groups.size <= Size.max_items()
  claim no_block_beats(@groups, @floor)
  claim @bids.scores.size == @shares.size and every member in 0..@shares.size {
    is_bid(@shares[member], @counts[member], @bids.scores[member])
  }

// Starts with one entry for each positive weight. Returns none if the groups may not share.
internal fn Pool.of(groups: [Group]) -> Pool? {
  claim (result is not none) == may_share(groups)
  claim if result is some(pool) {
    pool.groups == groups
      and pool.size == groups[0].positive_count
      and blocks_need(groups, pool.size)
  }

  pool = Pool.at_level(groups, try least_shares(groups), 0)
  proof ones_are_fewest(groups, pool.shares, pool.counts)
  pool
}

// Starts at a level that's no higher than the first peak, without growing to it.
internal fn Pool.at_level(groups: [Group], take shares: List<FairShare>, level: Int) -> Pool {
  proved require are_least(groups, shares), level >= 0
  proved require level * first_peak(shares).denominator <= first_peak(shares).numerator
  proved require level == 0 or counts_at(shares, level).sum() <= Int.max_value()
  claim result.groups == groups and result.shares == old shares
  claim level > 0 or every count in result.counts { count <= 1 }

  counts = counts_at(shares, level)
  peak = first_peak(shares)
  floor = floor_of(shares)
  proof starts_soundly(shares, counts, level, peak)
  prove if level == 0 { counts.sum() <= counts.size }

  proof floor_is_unbeaten(groups, shares, shares.map(share => rounded_up(share)), floor)
  Pool {
    counts,
    size: counts.sum(),
    floor,
    shares,
    peak,
    bids: Ranking(List.filled_by(shares.size, member => bid(shares[member], counts[member]))),
    groups: proof_only(groups),
  }
}

// Returns each member's entries at a level.
internal fn counts_at(shares: [FairShare], level: Int) -> List<Int> {
  require level >= 0
  claim result.size == shares.size
  claim every member in 0..shares.size { is_at_level(shares[member], result[member], level) }

  shares.map(share => {
    if share.weight == 0 { 0 } else { max(1, Int(i128(share.weight) * level / share.total)) }
  })
}

// The load of the lightest member's one entry, which no block can avoid.
internal fn first_peak(shares: [FairShare]) -> Fraction {
  claim is_first_peak(shares, result)

  var peak = Fraction.unreduced(0, 1)
  for at, share in shares {
    invariant is_first_peak(shares[..at], peak)
    invariant peak.numerator == 0 or any earlier in shares[..at] { earlier.weight > 0 }

    if share.weight > 0 and load(share, 1).exceeds(peak) { peak = load(share, 1) }
  }

  peak
}

// Moves on to the best block of the next size. Its overload may be higher than this one's.
internal fn Pool.grow(edit self) {
  proved require 0 < @size < Int.max_value()
  claim @groups == old @groups and @size == old @size + 1

  winner = @bids.leader() else panic("a pool that has entries has members")
  member = winner.position
  proof winner_is_positive(@shares, @counts, @bids.scores, member)
  @counts[member] += 1
  @size += 1
  @bids.rescore_leader(bid(@shares[member], @counts[member]))
  grown = load(@shares[member], @counts[member])
  if grown.exceeds(@peak) { @peak = grown }
  proof growing_keeps_the_peak(
    @shares,
    old @counts,
    old @bids.scores,
    member,
    old @peak,
    grown,
    @peak,
  )
}

// Returns the worst of the groups' overloads. This isn't in lowest terms.
internal fn Pool.overload(self) -> Fraction {
  claim has_worst(@groups, @counts, result) and none_at_size_beats(@groups, @size, result)
  claim @size > 0 or result == one

  overload = overload_at(@peak, @size)
  proof peak_sets_overload(@groups, @shares, @counts, @peak, overload)
  overload
}

internal fn overload_at(peak: Fraction, size: Int) -> Fraction {
  require size >= 0, peak.denominator <= Int.max_value()

  if size == 0 { one } else { Fraction.unreduced(peak.numerator, peak.denominator * size) }
}

fn load(share: FairShare, count: Int) -> Fraction {
  require share.weight > 0, count >= 0

  Fraction.unreduced(i128(count) * share.total, share.weight)
}

// What a member bids for one more entry. A zero weight bids 0, and so never wins.
fn bid(share: FairShare, count: Int) -> Fraction {
  require count >= 0

  if share.weight == 0 { return Fraction.unreduced(0, 1) }
  Fraction.unreduced(share.weight, (i128(count) + 1) * share.total)
}
