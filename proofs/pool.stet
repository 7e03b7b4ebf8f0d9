// Why a pool's block is the best of its size, and why its overload is its worst group's.

part of pool

import ../fair_share { covers, gives, is_below }
import ../portion { whole }
import ../rules { is_within, keeps_members, reaches }
import ./numbers { chain_ratios, is_no_greater, sums_by_position, sums_keep_order }
import ./overloads { limits_are_ordered, sums_of_kept }

spec fn keeps(shares: [FairShare], counts: [Int]) -> Bool {
  counts.size == shares.size and every member in 0..shares.size {
    if shares[member].weight > 0 { counts[member] >= 1 } else { counts[member] == 0 }
  }
}

spec fn load_is_within(share: FairShare, count: Int, peak: Fraction) -> Bool {
  is_no_greater(count * share.total, share.weight, peak.numerator, peak.denominator)
}

spec fn load_reaches(share: FairShare, count: Int, peak: Fraction) -> Bool {
  share.weight > 0
    and is_no_greater(peak.numerator, peak.denominator, count * share.total, share.weight)
}

spec fn loads_are_within(shares: [FairShare], counts: [Int], peak: Fraction) -> Bool {
  counts.size == shares.size
    and every member in 0..shares.size { load_is_within(shares[member], counts[member], peak) }
}

spec fn some_load_reaches(shares: [FairShare], counts: [Int], peak: Fraction) -> Bool {
  counts.size == shares.size
    and any member in 0..shares.size { load_reaches(shares[member], counts[member], peak) }
}

// No block of this size or more avoids the peak.
spec fn is_forced(shares: [FairShare], size: Int, peak: Fraction) -> Bool {
  opaque
  size == 0 or every rival: List<Int> {
    if keeps(shares, rival) and rival.sum() >= size { some_load_reaches(shares, rival, peak) }
  }
}

spec fn is_bid(share: FairShare, count: Int, score: Fraction) -> Bool {
  score.numerator == share.weight
    and score.denominator == if share.weight == 0 { 1 } else { (count + 1) * share.total }
}

spec fn is_first_peak(shares: [FairShare], peak: Fraction) -> Bool {
  peak.numerator <= Int.max_value()
    and peak.denominator <= Int.max_value()
    and (every share in shares { share.weight == 0 or load_is_within(share, 1, peak) })
    and ((every share in shares { share.weight == 0 })
      or any share in shares { load_reaches(share, 1, peak) })
}

spec fn is_at_level(share: FairShare, count: Int, level: Int) -> Bool {
  if share.weight == 0 {
    count == 0
  } else {
    count == 1 or (count > 1 and count * share.total <= share.weight * level)
  }
}

proof fn sums_of_counts(shares: [FairShare], counts: [Int]) {
  require keeps(shares, counts)
  claim every count in counts { 0 <= count <= counts.sum() }
  claim counts.sum() >= 0
  claim (counts.sum() == 0) == every share in shares { share.weight == 0 }
}

proof fn starts_soundly(shares: [FairShare], counts: [Int], level: Int, peak: Fraction) {
  require is_first_peak(shares, peak), 0 <= level * peak.denominator <= peak.numerator
  require counts.size == shares.size
  require every member in 0..shares.size { is_at_level(shares[member], counts[member], level) }
  claim keeps(shares, counts) and loads_are_within(shares, counts, peak)
  claim is_forced(shares, counts.sum(), peak)
}

proof fn more_entries_reach(share: FairShare, fewer: Int, more: Int, peak: Fraction) {
  require load_reaches(share, fewer, peak), fewer <= more
  claim load_reaches(share, more, peak)
}

// A larger block gives some member another entry, which loads it no less than the winner's does.
proof fn growing_keeps_the_peak(
  shares: [FairShare],
  counts: [Int],
  scores: [Fraction],
  winner: Int,
  before: Fraction,
  grown: Fraction,
  after: Fraction,
) {
  require keeps(shares, counts), counts.sum() > 0, scores.size == shares.size
  require loads_are_within(shares, counts, before), is_forced(shares, counts.sum(), before)
  require every member in 0..shares.size { is_bid(shares[member], counts[member], scores[member]) }
  require 0 <= winner < shares.size, every score in scores { at_most(score, scores[winner]) }
  require shares[winner].weight > 0
  require grown.numerator == (counts[winner] + 1) * shares[winner].total
  require grown.denominator == shares[winner].weight
  require after == if at_most(grown, before) { before } else { grown }
  claim loads_are_within(shares, counts.with_item_at(winner, counts[winner] + 1), after)
  claim is_forced(shares, counts.sum() + 1, after)

  prove every member in 0..shares.size { load_is_within(shares[member], counts[member], after) }

  prove every rival: List<Int> {
    if keeps(shares, rival) and rival.sum() > counts.sum() {
      some_load_reaches(shares, rival, grown)
    }
  } by {
    prove every member in 0..shares.size {
      if rival[member] > counts[member] { load_reaches(shares[member], rival[member], grown) }
    } by {
      more_entries_reach(shares[member], counts[member] + 1, rival[member], grown)
    }
  }
}

proof fn winner_is_positive(shares: [FairShare], counts: [Int], scores: [Fraction], winner: Int) {
  require keeps(shares, counts), counts.sum() > 0, scores.size == shares.size
  require every member in 0..shares.size { is_bid(shares[member], counts[member], scores[member]) }
  require 0 <= winner < shares.size, every score in scores { at_most(score, scores[winner]) }
  claim shares[winner].weight > 0 and 1 <= counts[winner] <= counts.sum()
}

spec fn is_overload_at(peak: Fraction, size: Int, overload: Fraction) -> Bool {
  if size == 0 {
    overload == one
  } else {
    overload.numerator == peak.numerator and overload.denominator == peak.denominator * size
  }
}

proof fn peak_sets_overload(
  groups: [Group],
  shares: [FairShare],
  counts: [Int],
  peak: Fraction,
  overload: Fraction,
) {
  require are_least(groups, shares), keeps(shares, counts), loads_are_within(shares, counts, peak)
  require is_forced(shares, counts.sum(), peak), is_overload_at(peak, counts.sum(), overload)
  claim has_worst(groups, counts, overload) and none_at_size_beats(groups, counts.sum(), overload)

  prove every group in groups { is_within(group.weights, counts, overload) } by {
    group_is_within(shares, group, counts, peak, overload)
  }

  some_group_reaches(groups, shares, counts, peak, overload)
  prove every rival: List<Int> {
    every limit: Fraction {
      if suits(groups, rival, limit) and rival.sum() == counts.sum() { at_most(overload, limit) }
    }
  } by {
    some_group_reaches(groups, shares, rival, peak, overload)
    worst_is_within(groups, rival, overload, limit)
  }
}

proof fn worst_is_within(groups: [Group], small: [Int], low: Fraction, high: Fraction) {
  require suits(groups, small, high), any group in groups { reaches(group.weights, small, low) }
  claim at_most(low, high)

  prove every group in groups {
    if reaches(group.weights, small, low) { at_most(low, high) }
  } by {
    limits_are_ordered(group.weights, small, low, high)
  }
}

proof fn group_is_within(
  shares: [FairShare],
  group: Group,
  counts: [Int],
  peak: Fraction,
  overload: Fraction,
) {
  require is_below(shares, group), keeps(shares, counts), loads_are_within(shares, counts, peak)
  require is_overload_at(peak, counts.sum(), overload)
  claim is_within(group.weights, counts, overload)

  if counts.sum() > 0 {
    // The entries add up to the size, and the group's shares to 1.
    sums_keep_order(counts, group.total * peak.denominator, group.weights, peak.numerator)
  }
}

proof fn both_divide(a: Int, b: Int, c: Int, d: Int, size: Int) {
  require is_no_greater(a, b, c, d), size >= 0
  claim is_no_greater(a, b * size, c, d * size)
}

proof fn some_group_reaches(
  groups: [Group],
  shares: [FairShare],
  small: [Int],
  peak: Fraction,
  overload: Fraction,
) {
  require are_least(groups, shares), keeps(shares, small), is_forced(shares, small.sum(), peak)
  require is_overload_at(peak, small.sum(), overload), small.size <= Size.max_items()
  require every count in small { count <= Int.max_value() }
  claim any group in groups { reaches(group.weights, small, overload) }

  if small.sum() == 0 {} else {
    prove every member in 0..shares.size {
      every group in groups {
        if load_reaches(shares[member], small[member], peak)
            and gives(group, member, shares[member]) {
          reaches(group.weights, small, overload)
        }
      }
    } by {
      both_divide(
        peak.numerator,
        peak.denominator,
        small[member] * group.total,
        group.weights[member],
        small.sum(),
      )
    }
  }
}

proof fn ones_are_fewest(groups: [Group], shares: [FairShare], counts: [Int]) {
  require are_least(groups, shares), keeps(shares, counts), every count in counts { count <= 1 }
  claim blocks_need(groups, counts.sum())
}

proof fn floor_is_unbeaten(groups: [Group], shares: [FairShare], portions: [Int], floor: Fraction) {
  require are_least(groups, shares), portions.size == shares.size
  require every member in 0..shares.size { covers(shares[member], portions[member]) }
  require floor == one or (floor.numerator == whole and floor.denominator == portions.sum())
  claim no_block_beats(groups, floor)

  prove every rival: List<Int> {
    every limit: Fraction {
      if suits(groups, rival, limit) { at_most(floor, limit) }
    }
  } by {
    if floor != one { rival_is_above_floor(groups, shares, portions, rival, limit) }
  }
}

// Each member has at most the limit times its portion of the entries, and those add up to them all.
proof fn rival_is_above_floor(
  groups: [Group],
  shares: [FairShare],
  portions: [Int],
  rival: [Int],
  limit: Fraction,
) {
  require are_least(groups, shares), portions.size == shares.size, portions.sum() > 0
  require every member in 0..shares.size { covers(shares[member], portions[member]) }
  require suits(groups, rival, limit)
  claim is_no_greater(whole, portions.sum(), limit.numerator, limit.denominator)

  sums_of_counts(shares, rival)
  spec size = rival.sum()
  prove every member in 0..shares.size {
    rival[member] * (whole * limit.denominator) <= portions[member] * (size * limit.numerator)
  } by {
    count_is_within_portion(shares[member], portions[member], rival[member], size, limit)
  }

  sums_keep_order(rival, whole * limit.denominator, portions, size * limit.numerator)
}

proof fn count_is_within_portion(
  share: FairShare,
  portion: Int,
  count: Int,
  size: Int,
  limit: Fraction,
) {
  require covers(share, portion), size > 0, share.weight > 0 or count == 0
  require is_no_greater(
    count * share.total,
    share.weight * size,
    limit.numerator,
    limit.denominator,
  )
  claim count * (whole * limit.denominator) <= portion * (size * limit.numerator)

  if share.weight > 0 {
    chain_ratios(
      count * limit.denominator,
      size * limit.numerator,
      share.weight,
      share.total,
      portion,
      whole,
    )
  }
}
