// The least share that any of several groups gives each member, which is all that a block for those
// groups depends on.

part proofs/fair_share

import ./fraction { Fraction, one }
import ./group { Group }
import ./pool_rules { may_share }
import ./portion { portion_of, whole }
import ./proofs/numbers { is_no_greater }

// A member's weight, and its group's total.
internal data FairShare { weight: Int, total: Int } where 0 <= weight <= total

// Returns none unless the groups have their positive weights in the same positions.
internal fn least_shares(groups: [Group]) -> List<FairShare>? {
  claim (result is not none) == may_share(groups)
  claim if result is some(least) { are_least(groups, least) }

  var shares = shares_of(try groups.first())
  for at in 1..groups.size {
    invariant are_least(groups[..at], shares)

    spec before = shares
    shares = try lesser(shares, shares_of(groups[at]))
    proof least_with_one_more(groups, at, before, shares_of(groups[at]), shares)
  }

  shares
}

fn shares_of(group: Group) -> List<FairShare> {
  claim result.size == group.weights.size
  claim every member in 0..result.size { gives(group, member, result[member]) }

  group.weights.map(weight => FairShare { weight, total: group.total })
}

fn lesser(a: [FairShare], b: [FairShare]) -> List<FairShare>? {
  claim (result is not none) == are_alike(a, b)
  claim if result is some(least) {
    least.size == a.size and every i in 0..a.size { least[i] == lesser_share(a[i], b[i]) }
  }

  if a.size != b.size or any i in 0..a.size { (a[i].weight > 0) != (b[i].weight > 0) } {
    return none
  }

  List.filled_by(a.size, i => {
    if i128(b[i].weight) * a[i].total < i128(a[i].weight) * b[i].total { b[i] } else { a[i] }
  })
}

// A block's shares add up to 1, so its overload is at least 1 / the sum of the least shares. Their
// exact sum could have a huge denominator, so each is rounded up.
internal fn floor_of(shares: [FairShare]) -> Fraction {
  sum = shares.sum(share => i128(rounded_up(share)))
  if sum == 0 { one } else { Fraction.unreduced(whole, sum) }
}

internal fn rounded_up(share: FairShare) -> Int {
  claim covers(share, result)

  if share.weight == 0 { 0 } else { portion_of(share.weight, share.total) + 1 }
}

// The group has the shares' pattern, and gives no member less.
internal spec fn is_below(shares: [FairShare], group: Group) -> Bool {
  group.weights.size == shares.size
    and every member in 0..shares.size { gives_no_less(group, member, shares[member]) }
}

spec fn gives_no_less(group: Group, member: Int, share: FairShare) -> Bool {
  0 <= member < group.weights.size
    and (group.weights[member] > 0) == (share.weight > 0)
    and is_no_greater(share.weight, share.total, group.weights[member], group.total)
}

internal spec fn gives(group: Group, member: Int, share: FairShare) -> Bool {
  0 <= member < group.weights.size
    and group.weights[member] == share.weight
    and group.total == share.total
}

internal spec fn are_least(groups: [Group], shares: [FairShare]) -> Bool {
  groups.size > 0
    and (every group in groups { is_below(shares, group) })
    and every member in 0..shares.size {
      any group in groups { gives(group, member, shares[member]) }
    }
}

// The portion is no less than the share, and is only 0 if that is.
internal spec fn covers(share: FairShare, portion: Int) -> Bool {
  portion >= 0
    and (portion == 0) == (share.weight == 0)
    and whole * share.weight <= portion * share.total
}
