// Why taking the lesser shares, a group at a time, finds the least.

part of fair_share

spec fn are_alike(a: [FairShare], b: [FairShare]) -> Bool {
  a.size == b.size and every i in 0..a.size { (a[i].weight > 0) == (b[i].weight > 0) }
}

spec fn lesser_share(a: FairShare, b: FairShare) -> FairShare {
  if is_no_greater(a.weight, a.total, b.weight, b.total) { a } else { b }
}

proof fn least_with_one_more(
  groups: [Group],
  at: Int,
  before: [FairShare],
  added: [FairShare],
  after: [FairShare],
) {
  require 0 < at < groups.size, are_least(groups[..at], before), are_alike(before, added)
  require after.size == before.size, added.size == groups[at].weights.size
  require every i in 0..added.size {
    gives(groups[at], i, added[i]) and after[i] == lesser_share(before[i], added[i])
  }

  claim are_least(groups[..at + 1], after)

  prove every group in groups[..at] { is_below(after, group) } by {
    prove every i in 0..after.size { gives_no_less(group, i, after[i]) } by {
      prove gives_no_less(group, i, before[i])
    }
  }
}
