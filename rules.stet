// The terms that the package's claims are written in. None of this is compiled, and the search
// calls none of it.

import ./fraction { Fraction, at_most, one }
import ./problem { Problem }
import ./proofs/numbers { is_no_greater }

// Every positive weight has at least one entry, and zero weights have none.
pub spec fn keeps_members(precise: [Int], small: [Int]) -> Bool {
  small.size == precise.size and every member in 0..precise.size {
    if precise[member] > 0 {
      small[member] >= 1
    } else {
      precise[member] == 0 and small[member] == 0
    }
  }
}

// No member's overload is above the limit. A member's overload is its share of the small weights,
// divided by its share of the precise ones.
pub spec fn is_within(precise: [Int], small: [Int], limit: Fraction) -> Bool {
  opaque
  keeps_members(precise, small) and at_most(one, limit) and every member in 0..precise.size {
    is_no_greater(
      small[member] * precise.sum(),
      precise[member] * small.sum(),
      limit.numerator,
      limit.denominator,
    )
  }
}

// Some member's overload is the limit or more. No weights can do better than 1.
pub spec fn reaches(precise: [Int], small: [Int], limit: Fraction) -> Bool {
  opaque
  keeps_members(precise, small)
    and (at_most(limit, one) or any member in 0..precise.size {
      precise[member] > 0
        and is_no_greater(
          limit.numerator,
          limit.denominator,
          small[member] * precise.sum(),
          precise[member] * small.sum(),
        )
    })
}

// The small weights keep the members, and this is exactly their overload.
pub spec fn has_overload(precise: [Int], small: [Int], overload: Fraction) -> Bool {
  keeps_members(precise, small)
    and is_within(precise, small, overload)
    and reaches(precise, small, overload)
}

// No small weights of this size have a lower overload.
pub spec fn is_lowest_at(precise: [Int], size: Int, overload: Fraction) -> Bool {
  opaque
  every rival: List<Int> {
    if keeps_members(precise, rival) and rival.sum() == size { reaches(precise, rival, overload) }
  }
}

// Beyond its first, no member has an entry that would overload an earlier member no more.
pub spec fn favors_earlier(precise: [Int], small: [Int]) -> Bool {
  opaque
  small.size == precise.size and every later in 0..precise.size {
    small[later] <= 1 or every earlier in 0..later {
      not is_no_greater(small[earlier] + 1, precise[earlier], small[later], precise[later])
    }
  }
}

// Beyond its first, no member has an entry that would overload another member less. The overload
// doesn't settle this, since it only looks at the busiest member.
pub spec fn is_evenly_spread(precise: [Int], small: [Int]) -> Bool {
  opaque
  small.size == precise.size and every member in 0..precise.size {
    small[member] <= 1 or every other in 0..precise.size {
      is_no_greater(small[member], precise[member], small[other] + 1, precise[other])
    }
  }
}

// It takes at least this many entries to be within the tolerance.
pub spec fn needs(precise: [Int], tolerance: Fraction, size: Int) -> Bool {
  opaque
  every rival: List<Int> {
    if is_within(precise, rival, tolerance) { rival.sum() >= size }
  }
}

// The precise weights are the reduced ones times a whole number, so their proportions are the same.
pub spec fn is_multiple(precise: [Int], reduced: [Int]) -> Bool {
  opaque
  any factor: Int { is_scaled(precise, reduced, factor) }
}

pub spec fn is_scaled(precise: [Int], reduced: [Int], factor: Int) -> Bool {
  factor >= 1
    and precise.size == reduced.size
    and every member in 0..precise.size { precise[member] == factor * reduced[member] }
}

pub spec fn are_identical(a: [Int], b: [Int]) -> Bool {
  opaque
  a.size == b.size
    and (a.sum() == 0) == (b.sum() == 0)
    and every member in 0..a.size { a[member] * b.sum() == b[member] * a.sum() }
}

// The weights can be given to the package.
pub spec fn is_acceptable(precise: [Int]) -> Bool {
  (every weight in precise { weight >= 0 }) and precise.sum() <= Int.max_value()
}

pub spec fn are_acceptable(groups: [List<Int>]) -> Bool {
  every precise in groups { is_acceptable(precise) }
}

// The problem names the group at this position, and what it says of its weights is true.
pub spec fn is_flaw_of(precise: [Int], position: Int, problem: Problem) -> Bool {
  match problem {
    :negative_weight(at) =>
      at.group == position and precise.get(at.member) is some(weight) and weight < 0
    :total_too_large(group) => group == position and precise.sum() > Int.max_value()
    else => false
  }
}

pub spec fn is_flaw_in(groups: [List<Int>], problem: Problem) -> Bool {
  any i in 0..groups.size { is_flaw_of(groups[i], i, problem) }
}

// The cap leaves room for each positive weight of each group to have an entry.
pub spec fn members_fit(groups: [List<Int>], cap: Int) -> Bool {
  every precise in groups { precise.count(weight => weight > 0) <= cap }
}

// Nothing is wrong with the groups or the cap, whatever the budget or the tolerance.
pub spec fn is_valid_request(groups: [List<Int>], cap: Int) -> Bool {
  cap >= 1 and are_acceptable(groups) and members_fit(groups, cap)
}

// What the problem says of the cap or of a group is true.
pub spec fn is_flaw_in_request(groups: [List<Int>], cap: Int, problem: Problem) -> Bool {
  match problem {
    :cap_below_one => cap < 1
    :cap_too_small(least) => are_acceptable(groups)
      and 1 <= cap < least
      and members_fit(groups, least)
      and not members_fit(groups, least - 1)
    else => cap >= 1 and is_flaw_in(groups, problem)
  }
}

// Some group has no weights within both the tolerance and the cap.
pub spec fn is_beyond_cap(groups: [List<Int>], tolerance: Fraction, cap: Int) -> Bool {
  any precise in groups { needs(precise, tolerance, cap + 1) }
}

pub spec fn is_capped(blocks: [List<Int>], cap: Int) -> Bool {
  every small in blocks { small.sum() <= cap }
}

pub spec fn size_of(blocks: [List<Int>]) -> Int { blocks.sum(small => small.sum()) }

// Any way to fill a table for the caller's groups, whether or not the package would choose it.
pub data Table {
  blocks: List<List<Int>>,
  block_of: List<Size>,  // For each group, the position of the block that it uses.
}

// Each group has a block that keeps its members, and only identical groups share one. They don't
// have to, and a block may be unused if its size isn't negative.
pub spec fn Table.serves(self, groups: [List<Int>]) -> Bool {
  @block_of.size == groups.size
    and (every block in @blocks { block.sum() >= 0 })
    and (every i in 0..groups.size {
      @block_of[i] < @blocks.size and keeps_members(groups[i], @blocks[@block_of[i]])
    })
    and every i in 0..groups.size {
      every j in 0..i {
        if @block_of[i] == @block_of[j] { are_identical(groups[i], groups[j]) }
      }
    }
}

// The same, but any groups may share.
pub spec fn Table.serves_pooled(self, groups: [List<Int>]) -> Bool {
  @block_of.size == groups.size
    and (every block in @blocks { block.sum() >= 0 })
    and every i in 0..groups.size {
      @block_of[i] < @blocks.size and keeps_members(groups[i], @blocks[@block_of[i]])
    }
}

// The table serves the groups, and no member's overload is above the limit.
pub spec fn Table.meets(self, groups: [List<Int>], limit: Fraction) -> Bool {
  @serves(groups)
    and at_most(one, limit)
    and every i in 0..groups.size { is_within(groups[i], @blocks[@block_of[i]], limit) }
}

// The table serves the groups, and its worst overload is below the limit.
pub spec fn Table.beats(self, groups: [List<Int>], limit: Fraction) -> Bool {
  @serves(groups)
    and not at_most(limit, one)
    and every i in 0..groups.size { not reaches(groups[i], @blocks[@block_of[i]], limit) }
}

// Each of these is about the tables that have at most so many entries, and keep to any cap.

pub spec fn some_table_serves(groups: [List<Int>], entries: Int) -> Bool {
  opaque
  any rival: Table { rival.serves(groups) and size_of(rival.blocks) <= entries }
}

pub spec fn some_pooled_table_serves(groups: [List<Int>], entries: Int, cap: Int) -> Bool {
  opaque
  any rival: Table {
    rival.serves_pooled(groups)
      and size_of(rival.blocks) <= entries
      and is_capped(rival.blocks, cap)
  }
}

pub spec fn some_table_meets(groups: [List<Int>], limit: Fraction, entries: Int, cap: Int) -> Bool {
  opaque
  any rival: Table {
    rival.meets(groups, limit) and size_of(rival.blocks) <= entries and is_capped(rival.blocks, cap)
  }
}

pub spec fn some_table_beats(groups: [List<Int>], limit: Fraction, entries: Int, cap: Int) -> Bool {
  opaque
  any rival: Table {
    rival.beats(groups, limit) and size_of(rival.blocks) <= entries and is_capped(rival.blocks, cap)
  }
}
