// Why a rounding is the best of its size.

import ../fraction { Fraction }
import ../rules {
  favors_earlier, has_overload, is_evenly_spread, is_lowest_at, keeps_members, reaches,
}
import ./numbers { chain_ratios, is_no_greater, sums_by_position, sums_keep_order }

// No member has more entries for its weight than this one.
pub spec fn is_busiest(weights: [Int], counts: [Int], busiest: Int) -> Bool {
  counts.size == weights.size
    and 0 <= busiest < weights.size
    and weights[busiest] > 0
    and every other in 0..weights.size {
      is_no_greater(counts[other], weights[other], counts[busiest], weights[busiest])
    }
}

pub spec fn is_load_of(weights: [Int], counts: [Int], member: Int, load: Fraction) -> Bool {
  counts.size == weights.size
    and 0 <= member < weights.size
    and load.numerator == counts[member] * weights.sum()
    and load.denominator == weights[member] * counts.sum()
}

pub proof fn busiest_sets_overload(weights: [Int], counts: [Int], busiest: Int, load: Fraction) {
  require keeps_members(weights, counts), is_busiest(weights, counts, busiest)
  require is_load_of(weights, counts, busiest, load)
  claim has_overload(weights, counts, load)

  // The busiest member is at least as busy as the average, so its overload is at least 1.
  sums_keep_order(counts, weights[busiest], weights, counts[busiest])
}

pub proof fn even_is_lowest(weights: [Int], counts: [Int], busiest: Int, load: Fraction) {
  require keeps_members(weights, counts), is_evenly_spread(weights, counts)
  require is_load_of(weights, counts, busiest, load), weights[busiest] > 0
  claim is_lowest_at(weights, counts.sum(), load)

  prove every rival: List<Int> {
    if keeps_members(weights, rival) and rival.sum() == counts.sum() {
      reaches(weights, rival, load)
    }
  } by {
    rival_is_no_better(weights, counts, busiest, load, rival)
  }
}

// If a rival gives the busiest member fewer entries, it gives another more, who is then as busy.
proof fn rival_is_no_better(
  weights: [Int],
  counts: [Int],
  busiest: Int,
  load: Fraction,
  rival: [Int],
) {
  require keeps_members(weights, counts), is_evenly_spread(weights, counts)
  require is_load_of(weights, counts, busiest, load), weights[busiest] > 0
  require keeps_members(weights, rival), rival.sum() == counts.sum()
  claim reaches(weights, rival, load)

  spec member = if rival[busiest] >= counts[busiest] {
    busiest
  } else {
    gainer(counts, rival, busiest)
  }

  scale_ratios(
    counts[busiest],
    weights[busiest],
    rival[member],
    weights[member],
    weights.sum(),
    rival.sum(),
  )
}

spec fn gainer(before: [Int], after: [Int], loser: Int) -> Int {
  require before.size == after.size, before.sum() == after.sum()
  require 0 <= loser < before.size, after[loser] < before[loser]
  claim 0 <= result < before.size and after[result] > before[result]

  if every i in 0..before.size { after[i] <= before[i] } {
    proof sums_by_position(after, n => n, before, n => n)
  }

  first_gain(before, after, before.size)
}

spec fn first_gain(before: [Int], after: [Int], end: Int) -> Int {
  require before.size == after.size, 0 <= end <= before.size
  claim if any i in 0..end { after[i] > before[i] } {
    0 <= result < end and after[result] > before[result]
  }

  if end == 0 {
    0
  } else if after[end - 1] > before[end - 1] {
    end - 1
  } else {
    first_gain(before, after, end - 1)
  }
}

proof fn scale_ratios(a: Int, b: Int, c: Int, d: Int, top: Int, bottom: Int) {
  require is_no_greater(a, b, c, d), top >= 0, bottom >= 0
  claim is_no_greater(a * top, b * bottom, c * top, d * bottom)
}

// Only the member that gets an entry can overtake the busiest one.
pub proof fn growing_tracks_the_busiest(
  weights: [Int],
  before: [Int],
  after: [Int],
  winner: Int,
  was_busiest: Int,
  busiest: Int,
) {
  require keeps_members(weights, before), is_busiest(weights, before, was_busiest)
  require 0 <= winner < weights.size, after == before.with_item_at(winner, before[winner] + 1)
  require every other in 0..weights.size {
    is_no_greater(weights[other], before[other] + 1, weights[winner], before[winner] + 1)
  }

  require busiest
    == if is_no_greater(after[winner], weights[winner], after[was_busiest], weights[was_busiest]) {
      was_busiest
    } else {
      winner
    }

  claim keeps_members(weights, after)
  claim is_busiest(weights, after, busiest)

  prove every other in 0..weights.size {
    is_no_greater(after[other], weights[other], after[busiest], weights[busiest])
  } by {
    chain_ratios(
      after[other],
      weights[other],
      after[was_busiest],
      weights[was_busiest],
      after[busiest],
      weights[busiest],
    )
  }
}

pub proof fn highest_bid_spreads_evenly(weights: [Int], counts: [Int], winner: Int) {
  require keeps_members(weights, counts), is_evenly_spread(weights, counts)
  require 0 <= winner < weights.size
  require every other in 0..weights.size {
    is_no_greater(weights[other], counts[other] + 1, weights[winner], counts[winner] + 1)
  }

  claim is_evenly_spread(weights, counts.with_item_at(winner, counts[winner] + 1))
}

pub proof fn first_highest_bid_favors_earlier(weights: [Int], counts: [Int], winner: Int) {
  require keeps_members(weights, counts),
    favors_earlier(weights, counts),
    0 <= winner < weights.size
  require every earlier in 0..winner {
    not is_no_greater(weights[winner], counts[winner] + 1, weights[earlier], counts[earlier] + 1)
  }

  claim favors_earlier(weights, counts.with_item_at(winner, counts[winner] + 1))
}

// Each count is its member's share of `size`, rounded down, or else the one entry that it must
// have.
pub spec fn is_head_start(weights: [Int], counts: [Int], size: Int) -> Bool {
  keeps_members(weights, counts) and every member in 0..weights.size {
    weights[member] == 0
      or (weights[member] * size < (counts[member] + 1) * weights.sum()
        and (counts[member] == 1 or counts[member] * weights.sum() <= weights[member] * size))
  }
}

pub proof fn head_start_is_even(weights: [Int], counts: [Int], size: Int) {
  require is_head_start(weights, counts, size), size >= 0
  claim is_evenly_spread(weights, counts)
}

pub proof fn head_start_has_no_ties(weights: [Int], counts: [Int], size: Int) {
  require is_head_start(weights, counts, size), size >= 0
  claim favors_earlier(weights, counts)
}

pub proof fn head_start_fits(weights: [Int], counts: [Int], size: Int) {
  require is_head_start(weights, counts, size), size >= 0
  claim counts.sum() <= size + weights.count(weight => weight > 0)

  spare_entries_fit(weights, counts, size, weights.sum())
}

proof fn spare_entries_fit(weights: [Int], counts: [Int], size: Int, total: Int) {
  require keeps_members(weights, counts), size >= 0, total >= 0
  require every i in 0..weights.size { counts[i] <= 1 or counts[i] * total <= weights[i] * size }
  claim (counts.sum() - weights.count(weight => weight > 0)) * total <= weights.sum() * size
  decreases weights.size

  if weights.size > 0 {
    spare_entries_fit(weights[..weights.size - 1], counts[..counts.size - 1], size, total)
  }
}
