// A group's best small weights at each size.
//
// Every positive weight starts with one entry, and each further entry goes to the member that has
// the most weight per entry once it's been given it. That's the D'Hondt method of sharing out
// seats. It keeps the busiest member's entries per weight as low as they can be at every size.

import ./fraction { Fraction, at_most, is_in_lowest_terms, one }
import ./group { Group }
import ./proofs/balance { is_busiest, is_head_start }
import ./proofs/numbers { is_no_greater }
import ./proofs/overloads
import ./ranking { Ranking }
import ./rules { favors_earlier, has_overload, is_evenly_spread, is_lowest_at, keeps_members }

// A group's small weights, which take up one run of a table.
pub data Block {
  weights: List<Int>,  // How many times each member is repeated.
  entries: Int,        // The sum of those weights.
  overload: Fraction,  // The most that a member gets, as a multiple of its fair share.
}

// The block keeps a group's members, and its size and its overload are exactly those of its
// weights. The overload is in lowest terms.
pub spec fn Block.describes(self, precise: [Int]) -> Bool {
  @entries == @weights.sum()
    and has_overload(precise, @weights, @overload)
    and is_in_lowest_terms(@overload)
}

// No weights of the block's size have a lower overload. Each entry went to the member that it
// overloads least, and ties went to the earlier members.
pub spec fn Block.is_best_for(self, precise: [Int]) -> Bool {
  is_lowest_at(precise, @entries, @overload)
    and is_evenly_spread(precise, @weights)
    and favors_earlier(precise, @weights)
}

internal type Rounding {
  internal readonly group: Group,
  internal readonly counts: List<Int>,
  internal readonly size: Int,
  busiest: Size,  // The member that has the most entries for its weight.
  bids: Ranking,
}
  claim keeps_members(@group.weights, @counts) and @size == @counts.sum()
  claim @group.total == 0 or is_busiest(@group.weights, @counts, @busiest)
  claim is_evenly_spread(@group.weights, @counts) and favors_earlier(@group.weights, @counts)
  claim @bids.scores.size == @counts.size and every member in 0..@counts.size {
    @bids.scores[member].numerator == @group.weights[member]
      and @bids.scores[member].denominator == @counts[member] + 1
  }

// Returns the best rounding of this size, in a time that doesn't depend on the size.
internal fn Rounding.new(group: Group, size: Int) -> Rounding {
  require size >= group.positive_count, group.total > 0 or size == 0
  claim result.group == group and result.size == size

  counts = head_start(group, size - group.positive_count)
  busiest = find_busiest(group.weights, counts)
  proof balance.head_start_fits(group.weights, counts, size - group.positive_count)
  proof balance.head_start_has_no_ties(group.weights, counts, size - group.positive_count)
  proof balance.head_start_is_even(group.weights, counts, size - group.positive_count)

  var rounding = Rounding {
    group,
    counts,
    size: counts.sum(),
    busiest,
    bids: Ranking(
      List.filled_by(counts.size, member => bid(group.weights[member], counts[member]))
    ),
  }

  while rounding.size < size { rounding.grow() }
  rounding
}

// Moves on to the best rounding of the next size. Its overload may be higher than this one's.
internal fn Rounding.grow(edit self) {
  proved require @group.total > 0, @size < Int.max_value()
  claim @group == old @group and @size == old @size + 1

  winner = @bids.leader() else panic("a group with a positive total has members")
  member = winner.position
  proof balance.first_highest_bid_favors_earlier(@group.weights, @counts, member)
  proof balance.highest_bid_spreads_evenly(@group.weights, @counts, member)
  @counts[member] += 1
  @size += 1
  @bids.rescore_leader(bid(@group.weights[member], @counts[member]))
  if is_busier(@group.weights, @counts, member, @busiest) { @busiest = member }
  proof balance.growing_tracks_the_busiest(
    @group.weights,
    old @counts,
    @counts,
    member,
    old @busiest,
    @busiest,
  )
}

// This isn't in lowest terms.
internal fn Rounding.overload(self) -> Fraction {
  claim has_overload(@group.weights, @counts, result)
  claim is_lowest_at(@group.weights, @size, result)

  if @size == 0 { return one }

  load = Fraction.unreduced(
    i128(@counts[@busiest]) * @group.total,
    i128(@group.weights[@busiest]) * @size,
  )
  proof balance.busiest_sets_overload(@group.weights, @counts, @busiest, load)
  proof balance.even_is_lowest(@group.weights, @counts, @busiest, load)
  load
}

internal fn Rounding.block(self) -> Block {
  claim result.weights == @counts and result.entries == @size and result.describes(@group.weights)
  claim result.is_best_for(@group.weights)
  claim at_most(result.overload, @overload())

  overload = @overload().reduced()
  proof overloads.within_a_higher_limit(@group.weights, @counts, @overload(), overload)
  proof overloads.reaches_a_lower_limit(@group.weights, @counts, @overload(), overload)
  Block { weights: @counts, entries: @size, overload }
}

// Returns the overload of any small weights that keep the group's members, in lowest terms.
internal fn overload_of(group: Group, small: [Int]) -> Fraction {
  proved require keeps_members(group.weights, small), small.sum() <= Int.max_value()
  claim has_overload(group.weights, small, result) and is_in_lowest_terms(result)

  size = small.sum()
  if size == 0 { return one }

  busiest = find_busiest(group.weights, small)
  load = Fraction.unreduced(i128(small[busiest]) * group.total, i128(group.weights[busiest]) * size)
  overload = load.reduced()
  proof balance.busiest_sets_overload(group.weights, small, busiest, load)
  proof overloads.within_a_higher_limit(group.weights, small, load, overload)
  overload
}

// Gives each member its share of `size` entries, rounded down, but at least one if its weight is
// positive. Growing one entry at a time would pass through these counts too.
fn head_start(group: Group, size: Int) -> List<Int> {
  require size >= 0
  claim is_head_start(group.weights, result, size)

  group.weights.map(weight => {
    if weight == 0 { 0 } else { max(1, Int(i128(weight) * size / group.total)) }
  })
}

// What a member bids for one more entry. A zero weight bids 0, and so never wins.
fn bid(weight: Int, count: Int) -> Fraction {
  require weight >= 0, count >= 0

  Fraction.unreduced(weight, i128(count) + 1)
}

// The answer means nothing if no weight is positive.
fn find_busiest(weights: [Int], counts: [Int]) -> Size {
  proved require keeps_members(weights, counts)
  claim weights.sum() == 0 or is_busiest(weights, counts, result)

  var busiest: Size = 0
  for member in 0..weights.size {
    // No member so far is busier, unless none has had a positive weight yet.
    invariant every other in 0..member {
      if weights[busiest] == 0 {
        weights[other] == 0
      } else {
        is_no_greater(counts[other], weights[other], counts[busiest], weights[busiest])
      }
    }

    if weights[busiest] == 0 or is_busier(weights, counts, member, busiest) { busiest = member }
  }

  busiest
}

fn is_busier(weights: [Int], counts: [Int], member: Size, other: Size) -> Bool {
  require counts.size == weights.size, member < weights.size, other < weights.size
  claim result == not is_no_greater(counts[member], weights[member], counts[other], weights[other])

  i128(counts[member]) * weights[other] > i128(counts[other]) * weights[member]
}

internal proof fn scaling_keeps_the_block(precise: [Int], reduced: [Int], block: Block) {
  require rules.is_multiple(precise, reduced), block.describes(reduced), block.is_best_for(reduced)
  claim block.describes(precise) and block.is_best_for(precise)

  overloads.scaling_keeps_overloads(precise, reduced, block.weights, block.overload)
  overloads.scaling_keeps_lowest(precise, reduced, block.entries, block.overload)
  overloads.scaling_keeps_spread(precise, reduced, block.weights)

  // Scaling changes no tie between two members either.
  overloads.scaling_keeps_ties(precise, reduced, block.weights)
}
