// A group's best small weights at each size.
//
// Every positive weight starts with one entry, and each further entry goes to the member that has
// the most weight per entry once it's been given it. That's the D'Hondt method of sharing out
// seats. It keeps the busiest member's entries per weight as low as they can be at every size.

import ./fraction { Fraction, one }
import ./group { Group }
import ./ranking { Ranking }

// A group's small weights, which take up one run of a table.
pub data Block {
  weights: List<Int>,  // How many times each member is repeated.
  entries: Int,        // The sum of those weights.
  overload: Fraction,  // The most that a member gets, as a multiple of its fair share.
}

internal type Rounding {
  internal readonly group: Group,
  internal readonly counts: List<Int>,
  internal readonly size: Int,
  busiest: Size,  // The member that has the most entries for its weight.
  bids: Ranking,
}

// Returns the best rounding of this size, in a time that doesn't depend on the size.
internal fn Rounding.new(group: Group, size: Int) -> Rounding {
  require size >= group.positive_count, group.total > 0 or size == 0

  counts = head_start(group, size - group.positive_count)
  var rounding = Rounding {
    group,
    counts,
    size: counts.sum(),
    busiest: find_busiest(group.weights, counts),
    bids: Ranking(
      List.filled_by(counts.size, member => bid(group.weights[member], counts[member]))
    ),
  }

  while rounding.size < size { rounding.grow() }
  rounding
}

// Moves on to the best rounding of the next size. Its overload may be higher than this one's.
internal fn Rounding.grow(edit self) {
  require @group.total > 0, @size < Int.max_value()

  winner = @bids.leader() else panic("a group with a positive total has members")
  member = winner.position
  @counts[member] += 1
  @size += 1
  @bids.rescore_leader(bid(@group.weights[member], @counts[member]))
  if is_busier(@group.weights, @counts, member, @busiest) { @busiest = member }
}

// This isn't in lowest terms.
internal fn Rounding.overload(self) -> Fraction {
  if @size == 0 { return one }

  Fraction.unreduced(i128(@counts[@busiest]) * @group.total, i128(@group.weights[@busiest]) * @size)
}

internal fn Rounding.block(self) -> Block {
  Block { weights: @counts, entries: @size, overload: @overload().reduced() }
}

// Gives each member its share of `size` entries, rounded down, but at least one if its weight is
// positive. Growing one entry at a time would pass through these counts too.
fn head_start(group: Group, size: Int) -> List<Int> {
  group.weights.map(weight => {
    if weight == 0 { 0 } else { max(1, Int(i128(weight) * size / group.total)) }
  })
}

// What a member bids for one more entry. A zero weight bids 0, and so never wins.
fn bid(weight: Int, count: Int) -> Fraction { Fraction.unreduced(weight, i128(count) + 1) }

// The answer means nothing if no weight is positive.
fn find_busiest(weights: [Int], counts: [Int]) -> Size {
  var busiest: Size = 0
  for member in 0..weights.size {
    if weights[busiest] == 0 or is_busier(weights, counts, member, busiest) { busiest = member }
  }

  busiest
}

fn is_busier(weights: [Int], counts: [Int], member: Size, other: Size) -> Bool {
  i128(counts[member]) * weights[other] > i128(counts[other]) * weights[member]
}
