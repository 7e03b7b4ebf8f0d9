// How one table is divided among all the groups.

import ./descent { Point }
import ./fraction { Fraction, one }
import ./problem { Problem }
import ./rounding { Block }
import ./sharing { Sharing }
import ./tolerance { smallest_block }

pub type Plan {
  // What the table holds. Identical groups have one block between them.
  pub readonly blocks: List<Block>,
  // The size of the table, which is that of all the blocks together.
  pub readonly entries: Int,
  // The worst overload of any block.
  pub readonly overload: Fraction,
  sharing: Sharing,
}

// Returns the position in `blocks` of the block that a group uses.
pub fn Plan.block_of(self, group: Size) -> Size { @sharing.positions[group] }

// Returns a group's small weights.
pub fn Plan.weights(self, group: Size) -> [Int] { @blocks[@block_of(group)].weights }

// Returns what smaller tables could do: each size at which the worst overload falls, from the
// smallest possible table up to this one. It's worked out on request, since it may have a point for
// every entry.
pub fn Plan.trade_off(self) -> List<Point> { descent.trade_off(@sharing.distinct, @entries) }

internal fn smallest_plan(take sharing: Sharing, tolerance: Fraction) -> Plan fails Problem {
  require not one.exceeds(tolerance)

  var blocks = List<Block>(), entries = 0, overload = one
  for group in sharing.distinct {
    block = smallest_block(group, tolerance)
    entries = entries.checked_add(block.entries) else fail :table_too_large
    if block.overload.exceeds(overload) { overload = block.overload }
    blocks.push(block)
  }

  Plan { blocks, entries, overload, sharing }
}
