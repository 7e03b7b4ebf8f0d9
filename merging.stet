// Makes one block of all the small weights that have the same proportions. A pooled search can't
// see those, since they may be in different clusters.

part proofs/merging

import ./proportions { is_reduced, reduce }
import ./rules { are_acceptable, is_multiple }
import ./sharing { is_in_order }

internal data Merged {
  weights: List<List<Int>>,  // Each block's, in the order that they first appear.
  positions: List<Size>,     // For each of the caller's groups, where its block is in `weights`.
}

// Takes the small weights of each of the caller's groups.
internal fn merge(smalls: [List<Int>]) -> Merged {
  proved require are_acceptable(smalls)
  claim result.stands_for(smalls) and is_in_order(result.positions)

  var weights = List<List<Int>>(), positions = List<Size>(), seen = Map<List<Int>, Size>()
  for at, small in smalls {
    invariant positions.size == at and every i in 0..at {
      positions[i] < weights.size and is_multiple(smalls[i], weights[positions[i]])
    }

    invariant every i in 0..weights.size {
      is_reduced(weights[i]) and positions.has(i) and seen.get(weights[i]) == i
    }

    invariant every known, i in seen { i < weights.size and weights[i] == known }
    invariant is_in_order(positions)

    (reduced, _) = reduce(small)
    position = seen.get_or_insert(reduced, weights.size)
    if position == weights.size { weights.push(reduced) }
    positions.push(position)
  }

  Merged { weights, positions }
}

// Each group's block is its small weights, reduced. Every block is used, and none is there twice.
internal spec fn Merged.stands_for(self, smalls: [List<Int>]) -> Bool {
  @positions.size == smalls.size
    and (every i in 0..smalls.size {
      @positions[i] < @weights.size and is_multiple(smalls[i], @weights[@positions[i]])
    })
    and every at in 0..@weights.size {
      is_reduced(@weights[at])
        and @positions.has(at)
        and every earlier in 0..at { @weights[earlier] != @weights[at] }
    }
}
