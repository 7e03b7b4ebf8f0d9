// Finds the groups that can share their entries.

import ./group { Group }
import ./problem { Problem }

internal data Sharing {
  distinct: List<Group>,  // In the order that they first appear.
  positions: List<Size>,  // For each of the caller's groups, where it is in `distinct`.
}

internal fn share(groups: [List<Int>]) -> Sharing fails Problem {
  var distinct = List<Group>(), positions = List<Size>(), seen = Map<List<Int>, Size>()
  for at, precise in groups {
    group = Group(precise, at)
    position = seen.get_or_insert(group.weights, distinct.size)
    if position == distinct.size { distinct.push(group) }
    positions.push(position)
  }

  Sharing { distinct, positions }
}
