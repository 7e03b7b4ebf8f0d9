// Finds the groups that can share their entries.

import ./group { Group }
import ./problem { Problem }
import ./proofs/sizes
import ./rules { are_identical, is_acceptable, is_flaw_in, is_multiple }

internal data Sharing {
  distinct: List<Group>,  // In the order that they first appear, unless they're reordered.
  positions: List<Size>,  // For each of the caller's groups, where it is in `distinct`.
}

internal fn Sharing.new(groups: [List<Int>]) -> Sharing fails Problem {
  claim succeeds == every precise in groups { is_acceptable(precise) }
  claim if fails refusal { is_flaw_in(groups, refusal) }
  claim if succeeds { result.is_sound() }
  claim if succeeds {
    result.stands_for(groups) and result.shares_identical(groups) and is_in_order(result.positions)
  }

  var distinct = List<Group>(), positions = List<Size>(), seen = Map<List<Int>, Size>()
  for at, precise in groups {
    invariant positions.size == at and every i in 0..at {
      is_acceptable(groups[i])
        and positions[i] < distinct.size
        and is_multiple(groups[i], distinct[positions[i]].weights)
    }

    invariant every i in 0..distinct.size {
      positions.has(i) and seen.get(distinct[i].weights) == i
    }

    invariant every weights, i in seen { i < distinct.size and distinct[i].weights == weights }
    invariant is_in_order(positions)

    group = Group(precise, at)
    position = seen.get_or_insert(group.weights, distinct.size)
    if position == distinct.size { distinct.push(group) }
    positions.push(position)
  }

  prove every i in 0..groups.size {
    every j in 0..groups.size {
      if are_identical(groups[i], groups[j]) { positions[i] == positions[j] }
    }
  } by {
    sizes.identical_reduce_alike(
      groups[i],
      distinct[positions[i]].weights,
      groups[j],
      distinct[positions[j]].weights,
    )
  }

  Sharing { distinct, positions }
}

// `order` lists the distinct groups' old positions, in their new order.
internal fn Sharing.reordered(self, order: [Size]) -> Sharing {
  proved require order.size == @distinct.size, lists_each_once(order)
  proved require every position in @positions { position < @distinct.size }
  claim result.is_reordering(self, order)

  var moved_to = List<Size>.filled(order.size, 0)
  for at, position in order {
    invariant moved_to.size == order.size and every i in 0..at { moved_to[order[i]] == i }

    moved_to[position] = at
  }

  Sharing {
    distinct: order.map(position => @distinct[position]),
    positions: @positions.map(position => moved_to[position]),
  }
}

internal spec fn lists_each_once(order: [Size]) -> Bool {
  (every position in order { position < order.size })
    and (every position in 0..order.size { order.has(position) })
    and every i in 0..order.size {
      every j in 0..i { order[i] != order[j] }
    }
}

internal spec fn Sharing.is_reordering(self, before: Sharing, order: [Size]) -> Bool {
  @distinct.size == order.size
    and @positions.size == before.positions.size
    and (every i in 0..order.size {
      order[i] < before.distinct.size and @distinct[i] == before.distinct[order[i]]
    })
    and every i in 0..@positions.size {
      @positions[i] < order.size and order[@positions[i]] == before.positions[i]
    }
}

// Each position is that of a distinct group. All of those are used, and no two are the same.
internal spec fn Sharing.is_sound(self) -> Bool {
  (every position in @positions { position < @distinct.size })
    and (every at in 0..@distinct.size { @positions.has(at) })
    and all_differ(@distinct)
}

internal spec fn all_differ(groups: [Group]) -> Bool {
  opaque
  every i in 0..groups.size {
    every j in 0..i { groups[i].weights != groups[j].weights }
  }
}

// Each of the caller's groups has the proportions of its distinct one, and none of those is spare.
internal spec fn Sharing.stands_for(self, groups: [List<Int>]) -> Bool {
  @positions.size == groups.size
    and (every i in 0..groups.size {
      @positions[i] < @distinct.size and is_multiple(groups[i], @distinct[@positions[i]].weights)
    })
    and every i in 0..@distinct.size { @positions.has(i) }
}

internal spec fn Sharing.shares_identical(self, groups: [List<Int>]) -> Bool {
  identical_groups_share(groups, @positions)
}

internal spec fn identical_groups_share(groups: [List<Int>], positions: [Size]) -> Bool {
  opaque
  positions.size == groups.size and every i in 0..groups.size {
    every j in 0..groups.size {
      if are_identical(groups[i], groups[j]) { positions[i] == positions[j] }
    }
  }
}

// No position appears until all the lower ones have.
internal spec fn is_in_order(positions: [Size]) -> Bool {
  opaque
  every i in 0..positions.size {
    every lower in 0..positions[i] {
      any j in 0..i { positions[j] == lower }
    }
  }
}
