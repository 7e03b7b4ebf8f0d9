// Decides where to split a cluster in two. A poor split only makes a plan less good, or slower.
//
// A group's pattern is which of its weights are positive. Different patterns are parted first. Then
// groups of one pattern are parted where there's a wide gap in some member's shares.
//
// The tree has to be shallow, since a search grows a block for each cluster that a group is in. But
// the best split is often lopsided, and parts just a few odd groups from many that are nearly
// alike. Three things keep those splits from making a long chain:
// 1. A gap near the middle counts for more than one near an end (`best_gap`).
// 2. Groups that stand out in different members leave together, not one at a time (`first_half`).
// 3. Each lopsided split within a pattern uses up some of its groups' leeway. Once that's gone,
//    their gaps are only sought away from the ends (`halve`).
// The first two make a chain rare, and the last limits its length whatever the weights are.

import ./group { Group }
import ./pool_rules { have_one_pattern }
import ./portion { Portion, portion_of }

// How many lopsided splits a group may go through.
internal const full_leeway = 16

// A split is lopsided if a half has fewer than one in this many of the groups.
const lopsided_ratio = 4

fn is_lopsided(half: Size, count: Size) -> Bool { half * lopsided_ratio < count }

internal data Shape {
  pattern: Size,          // A number for which of the group's weights are positive.
  shares: List<Portion>,  // Each weight's rough share of the total.
}

internal fn shapes_of(groups: [Group]) -> List<Shape> {
  claim result.size == groups.size and every i in 0..groups.size {
    result[i].shares.size == groups[i].weights.size and every j in 0..groups.size {
      (result[i].pattern == result[j].pattern)
        == have_one_pattern(groups[i].weights, groups[j].weights)
    }
  }

  var shapes = List<Shape>(), seen = Map<List<Bool>, Size>()
  for at, group in groups {
    invariant shapes.size == at and every i in 0..at {
      shapes[i].shares.size == groups[i].weights.size
        and seen.get(pattern_of(groups[i])) == shapes[i].pattern
    }

    invariant every positives, first in seen {
      first < at and pattern_of(groups[first]) == positives
    }

    pattern = seen.get_or_insert(pattern_of(group), at)
    shares = group.weights.map(weight => portion_of(weight, group.total))
    shapes.push(Shape { pattern, shares })
  }

  prove every a in groups {
    every b in groups {
      (pattern_of(a) == pattern_of(b)) == have_one_pattern(a.weights, b.weights)
    }
  }

  shapes
}

fn pattern_of(group: Group) -> List<Bool> { group.weights.map(weight => weight > 0) }

internal data Split {
  first_size: Size,  // How many groups go in the first half.
  leeway: Size,      // How many more lopsided splits the groups of either half may go through.
}

// Sorts a cluster's groups into its two halves. No pattern is cut in two until it's alone, so each
// has a cluster of its own.
internal fn halve(edit order: [Size], shapes: [Shape], patterns: [Int], leeway: Size) -> Split {
  proved require order.size > 1, has_patterns(order, shapes, patterns)
  proved require is_rising(patterns), patterns_set_lengths(shapes)
  claim 0 < result.first_size < order.size
  claim is_permutation(order, old order) and has_patterns(order, shapes, patterns)
  claim if patterns[0] < patterns[patterns.size - 1] {
    patterns[result.first_size - 1] < patterns[result.first_size]
  }

  has_several_patterns = patterns[0] < patterns[patterns.size - 1]
  if has_several_patterns { return Split { first_size: best_gap(patterns), leeway } }

  margin = if leeway > 0 { 0 } else { order.size / lopsided_ratio }
  first_size = split_by_share(edit order, shapes, margin)
  uses_leeway = leeway > 0 and is_lopsided(first_size, order.size)
  Split { first_size, leeway: if uses_leeway { leeway - 1 } else { leeway } }
}

// Sorts groups of one pattern into two halves, and returns how many go in the first. It goes by the
// member whose cut has the widest gap, and not by the one that varies most, since noise alone can
// spread a heavy member's shares further than a light member's really differ.
fn split_by_share(edit order: [Size], shapes: [Shape], margin: Size) -> Size {
  proved require order.size > 2 * margin + 1, patterns_set_lengths(shapes)
  proved require every group in order { group < shapes.size },
    every group in order { shapes[group].pattern == shapes[order[0]].pattern }
  claim 0 < result < order.size and is_permutation(order, old order)
  claim every group in order {
    group < shapes.size and shapes[group].pattern == shapes[(old order)[0]].pattern
  }

  members = shapes[order[0]].shares.size
  cuts = List.filled_by(members, member => best_cut(order, shapes, member, margin))
  parted = first_half(cuts, order.size)
  order.sort_by_int(group => if parted.has(group) { 0 } else { 1 })
  if 0 < parted.size < order.size { parted.size } else { order.size / 2 }
}

// Returns the groups that the widest cut parts from the rest. If those are few, cuts that are
// nearly as wide add theirs. A much narrower cut is left out, since it may run through groups that
// are nearly alike.
fn first_half(take cuts: List<Cut>, count: Size) -> Set<Size> {
  cuts.sort_with((a, b) => a.gap > b.gap)
  var parted = Set<Size>()
  for cut in cuts {
    if not is_lopsided(parted.size, count) or cut.gap <= cuts[0].gap / 2 { break }
    parted.extend(cut.smaller_side)
  }

  parted
}

// A way to part some groups by one member's shares. The gap is a difference and not a ratio, since
// that's what a pool loses.
data Cut { smaller_side: List<Size>, gap: Int }

// Each side has more than `margin` groups.
fn best_cut(order: [Size], shapes: [Shape], member: Size, margin: Size) -> Cut {
  proved require order.size > 2 * margin + 1
  proved require every group in order { group < shapes.size and member < shapes[group].shares.size }

  var ranked = order.map(group => (group, shapes[group].shares[member]))
  ranked.sort_by_int(((_, portion)) => portion)
  at = margin + best_gap(ranked[margin..ranked.size - margin].map(((_, portion)) => Int(portion)))
  side = if at <= ranked.size / 2 { ranked[..at] } else { ranked[at..] }
  Cut { smaller_side: side.map(((group, _)) => group), gap: ranked[at].1 - ranked[at - 1].1 }
}

// Returns where to cut some sorted keys. A gap scores its width times the number of keys on its
// smaller side. A wide one seldom parts groups that are nearly alike.
fn best_gap(keys: [Int]) -> Size {
  require keys.size > 1
  claim 0 < result < keys.size
  claim if keys[0] < keys[keys.size - 1] { keys[result - 1] < keys[result] }

  var best: Size = keys.size / 2, best_score: i128 = 0
  for at in 1..keys.size {
    invariant if best_score > 0 { keys[best - 1] < keys[best] } else { keys[at - 1] <= keys[0] }

    score = (i128(keys[at]) - keys[at - 1]) * min(at, keys.size - at)
    if score > best_score { (best, best_score) = (at, score) }
  }

  best
}

internal spec fn has_patterns(order: [Size], shapes: [Shape], patterns: [Int]) -> Bool {
  patterns.size == order.size and every i in 0..order.size {
    order[i] < shapes.size and shapes[order[i]].pattern == patterns[i]
  }
}

internal spec fn is_rising(patterns: [Int]) -> Bool {
  every j in 0..patterns.size {
    every i in 0..j { patterns[i] <= patterns[j] }
  }
}

internal spec fn patterns_set_lengths(shapes: [Shape]) -> Bool {
  every a in shapes {
    every b in shapes {
      if a.pattern == b.pattern { a.shares.size == b.shares.size }
    }
  }
}
