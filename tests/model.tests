// A slow model, written from the spec's words. It tries every way to fill a table, and calls
// nothing of the package's.

import big

pub data Ratio { top: i128, bottom: i128 }

pub fn Ratio.is_below(self, other: Ratio) -> Bool {
  product(@top, other.bottom).compare(product(other.top, @bottom)) < 0
}

pub fn Ratio.equals(self, other: Ratio) -> Bool {
  not @is_below(other) and not other.is_below(self)
}

fn product(a: i128, b: i128) -> big.Integer {
  big.Integer.from_i128(a).mul(big.Integer.from_i128(b))
}

pub fn keeps_members(precise: [Int], small: [Int]) -> Bool {
  small.size == precise.size and every i in 0..precise.size {
    if precise[i] == 0 { small[i] == 0 } else { small[i] >= 1 }
  }
}

// The greatest ratio of the share that a member gets to the share that it should get.
pub fn overload(precise: [Int], small: [Int]) -> Ratio {
  var worst = Ratio { top: 1, bottom: 1 }
  for i, weight in precise {
    if weight == 0 { continue }
    ratio = Ratio { top: i128(small[i]) * precise.sum(), bottom: i128(weight) * small.sum() }
    if worst.is_below(ratio) { worst = ratio }
  }

  worst
}

// The greatest overload of several groups that use the same small weights.
pub fn worst_overload(groups: [List<Int>], small: [Int]) -> Ratio {
  var worst = Ratio { top: 1, bottom: 1 }
  for precise in groups {
    ratio = overload(precise, small)
    if worst.is_below(ratio) { worst = ratio }
  }

  worst
}

// Every list of small weights that has this size and keeps the members.
pub fn fillings(precise: [Int], size: Int) -> List<List<Int>> {
  weight = precise.last() else return if size == 0 { [List<Int>()] } else { [] }
  var all = List<List<Int>>()
  for count in min(weight, 1)..=if weight == 0 { 0 } else { size } {
    for front in fillings(precise[..precise.size - 1], size - count) { all.push(front + [count]) }
  }

  all
}

// Returns none if the members can't be kept at this size.
pub fn lowest_overload(precise: [Int], size: Int) -> Ratio? {
  var lowest: Ratio? = none
  for small in fillings(precise, size) {
    ratio = overload(precise, small)
    if lowest is some(known) and not ratio.is_below(known) { continue }
    lowest = ratio
  }

  lowest
}

// For each size up to the budget, the lowest worst overload of a table of exactly that size, by
// trying every way to divide it among the kinds of group, with no more than the cap for any.
pub fn lowest_by_size(groups: [List<Int>], budget: Int, cap: Int) -> List<Ratio?> {
  var lowest = List<Ratio?>.filled(budget + 1, none)
  lowest[0] = Ratio { top: 1, bottom: 1 }
  for precise in kinds(groups) {
    var next = List<Ratio?>.filled(budget + 1, none)
    for own in 0..=min(budget, cap) {
      mine = lowest_overload(precise, own) else continue
      for others in 0..=budget - own {
        theirs = lowest[others] else continue
        worst = if mine.is_below(theirs) { theirs } else { mine }
        if next[own + others] is some(known) and not worst.is_below(known) { continue }
        next[own + others] = worst
      }
    }

    lowest = next
  }

  lowest
}

// The sizes that do better than every smaller one, with their overloads.
pub fn trade_off(
  groups: [List<Int>],
  budget: Int,
  cap: Int = Int.max_value(),
) -> List<(Int, Ratio)> {
  var points = List<(Int, Ratio)>()
  for size, lowest in lowest_by_size(groups, budget, cap) {
    ratio = lowest else continue
    if points.all(((_, earlier)) => ratio.is_below(earlier)) { points.push((size, ratio)) }
  }

  points
}

// One group of each kind, where groups of a kind have the same proportions.
pub fn kinds(groups: [List<Int>]) -> List<List<Int>> {
  var found = List<List<Int>>()
  for group in groups {
    if not found.any(other => is_identical(group, other)) { found.push(group) }
  }

  found
}

// One entry for each positive position of each different pattern of those.
pub fn smallest_pooled_size(groups: [List<Int>]) -> Int {
  patterns = Set.of(groups.map(precise => precise.map(weight => min(weight, 1))))
  patterns.keys().sum(pattern => pattern.sum())
}

// The least cap that gives each positive weight an entry.
pub fn least_cap(groups: [List<Int>]) -> Int {
  groups.map(precise => precise.count(weight => weight > 0)).max() else 0
}

pub fn is_identical(a: [Int], b: [Int]) -> Bool {
  a.size == b.size
    and (a.sum() == 0) == (b.sum() == 0)
    and every i in 0..a.size { i128(a[i]) * b.sum() == i128(b[i]) * a.sum() }
}

expect fillings([5, 0, 9], 3) == [[2, 0, 1], [1, 0, 2]]
expect overload([1, 3], [1, 1]).equals(Ratio { top: 2, bottom: 1 })
