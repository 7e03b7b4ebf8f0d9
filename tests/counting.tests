// A second model, for tables too large to try them all. It counts the entries that each member has
// room for under a limit, and calls nothing of the package's. Unlike the first, it gives the exact
// weights, so it says who wins a tie and in what order the blocks come.

import big
import ./model { Ratio }

type Bound = up_to | below

// Whether some weights of this size keep every member's overload up to the limit, or below it.
fn has_room(precise: [Int], size: Int, bound: Bound, limit: Ratio) -> Bool {
  divisor = big.Integer.from_i128(limit.bottom).mul_int(precise.sum())
  var total_room: i128 = 0
  for weight in precise {
    if weight == 0 { continue }
    share = big.Integer.from_i128(limit.top).mul_int(weight).mul_int(size)
    allowed = if bound is :below { share.sub_int(1) } else { share }
    room = allowed.div_rounded(divisor, :floor)?.to_i128() else panic("the sizes here are small")
    if room < 1 { return false }
    total_room += room
  }

  precise.count(weight => weight > 0) <= size <= total_room
}

// The fewest entries for each kind of group, or none if they don't all fit in the budget and the
// cap.
fn sizes(
  groups: [List<Int>],
  budget: Int,
  bound: Bound,
  limit: Ratio,
  cap: Int = Int.max_value(),
) -> List<Int>? {
  var found = List<Int>()
  for precise in model.kinds(groups) {
    var size = 0
    left = min(budget - found.sum(), cap)
    while size <= left and not has_room(precise, size, bound, limit) { size += 1 }
    if size > left { return none }
    found.push(size)
  }

  found
}

// Whether some table within the budget and the cap has a worst overload below the limit.
pub fn can_beat(
  groups: [List<Int>],
  budget: Int,
  limit: Ratio,
  cap: Int = Int.max_value(),
) -> Bool {
  limit.top > limit.bottom and sizes(groups, budget, :below, limit, cap) is not none
}

// The size of the smallest table that's within the limit, if that's within the budget.
pub fn fewest_entries(groups: [List<Int>], budget: Int, limit: Ratio) -> Int? {
  (try sizes(groups, budget, :up_to, limit)).sum()
}

// That table's blocks, in the order that their groups first appear.
pub fn blocks(groups: [List<Int>], budget: Int, limit: Ratio) -> List<List<Int>>? {
  found = try sizes(groups, budget, :up_to, limit)
  kinds = model.kinds(groups)
  List.filled_by(kinds.size, kind => weights(kinds[kind], found[kind]))
}

// Each entry after a member's first goes to the member that it overloads least, and of those to the
// earliest.
pub fn weights(precise: [Int], size: Int) -> List<Int> {
  var small = precise.map(weight => min(weight, 1))
  for _ in small.sum()..size {
    var winner = 0
    for member, weight in precise {
      if i128(small[member] + 1) * precise[winner] < i128(small[winner] + 1) * weight {
        winner = member
      }
    }

    small[winner] += 1
  }

  small
}

expect weights([0, 2, 4], 5) == [0, 2, 3]
expect weights([4, 2, 0], 5) == [4, 1, 0]
expect blocks([[3, 1], [1, 2], [6, 2]], 7, Ratio { top: 1, bottom: 1 }) == [[3, 1], [1, 2]]
expect can_beat([[2, 2, 3, 5]], 11, Ratio { top: 8, bottom: 7 })
expect not can_beat([[2, 2, 3, 5]], 10, Ratio { top: 8, bottom: 7 })
