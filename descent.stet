// Lowers the worst overload of several groups, by giving each entry to the group that has it.
//
// One more entry can make a group worse. It then stays the worst, and gets entries until it has
// really improved. So no group ever grows unless the worst overload can't fall without that.

import ./fraction { Fraction, one }
import ./group { Group }
import ./ranking { Ranking }
import ./rounding { Rounding }

// A table's size, and the lowest worst overload that so many entries allow.
pub data Point { entries: Int, overload: Fraction }

internal type Descent {
  roundings: List<Rounding>,
  overloads: Ranking,
  entries: Int,
  // Where the worst overload last fell. The fraction isn't in lowest terms.
  internal readonly best: Point,
}

// Starts with one entry for each positive weight.
internal fn Descent.new(groups: [Group]) -> Descent {
  roundings = groups.map(group => Rounding(group, group.positive_count))
  overloads = Ranking(roundings.map(rounding => rounding.overload()))
  entries = fewest_entries(groups)
  best = Point { entries, overload: worst_of(overloads) }
  Descent { roundings, overloads, entries, best }
}

// Adds entries until the worst overload is lower than it has been. Returns false if that can't be
// done within the budget.
internal fn Descent.improve(edit self, budget: Int) -> Bool {
  while @entries < budget and @best.overload.exceeds(one) {
    @grow_worst()
    worst = worst_of(@overloads)
    if @best.overload.exceeds(worst) {
      @best = Point { entries: @entries, overload: worst }
      return true
    }
  }

  false
}

fn Descent.grow_worst(edit self) {
  worst = @overloads.leader() else panic("an overload above 1 is some group's")
  edit rounding = @roundings[worst.position]
  rounding.grow()
  @entries += 1
  @overloads.rescore_leader(rounding.overload())
}

// Returns the lowest worst overload of any table within the budget.
internal fn lowest_overload(groups: [Group], budget: Int) -> Fraction {
  require budget >= fewest_entries(groups)

  // This saves a caller who has more than enough room from waiting for the whole descent.
  if groups.sum(group => i128(group.total)) <= budget { return one }

  var descent = Descent(groups)
  while descent.improve(budget) {}
  descent.best.overload
}

// Returns each size within the budget that does better than every smaller one.
internal fn trade_off(groups: [Group], budget: Int) -> List<Point> {
  require budget >= fewest_entries(groups)

  var descent = Descent(groups), points = List<Point>()
  loop {
    points.push(Point { ..descent.best, overload: descent.best.overload.reduced() })
    if not descent.improve(budget) { return points }
  }
}

internal fn fewest_entries(groups: [Group]) -> Int { groups.sum(group => group.positive_count) }

fn worst_of(overloads: Ranking) -> Fraction { overloads.leader()?.score else one }
