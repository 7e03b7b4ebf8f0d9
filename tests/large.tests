// Compares the package's exact answers with the counting model's, on tables of a real size.

import random
import smallweights { Fraction, Plan, fit_budget, fit_size, fit_tolerance, no_cap }
import ./counting
import ./model
import ./samples { Drafts, expect_true_block, expect_true_plan, groups_of, ratio_of }

test "the counting model agrees with the one that tries every table" (drafts: Drafts) {
  groups = groups_of(drafts)
  points = model.trade_off(groups, 18)
  for at, (entries, overload) in points {
    expect counting.fewest_entries(groups, 18, overload) == entries
    expect not counting.can_beat(groups, entries, overload)
    if at > 0 { expect counting.can_beat(groups, entries, points[at - 1].1) }
  }
}

// Tied weights are so small that they're often equal. Skewed ones differ by many powers of two.
type Spread = tied | even | skewed | huge

fn draw_weight(edit rng: random.Rng, spread: Spread) -> Int {
  if rng.below(8) == 0 { return 0 }
  match spread {
    :tied => 1 + rng.below(9)
    :even => 100 + rng.below(1000)
    :skewed => 1 + rng.below(1 << rng.below(12))
    :huge => (1 << 52) + rng.below(1 << 55)
  }
}

// About one group in four is a multiple of an earlier one, and one in eight is one backward.
fn draw_groups(
  edit rng: random.Rng,
  spread: Spread,
  count: Size,
  most_members: Size,
) -> List<List<Int>> {
  var groups = List<List<Int>>(), originals = List<List<Int>>()
  for _ in 0..count {
    choice = rng.below(8)
    if choice < 3 and rng.choice(originals) is some(earlier) {
      groups.push(
        if choice == 0 { earlier.reversed() } else { earlier.map(weight => weight * choice) }
      )
      continue
    }

    var precise = List<Int>()
    for _ in 0..=rng.below(most_members) { precise.push(draw_weight(edit rng, spread)) }
    originals.push(precise)
    groups.push(precise)
  }

  groups
}

fn positive_count(precise: [Int]) -> Int { precise.count(weight => weight > 0) }

fn weights_by_block(plan: Plan) -> List<List<Int>> { plan.blocks.map(block => block.weights) }

fn expect_best_plan(groups: [List<Int>], budget: Int, cap: Int = no_cap) {
  plan = fit_budget(groups, budget, cap)
  expect_true_plan(groups, plan)
  expect plan.blocks.all(block => block.entries <= cap)
  expect not counting.can_beat(groups, budget, ratio_of(plan.overload), cap)
  expect counting.blocks(groups, budget, ratio_of(plan.overload)) == weights_by_block(plan)
}

test "a size gets the model's weights" (seed: u64, spread: Spread) {
  var rng = random.new(seed), precise: List<Int> = [5]
  for _ in 0..rng.below(64) { precise.push(draw_weight(edit rng, spread)) }
  rng.shuffle(edit precise)
  size = positive_count(precise) + rng.below(1000)
  block = fit_size(precise, size)
  expect_true_block(precise, block)
  expect block.weights == counting.weights(precise, size)
}

test "a budget gets the model's blocks" (seed: u64, spread: Spread) {
  var rng = random.new(seed)
  count = 1 + rng.below(16)
  groups = draw_groups(edit rng, spread, count, 16)
  expect_best_plan(
    groups,
    model.kinds(groups).sum(precise => positive_count(precise)) + rng.below(30 * count),
  )
}

test "a budget for a switch's whole table gets the model's blocks" {
  var rng = random.new(1)
  expect_best_plan(draw_groups(edit rng, each(Spread.all), 100, 64), 8192)
}

test "a capped budget gets the model's blocks" (seed: u64, spread: Spread) {
  var rng = random.new(seed)
  groups = draw_groups(edit rng, spread, 10, 16)
  budget = 160 + rng.below(500)
  expect_best_plan(groups, budget, 16 + rng.below(112))
}

test "a tolerance gets the model's blocks" (seed: u64, spread: Spread) {
  var rng = random.new(seed)
  groups = draw_groups(edit rng, spread, 8, 10)
  tolerance = Fraction(102 + rng.below(30), 100)
  plan = fit_tolerance(groups, tolerance)
  expect_true_plan(groups, plan)
  expect counting.blocks(groups, plan.entries, ratio_of(tolerance)) == weights_by_block(plan)
}

test "each point of a trade-off is the first size that beats the one before" (
  seed: u64,
  spread: Spread,
) {
  var rng = random.new(seed)
  groups = draw_groups(edit rng, spread, 6, 8)
  fewest = model.kinds(groups).sum(precise => positive_count(precise))
  budget = fewest + 80
  points = fit_budget(groups, budget).trade_off()
  expect points[0].entries == fewest
  for at, point in points {
    until = points.get(at + 1).map(next => next.entries - 1) else budget
    expect point.entries <= until
    expect counting.fewest_entries(groups, budget, ratio_of(point.overload)) == point.entries
    expect not counting.can_beat(groups, until, ratio_of(point.overload))
  }
}
