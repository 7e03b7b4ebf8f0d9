// Times the package on tables of a million entries, which is more than a switch has.
import random
import smallweights {
  Fraction, fit_budget, fit_budget_pooled, fit_size, fit_tolerance, fit_tolerance_pooled,
}
import ./switch_routes { measured_routes }

const budget = 1_000_000

fn time_groups(group_count: Size, member_count: Size, weight_bits: Int) {
  var rng = random.new(1)
  groups = List.filled_by(group_count, _ => {
    List.filled_by(member_count, _ => (1 << weight_bits) / 10 + rng.below(1 << weight_bits))
  })

  Console.print("{group_count} groups of {member_count} weights of {weight_bits} bits")
  plan = timed("fit_budget", () => fit_budget(groups, budget))
  points = timed("trade_off", () => plan.trade_off())
  tolerated = timed("fit_tolerance", () => fit_tolerance(groups, Fraction(101, 100)))
  block = timed("fit_size", () => fit_size(groups[0], budget))
  Console.print(
    "  {plan.entries} entries, {points.size} points, {tolerated.entries} for 1%, and {block.entries}"
  )
  time_pooled(groups, budget, Fraction(101, 100))
}

fn time_pooled(groups: [List<Int>], entries: Int, tolerance: Fraction) {
  plan = timed("fit_budget_pooled", () => fit_budget_pooled(groups, entries))
  points = timed("trade_off", () => plan.trade_off())
  tolerated = timed("fit_tolerance_pooled", () => fit_tolerance_pooled(groups, tolerance))
  Console.print(
    "  {plan.entries} entries for {plan.overload.to_float().to_fixed(4)}, {points.size} points, "
      + "and {tolerated.entries} for {tolerance}"
  )
}

fn timed<T: Owned, E>(name: Str, work: fn() -> T fails E) -> T fails E {
  start = Clock.monotonic()
  answer = work()
  Console.print("  {name}: {(Clock.monotonic() - start).ms()} ms")
  answer
}

fn main() {
  time_groups(1, 4, 30)
  time_groups(1, 100_000, 30)
  time_groups(1000, 64, 30)
  time_groups(1000, 64, 56)
  time_groups(50_000, 8, 30)

  Console.print("1000 routes of 20 shapes")
  time_pooled(measured_routes(), 4096, Fraction(105, 100))
}
