// Fits a switch's routes into a table of 32 entries. Each route's weights are the megabits per
// second that it can send through each of four uplinks.
import smallweights {
  Fraction, Plan, fit_budget, fit_budget_pooled, fit_tolerance, fit_tolerance_pooled,
}

data Route { name: Text, capacities: List<Int> }

const routes: List<Route> = [
  Route { name: "east", capacities: [39_800, 40_100, 9_950, 0] },
  Route { name: "west", capacities: [25_000, 61_300, 98_700, 12_400] },
  Route { name: "backup", capacities: [3_980, 4_010, 995, 0] },
  Route { name: "storage", capacities: [0, 0, 70_300, 29_100] },
]

// The backup route's capacities when they're measured, which are no longer just a tenth of east's.
const measured_backup: List<Int> = [4_020, 3_970, 1_003, 0]

fn print_plan(plan: Plan) {
  Console.print("  {plan.entries} entries, with a worst overload of {describe(plan.overload)}")
  for group, route in routes {
    block = "block {plan.block_of(group)}: {plan.weights(group)}"
    Console.print(
      "  {route.name.pad_end(8)} {block.pad_end(24)} {describe(plan.overload_of(group))}"
    )
  }
}

fn describe(overload: Fraction) -> Text {
  "{overload} (+{((overload.to_float() - 1.0) * 100.0).to_fixed(1)}%)"
}

fn main() {
  groups = routes.map(route => route.capacities)

  Console.print("With a budget of 32 entries:")
  plan = fit_budget(groups, 32)
  print_plan(plan)

  Console.print("What each size would give:")
  for point in plan.trade_off() {
    Console.print("  {point.entries} entries: {describe(point.overload)}")
  }

  Console.print("With a tolerance of 15%:")
  print_plan(fit_tolerance(groups, Fraction(115, 100)))

  measurements =
    routes.map(route => if route.name == "backup" { measured_backup } else { route.capacities })
  Console.print("Once the backup is measured, with a budget of 32 entries:")
  print_plan(fit_budget(measurements, 32))

  Console.print("The same, pooled:")
  print_plan(fit_budget_pooled(measurements, 32))

  Console.print("Pooled, with a tolerance of 15%:")
  print_plan(fit_tolerance_pooled(measurements, Fraction(115, 100)))
}
