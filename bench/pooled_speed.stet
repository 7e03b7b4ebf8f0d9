// Runs pooled requests of a real size, and fails if one is past its limits.
import random
import smallweights { Fraction, Plan, fit_budget, fit_budget_pooled, fit_tolerance_pooled, no_cap }
import ./switch_routes { measured_routes, routes_with_light_differences }

data TooSlow { request: Text, took: Duration }
data Wrong { request: Text }

// The most that a request may take, and the most that its plan may have.
data Limits { time: Duration, entries: Int? = none, overload: Fraction? = none }

fn check<E>(request: Str, limits: Limits, fit: fn() -> Plan fails E) -> Plan {
  start = Clock.monotonic()
  plan = fit()
  took = Clock.monotonic() - start
  Console.print("{request}: {took}")
  if took > limits.time { fail TooSlow { request, took } }
  if limits.entries is some(most) and plan.entries > most { fail Wrong { request } }
  if limits.overload is some(worst) and plan.overload.exceeds(worst) { fail Wrong { request } }
  plan
}

// The time limit covers the plan's trade-off too.
fn check_with_trade_off<E>(request: Str, limits: Limits, fit: fn() -> Plan fails E) {
  _ = check(request, limits, () => {
    plan = fit()
    if plan.trade_off().last()?.overload != plan.overload { fail Wrong { request } }
    plan
  })
}

const five_percent = Fraction(105, 100)

fn time_measured_routes() {
  routes = measured_routes()
  limits = Limits { time: 400ms }
  for (budget, cap) in [(4096, no_cap), (8, no_cap), (4096, 128), (Int.max_value(), 128)] {
    request = "routes in {budget.with_commas()}{describe_cap(cap)}"
    check_with_trade_off(request, limits, () => fit_budget_pooled(routes, budget, cap))
  }

  for cap in [no_cap, 128] {
    request = "routes within 5%{describe_cap(cap)}"
    check_with_trade_off(request, limits, () => fit_tolerance_pooled(routes, five_percent, cap))
  }
}

fn describe_cap(cap: Int) -> Str {
  if cap == no_cap { "" } else { ", capped" }
}

fn time_routes_with_light_differences() {
  routes = routes_with_light_differences()
  limits = Limits { time: 2s }
  for ordered in [routes, routes.reversed(), routes.map(route => route.reversed())] {
    _ = check("light differences in 4,096", limits, () => {
      fit_budget_pooled(ordered, 4096, cap: 128)
    })

    _ = check("light differences within 5%", limits, () => {
      fit_tolerance_pooled(ordered, five_percent, cap: 128)
    })
  }
}

fn time_unrelated_groups() {
  var rng = random.new(1)
  unrelated = List.filled_by(1000, _ => List.filled_by(64, _ => 100 + rng.below(1000)))
  unpooled = fit_budget(unrelated, 1_000_000)
  request = "unrelated groups in a million"
  limits = Limits { time: 6s, entries: 1_000_000, overload: unpooled.overload }
  check_with_trade_off(request, limits, () => fit_budget_pooled(unrelated, 1_000_000))
}

// As many routes as links. Each route has another weight on a link of its own.
fn routes_with_own_links(count: Size, own: Int, others: Int) -> List<List<Int>> {
  List.filled_by(count, route => {
    List.filled_by(count, link => if link == route { own } else { others })
  })
}

fn time_routes_with_heavier_links() {
  limits = Limits { time: 3s }
  for (count, others) in [(128, 100), (256, 100), (64, 1000)] {
    routes = routes_with_own_links(count, others + 1, others)
    request = "{count} routes with a heavier link in a million"
    plan = check(request, limits, () => fit_budget_pooled(routes, 1_000_000))
    if plan.blocks.map(block => block.weights) != [List.filled(count, 1)]
        or plan.overload != Fraction(count * others + 1, count * others) {
      fail Wrong { request }
    }
  }
}

fn time_budget_for_lighter_links() {
  routes = routes_with_own_links(128, 999, 1000)
  request = "128 routes with a lighter link in a million"
  limits = Limits { time: 3s, overload: Fraction(7_807_939, 7_807_000) }
  _ = check(request, limits, () => fit_budget_pooled(routes, 1_000_000))
}

fn time_tolerance_for_lighter_links() {
  routes = routes_with_own_links(512, 999, 1000)
  request = "512 routes with a lighter link within 0.05%"
  limits = Limits { time: 3s, entries: 1_048_064 }
  _ = check(request, limits, () => fit_tolerance_pooled(routes, Fraction(10_005, 10_000)))
}

// Route r has a part of the links' total added to link r + 1. So no block for several of them has
// an overload below 1 + 1 / parts, give or take the rounding.
fn routes_apart_by(links: [Int], parts: Int) -> List<List<Int>> {
  extra = links.sum() / parts
  List.filled_by(links.size - 1, route => {
    List.filled_by(links.size, link => links[link] + if link == route + 1 { extra } else { 0 })
  })
}

// 127 routes that are 5% apart, and whose first link is light.
fn routes_with_a_light_link(light: Int) -> List<List<Int>> {
  var links = List.filled_by(128, link => 1_000_000_000 + link.pow(3) * 1_000_003 % 100_000_000)
  links[0] = light
  routes_apart_by(links, 20)
}

fn time_routes_on_the_edge() {
  for (light, entries) in [(1000, 16_825_238_765), (1_000_000, 16_825_468)] {
    routes = routes_with_a_light_link(light)
    request = "routes 5% apart with a link of {light} within 5%"
    limits = Limits { time: 5s, entries }
    _ = check(request, limits, () => fit_tolerance_pooled(routes, five_percent))
  }
}

fn time_routes_just_inside_the_edge() {
  routes = routes_with_a_light_link(1000)
  request = "routes 5% apart within 5.01%"
  limits = Limits { time: 2s }
  plan = check(request, limits, () => fit_tolerance_pooled(routes, Fraction(10_501, 10_000)))
  if plan.blocks.size != 1 or plan.entries != 132_469_579 { fail Wrong { request } }
}

// Each family's routes differ by just the tolerance. The light link sets the size at which a search
// starts, and those sizes are on both sides of the largest that's always tried.
fn time_families_on_the_edge() {
  var rng = random.new(3)
  limits = Limits { time: 5s }
  for size in [20_000, 33_000, 60_000, 70_000, 10_000_000] {
    parts = 10 + rng.below(100)
    var routes = List<List<Int>>()
    while routes.size < 5000 {
      var links = List.filled_by(4 + rng.below(60), _ => 100_000_000 + rng.below(1_000_000_000))
      links[0] = links[1..].sum() / size
      routes.append(routes_apart_by(links, parts))
    }

    _ = check("5,000 routes on the edge, with blocks of {size}", limits, () => {
      fit_tolerance_pooled(routes, Fraction(parts + 1, parts))
    })
  }
}

// How groups differ from the one shape that they're drawn from.
type Likeness = noisy | heavier_link | lighter_link | heavier_by_any_amount

// The shape's links have round speeds. A small shared block is then hard to beat, so the search has
// to try every cluster.
fn draw_alike_groups(edit rng: random.Rng, count: Size, likeness: Likeness) -> List<List<Int>> {
  shape = List.filled_by(count, _ => (1 + rng.below(2)) * 1_000_000)
  List.filled_by(count, group => List.filled_by(count, member => {
    shape[member] + match likeness {
      :noisy => rng.below(100)
      :heavier_link => if member == group { 50_000 } else { 0 }
      :lighter_link => if member == group { -1000 } else { 0 }
      :heavier_by_any_amount => if member == group { 1 << rng.below(16) } else { 0 }
    }
  }))
}

// Alike groups grow a block for each of the ten or so clusters that they're in, and unrelated ones
// only their own. The rest of the allowance is for a busy machine.
fn compare_alike_with_unrelated() {
  (count, budget) = (200, 500_000)
  var rng = random.new(2)
  unrelated = List.filled_by(count, _ => List.filled_by(count, _ => 100_000 + rng.below(1_000_000)))
  start = Clock.monotonic()
  _ = fit_budget_pooled(unrelated, budget)
  limits = Limits { time: (Clock.monotonic() - start) * 30 }
  for likeness in Likeness.all {
    groups = draw_alike_groups(edit rng, count, likeness)
    _ = check("alike groups, {likeness.name}", limits, () => fit_budget_pooled(groups, budget))
  }
}

fn main() {
  time_measured_routes()
  time_routes_with_light_differences()
  time_unrelated_groups()
  time_routes_with_heavier_links()
  time_budget_for_lighter_links()
  time_tolerance_for_lighter_links()
  time_routes_on_the_edge()
  time_routes_just_inside_the_edge()
  time_families_on_the_edge()
  compare_alike_with_unrelated()
}
