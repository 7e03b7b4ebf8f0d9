// Runs pooled requests of a real size, and fails if one takes longer than it's allowed.
import random
import smallweights { Fraction, Plan, fit_budget, fit_budget_pooled, fit_tolerance_pooled }

data TooSlow { request: Text, took: Duration }
data Wrong { request: Text }

// The time includes the trade-off's.
fn timed<E>(request: Str, allowed: Duration, fit: fn() -> Plan fails E) -> Plan {
  start = Clock.monotonic()
  plan = fit()
  last = plan.trade_off().last()
  took = Clock.monotonic() - start
  Console.print("{request}: {took}")
  if took > allowed { fail TooSlow { request, took } }
  if last?.overload != plan.overload { fail Wrong { request } }
  plan
}

fn main() {
  routes = List.filled_by(1000, route => List.filled_by(8, member => {
    (3 + (route % 20 + 1) * (member + 1) % 23) * (9901 + route * (member + 3).pow(2) % 199)
  }))

  _ = timed("routes in 4,096", 2s, () => fit_budget_pooled(routes, 4096))
  _ = timed("routes in 8", 2s, () => fit_budget_pooled(routes, 8))
  _ = timed("routes within 5%", 2s, () => fit_tolerance_pooled(routes, Fraction(105, 100)))
  _ = timed("routes in 4,096, capped", 2s, () => fit_budget_pooled(routes, 4096, cap: 128))
  _ = timed("routes in any budget, capped", 2s, () => {
    fit_budget_pooled(routes, Int.max_value(), cap: 128)
  })

  var rng = random.new(1)
  unrelated = List.filled_by(1000, _ => List.filled_by(64, _ => 100 + rng.below(1000)))
  request = "unrelated groups in a million"
  plan = timed(request, 30s, () => fit_budget_pooled(unrelated, 1_000_000))
  if plan.entries > 1_000_000 or plan.overload.exceeds(fit_budget(unrelated, 1_000_000).overload) {
    fail Wrong { request }
  }
}
