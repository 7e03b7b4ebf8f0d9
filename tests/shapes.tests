// How well routes pool, when they're known shapes with some noise added.

import smallweights { Fraction, fit_budget_pooled, fit_tolerance_pooled }
import ./samples { measured_routes }

// 1,000 routes of 16 members. Their 30 shapes have the same two heavy members.
fn routes_with_light_differences() -> List<List<Int>> {
  List.filled_by(1000, route => List.filled_by(16, member => {
    weight = if member < 2 { 40 } else { 1 + (route % 30 + 1) * (member + 1) % 31 % 3 }
    weight * (9901 + route * (member + 3).pow(2) % 199)
  }))
}

fn expect_to_fit_a_switch(routes: [List<Int>], entries_for_five_percent: Int) {
  tolerated = fit_tolerance_pooled(routes, Fraction(105, 100), cap: 128)
  expect tolerated.entries <= entries_for_five_percent
  expect not fit_budget_pooled(routes, 4096, cap: 128).overload.exceeds(Fraction(103, 100))
}

test "shapes that differ only in their light members fit a switch, in any order" {
  routes = routes_with_light_differences()
  expect routes[1][..4] == [396400, 396680, 9926, 29811]
  reordered = each(routes, routes.reversed(), routes.map(route => route.reversed()))
  expect_to_fit_a_switch(reordered, 4096)
}

test "shapes that differ in every member fit a switch" {
  expect_to_fit_a_switch(measured_routes(), 1200)
}
