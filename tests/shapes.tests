// How well routes pool, when they're known shapes with some noise added.

import random
import smallweights { Fraction, fit_budget_pooled, fit_tolerance_pooled }
import ../bench/switch_routes { measured_routes, routes_with_light_differences }

fn expect_to_fit_a_switch(routes: [List<Int>], entries_for_five_percent: Int) {
  tolerated = fit_tolerance_pooled(routes, Fraction(105, 100), cap: 128)
  expect tolerated.entries <= entries_for_five_percent
  expect not fit_budget_pooled(routes, 4096, cap: 128).overload.exceeds(Fraction(103, 100))
}

test "shapes that differ only in their light members fit a switch, in any order" {
  routes = routes_with_light_differences()
  expect routes[1][..4] == [396400, 396680, 9926, 29811]
  reordered = each(routes, routes.reversed(), routes.map(route => route.reversed()))
  expect_to_fit_a_switch(reordered, 4096)
}

test "shapes that differ in every member fit a switch" {
  expect_to_fit_a_switch(measured_routes(), 1200)
}

// Where the shapes differ.
type Difference = everywhere | light_members | heavy_members | own_member

fn draw_shapes(edit rng: random.Rng, difference: Difference) -> List<List<Int>> {
  count = 5 + rng.below(30)
  heavy = 20 + rng.below(40)
  members = if difference is :own_member { count + 2 } else { 8 + rng.below(12) }
  List.filled_by(count, shape => List.filled_by(members, member => match difference {
    :everywhere => 3 + rng.below(23)
    :light_members => if member < 2 { heavy } else { 1 + rng.below(3) }
    :heavy_members => if member < 4 { 10 + 10 * rng.below(4) } else { 1 }
    :own_member => if member < 2 { heavy } else if member == shape + 2 { 3 } else { 1 }
  }))
}

test "pooling does as well as the shapes that the routes were made from" {
  var rng = random.new(each(1, 2, 3, 4, 5))
  shapes = draw_shapes(edit rng, each(Difference.all))
  is_first_common = each(false, true)
  routes = List.filled_by(300, route => {
    shape = if is_first_common and route >= shapes.size { 0 } else { route % shapes.size }
    shapes[shape].map(weight => weight * (9900 + rng.below(201)))
  })

  // Each weight is off by 1% at most, so a route's shape is a block that's within this.
  tolerance = Fraction(101, 99)
  entries = Set.of(shapes).keys().sum(shape => shape.sum())
  expect fit_tolerance_pooled(routes, tolerance).entries <= entries
  expect not fit_budget_pooled(routes, entries).overload.exceeds(tolerance)
}
