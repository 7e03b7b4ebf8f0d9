// A switch's routes, as the tests and the benchmarks both use them.

// 1,000 routes of 8 members, which have 20 shapes.
pub fn measured_routes() -> List<List<Int>> {
  List.filled_by(1000, route => List.filled_by(8, member => {
    with_noise(3 + (route % 20 + 1) * (member + 1) % 23, route, member)
  }))
}

// 1,000 routes of 16 members. Their 30 shapes have the same two heavy members.
pub fn routes_with_light_differences() -> List<List<Int>> {
  List.filled_by(1000, route => List.filled_by(16, member => {
    weight = if member < 2 { 40 } else { 1 + (route % 30 + 1) * (member + 1) % 31 % 3 }
    with_noise(weight, route, member)
  }))
}

// Returns 10,000 times the weight, off by up to 1%.
fn with_noise(weight: Int, route: Int, member: Int) -> Int {
  weight * (9901 + route * (member + 3).pow(2) % 199)
}
