// Facts about whole numbers.

pub spec fn divides(divisor: Int, n: Int) -> Bool { divisor >= 1 and n % divisor == 0 }

// Euclid's greatest common divisor.
pub spec fn euclid(a: Int, b: Int) -> Int {
  claim if a >= 0 and b >= 0 and a + b > 0 { divides(result, a) and divides(result, b) }
  decreases max(b, 0)

  if a < 0 or b <= 0 { a } else { euclid(b, a % b) }
}

// Whether a / b <= c / d.
pub spec fn is_no_greater(a: Int, b: Int, c: Int, d: Int) -> Bool {
  opaque
  a * d <= c * b
}

pub proof fn chain_ratios(a: Int, b: Int, c: Int, d: Int, e: Int, f: Int) {
  require b >= 0, d >= 1, f >= 0
  claim if is_no_greater(a, b, c, d) and is_no_greater(c, d, e, f) { is_no_greater(a, b, e, f) }
}

pub proof fn sums_keep_order(xs: [Int], x_factor: Int, ys: [Int], y_factor: Int) {
  require xs.size == ys.size, every i in 0..xs.size { xs[i] * x_factor <= ys[i] * y_factor }
  claim xs.sum() * x_factor <= ys.sum() * y_factor
  claim every i in 0..xs.size {
    if xs[i] * x_factor < ys[i] * y_factor { xs.sum() * x_factor < ys.sum() * y_factor }
  }

  decreases xs.size

  if xs.size > 0 {
    sums_keep_order(xs[..xs.size - 1], x_factor, ys[..ys.size - 1], y_factor)
  }
}

// If one list is nowhere above another, nor is its sum, and a gap anywhere shows in the sums.
pub proof fn sums_by_position<A: Exact, B: Exact>(
  xs: [A],
  f: fn(A) -> Int,
  ys: [B],
  g: fn(B) -> Int,
) {
  require xs.size == ys.size, every i in 0..xs.size { f(xs[i]) <= g(ys[i]) }
  claim xs.sum(f) <= ys.sum(g)
  claim every i in 0..xs.size {
    if f(xs[i]) < g(ys[i]) { xs.sum(f) < ys.sum(g) }
  }

  decreases xs.size

  if xs.size > 0 { sums_by_position(xs[..xs.size - 1], f, ys[..ys.size - 1], g) }
}

pub proof fn euclid_keeps_multiples(divisor: Int, factor: Int, a: Int, b: Int) {
  require factor >= 0, a >= 0, b >= 0, divides(divisor, factor * a), divides(divisor, factor * b)
  claim divides(divisor, factor * euclid(a, b))
  decreases b

  if b > 0 { euclid_keeps_multiples(divisor, factor, b, a % b) }
}
