// Facts about whole numbers.

pub spec fn divides(divisor: Int, n: Int) -> Bool { divisor >= 1 and n % divisor == 0 }

// Euclid's greatest common divisor.
pub spec fn euclid(a: Int, b: Int) -> Int {
  claim if a >= 0 and b >= 0 and a + b > 0 { divides(result, a) and divides(result, b) }
  decreases max(b, 0)

  if a < 0 or b <= 0 { a } else { euclid(b, a % b) }
}

// Whether a / b <= c / d.
pub spec fn is_no_greater(a: Int, b: Int, c: Int, d: Int) -> Bool {
  opaque
  a * d <= c * b
}
