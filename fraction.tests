expect Fraction(105, 100) == Fraction(21, 20)
expect Fraction(0, 7) == Fraction(0)
expect "{Fraction(6, 4)} {Fraction(6, 3)}" == "3/2 2"
expect Fraction(5, 4).to_float() == 1.25

test "a fraction keeps its value in lowest terms" (numerator: u32, below: u32, factor: u64) {
  denominator = Int(below) + 1
  divisor = Int(numerator).gcd(denominator)
  scale = i128(factor) + 1
  fraction = Fraction(scale * numerator, scale * denominator)
  expect fraction.numerator == numerator / divisor
  expect fraction.denominator == denominator / divisor
}

test "fractions compare by value, however wide their parts are" (a: u16, b: u16, c: u16, d: u16) {
  expected = (Int(a) * (Int(d) + 1) - Int(c) * (Int(b) + 1)).sign()
  left_scale = each(i128(1), i128(1) << 100)
  right_scale = each(i128(1), i128(1) << 47, i128(1) << 110)
  left = Fraction.unreduced(left_scale * a, left_scale * (Int(b) + 1))
  right = Fraction.unreduced(right_scale * c, right_scale * (Int(d) + 1))
  expect left.compare(right) == expected
  expect left.exceeds(right) == (expected == 1)
}

test "fractions that are the same as floats are told apart" {
  top = each(i128(Int.max_value()), i128(Int.max_value()) + 1, i128.max_value())
  expect Fraction(top - 1, top - 2).exceeds(Fraction(top, top - 1))
}
