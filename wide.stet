// The exact product of two i128s, for comparing fractions. Unlike a big.Integer, it doesn't
// allocate, so a comparison can be proved to return.

const base: i128 = 1 << 64

internal type Product { high: i128, middle: u64, low: u64 }

internal spec fn Product.value(self) -> Int { (@high * base + @middle) * base + @low }

// Long multiplication, with two digits of 64 bits.
internal fn product(a: i128, b: i128) -> Product {
  require a >= 0, b >= 0
  claim result.value() == a * b

  (a_high, a_low) = digits(a)
  (b_high, b_low) = digits(b)
  (first_carry, first) = digits(i128(a_high) * b_low + a_low.mul_high(b_low))
  (second_carry, middle) = digits(i128(b_high) * a_low + first)
  Product { high: i128(a_high) * b_high + first_carry + second_carry, middle, low: a_low *% b_low }
}

// Returns -1, 0 or 1, as this product is less than, equal to or greater than the other.
internal fn Product.compare(self, other: Product) -> Int {
  claim result
    == if @value() < other.value() { -1 } else if @value() == other.value() { 0 } else { 1 }

  mine = (@high, @middle, @low)
  theirs = (other.high, other.middle, other.low)
  if mine < theirs { -1 } else if mine == theirs { 0 } else { 1 }
}

fn digits(n: i128) -> (Int, u64) {
  require n >= 0
  claim result.0 >= 0 and n == result.0 * base + result.1

  (Int(n / base), u64(n % base))
}
