import big

test "a product is a big.Integer's" (a_high: u64, a_low: u64, b_high: u64, b_low: u64) {
  a = each(i128(a_high / 2) * base + a_low, i128.max_value())
  b = each(i128(b_high / 2) * base + b_low, i128.max_value())
  Product { high, middle, low } = product(a, b)
  found = big.Integer.from_i128(high)
    .shl(128)
    .add(big.Integer.from_i128(middle).shl(64))
    .add(big.Integer.from_i128(low))
  expect found == big.Integer.from_i128(a).mul(big.Integer.from_i128(b))
}
