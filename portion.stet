// Shares as whole numbers, for where a close bound will do and an exact fraction would be slow.

// A share of 1.
internal const whole = 1 << 62

internal type Portion = Int where 0 <= it <= whole

// Returns a weight's share of a total, rounded down.
internal fn portion_of(weight: Int, total: Int) -> Portion {
  require 0 <= weight <= total

  if weight == 0 { 0 } else { Portion(i128(weight) * whole / total) }
}
