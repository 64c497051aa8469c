// Facts about products and rounded quotients of whole numbers.
part of whole

// Rounding keeps the order of two fractions, a/b and c/d.
pub proof fn quotient_grows(a: Int, b: Int, c: Int, d: Int, direction: Direction) {
  require b > 0, d > 0, a * d <= c * b

  claim quotient(a, b, direction) <= quotient(c, d, direction)

  if a >= 0 { order_is_transitive(quotient(a, b, :down), 1, a, b, c, d) }
}

pub proof fn product_grows(a: Int, b: Int, larger_a: Int, larger_b: Int) {
  require 0 <= a <= larger_a, 0 <= b <= larger_b

  claim a * b <= larger_a * larger_b
}

pub proof fn rounded_product_grows(
  a: Int,
  b: Int,
  larger_a: Int,
  larger_b: Int,
  divisor: Int,
  direction: Direction,
) {
  require 0 <= a <= larger_a, 0 <= b <= larger_b, divisor > 0

  claim quotient(a * b, divisor, direction) <= quotient(larger_a * larger_b, divisor, direction)
}

// If a/b <= c/d <= e/f, then a/b <= e/f.
pub proof fn order_is_transitive(a: Int, b: Int, c: Int, d: Int, e: Int, f: Int) {
  require b > 0, d > 0, f > 0, a * d <= c * b, c * f <= e * d

  claim a * f <= e * b
}
