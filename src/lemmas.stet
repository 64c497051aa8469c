// Facts about fractions and rounding that the other modules' proofs use.
import ./fraction { Fraction }
import ./whole { Direction, quotient }

pub proof fn product_is_multiple(
  product: Fraction,
  single: Fraction,
  factor: Fraction,
  count: Int,
) {
  require factor.is_ratio(count, 1)
  require product.is_ratio(single.top() * factor.top(), single.bottom() * factor.bottom())

  claim product.is_multiple(single, count)
}

pub proof fn half_square_goes_by_value(half: Fraction, side: Fraction, top: Int, bottom: Int) {
  require bottom > 0, side.is_ratio(top, bottom), half.is_half_square(side.top(), side.bottom())

  claim half.is_half_square(top, bottom) and (half.top() == 0) == (top == 0)

  prove side.top() * side.top() * bottom * bottom == top * top * side.bottom() * side.bottom()
}

// Rounding keeps the order of two fractions, a/b and c/d.
pub proof fn quotient_grows(a: Int, b: Int, c: Int, d: Int, direction: Direction) {
  require b > 0, d > 0, a * d <= c * b

  claim quotient(a, b, direction) <= quotient(c, d, direction)

  if a >= 0 { order_is_transitive(quotient(a, b, :down), 1, a, b, c, d) }
}

pub proof fn product_grows(a: Int, b: Int, larger_a: Int, larger_b: Int) {
  require 0 <= a <= larger_a, 0 <= b <= larger_b

  claim a * b <= larger_a * larger_b
}

pub proof fn rounded_product_grows(
  a: Int,
  b: Int,
  larger_a: Int,
  larger_b: Int,
  divisor: Int,
  direction: Direction,
) {
  require 0 <= a <= larger_a, 0 <= b <= larger_b, divisor > 0

  claim quotient(a * b, divisor, direction) <= quotient(larger_a * larger_b, divisor, direction)
}

// If a/b <= c/d <= e/f, then a/b <= e/f.
pub proof fn order_is_transitive(a: Int, b: Int, c: Int, d: Int, e: Int, f: Int) {
  require b > 0, d > 0, f > 0, a * d <= c * b, c * f <= e * d

  claim a * f <= e * b
}
