// The school rules for fractions. Other proofs use these, and seldom multiply out denominators.
part of rational

pub proof fn same_value(a: Int, b: Int, c: Int, d: Int) {
  require a >= 0, b > 0, c >= 0, d > 0, a * d == c * b
  decreases a + b

  claim ratio_of(a, b) == ratio_of(c, d)

  if a >= b { same_value(a - b, b, c - d, d) } else if a > 0 { same_value(a, b - a, c, d - c) }
}

pub proof fn order_rule(a: Int, b: Int, c: Int, d: Int) {
  require a >= 0, b > 0, c >= 0, d > 0

  claim ratio_of(a, b).at_most(ratio_of(c, d)) == (a * d <= c * b)
}

pub proof fn sum_rule(a: Int, b: Int, c: Int, d: Int) {
  require a >= 0, b > 0, c >= 0, d > 0

  claim ratio_of(a, b).plus(ratio_of(c, d)) == ratio_of(a * d + c * b, b * d)

  (x, y) = (ratio_of(a, b), ratio_of(c, d))
  same_value(x.top * y.bottom + y.top * x.bottom, x.bottom * y.bottom, a * d + c * b, b * d)
}

pub proof fn excess_rule(a: Int, b: Int, c: Int, d: Int) {
  require a >= 0, b > 0, c >= 0, d > 0

  claim ratio_of(a, b).excess_over(ratio_of(c, d)) == ratio_of(max(a * d - c * b, 0), b * d)

  (x, y) = (ratio_of(a, b), ratio_of(c, d))
  order_rule(a, b, c, d)
  if not x.at_most(y) {
    same_value(x.top * y.bottom - y.top * x.bottom, x.bottom * y.bottom, a * d - c * b, b * d)
  }
}

pub proof fn product_rule(a: Int, b: Int, c: Int, d: Int) {
  require a >= 0, b > 0, c >= 0, d > 0

  claim ratio_of(a, b).times(ratio_of(c, d)) == ratio_of(a * c, b * d)

  (x, y) = (ratio_of(a, b), ratio_of(c, d))
  same_value(x.top * y.top, x.bottom * y.bottom, a * c, b * d)
}

pub proof fn reciprocal_rule(a: Int, b: Int) {
  require a > 0, b > 0

  claim ratio_of(a, b).reciprocal() == ratio_of(b, a)

  x = ratio_of(a, b)
  same_value(x.bottom, x.top, b, a)
}

pub proof fn sum_with(a: Int, b: Int, y: Rational) {
  require a >= 0, b > 0

  claim ratio_of(a, b).plus(y) == ratio_of(a * y.bottom + y.top * b, b * y.bottom)

  x = ratio_of(a, b)
  same_value(
    x.top * y.bottom + y.top * x.bottom,
    x.bottom * y.bottom,
    a * y.bottom + y.top * b,
    b * y.bottom,
  )
}

pub proof fn product_with(a: Int, b: Int, y: Rational) {
  require a >= 0, b > 0

  claim ratio_of(a, b).times(y) == ratio_of(a * y.top, b * y.bottom)

  x = ratio_of(a, b)
  same_value(x.top * y.top, x.bottom * y.bottom, a * y.top, b * y.bottom)
}

pub proof fn operands_swap(a: Rational, b: Rational) {
  claim a.plus(b) == b.plus(a) and a.times(b) == b.times(a)
}

pub proof fn terms_swap(a: Rational, b: Rational, c: Rational) {
  claim a.plus(b).plus(c) == a.plus(c).plus(b)

  sum_with(a.top * b.bottom + b.top * a.bottom, a.bottom * b.bottom, c)
  sum_with(a.top * c.bottom + c.top * a.bottom, a.bottom * c.bottom, b)
}

pub proof fn terms_regroup(a: Rational, b: Rational, c: Rational) {
  claim a.plus(b.plus(c)) == a.plus(b).plus(c)

  terms_swap(b, c, a)
}

pub proof fn factors_swap(a: Rational, b: Rational, c: Rational) {
  claim a.times(b).times(c) == a.times(c).times(b)

  product_with(a.top * b.top, a.bottom * b.bottom, c)
  product_with(a.top * c.top, a.bottom * c.bottom, b)
}

pub proof fn zero_adds_nothing(a: Rational, b: Rational) {
  claim a.plus(b).plus(exactly(0)) == a.plus(b)

  sum_rule(a.top * b.bottom + b.top * a.bottom, a.bottom * b.bottom, 0, 1)
}

pub proof fn product_distributes(a: Rational, b: Rational, c: Rational) {
  claim a.plus(b).times(c) == a.times(c).plus(b.times(c))

  (top, bottom) = (a.top * b.bottom + b.top * a.bottom, a.bottom * b.bottom)
  product_with(top, bottom, c)
  sum_rule(a.top * c.top, a.bottom * c.bottom, b.top * c.top, b.bottom * c.bottom)
  same_value(top * c.top, bottom * c.bottom, top * c.top * c.bottom, bottom * c.bottom * c.bottom)
}

pub proof fn order_is_total(a: Rational, b: Rational) {
  about a.at_most(b)
  claim a.at_most(b) or b.at_most(a)
}

pub proof fn order_is_transitive(a: Rational, b: Rational, c: Rational) {
  about a.at_most(b), b.at_most(c)
  claim if a.at_most(b) and b.at_most(c) { a.at_most(c) }

  if a.at_most(b) and b.at_most(c) {
    whole.order_is_transitive(a.top, a.bottom, b.top, b.bottom, c.top, c.bottom)
  }
}

pub proof fn lowest_terms_are_equal(x: Rational) {
  spec lowest = ratio_of(x.top, x.bottom)

  claim x.at_most(lowest) and lowest.at_most(x)
}

pub proof fn sum_covers_both_terms(a: Rational, b: Rational) {
  claim a.at_most(a.plus(b)) and b.at_most(a.plus(b))
}

pub proof fn multiple_covers_one(a: Rational, count: Int) {
  require count >= 1

  claim a.at_most(a.times(exactly(count)))

  product_rises(a, exactly(1), a, exactly(count))
  lowest_terms_are_equal(a)
}

pub proof fn excess_over_min(a: Rational, b: Rational) {
  claim a.excess_over(a.min(b)) == a.excess_over(b)
}

// In these two, a is a bound on x, and b is a bound on y.

pub proof fn sum_bounds(a: Rational, b: Rational, x: Rational, y: Rational, direction: Direction) {
  require a.bounds(x, direction), b.bounds(y, direction)

  claim a.plus(b).bounds(x.plus(y), direction)

  if direction == :up { sum_rises(x, y, a, b) } else { sum_rises(a, b, x, y) }
}

pub proof fn product_bounds(
  a: Rational,
  b: Rational,
  x: Rational,
  y: Rational,
  direction: Direction,
) {
  require a.bounds(x, direction), b.bounds(y, direction)

  claim a.times(b).bounds(x.times(y), direction)

  if direction == :up { product_rises(x, y, a, b) } else { product_rises(a, b, x, y) }
}

pub proof fn sum_rises(a: Rational, b: Rational, x: Rational, y: Rational) {
  require a.at_most(x), b.at_most(y)

  claim a.plus(b).at_most(x.plus(y))

  cross_multiply(a, x, b.bottom * y.bottom)
  cross_multiply(b, y, a.bottom * x.bottom)
  order_rule(
    a.top * b.bottom + b.top * a.bottom,
    a.bottom * b.bottom,
    x.top * y.bottom + y.top * x.bottom,
    x.bottom * y.bottom,
  )
}

pub proof fn excess_rises(a: Rational, b: Rational, x: Rational, y: Rational) {
  require a.at_most(x), y.at_most(b)

  claim a.excess_over(b).at_most(x.excess_over(y))

  low = a.top * b.bottom - b.top * a.bottom
  high = x.top * y.bottom - y.top * x.bottom
  clamped_order(low, a.bottom * b.bottom, high, x.bottom * y.bottom)
}

proof fn clamped_order(a: Int, b: Int, c: Int, d: Int) {
  require b > 0, d > 0, a * d <= c * b

  claim ratio_of(max(a, 0), b).at_most(ratio_of(max(c, 0), d))

  order_rule(max(a, 0), b, max(c, 0), d)
}

pub proof fn product_rises(a: Rational, b: Rational, x: Rational, y: Rational) {
  require a.at_most(x), b.at_most(y)

  claim a.times(b).at_most(x.times(y))

  cross_multiply(a, x, b.top * y.bottom)
  order_rule(a.top * b.top, a.bottom * b.bottom, x.top * y.top, x.bottom * y.bottom)
}

pub proof fn reciprocal_falls(a: Rational, x: Rational) {
  require not a.at_most(exactly(0)), a.at_most(x)

  claim x.reciprocal().at_most(a.reciprocal())

  order_rule(x.bottom, x.top, a.bottom, a.top)
}

proof fn cross_multiply(low: Rational, high: Rational, factor: Int) {
  require low.at_most(high), factor >= 0

  claim low.top * high.bottom * factor <= high.top * low.bottom * factor
}
