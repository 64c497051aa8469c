// Facts about a Fraction's arithmetic and its order.
part of fraction

// Its arithmetic goes by value, and is a Rational's.

pub proof fn exact_goes_by_value(a: Fraction, top: Int, bottom: Int) {
  require top >= 0, bottom > 0, a.is_ratio(top, bottom)

  claim a.exact() == ratio_of(top, bottom)

  rational.same_value(a.top(), a.bottom(), top, bottom)
}

pub proof fn order_is_exact(a: Fraction, b: Fraction) {
  claim a.exact().at_most(b.exact()) == a.at_most(b)

  rational.order_rule(a.top(), a.bottom(), b.top(), b.bottom())
}

pub proof fn sum_is_exact(sum: Fraction, a: Fraction, b: Fraction) {
  require sum.is_sum(a, b)

  claim sum.exact() == a.exact().plus(b.exact())

  exact_goes_by_value(sum, a.top() * b.bottom() + b.top() * a.bottom(), a.bottom() * b.bottom())
  rational.sum_rule(a.top(), a.bottom(), b.top(), b.bottom())
}

proof fn excess_is_exact(excess: Fraction, a: Fraction, b: Fraction) {
  spec top = max(a.top() * b.bottom() - b.top() * a.bottom(), 0)

  require excess.is_ratio(top, a.bottom() * b.bottom())

  claim excess.exact() == a.exact().excess_over(b.exact())

  exact_goes_by_value(excess, top, a.bottom() * b.bottom())
  rational.excess_rule(a.top(), a.bottom(), b.top(), b.bottom())
}

proof fn product_is_exact(product: Fraction, a: Fraction, b: Fraction) {
  require product.is_ratio(a.top() * b.top(), a.bottom() * b.bottom())

  claim product.exact() == a.exact().times(b.exact())

  exact_goes_by_value(product, a.top() * b.top(), a.bottom() * b.bottom())
  rational.product_rule(a.top(), a.bottom(), b.top(), b.bottom())
}

pub proof fn product_is_multiple(
  product: Fraction,
  single: Fraction,
  factor: Fraction,
  count: Int,
) {
  require factor.is_ratio(count, 1)
  require product.is_ratio(single.top() * factor.top(), single.bottom() * factor.bottom())

  claim product.is_multiple(single, count)
}

pub proof fn half_square_goes_by_value(half: Fraction, side: Fraction, top: Int, bottom: Int) {
  require bottom > 0, side.is_ratio(top, bottom), half.is_half_square(side.top(), side.bottom())

  claim half.is_half_square(top, bottom) and (half.top() == 0) == (top == 0)

  prove side.top() * side.top() * bottom * bottom == top * top * side.bottom() * side.bottom()
}

// Which of two fractions is larger.

pub proof fn at_most_is_transitive(a: Fraction, b: Fraction, c: Fraction) {
  about a.at_most(b), b.at_most(c)
  claim if a.at_most(b) and b.at_most(c) { a.at_most(c) }
}

pub proof fn more_is_not_zero(a: Fraction, more: Fraction) {
  require a.at_most(more)

  claim if a.top() > 0 { more.top() > 0 }
}

pub proof fn sum_covers_its_terms(sum: Fraction, a: Fraction, b: Fraction) {
  about sum.is_sum(a, b)
  claim if sum.is_sum(a, b) { a.at_most(sum) and b.at_most(sum) }
}

pub proof fn no_steps_are_zero(steps: Fraction, step: Fraction) {
  require steps.is_multiple(step, 0)

  claim steps.top() == 0
}

pub proof fn zero_adds_nothing(sum: Fraction, a: Fraction, zero: Fraction) {
  require sum.is_sum(a, zero), zero.top() == 0

  claim sum.exact() == a.exact()

  exact_goes_by_value(sum, a.top(), a.bottom())
}

pub proof fn sums_keep_order(
  low: Fraction,
  a: Fraction,
  b: Fraction,
  high: Fraction,
  x: Fraction,
  y: Fraction,
) {
  about low.is_sum(a, b), high.is_sum(x, y)
  claim if low.is_sum(a, b) and high.is_sum(x, y) and a.at_most(x) and b.at_most(y) {
    low.at_most(high)
  }

  if low.is_sum(a, b) and high.is_sum(x, y) and a.at_most(x) and b.at_most(y) {
    sum_is_exact(low, a, b)
    order_is_exact(a, x)
    rational.sum_rises(a.exact(), b.exact(), x.exact(), y.exact())
  }
}

pub proof fn repeats_keep_order(
  low: Fraction,
  a: Fraction,
  high: Fraction,
  x: Fraction,
  count: Int,
) {
  about low.is_multiple(a, count), high.is_multiple(x, count)
  claim if low.is_multiple(a, count)
      and high.is_multiple(x, count)
      and a.at_most(x)
      and count >= 0 {
    low.at_most(high)
  }

  if low.is_multiple(a, count) and high.is_multiple(x, count) and a.at_most(x) and count >= 0 {
    order_goes_by_value(low, a.top() * count, a.bottom(), high, x.top() * count, x.bottom())
  }
}

pub proof fn multiples_keep_order(low: Fraction, high: Fraction, single: Fraction, m: Int, n: Int) {
  about low.is_multiple(single, m), high.is_multiple(single, n)
  claim if low.is_multiple(single, m) and high.is_multiple(single, n) and m <= n {
    low.at_most(high)
  }

  if low.is_multiple(single, m) and high.is_multiple(single, n) and m <= n {
    order_goes_by_value(
      low,
      single.top() * m,
      single.bottom(),
      high,
      single.top() * n,
      single.bottom(),
    )
  }
}

pub proof fn multiple_covers_one(multiple: Fraction, single: Fraction, count: Int) {
  about multiple.is_multiple(single, count)
  claim if multiple.is_multiple(single, count) and count >= 1 { single.at_most(multiple) }
}

// If low = a/b, high = c/d and a/b <= c/d, then low <= high.
proof fn order_goes_by_value(low: Fraction, a: Int, b: Int, high: Fraction, c: Int, d: Int) {
  require b > 0, d > 0, low.is_ratio(a, b), high.is_ratio(c, d), a * d <= c * b

  claim low.at_most(high)
}
