// Lemmas that a Fraction's arithmetic is a Rational's.
part of fraction

pub proof fn exact_goes_by_value(a: Fraction, top: Int, bottom: Int) {
  require top >= 0, bottom > 0, a.is_ratio(top, bottom)

  claim a.exact() == ratio_of(top, bottom)

  rational.same_value(a.top(), a.bottom(), top, bottom)
}

pub proof fn order_is_exact(a: Fraction, b: Fraction) {
  claim a.exact().at_most(b.exact()) == a.at_most(b)

  rational.order_rule(a.top(), a.bottom(), b.top(), b.bottom())
}

proof fn sum_is_exact(sum: Fraction, a: Fraction, b: Fraction) {
  require sum.is_sum(a, b)

  claim sum.exact() == a.exact().plus(b.exact())

  exact_goes_by_value(sum, a.top() * b.bottom() + b.top() * a.bottom(), a.bottom() * b.bottom())
  rational.sum_rule(a.top(), a.bottom(), b.top(), b.bottom())
}

proof fn excess_is_exact(excess: Fraction, a: Fraction, b: Fraction) {
  spec top = max(a.top() * b.bottom() - b.top() * a.bottom(), 0)

  require excess.is_ratio(top, a.bottom() * b.bottom())

  claim excess.exact() == a.exact().excess_over(b.exact())

  exact_goes_by_value(excess, top, a.bottom() * b.bottom())
  rational.excess_rule(a.top(), a.bottom(), b.top(), b.bottom())
}

proof fn product_is_exact(product: Fraction, a: Fraction, b: Fraction) {
  require product.is_ratio(a.top() * b.top(), a.bottom() * b.bottom())

  claim product.exact() == a.exact().times(b.exact())

  exact_goes_by_value(product, a.top() * b.top(), a.bottom() * b.bottom())
  rational.product_rule(a.top(), a.bottom(), b.top(), b.bottom())
}
