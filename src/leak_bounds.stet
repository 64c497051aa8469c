// The proofs that a group's δ is at least its exact formula.
part of leak

proof fn nothing_stays_nothing(delta: Fraction, epsilon: Fraction, size: Int) {
  claim if delta.top() == 0 { covers_group_delta(delta, delta, epsilon, size) }

  if delta.top() > 0 { return }
  prove every length: Length {
    formulas.group_delta(exactly(0), epsilon.exact(), size, length) == exactly(0)
  }
}

proof fn total_is_covered(
  total: Fraction,
  delta: Fraction,
  epsilon: Fraction,
  size: Int,
  rest: Fixed,
) {
  spec single = delta.exact()

  require total.exact() == single.plus(single.times(rest.exact()))
  require every length: Length {
    later_terms(epsilon.exact(), size, length).at_most(rest.exact())
  }

  claim every length: Length {
    formulas.group_delta(single, epsilon.exact(), size, length).at_most(total.exact())
  } by {
    total_rises(single, later_terms(epsilon.exact(), size, length), rest.exact())
  }
}

proof fn total_rises(delta: Rational, rest: Rational, more: Rational) {
  require rest.at_most(more)

  claim delta.plus(delta.times(rest)).at_most(delta.plus(delta.times(more)))

  rational.product_rises(delta, rest, delta, more)
  rational.sum_rises(delta, delta.times(rest), delta, delta.times(more))
}

proof fn every_member_counts(total: Fraction, delta: Fraction, epsilon: Fraction, size: Int) {
  require size >= 1

  claim if covers_group_delta(total, delta, epsilon, size) and total.top() < total.bottom() {
    delta.exact().times(exactly(size)).at_most(total.exact())
  }

  (top, bottom, length) = (delta.top(), delta.bottom(), ideal.least_length)
  terms_are_at_least_one(epsilon.exact(), size, length)
  total_rises(delta.exact(), exactly(size - 1), later_terms(epsilon.exact(), size, length))
  rational.product_rule(top, bottom, size, 1)
  rational.product_rule(top, bottom, size - 1, 1)
  rational.sum_rule(top, bottom, top * (size - 1), bottom)
  rational.same_value(top * size, bottom, top * bottom + top * (size - 1) * bottom, bottom * bottom)
}

proof fn terms_are_at_least_one(epsilon: Rational, size: Int, length: Length) {
  require size >= 1
  decreases size

  claim exactly(size - 1).at_most(later_terms(epsilon, size, length))

  if size == 1 { return }
  exponent = epsilon.times(exactly(size - 1))
  terms_are_at_least_one(epsilon, size - 1, length)
  ideal.exp_is_at_least_one(exponent, length)
  rational.sum_rule(size - 2, 1, 1, 1)
  rational.sum_rises(
    exactly(size - 2),
    exactly(1),
    later_terms(epsilon, size - 1, length),
    ideal.exp(exponent, length),
  )
}

proof fn last_term_is_largest(epsilon: Fraction, size: Int, last: Int, length: Length) {
  spec rate = epsilon.exact()
  spec term = ideal.exp(rate.times(exactly(size - 1)), length)

  require size >= 1, last >= 0, term.at_most(from_units(last))
  decreases size

  claim later_terms(rate, size, length).at_most(from_units(last * (size - 1)))

  if size == 1 { return }

  rational.product_rises(rate, exactly(size - 2), rate, exactly(size - 1))
  ideal.exp_rises(rate.times(exactly(size - 2)), length, rate.times(exactly(size - 1)), length)
  last_term_is_largest(epsilon, size - 1, last, length)
  fixed.bounds_add(last * (size - 2), last, later_terms(rate, size - 1, length), term, :up)
}

proof fn closed_form_is_above(
  epsilon: Fraction,
  size: Int,
  exponent: Fraction,
  step: Fraction,
  length: Length,
) {
  spec ratio = from_units(exp_units(units_of(epsilon, :down), :down))
  spec end = from_units(exp_units(units_of(exponent, :up), :up))

  require size >= 1, exponent.exact() == epsilon.exact().times(exactly(size))
  require step.exact() == ratio.excess_over(exactly(1)), step.top() > 0

  claim later_terms(epsilon.exact(), size, length)
    .at_most(end.excess_over(ratio).over(step.exact()))

  needed = terms_needed(units_of(epsilon, :down))
  elementary.exp_of_fraction_is_bounded(epsilon, needed, :down)
  elementary.exp_of_fraction_is_bounded(exponent, length + size * needed, :up)

  units = exp_units(units_of(epsilon, :down), :down)
  fixed.units_subtract(units, fixed.one)
  fixed.units_add(fixed.one, units - fixed.one)
  terms_telescope(epsilon, size, step.exact(), needed, length)
  solve_for_factor(later_terms(epsilon.exact(), size, length), step.exact(), ratio, end)
}

// Each term times `step` is at most how far the next term is above it.
proof fn terms_telescope(
  epsilon: Fraction,
  size: Int,
  step: Rational,
  needed: Int,
  length: Length,
) {
  spec rate = epsilon.exact()
  spec ratio = exactly(1).plus(step)

  require size >= 1, needed >= 0, ratio.at_most(ideal.exp(rate, needed))
  decreases size

  claim later_terms(rate, size, length)
    .times(step)
    .plus(ratio)
    .at_most(ideal.exp(rate.times(exactly(size)), length + size * needed))

  (top, bottom) = (epsilon.top(), epsilon.bottom())
  rational.product_rule(top, bottom, size, 1)
  if size == 1 {
    zero_adds_nothing(step, ratio)
    ideal.exp_rises(rate, needed, rate, length + needed)
    return
  }

  (exponent, longer) = (rate.times(exactly(size - 1)), length + (size - 1) * needed)
  (term, high) = (ideal.exp(exponent, length), ideal.exp(exponent, longer))
  terms_telescope(epsilon, size - 1, step, needed, length)
  one_more_term(later_terms(rate, size - 1, length), term, step, ratio, high)
  rational.product_rises(high, ratio, high, ideal.exp(rate, needed))
  rational.product_rule(top, bottom, size - 1, 1)
  ideal.long_series_covers_product(top * (size - 1), top, bottom, longer, needed)
}

// The algebra of those two.

proof fn zero_adds_nothing(step: Rational, start: Rational) {
  claim exactly(0).times(step).plus(start).at_most(start)
}

proof fn one_more_term(
  sum: Rational,
  term: Rational,
  step: Rational,
  start: Rational,
  high: Rational,
) {
  require sum.times(step).plus(start).at_most(high), term.at_most(high)

  claim sum.plus(term).times(step).plus(start).at_most(high.times(exactly(1).plus(step)))

  rational.product_rises(term, step, high, step)
  rational.sum_rises(sum.times(step).plus(start), term.times(step), high, high.times(step))
  rational.product_distributes(sum, term, step)
  rational.terms_swap(sum.times(step), term.times(step), start)
  rational.growth_distributes(high, step)
}

proof fn solve_for_factor(sum: Rational, step: Rational, start: Rational, end: Rational) {
  require sum.times(step).plus(start).at_most(end), step.top > 0

  claim sum.at_most(end.excess_over(start).over(step))

  line_in_parts(sum, step, start, end)
  (top, bottom) =
    (max(end.top * start.bottom - start.top * end.bottom, 0), end.bottom * start.bottom)
  rational.product_rule(top, bottom, step.bottom, step.top)
  rational.lowest_terms_are_equal(sum)
  rational.order_rule(sum.top, sum.bottom, top * step.bottom, bottom * step.top)
}

proof fn line_in_parts(a: Rational, b: Rational, c: Rational, limit: Rational) {
  spec top = a.top * b.top * c.bottom + c.top * (a.bottom * b.bottom)
  spec bottom = a.bottom * b.bottom * c.bottom

  claim a.times(b).plus(c).at_most(limit) == (top * limit.bottom <= limit.top * bottom)

  rational.sum_with(a.top * b.top, a.bottom * b.bottom, c)
  rational.lowest_terms_are_equal(limit)
  rational.order_rule(top, bottom, limit.top, limit.bottom)
}
