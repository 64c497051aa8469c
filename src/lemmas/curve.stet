// The proofs that a curve bounds its exact formula, and never falls as the loss rises.
part of curve

// First, a release's curve is at least its exact formula.

proof fn ratio_falls_with_decay(epsilon: Fraction, alpha: Fraction, decay: Fraction) {
  spec gap = formulas.gap(alpha.exact())
  spec top = alpha.exact().plus(gap)
  spec bound = top.over(alpha.exact().plus(gap.times(decay.exact())))

  require alpha.top() > 0
  require every length: Length {
    formulas.decay(epsilon.exact(), alpha.exact(), length).at_most(decay.exact())
  }

  claim every length: Length {
    bound.at_most(formulas.ratio(epsilon.exact(), alpha.exact(), length))
  } by {
    truth = formulas.decay(epsilon.exact(), alpha.exact(), length)
    rational.order_rule(alpha.top(), alpha.bottom(), 0, 1)
    rational.product_rises(gap, truth, gap, decay.exact())
    quotient_falls(top, top, alpha.exact(), gap.times(decay.exact()), gap.times(truth))
  }
}

proof fn quotient_falls(
  low_top: Rational,
  top: Rational,
  base: Rational,
  high_rest: Rational,
  rest: Rational,
) {
  require low_top.at_most(top), rest.at_most(high_rest), not base.at_most(exactly(0))

  claim low_top.over(base.plus(high_rest)).at_most(top.over(base.plus(rest)))

  (bottom, high_bottom) = (base.plus(rest), base.plus(high_rest))
  rational.sum_rises(base, rest, base, high_rest)
  rational.reciprocal_falls(bottom, high_bottom)
  rational.product_rises(low_top, high_bottom.reciprocal(), top, bottom.reciprocal())
}

proof fn laplace_is_covered(
  epsilon: Fraction,
  ceiling: Fixed,
  point: GridPoint,
  ratio: Fraction,
  logarithm: Fixed,
  saving: Fixed,
) {
  spec units = max(ceiling.value() - saving.value(), 0)
  spec rounded = fixed.units_of(ratio, :down)

  require point.is_sound(), is_below_ratio(ratio.exact(), epsilon, point.alpha)
  require epsilon.exact().at_most(ceiling.exact())
  require logarithm.value()
    == if ratio.top() > ratio.bottom() { elementary.ln_units(rounded, :down) } else { 0 }
  require saving.exact().at_most(logarithm.exact().times(point.weight.exact()))

  claim covers_divergence(units, :laplace, epsilon, point)

  (rate, alpha, weight) = (epsilon.exact(), point.alpha.exact(), point.weight.exact())
  order.weight_is_exact(point)
  fixed.units_subtract(ceiling.value(), saving.value())
  fixed.ratio_is_bounded(ratio.top(), ratio.bottom(), :down)
  prove every length: Length {
    formulas.divergence(:laplace, rate, alpha, length).at_most(from_units(units))
  } by {
    true_ratio = formulas.ratio(rate, alpha, length)
    true_ln = ideal.ln(true_ratio, length)
    if logarithm.value() > 0 {
      whole.quotient_grows(fixed.one, 1, fixed.one * ratio.top(), ratio.bottom(), :down)
      elementary.ln_is_bounded(rounded, true_ratio, length, :down)
    }

    rational.product_rises(logarithm.exact(), weight, true_ln, weight)
    rational.excess_rises(rate, true_ln.times(weight), ceiling.exact(), saving.exact())
  }
}

proof fn response_is_covered(
  epsilon: Fraction,
  point: GridPoint,
  near: Fraction,
  far: Fraction,
  growth: Fraction,
  odds: Fraction,
  moment: Fraction,
  bound: Fixed,
) {
  spec exponent = formulas.gap(point.alpha.exact()).times(epsilon.exact())
  spec split = exactly(formulas.split)
  spec rounded = fixed.units_of(moment, :up)
  spec (rest, logarithm) = (fixed.units_of(far, :up), elementary.ln_units(rounded, :up))

  require point.is_sound(), is_below_odds(odds, epsilon), moment.top() >= moment.bottom()
  require near.exact() == if exponent.at_most(split) { exponent } else { split }
  require far.exact() == exponent.excess_over(near.exact())
  require every length: Length { ideal.exp(near.exact(), length).at_most(growth.exact()) }
  require moment.exact() == mixture(growth.exact(), odds.exact())
  require from_units(rest + logarithm).times(point.weight.exact()).at_most(bound.exact())

  claim covers_divergence(bound.value(), :randomized_response, epsilon, point)

  (rate, alpha, weight) = (epsilon.exact(), point.alpha.exact(), point.weight.exact())
  order.weight_is_exact(point)
  fixed.ratio_is_bounded(far.top(), far.bottom(), :up)
  fixed.ratio_is_bounded(moment.top(), moment.bottom(), :up)
  whole.quotient_grows(fixed.one, 1, fixed.one * moment.top(), moment.bottom(), :up)
  prove every length: Length {
    formulas.divergence(:randomized_response, rate, alpha, length).at_most(bound.exact())
  } by {
    true_moment = formulas.moment(rate, near.exact(), far.exact(), length)
    true_ln = ideal.ln(true_moment, length)
    moment_is_covered(rate, near.exact(), far.exact(), growth.exact(), odds.exact(), length)
    elementary.ln_is_bounded(rounded, true_moment, length, :up)
    fixed.bounds_add(rest, logarithm, far.exact(), true_ln, :up)
    rational.product_rises(far.exact().plus(true_ln), weight, from_units(rest + logarithm), weight)
  }
}

proof fn moment_is_covered(
  epsilon: Rational,
  near: Rational,
  far: Rational,
  growth: Rational,
  odds: Rational,
  length: Length,
) {
  require ideal.exp(near, length).at_most(growth), odds.at_most(ideal.exp_minus(epsilon, length))

  claim formulas.moment(epsilon, near, far, length).at_most(mixture(growth, odds))

  (true_growth, true_odds) = (ideal.exp(near, length), ideal.exp_minus(epsilon, length))
  factor = ideal.exp_minus(far.plus(far), length)
  ideal.exp_is_at_least_one(near, length)
  ideal.exp_minus_is_at_most_one(epsilon, length)
  factor_only_lowers(true_growth, true_odds, factor)
  mixture_rises(true_growth, true_odds, growth, odds)
}

proof fn factor_only_lowers(growth: Rational, odds: Rational, factor: Rational) {
  spec total = exactly(1).plus(odds)
  spec rest = odds.times(factor).over(growth)

  require factor.at_most(exactly(1))

  claim growth.plus(rest).over(total).at_most(mixture(growth, odds))

  prove odds.times(factor).at_most(odds) by {
    rational.lowest_terms_are_equal(odds)
    rational.product_rises(odds, factor, odds, exactly(1))
  }

  rational.product_rises(odds.times(factor), growth.reciprocal(), odds, growth.reciprocal())
  rational.sum_rises(growth, rest, growth, odds.over(growth))
  rational.product_rises(
    growth.plus(rest),
    total.reciprocal(),
    growth.plus(odds.over(growth)),
    total.reciprocal(),
  )
}

// It rises with its growth, and as its odds fall.
proof fn mixture_rises(growth: Rational, odds: Rational, more: Rational, lower: Rational) {
  require exactly(1).at_most(growth), growth.at_most(more)
  require odds.at_most(exactly(1)), lower.at_most(odds)

  claim mixture(growth, odds).at_most(mixture(more, lower))

  rises_with_growth(growth, more, odds)
  falls_with_odds(more, odds, lower)
}

proof fn rises_with_growth(growth: Rational, more: Rational, odds: Rational) {
  require growth.top >= growth.bottom,
    more.top >= more.bottom,
    growth.at_most(more),
    odds.top <= odds.bottom

  claim mixture(growth, odds).at_most(mixture(more, odds))

  (a, b, c, d, p, q) = (growth.top, growth.bottom, more.top, more.bottom, odds.top, odds.bottom)

  // Each side is written as one fraction.
  mixture_in_parts(growth, odds)
  mixture_in_parts(more, odds)
  whole.product_grows(b * d, p, a * c, q)

  // Cross-multiplied, the two sides differ by p + q times the product of these.
  whole.product_grows(0, 0, c * b - a * d, a * c * q - b * d * p)

  rational.order_rule(
    a * a * q + b * b * p,
    a * b * (p + q),
    c * c * q + d * d * p,
    c * d * (p + q),
  )
}

proof fn falls_with_odds(growth: Rational, odds: Rational, lower: Rational) {
  require growth.top >= growth.bottom, lower.at_most(odds)

  claim mixture(growth, odds).at_most(mixture(growth, lower))

  (a, b, p, q, r, s) = (growth.top, growth.bottom, odds.top, odds.bottom, lower.top, lower.bottom)

  // Each side is written as one fraction.
  mixture_in_parts(growth, odds)
  mixture_in_parts(growth, lower)

  // Cross-multiplied, the two sides differ by the product of these.
  whole.product_grows(0, 0, a * a - b * b, p * s - r * q)
  whole.product_grows(0, 0, (a * a - b * b) * (p * s - r * q), a * b)
  rational.order_rule(
    a * a * q + b * b * p,
    a * b * (p + q),
    a * a * s + b * b * r,
    a * b * (r + s),
  )
}

proof fn mixture_in_parts(growth: Rational, odds: Rational) {
  spec (a, b, p, q) = (growth.top, growth.bottom, odds.top, odds.bottom)

  require growth.top > 0

  claim mixture(growth, odds) == ratio_of(a * a * q + b * b * p, a * b * (p + q))

  rational.operands_swap(odds, growth.reciprocal())
  rational.product_with(b, a, odds)
  rational.operands_swap(growth, odds.over(growth))
  rational.sum_with(b * p, a * q, growth)
  rational.sum_with(1, 1, odds)
  rational.reciprocal_rule(p + q, q)
  rational.product_rule(a * a * q + b * b * p, a * q * b, q, p + q)
  rational.same_value(
    (a * a * q + b * b * p) * q,
    a * q * b * (p + q),
    a * a * q + b * b * p,
    a * b * (p + q),
  )
}

// Second, a pure curve and a group's never fall as the loss rises, rounding included.

pub proof fn pure_never_falls(low: Rational, high: Rational, point: GridPoint) {
  require low.at_most(high)

  claim pure_units(low, point) <= pure_units(high, point)

  response_never_falls(low, high, point)
  fixed.units_above_rise(low, high)
  rho_rises(low, high)
  line_never_falls(formulas.rho_of(low), formulas.rho_of(high), point)
}

pub proof fn line_never_falls(low: Rational, high: Rational, point: GridPoint) {
  require low.at_most(high)

  claim line_units(low, point) <= line_units(high, point)

  alpha = point.alpha.exact()
  rational.product_rises(low, alpha, high, alpha)
  fixed.units_above_rise(low.times(alpha), high.times(alpha))
}

pub proof fn group_never_falls(
  low: Curve,
  high: Curve,
  size: Int,
  point: GridPoint,
  known: Int,
  more: Int,
) {
  require low.at_most(high), known <= more

  claim low.group_units(size, point, known) <= high.group_units(size, point, more)

  above = position_from(point.alpha.exact().times(exactly(size))) else return
  factor = formulas.group_factor(point.alpha.exact(), size)
  whole.rounded_product_grows(
    low.at(above),
    factor.top,
    high.at(above),
    factor.top,
    factor.bottom,
    :up,
  )
}

pub proof fn rho_rises(low: Rational, high: Rational) {
  require low.at_most(high)

  claim formulas.rho_of(low).at_most(formulas.rho_of(high))

  rational.product_rises(low.times(low), ratio_of(1, 2), high.times(high), ratio_of(1, 2))
}

proof fn response_never_falls(low: Rational, high: Rational, point: GridPoint) {
  require low.at_most(high)

  claim response_units(low, odds_of(low), point) <= response_units(high, odds_of(high), point)

  gap = formulas.gap(point.alpha.exact())
  rational.product_rises(gap, low, gap, high)
  odds_never_rise(low, high)
  cumulant_never_falls(gap.times(low), odds_of(low), gap.times(high), odds_of(high))
}

proof fn odds_never_rise(low: Rational, high: Rational) {
  require low.at_most(high)

  claim odds_of(high).at_most(odds_of(low)) and odds_of(low).at_most(exactly(1))

  (less, more) = (capped_exp(low, vanishing_exponent), capped_exp(high, vanishing_exponent))
  capped_exp_never_falls(low, high, vanishing_exponent)
  fixed.units_keep_order(quotient(one * one, more, :down), quotient(one * one, less, :down))
  rational.order_rule(quotient(one * one, less, :down), one, 1, 1)
}

proof fn cumulant_never_falls(low: Rational, odds: Rational, high: Rational, lower: Rational) {
  require low.at_most(high), lower.at_most(odds), odds.at_most(exactly(1))

  claim response_cumulant(low, odds) <= response_cumulant(high, lower)

  split = exactly(formulas.split)
  rational.excess_rises(low, split, high, split)
  fixed.units_above_rise(low.excess_over(split), high.excess_over(split))

  (growth, more) = (capped_exp(low, formulas.split), capped_exp(high, formulas.split))
  (moment, larger) = (mixture(from_units(growth), odds), mixture(from_units(more), lower))
  capped_exp_never_falls(low, high, formulas.split)
  fixed.units_keep_order(growth, more)
  rational.order_rule(1, 1, growth, one)
  mixture_rises(from_units(growth), odds, from_units(more), lower)
  elementary.ln_never_falls(max(units_above(moment), one), max(units_above(larger), one), :up)
}

proof fn capped_exp_never_falls(low: Rational, high: Rational, cap: Int) {
  require low.at_most(high)

  claim capped_exp(low, cap) <= capped_exp(high, cap)

  fixed.units_above_rise(low.min(exactly(cap)), high.min(exactly(cap)))
  elementary.exp_never_falls(
    units_above(low.min(exactly(cap))),
    units_above(high.min(exactly(cap))),
  )
}
