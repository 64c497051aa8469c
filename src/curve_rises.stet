// The proofs that a pure curve and a group's never fall as the loss rises, rounding included.
part of curve

pub proof fn pure_never_falls(low: Rational, high: Rational, point: GridPoint) {
  require low.at_most(high)

  claim pure_units(low, point) <= pure_units(high, point)

  response_never_falls(low, high, point)
  fixed.units_above_rise(low, high)
  rho_rises(low, high)
  line_never_falls(formulas.rho_of(low), formulas.rho_of(high), point)
}

pub proof fn line_never_falls(low: Rational, high: Rational, point: GridPoint) {
  require low.at_most(high)

  claim line_units(low, point) <= line_units(high, point)

  alpha = point.alpha.exact()
  rational.product_rises(low, alpha, high, alpha)
  fixed.units_above_rise(low.times(alpha), high.times(alpha))
}

pub proof fn group_never_falls(
  low: Curve,
  high: Curve,
  size: Int,
  point: GridPoint,
  known: Int,
  more: Int,
) {
  require low.at_most(high), known <= more

  claim low.group_units(size, point, known) <= high.group_units(size, point, more)

  above = position_from(point.alpha.exact().times(exactly(size))) else return
  factor = formulas.group_factor(point.alpha.exact(), size)
  whole.rounded_product_grows(
    low.at(above),
    factor.top,
    high.at(above),
    factor.top,
    factor.bottom,
    :up,
  )
}

pub proof fn rho_rises(low: Rational, high: Rational) {
  require low.at_most(high)

  claim formulas.rho_of(low).at_most(formulas.rho_of(high))

  rational.product_rises(low.times(low), ratio_of(1, 2), high.times(high), ratio_of(1, 2))
}

proof fn response_never_falls(low: Rational, high: Rational, point: GridPoint) {
  require low.at_most(high)

  claim response_units(low, odds_of(low), point) <= response_units(high, odds_of(high), point)

  gap = formulas.gap(point.alpha.exact())
  rational.product_rises(gap, low, gap, high)
  odds_never_rise(low, high)
  cumulant_never_falls(gap.times(low), odds_of(low), gap.times(high), odds_of(high))
}

proof fn odds_never_rise(low: Rational, high: Rational) {
  require low.at_most(high)

  claim odds_of(high).at_most(odds_of(low)) and odds_of(low).at_most(exactly(1))

  (less, more) = (capped_exp(low, vanishing_exponent), capped_exp(high, vanishing_exponent))
  capped_exp_never_falls(low, high, vanishing_exponent)
  fixed.units_keep_order(quotient(one * one, more, :down), quotient(one * one, less, :down))
  rational.order_rule(quotient(one * one, less, :down), one, 1, 1)
}

proof fn cumulant_never_falls(low: Rational, odds: Rational, high: Rational, lower: Rational) {
  require low.at_most(high), lower.at_most(odds), odds.at_most(exactly(1))

  claim response_cumulant(low, odds) <= response_cumulant(high, lower)

  split = exactly(formulas.split)
  rational.excess_rises(low, split, high, split)
  fixed.units_above_rise(low.excess_over(split), high.excess_over(split))

  (growth, more) = (capped_exp(low, formulas.split), capped_exp(high, formulas.split))
  (moment, larger) = (mixture(from_units(growth), odds), mixture(from_units(more), lower))
  capped_exp_never_falls(low, high, formulas.split)
  fixed.units_keep_order(growth, more)
  rational.order_rule(1, 1, growth, one)
  mixture_rises(from_units(growth), odds, from_units(more), lower)
  elementary.ln_never_falls(max(units_above(moment), one), max(units_above(larger), one), :up)
}

proof fn capped_exp_never_falls(low: Rational, high: Rational, cap: Int) {
  require low.at_most(high)

  claim capped_exp(low, cap) <= capped_exp(high, cap)

  fixed.units_above_rise(low.min(exactly(cap)), high.min(exactly(cap)))
  elementary.exp_never_falls(
    units_above(low.min(exactly(cap))),
    units_above(high.min(exactly(cap))),
  )
}
