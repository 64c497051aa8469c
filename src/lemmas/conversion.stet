// The proofs that each conversion bounds its exact formula, and never falls as the loss rises.
part of conversion

// First, each conversion's result is at least its exact formula.

pub proof fn surprise_is_bounded(asked: Rational, spent: Rational, length: Length) {
  require not asked.at_most(spent), asked.top < asked.bottom

  claim formulas.surprise(asked, spent, length).at_most(from_units(surprise_units(asked, spent)))

  odds = asked.excess_over(spent).reciprocal()
  odds_are_at_least_one(asked, spent)
  elementary.ln_is_bounded(units_above(odds), odds, length, :up)
}

proof fn odds_are_at_least_one(asked: Rational, spent: Rational) {
  spec left = asked.excess_over(spent)

  require not asked.at_most(spent), asked.top < asked.bottom

  claim not left.at_most(exactly(0)) and units_above(left.reciprocal()) >= one

  prove 0 < left.top <= left.bottom
}

pub proof fn concentrated_is_bounded(
  rho: Fraction,
  surprise: Int,
  truth: Rational,
  epsilon: Rational,
) {
  require surprise >= 0, truth.at_most(from_units(surprise))
  require from_units(concentrated_units(rho.exact(), surprise)).at_most(epsilon)

  claim formulas.covers_concentrated(epsilon, rho.exact(), truth)

  base = units_of(rho, :up)
  square = quotient(surprise * one * rho.top(), rho.bottom(), :up)
  twice = 2 * root_up(square)
  fixed.units_above_agree(rho)
  fixed.scaling_goes_by_value(surprise * one, rho, rho.exact().top, rho.exact().bottom)

  // ε is at least `twice` above ρ.
  fixed.ratio_is_bounded(rho.top(), rho.bottom(), :up)
  fixed.units_keep_order(base, base + twice)
  fixed.units_subtract(base + twice, base)
  rational.excess_rises(from_units(base + twice), from_units(base), epsilon, rho.exact())
  excess = epsilon.excess_over(rho.exact())
  rational.product_rises(from_units(twice), from_units(twice), excess, excess)

  // The square of that is at least 4ρ times the surprise.
  rational.product_rises(truth, rho.exact(), from_units(surprise), rho.exact())
  rational.product_rises(
    truth.times(rho.exact()),
    exactly(4),
    from_units(surprise).times(rho.exact()),
    exactly(4),
  )
  rational.product_rule(surprise, one, rho.top(), rho.bottom())
  rational.product_rule(surprise * rho.top(), one * rho.bottom(), 4, 1)
  rational.product_rule(twice, one, twice, one)
  mul_monotonic(4 * square, twice * twice, rho.bottom())
  rational.order_rule(surprise * rho.top() * 4, one * rho.bottom(), twice * twice, one * one)
}

pub proof fn renyi_is_bounded(
  position: Int,
  divergence: Int,
  surprise: Int,
  truth: Rational,
  length: Length,
) {
  require 0 <= position < grid.size, divergence >= 0, surprise >= 0
  require truth.at_most(from_units(surprise))

  claim formulas.renyi_epsilon(grid[position].alpha.exact(), from_units(divergence), truth, length)
    .at_most(from_units(renyi_units(position, divergence, surprise)))

  unfold renyi_units(position, divergence, surprise)
  (alpha, weight) = (grid[position].alpha.exact(), grid[position].weight)
  price = quotient(surprise * weight.top(), weight.bottom(), :up)
  true_price = truth.times(weight.exact())
  fixed.product_is_bounded(surprise, weight.top(), weight.bottom(), :up)
  rational.product_rises(truth, weight.exact(), from_units(surprise), weight.exact())
  fixed.bounds_add(divergence, price, from_units(divergence), true_price, :up)

  saving = discounts[position]
  order.grid_is_sound()
  table_holds_discounts()
  order.weight_is_exact(grid[position])
  discount_is_bounded(grid[position], length)
  fixed.units_subtract(divergence + price, saving.value())
  rational.excess_rises(
    from_units(divergence).plus(true_price),
    formulas.discount(alpha, length),
    from_units(divergence + price),
    saving.exact(),
  )
}

// The prover only sees the table's numbers, so it works each of them out again.
proof fn table_holds_discounts() {
  claim every i in 0..grid.size { discounts[i].value() == discount_units(grid[i]) }
}

proof fn discount_is_bounded(point: GridPoint, length: Length) {
  require point.is_sound()

  claim from_units(discount_units(point)).at_most(formulas.discount(point.alpha.exact(), length))

  unfold discount_units(point)
  order.weight_is_exact(point)
  (alpha, weight) = (point.alpha, point.weight)
  (top, bottom) = (alpha.top() * weight.top(), alpha.bottom() * weight.bottom())
  rational.product_rule(alpha.top(), alpha.bottom(), weight.top(), weight.bottom())
  elementary.ln_of_ratio_is_bounded(top, bottom, length, :down)
  elementary.ln_of_ratio_is_bounded(alpha.top(), alpha.bottom(), length, :down)

  (ln_alpha, true_ln) = (ln_units(units_of(alpha, :down), :down), ideal.ln(alpha.exact(), length))
  fixed.product_is_bounded(ln_alpha, weight.top(), weight.bottom(), :down)
  rational.product_rises(from_units(ln_alpha), weight.exact(), true_ln, weight.exact())
  fixed.bounds_add(
    ln_units(quotient(one * top, bottom, :down), :down),
    quotient(ln_alpha * weight.top(), weight.bottom(), :down),
    ideal.ln(ratio_of(top, bottom), length),
    true_ln.times(weight.exact()),
    :down,
  )
}

// Second, no conversion's result falls as the loss rises, rounding included.

pub proof fn surprise_never_falls(asked: Rational, less: Rational, more: Rational) {
  require less.at_most(more), not asked.at_most(more), asked.top < asked.bottom

  claim surprise_units(asked, less) <= surprise_units(asked, more)

  (plenty, little) = (asked.excess_over(less), asked.excess_over(more))
  odds_are_at_least_one(asked, less)
  odds_are_at_least_one(asked, more)
  rational.excess_rises(asked, more, asked, less)
  rational.reciprocal_falls(little, plenty)
  fixed.units_above_rise(plenty.reciprocal(), little.reciprocal())
  elementary.ln_never_falls(units_above(plenty.reciprocal()), units_above(little.reciprocal()), :up)
}

pub proof fn concentrated_never_falls(
  rho: Rational,
  surprise: Int,
  more_rho: Rational,
  more_surprise: Int,
) {
  require rho.at_most(more_rho), 0 <= surprise <= more_surprise

  claim concentrated_units(rho, surprise) <= concentrated_units(more_rho, more_surprise)

  square = surprise * one * rho.top
  more_square = more_surprise * one * more_rho.top
  whole.quotient_grows(square, rho.bottom, more_square, more_rho.bottom, :up)
  fixed.units_above_rise(rho, more_rho)
}

pub proof fn renyi_never_falls(
  position: Int,
  divergence: Int,
  surprise: Int,
  more_divergence: Int,
  more_surprise: Int,
) {
  require 0 <= position < grid.size, divergence <= more_divergence, 0 <= surprise <= more_surprise

  claim renyi_units(position, divergence, surprise)
    <= renyi_units(position, more_divergence, more_surprise)
}
