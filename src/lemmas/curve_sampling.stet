// The proofs that a sampled curve is at least its exact formula, and never falls as the curve
// rises.
part of curve

proof fn sample_is_covered(original: Curve, rate: Fraction, i: Int) {
  require rate.top() <= rate.bottom(), 0 <= i < grid.size

  claim original.sampled_at(i, rate) == original.at(i)
    or covers_sample(original.sampled_at(i, rate), original, rate, grid[i])

  units = sampled_units(original.moments(), rate, grid[i])
  prove every length: Length {
    formulas.sampled_divergence(original.cumulants(), rate.exact(), grid[i].order.units, length)
      .at_most(from_units(units))
  } by {
    sampled_is_bounded(original, rate, grid[i], length)
  }
}

proof fn sampled_is_bounded(original: Curve, rate: Fraction, point: GridPoint, length: Length) {
  require rate.top() <= rate.bottom(), point.is_sound()

  claim formulas.sampled_divergence(original.cumulants(), rate.exact(), point.order.units, length)
    .at_most(from_units(sampled_units(original.moments(), rate, point)))

  (below, above) = (point.order.units / 100, (point.order.units + 99) / 100)
  low = from_units(ln_mean_units(original.moments(), rate, below))
  high = from_units(ln_mean_units(original.moments(), rate, above))
  true_low = formulas.sampled_cumulant(original.cumulants(), rate.exact(), below, length)
  true_high = formulas.sampled_cumulant(original.cumulants(), rate.exact(), above, length)
  cumulant_is_bounded(original, rate, below, length)
  cumulant_is_bounded(original, rate, above, length)
  divergence_rises(true_low, true_high, low, high, point)
  fixed.units_above_cover(divergence_between(low, high, point))
  order.weight_is_exact(point)
  fraction.exact_goes_by_value(point.alpha, point.order.units, 100)
}

proof fn cumulant_is_bounded(original: Curve, rate: Fraction, n: Int, length: Length) {
  require rate.top() <= rate.bottom()

  claim formulas.sampled_cumulant(original.cumulants(), rate.exact(), n, length)
    .at_most(from_units(ln_mean_units(original.moments(), rate, n)))

  truths = original.cumulants().map(cumulant => ideal.exp(cumulant, length))
  prove every j in 0..truths.size { truths[j].at_most(original.moments()[j].exact()) } by {
    cumulant = original.exact_cumulant(j)
    fixed.units_above_cover(cumulant)
    ideal.exp_rises(cumulant, length, from_units(units_above(cumulant)), length)
    wide.exp_is_bounded(units_above(cumulant), length)
  }

  binomial.ln_mean_is_bounded(original.moments(), truths, rate, n, length)
}

pub proof fn sample_never_falls(low: Curve, high: Curve, rate: Fraction, i: Int) {
  require low.at_most(high), 0 <= i < grid.size

  claim low.sampled_at(i, rate) <= high.sampled_at(i, rate)

  prove every j in 0..last_sampled_order + 1 { low.moments()[j].at_most(high.moments()[j]) } by {
    cumulant_rises(low, high, j)
    fixed.units_above_rise(low.exact_cumulant(j), high.exact_cumulant(j))
    wide.exp_never_falls(units_above(low.exact_cumulant(j)), units_above(high.exact_cumulant(j)))
  }

  units_never_fall(low.moments(), high.moments(), rate, grid[i])
}

proof fn units_never_fall(low: [LargeParts], high: [LargeParts], rate: Fraction, point: GridPoint) {
  require binomial.are_in_order(low, high)

  claim sampled_units(low, rate, point) <= sampled_units(high, rate, point)

  (below, above) = (point.order.units / 100, (point.order.units + 99) / 100)
  (a, b) = (ln_mean_units(low, rate, below), ln_mean_units(low, rate, above))
  (x, y) = (ln_mean_units(high, rate, below), ln_mean_units(high, rate, above))
  binomial.ln_mean_never_falls(low, high, rate, below)
  fixed.units_keep_order(a, x)
  divergence_rises(from_units(a), from_units(b), from_units(x), from_units(y), point)
  fixed.units_above_rise(
    divergence_between(from_units(a), from_units(b), point),
    divergence_between(from_units(x), from_units(y), point),
  )
}

proof fn cumulant_rises(low: Curve, high: Curve, j: Int) {
  require low.at_most(high)

  claim low.exact_cumulant(j).at_most(high.exact_cumulant(j))

  above = grid.find_where(point => point.order.units > 100 * j) else return
  if above == 0 { return }
  (start, end) = (grid[above - 1].order.units, grid[above].order.units)
  held_cumulant_rises(low, high, above - 1)
  between_rises(
    low.cumulant_at(above - 1),
    low.cumulant_at(above),
    high.cumulant_at(above - 1),
    high.cumulant_at(above),
    ratio_of(100 * j - start, end - start),
  )
}

proof fn held_cumulant_rises(low: Curve, high: Curve, i: Int) {
  require low.at_most(high), 0 <= i < grid.size

  claim low.cumulant_at(i).at_most(high.cumulant_at(i))

  gap = formulas.gap(grid[i].alpha.exact())
  rational.product_rises(from_units(low.at(i)), gap, from_units(high.at(i)), gap)
}

proof fn divergence_rises(a: Rational, b: Rational, x: Rational, y: Rational, point: GridPoint) {
  require a.at_most(x), b.at_most(y)

  claim divergence_between(a, b, point).at_most(divergence_between(x, y, point))

  (proportion, weight) = (ratio_of(point.order.units % 100, 100), point.weight.exact())
  between_rises(a, b, x, y, proportion)
  rational.product_rises(
    formulas.between(a, b, proportion),
    weight,
    formulas.between(x, y, proportion),
    weight,
  )
}

proof fn between_rises(a: Rational, b: Rational, x: Rational, y: Rational, proportion: Rational) {
  require a.at_most(x), b.at_most(y)

  claim formulas.between(a, b, proportion).at_most(formulas.between(x, y, proportion))

  rest = formulas.complement(proportion)
  rational.product_rises(a, rest, x, rest)
  rational.sum_rises(a.times(rest), b.times(proportion), x.times(rest), y.times(proportion))
}
