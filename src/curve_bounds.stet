// The proofs that a release's curve is at least its exact formula.
part of curve

spec fn is_below_ratio(bound: Rational, release: Release, alpha: Fraction) -> Bool {
  every length: Length {
    bound.at_most(formulas.ratio(release.mechanism, release.epsilon.exact(), alpha.exact(), length))
  }
}

proof fn ratios_fall_with_decay(release: Release, alpha: Fraction, decay: Fraction) {
  spec epsilon = release.epsilon.exact()
  spec gap = formulas.gap(alpha.exact())
  spec bound = match release.mechanism {
    :randomized_response => release.top.exact().over(exactly(1).plus(decay.exact()))
    :laplace => alpha.exact().plus(gap).over(alpha.exact().plus(gap.times(decay.exact())))
  }

  require alpha.top() > 0
  require every length: Length {
    formulas.decay(epsilon, alpha.exact(), length).at_most(decay.exact())
  }

  claim every length: Length {
    bound.at_most(formulas.ratio(release.mechanism, epsilon, alpha.exact(), length))
  } by {
    truth = formulas.decay(epsilon, alpha.exact(), length)
    if release.mechanism == :laplace {
      top = alpha.exact().plus(gap)
      rational.order_rule(alpha.top(), alpha.bottom(), 0, 1)
      rational.product_rises(gap, truth, gap, decay.exact())
      share_falls(top, top, alpha.exact(), gap.times(decay.exact()), gap.times(truth))
    } else {
      top = exactly(1).plus(ideal.exp_minus(epsilon, length))
      share_falls(release.top.exact(), top, exactly(1), decay.exact(), truth)
    }
  }
}

proof fn share_falls(
  low_top: Rational,
  top: Rational,
  base: Rational,
  high_rest: Rational,
  rest: Rational,
) {
  require low_top.at_most(top), rest.at_most(high_rest), not base.at_most(exactly(0))

  claim low_top.over(base.plus(high_rest)).at_most(top.over(base.plus(rest)))

  (bottom, high_bottom) = (base.plus(rest), base.plus(high_rest))
  rational.sum_rises(base, rest, base, high_rest)
  rational.reciprocal_falls(bottom, high_bottom)
  rational.product_rises(low_top, high_bottom.reciprocal(), top, bottom.reciprocal())
}

proof fn divergence_is_covered(
  release: Release,
  point: GridPoint,
  ratio: Fraction,
  logarithm: Fixed,
  saving: Fixed,
) {
  spec units = max(release.ceiling.value() - saving.value(), 0)
  spec rounded = fixed.units_of(ratio, :down)

  require point.is_sound(), is_below_ratio(ratio.exact(), release, point.alpha)
  require logarithm.value()
    == if ratio.top() > ratio.bottom() { elementary.ln_units(rounded, :down) } else { 0 }
  require saving.exact().at_most(logarithm.exact().times(point.weight.exact()))

  claim covers_divergence(units, release.mechanism, release.epsilon, point)

  (epsilon, alpha, weight) = (release.epsilon.exact(), point.alpha.exact(), point.weight.exact())
  order.weight_is_exact(point)
  fixed.units_subtract(release.ceiling.value(), saving.value())
  fixed.ratio_is_bounded(ratio.top(), ratio.bottom(), :down)
  prove every length: Length {
    formulas.divergence(release.mechanism, epsilon, alpha, length).at_most(from_units(units))
  } by {
    true_ratio = formulas.ratio(release.mechanism, epsilon, alpha, length)
    true_ln = ideal.ln(true_ratio, length)
    if logarithm.value() > 0 {
      lemmas.quotient_grows(fixed.one, 1, fixed.one * ratio.top(), ratio.bottom(), :down)
      elementary.ln_is_bounded(rounded, true_ratio, length, :down)
    }

    rational.product_rises(logarithm.exact(), weight, true_ln, weight)
    rational.excess_rises(epsilon, true_ln.times(weight), release.ceiling.exact(), saving.exact())
  }
}
