// The proofs that a sampled ε is at least its exact formula, and never falls as ε rises.
part of amplification

proof fn sampled_is_bounded(epsilon: Rational, units: Int, rate: Fraction, length: Length) {
  spec limit = from_units(split_units(rate))

  require rate.top() <= rate.bottom(), units >= 0, epsilon.at_most(from_units(units))

  claim formulas.sampled_epsilon(epsilon, rate.exact(), limit, length)
    .at_most(from_units(sampled_units(units, rate)))

  near = min(units, split_units(rate))
  true_near = if epsilon.at_most(limit) { epsilon } else { limit }
  true_far = epsilon.excess_over(limit)
  (decay, growth) = (ideal.exp_minus(true_far, length), ideal.exp(true_near, length))
  mean = decay.times(formulas.complement(rate.exact())).plus(growth.times(rate.exact()))

  prove decay.at_most(exp_parts(0).exact()) by {
    ideal.exp_minus_is_at_most_one(true_far, length)
    ideal.exp_is_at_least_one(from_units(0), length)
    wide.exp_is_bounded(0, length)
  }

  prove growth.at_most(exp_parts(near).exact()) by {
    ideal.exp_rises(true_near, length, from_units(near), length)
    wide.exp_is_bounded(near, length)
  }

  prove true_far.at_most(from_units(units - near)) by {
    fixed.units_subtract(units, split_units(rate))
    rational.excess_rises(epsilon, limit, from_units(units), limit)
  }

  logarithm = ln_mean_units([exp_parts(0), exp_parts(near)], rate, 1)
  binomial.single_draw_is_bounded(exp_parts(0), exp_parts(near), decay, growth, rate, length)
  fixed.bounds_add(units - near, logarithm, true_far, ideal.ln(mean, length), :up)
}

pub proof fn sampled_epsilon_never_falls(
  low: Fraction,
  less: Fraction,
  high: Fraction,
  more: Fraction,
  rate: Fraction,
) {
  require is_sampled_epsilon(low, less, rate),
    is_sampled_epsilon(high, more, rate),
    less.at_most(more)

  claim low.at_most(high)

  (fewer, units, split) = (units_of(less, :up), units_of(more, :up), split_units(rate))
  whole.quotient_grows(one * less.top(), less.bottom(), one * more.top(), more.bottom(), :up)
  prove sampled_units(fewer, rate) <= sampled_units(units, rate) by {
    wide.exp_never_falls(min(fewer, split), min(units, split))
    binomial.ln_mean_never_falls(
      [exp_parts(0), exp_parts(min(fewer, split))],
      [exp_parts(0), exp_parts(min(units, split))],
      rate,
      1,
    )
  }

  fixed.units_keep_order(sampled_units(fewer, rate), sampled_units(units, rate))
  fraction.order_is_exact(less, more)
}
