// The proof that a larger loss has a larger sample.
part of privacyloss

pub proof fn sampling_keeps_order(
  larger: Loss,
  smaller: Loss,
  rate: Fraction,
  high: Loss,
  low: Loss,
) {
  require larger.covers_in_groups(smaller),
    high.is_sample_of(larger, rate),
    low.is_sample_of(smaller, rate)

  claim high.covers_in_groups(low)

  if rate.top() == 0 or rate.top() >= rate.bottom() { return }
  samples_cover(low, smaller, high, larger, rate)
  fraction.more_is_not_zero(smaller.delta, larger.delta)
  if smaller.delta.top() > 0 { return }

  // Only the larger loss can have lost its credit, and its member still covers the smaller one.
  prove smaller.as_member() == smaller and low.as_member() == low
  share.empty_just_without_delta(low.shares)
}

proof fn samples_cover(low: Loss, a: Loss, high: Loss, x: Loss, rate: Fraction) {
  require low.has_sampled_bounds(a, rate), high.has_sampled_bounds(x, rate), x.covers(a)

  claim high.covers(low)

  fraction.order_is_exact(low.delta, high.delta)
  rational.product_rises(exact(a.delta), exact(rate), exact(x.delta), exact(rate))
  fraction.order_is_exact(a.rho, x.rho)
  prove every i in 0..grid.size { a.curve.sampled_at(i, rate) <= x.curve.sampled_at(i, rate) } by {
    curve.sample_never_falls(a.curve, x.curve, rate, i)
  }

  if low.epsilon is some(lower)
      and high.epsilon is some(higher)
      and a.epsilon is some(less)
      and x.epsilon is some(more) {
    amplification.sampled_epsilon_never_falls(lower, less, higher, more, rate)
    curve.rho_rises(exact(lower), exact(higher))
    prove every i in 0..grid.size {
      pure_units(exact(lower), grid[i]) <= pure_units(exact(higher), grid[i])
    } by {
      curve.pure_never_falls(exact(lower), exact(higher), grid[i])
    }
  }
}
