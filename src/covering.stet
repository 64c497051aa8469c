// The proof that a larger loss never gets a tighter guarantee.
part of privacyloss

pub proof fn sampling_keeps_order(
  larger: Loss,
  smaller: Loss,
  rate: Fraction,
  high: Loss,
  low: Loss,
) {
  require larger.covers_in_groups(smaller),
    high.is_sample_of(larger, rate),
    low.is_sample_of(smaller, rate)

  claim high.covers_in_groups(low)

  if rate.top() == 0 {
    prove high.covers(low) and high.leaks.covers(low.leaks)
    return
  }

  if rate.top() >= rate.bottom() { return }
  samples_cover(low, smaller, high, larger, rate)
  fraction.more_is_not_zero(smaller.delta, larger.delta)
  if smaller.delta.top() > 0 { return }

  // Only the larger loss can have lost its credit, and its member still covers the smaller one.
  prove smaller.as_member() == smaller and low.as_member() == low
  leak.empty_just_without_delta(low.leaks, low.delta)
  if larger.delta.top() == 0 {
    prove larger.as_member() == larger and high.as_member() == high
  }
}

pub proof fn grouping_keeps_order(
  larger: Loss,
  smaller: Loss,
  size: Positive,
  high: Loss,
  low: Loss,
) {
  require larger.covers_in_groups(smaller),
    high.is_group_of(larger, size),
    low.is_group_of(smaller, size)

  claim high.covers(low)

  if size > 1 {
    groups_cover(low, smaller.as_member(), high, larger.as_member(), size)
  }
}

pub proof fn smaller_loss_keeps_bounds(larger: Loss, smaller: Loss, delta: Fraction) {
  require larger.covers(smaller), delta.top() < delta.bottom()

  claim every method: Method {
    every epsilon: Fraction {
      if larger.is_shown(method, epsilon, delta) { smaller.is_shown(method, epsilon, delta) }
    }
  }

  if not delta.at_most(larger.delta) {
    low = conversion.surprise_units(delta, smaller.delta)
    high = conversion.surprise_units(delta, larger.delta)
    conversion.surprise_never_falls(delta, smaller.delta, larger.delta)
    conversion.concentrated_never_falls(smaller.rho, low, larger.rho, high)
    prove every i in 0..grid.size {
      conversion.renyi_units(i, smaller.curve.at(i), low)
        <= conversion.renyi_units(i, larger.curve.at(i), high)
    } by {
      conversion.renyi_never_falls(i, smaller.curve.at(i), low, larger.curve.at(i), high)
    }
  }
}

// In the rest, `high` is made from losses that cover those that `low` is made from.

proof fn sums_cover(low: Loss, a: Loss, b: Loss, high: Loss, x: Loss, y: Loss) {
  require low.is_sum(a, b), high.is_sum(x, y), x.covers(a), y.covers(b)

  claim high.covers(low)
}

proof fn multiples_cover(low: Loss, a: Loss, high: Loss, x: Loss, count: Int) {
  require low.is_multiple(a, count), high.is_multiple(x, count), x.covers(a), count > 0

  claim high.covers(low)
}

proof fn samples_cover(low: Loss, a: Loss, high: Loss, x: Loss, rate: Fraction) {
  require low.has_sampled_bounds(a, rate), high.has_sampled_bounds(x, rate), x.covers(a)

  claim high.covers(low)

  fraction.order_is_exact(low.delta, high.delta)
  rational.product_rises(exact(a.delta), exact(rate), exact(x.delta), exact(rate))
  fraction.order_is_exact(a.rho, x.rho)
  prove every i in 0..grid.size { a.curve.sampled_at(i, rate) <= x.curve.sampled_at(i, rate) } by {
    curve.sample_never_falls(a.curve, x.curve, rate, i)
  }

  if low.epsilon is some(lower)
      and high.epsilon is some(higher)
      and a.epsilon is some(less)
      and x.epsilon is some(more) {
    amplification.sampled_epsilon_never_falls(lower, less, higher, more, rate)
    curve.rho_rises(exact(lower), exact(higher))
    prove every i in 0..grid.size {
      pure_units(exact(lower), grid[i]) <= pure_units(exact(higher), grid[i])
    } by {
      curve.pure_never_falls(exact(lower), exact(higher), grid[i])
    }
  }
}

proof fn groups_cover(low: Loss, a: Loss, high: Loss, x: Loss, size: Int) {
  require low.has_group_bounds(a, size), high.has_group_bounds(x, size), size > 1
  require x.covers(a), x.leaks.covers(a.leaks)

  claim high.covers(low)

  leak.group_delta_never_falls(a.leaks, x.leaks, size)
  fraction.order_is_exact(low.delta, high.delta)
  prove low.rho.at_most(high.rho)
  prove if high.epsilon is some(higher) { low.epsilon is some(lower) and lower.at_most(higher) }
  prove every i in 0..grid.size { low.curve.at(i) <= high.curve.at(i) } by {
    (line, steeper) = (line_units(exact(low.rho), grid[i]), line_units(exact(high.rho), grid[i]))
    curve.line_never_falls(exact(low.rho), exact(high.rho), grid[i])
    curve.group_never_falls(a.curve, x.curve, size, grid[i], line, steeper)
    if low.epsilon is some(lower) and high.epsilon is some(higher) {
      curve.pure_never_falls(exact(lower), exact(higher), grid[i])
    }
  }
}
