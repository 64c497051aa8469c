// The proof that a larger loss never gets a tighter guarantee.
part of privacyloss

// Whether each of this loss's bounds is at least as large as the other's, or is missing.
pub spec fn Loss.covers(self, other: Loss) -> Bool {
  (if @epsilon is some(mine) {
    other.epsilon is some(theirs) and theirs.at_most(mine)
  } else {
    true
  })
    and other.delta.at_most(@delta)
    and other.rho.at_most(@rho)
    and every i in 0..grid.size { other.curve.at(i) <= @curve.at(i) }
}

pub proof fn smaller_loss_keeps_bounds(larger: Loss, smaller: Loss, delta: Fraction) {
  require larger.covers(smaller), delta.top() < delta.bottom()

  claim every method: Method {
    every epsilon: Fraction {
      if larger.is_shown(method, epsilon, delta) { smaller.is_shown(method, epsilon, delta) }
    }
  }

  if not delta.at_most(larger.delta) {
    low = conversion.surprise_units(delta, smaller.delta)
    high = conversion.surprise_units(delta, larger.delta)
    conversion.surprise_never_falls(delta, smaller.delta, larger.delta)
    conversion.concentrated_never_falls(smaller.rho, low, larger.rho, high)
    prove every i in 0..grid.size {
      conversion.renyi_units(i, smaller.curve.at(i), low)
        <= conversion.renyi_units(i, larger.curve.at(i), high)
    } by {
      conversion.renyi_never_falls(i, smaller.curve.at(i), low, larger.curve.at(i), high)
    }
  }
}

// In the rest, `high` is made from losses that cover those that `low` is made from.

proof fn sums_cover(low: Loss, a: Loss, b: Loss, high: Loss, x: Loss, y: Loss) {
  require low.is_sum(a, b), high.is_sum(x, y), x.covers(a), y.covers(b)

  claim high.covers(low)
}

proof fn multiples_cover(low: Loss, a: Loss, high: Loss, x: Loss, count: Int) {
  require low.is_multiple(a, count), high.is_multiple(x, count), x.covers(a), count > 0

  claim high.covers(low)
}

proof fn worst_parts_cover(low: Loss, a: Loss, b: Loss, high: Loss, x: Loss, y: Loss) {
  require low.is_worst(a, b), high.is_worst(x, y), x.covers(a), y.covers(b)

  claim high.covers(low)
}

pub proof fn samples_cover(low: Loss, a: Loss, high: Loss, x: Loss, rate: Fraction) {
  require low.is_sample(a, rate), high.is_sample(x, rate), x.covers(a)

  claim high.covers(low)

  fraction.order_is_exact(a.delta, x.delta)
  fraction.order_is_exact(low.delta, high.delta)
  rational.product_rises(exact(a.delta), exact(rate), exact(x.delta), exact(rate))
  fraction.order_is_exact(a.rho, x.rho)
  fraction.order_is_exact(low.rho, high.rho)
  prove every i in 0..grid.size { a.curve.sampled_at(i, rate) <= x.curve.sampled_at(i, rate) } by {
    curve.sample_never_falls(a.curve, x.curve, rate, i)
  }

  if low.epsilon is some(lower)
      and high.epsilon is some(higher)
      and a.epsilon is some(less)
      and x.epsilon is some(more) {
    amplification.sampled_epsilon_never_falls(lower, less, higher, more, rate)
    fraction.order_is_exact(lower, higher)
    curve.rho_rises(exact(lower), exact(higher))
    prove every i in 0..grid.size {
      pure_units(exact(lower), grid[i]) <= pure_units(exact(higher), grid[i])
    } by {
      curve.pure_never_falls(exact(lower), exact(higher), grid[i])
    }
  }
}
