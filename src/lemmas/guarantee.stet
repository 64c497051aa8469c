// The proofs that a larger loss never gets a tighter guarantee, and that no ε is rounded down.
part of privacyloss

pub proof fn smaller_loss_keeps_bounds(larger: Loss, smaller: Loss, delta: Fraction) {
  require larger.covers(smaller), delta.top() < delta.bottom()

  claim every method: Method {
    every epsilon: Fraction {
      if larger.is_bounded_by(method, epsilon, delta) {
        smaller.is_bounded_by(method, epsilon, delta)
      }
    }
  }

  (asked, less, more) = (exact(delta), exact(smaller.delta), exact(larger.delta))
  fraction.order_is_exact(smaller.delta, larger.delta)
  if not asked.at_most(more) {
    (low, high) = (conversion.surprise_units(asked, less), conversion.surprise_units(asked, more))
    conversion.surprise_never_falls(asked, less, more)
    conversion.concentrated_never_falls(exact(smaller.rho), low, exact(larger.rho), high)
    prove every i in 0..grid.size {
      conversion.renyi_units(i, smaller.curve.at(i), low)
        <= conversion.renyi_units(i, larger.curve.at(i), high)
    } by {
      conversion.renyi_never_falls(i, smaller.curve.at(i), low, larger.curve.at(i), high)
    }
  }
}

proof fn valid_bound_overstates(loss: Loss, bound: Guarantee) {
  require loss.is_bounded_by(bound.method, bound.epsilon, bound.delta)
  require bound.delta.top() < bound.delta.bottom()

  claim loss.is_overstated_by(bound)

  prove every length: Length { loss.is_overstated_at(bound, length) } by {
    valid_bound_overstates_at(loss, bound, length)
  }
}

proof fn valid_bound_overstates_at(loss: Loss, bound: Guarantee, length: Length) {
  require loss.is_bounded_by(bound.method, bound.epsilon, bound.delta)
  require bound.delta.top() < bound.delta.bottom()

  claim loss.is_overstated_at(bound, length)

  if bound.method == :plain_total { return }
  fraction.order_is_exact(bound.delta, loss.delta)
  surprise = conversion.surprise_units(exact(bound.delta), exact(loss.delta))
  truth = formulas.surprise(exact(bound.delta), exact(loss.delta), length)
  conversion.surprise_is_bounded(exact(bound.delta), exact(loss.delta), length)
  if bound.method == :concentrated {
    fixed.within_is_exact(conversion.concentrated_units(exact(loss.rho), surprise), bound.epsilon)
    conversion.concentrated_is_bounded(loss.rho, surprise, truth, exact(bound.epsilon))
    return
  }

  prove every i in 0..grid.size {
    if is_within(conversion.renyi_units(i, loss.curve.at(i), surprise), bound.epsilon) {
      formulas.renyi_epsilon(exact(grid[i].alpha), from_units(loss.curve.at(i)), truth, length)
        .at_most(exact(bound.epsilon))
    }
  } by {
    conversion.renyi_is_bounded(i, loss.curve.at(i), surprise, truth, length)
  }
}
