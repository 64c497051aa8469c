// The proofs that neither a reported ε nor a group's curve is ever rounded down.
part of privacyloss

proof fn shown_bound_overstates(loss: Loss, bound: Guarantee) {
  require loss.is_shown(bound.method, bound.epsilon, bound.delta)
  require bound.delta.top() < bound.delta.bottom()

  claim loss.is_overstated_by(bound)

  prove every length: Length { loss.is_overstated_at(bound, length) } by {
    shown_bound_overstates_at(loss, bound, length)
  }
}

proof fn shown_bound_overstates_at(loss: Loss, bound: Guarantee, length: Length) {
  require loss.is_shown(bound.method, bound.epsilon, bound.delta)
  require bound.delta.top() < bound.delta.bottom()

  claim loss.is_overstated_at(bound, length)

  if bound.method == :plain_total { return }
  surprise = conversion.surprise_units(bound.delta, loss.delta)
  truth = formulas.surprise(exact(bound.delta), exact(loss.delta), length)
  conversion.surprise_is_bounded(bound.delta, loss.delta, length)
  if bound.method == :concentrated {
    fixed.within_is_exact(conversion.concentrated_units(loss.rho, surprise), bound.epsilon)
    conversion.concentrated_is_bounded(loss.rho, surprise, truth, exact(bound.epsilon))
    return
  }

  prove every i in 0..grid.size {
    if is_within(conversion.renyi_units(i, loss.curve.at(i), surprise), bound.epsilon) {
      formulas.renyi_epsilon(exact(grid[i].alpha), from_units(loss.curve.at(i)), truth, length)
        .at_most(exact(bound.epsilon))
    }
  } by {
    conversion.renyi_is_bounded(i, loss.curve.at(i), surprise, truth, length)
  }
}

proof fn more_is_a_group_bound(
  member: Loss,
  units: Int,
  more: Int,
  size: Int,
  epsilon: Fraction?,
  rho: Fraction,
  point: GridPoint,
) {
  require 0 <= units <= more, member.is_group_bound(units, size, epsilon, rho, point)

  claim member.is_group_bound(more, size, epsilon, rho, point)

  fixed.units_keep_order(units, more)
}
