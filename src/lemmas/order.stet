// The proofs that each point of the grid holds the values that the formulas need.
part of order

pub proof fn grid_is_sound() {
  claim every i in 0..grid.size { grid[i].is_sound() }
}

pub proof fn weight_is_exact(point: GridPoint) {
  require point.is_sound()

  claim point.weight.exact() == formulas.gap(point.alpha.exact()).reciprocal()

  (top, bottom) = (point.alpha.top(), point.alpha.bottom())
  fraction.exact_goes_by_value(point.weight, bottom, top - bottom)
  rational.excess_rule(top, bottom, 1, 1)
  rational.reciprocal_rule(top - bottom, bottom)
}
