import ./precise { DrawnNumber, is_close_above }

// ln(α / (α - 1)) + ln α / (α - 1)
fn true_discount(alpha: Fraction) -> Fraction {
  gap = alpha.excess_over(Fraction(1))
  precise.ln(alpha.over(gap)).plus(precise.ln(alpha).over(gap))
}

test "every order's discount is just below the true one" {
  for i, point in grid {
    expect is_close_above(true_discount(point.alpha), discounts[i].fraction())
  }
}

test "the surprise is just above that of the δ that's left" (drawn: DrawnNumber) {
  asked = drawn.fraction().times(Fraction(1, 10))
  spent = asked.times(Fraction(each(0, 1, 999), 1000))
  truth = precise.ln(asked.excess_over(spent).reciprocal())
  expect is_close_above(surprise_at(Ratio(asked), Ratio(spent)).fraction(), truth)
}

test "a Rényi bound is just above its formula" (
  divergence: DrawnNumber,
  surprise: DrawnNumber,
  pick: u16,
) {
  position = Int(pick) % grid.size
  alpha = grid[position].alpha
  (bound, price) = (Fixed(divergence.fraction(), :up), Fixed(surprise.fraction(), :up).times(50))
  truth = bound.fraction()
    .plus(price.fraction().over(alpha.excess_over(Fraction(1))))
    .excess_over(true_discount(alpha))
  expect is_close_above(renyi_epsilon(position, bound, price).fraction(), truth)
}

test "the concentrated bound is at least its formula" (drawn: DrawnNumber, surprise: DrawnNumber) {
  (rho, price) = (drawn.fraction(), Fixed(surprise.fraction(), :up))
  twice_root = concentrated_epsilon(Ratio(rho), price).fraction().excess_over(rho)
  expect rho.times(price.times(4).fraction()).is_at_most(twice_root.times(twice_root))
}
