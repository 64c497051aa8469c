// Group privacy. Each rule here holds for every single release, and is kept by sums. Each also
// grows at least in proportion to the group's size, so a group that's spread over disjoint parts
// loses no more than if it were all in the worst one.
part of privacyloss

// How much the same releases could reveal about `size` records together, such as a household's. For
// two or more, a part that had a δ when it was sampled gets no credit for that sample.
pub fn Loss.for_group(self, size: Positive) -> Loss {
  claim if size == 1 { result == self }
  claim result.covers(self)

  if size == 1 { self } else { @as_member().grouped(size) }
}

fn Loss.grouped(self, size: Positive) -> Loss {
  proved require size > 1

  claim if @epsilon is some(single) {
    result.epsilon is some(total) and total.is_multiple(single, size)
  } else {
    result.epsilon is none
  }

  claim result.rho.is_multiple(@rho, size * size)
  claim result.leaky_epsilon.is_multiple(@leaky_epsilon, size)
  claim result.covers(self)
  claim covers_group_delta(result.delta, @delta, @leaky_epsilon, size)

  // Any member's record may be the one that leaks, and nothing leaks if no member's can.
  claim result.delta.top() >= result.delta.bottom()
    or exact(@delta).times(rational.exactly(size)).at_most(exact(result.delta))
  claim if @delta.top() == 0 { result.delta.top() == 0 }

  claim every i in 0..grid.size {
    @is_group_bound(result.curve.at(i), size, result.epsilon, result.rho, grid[i])
  }

  proof rational.product_rule(@delta.top(), @delta.bottom(), 1, 1)
  factor = Fraction(size)
  epsilon = @epsilon.map(single => single.times(factor))
  square = factor.times(factor)
  rho = @rho.times(square)
  proof lemmas.product_is_multiple(square, factor, factor, size)
  proof lemmas.product_is_multiple(rho, @rho, square, size * size)

  var curve = @curve.for_group(size, Curve.line(rho))
  if epsilon is some(total) { curve = curve.min(Curve.pure(total)) }
  prove every i in 0..grid.size {
    @is_group_bound(max(curve.at(i), @curve.at(i)), size, epsilon, rho, grid[i])
  } by {
    more_is_a_group_bound(
      self,
      curve.at(i),
      max(curve.at(i), @curve.at(i)),
      size,
      epsilon,
      rho,
      grid[i],
    )
  }

  Loss {
    epsilon,
    delta: group_delta(@delta, @leaky_epsilon, size),
    rho,
    // A sum of tiny losses is rounded once for each, and could otherwise end up above its group's.
    curve: curve.max(@curve),
    leaky_epsilon: @leaky_epsilon.times(factor),
  }
}

// Whether this many units are at least one of the three bounds on a group's divergence at this
// order. `epsilon` and `rho` are the group's.
spec fn Loss.is_group_bound(
  self,
  units: Int,
  size: Int,
  epsilon: Fraction?,
  rho: Fraction,
  point: GridPoint,
) -> Bool {
  covers_group(units, @curve, size, point)
    or covers_line(units, exact(rho), point)
    or (epsilon is some(total) and covers_release(units, :randomized_response, total, point))
}
