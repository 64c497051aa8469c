// Group privacy. Each rule here holds for every single release, and is kept by sums. Each also
// grows at least in proportion to the group's size, so a group that's spread over disjoint parts
// loses no more than if it were all in the worst one.
part of privacyloss

// How much the same releases could reveal about `size` records together, such as a household's.
pub fn Loss.for_group(self, size: Positive) -> Loss {
  claim if @epsilon is some(single) {
    result.epsilon is some(total) and total.is_multiple(single, size)
  } else {
    result.epsilon is none
  }

  claim result.rho.is_multiple(@rho, size * size)
  claim result.covers(self)
  claim if size == 1 {
    result == self
  } else {
    every i in 0..grid.size {
      @is_group_bound(result.curve.at(i), size, result.epsilon, result.rho, grid[i])
    }
  }

  if size == 1 { return self }
  factor = Fraction(size)
  epsilon = @epsilon.map(single => single.times(factor))
  square = factor.times(factor)
  rho = @rho.times(square)
  proof lemmas.product_is_multiple(square, factor, factor, size)
  proof lemmas.product_is_multiple(rho, @rho, square, size * size)

  var curve = @curve.for_group(size, Curve.line(rho))
  if epsilon is some(total) { curve = curve.min(Curve.pure(total)) }
  prove every i in 0..grid.size {
    @is_group_bound(max(curve.at(i), @curve.at(i)), size, epsilon, rho, grid[i])
  } by {
    more_is_a_group_bound(
      self,
      curve.at(i),
      max(curve.at(i), @curve.at(i)),
      size,
      epsilon,
      rho,
      grid[i],
    )
  }

  Loss {
    epsilon,
    delta: group_delta(@delta, @leaky_epsilon, size),
    rho,
    // A sum of tiny losses is rounded once for each, and could otherwise end up above its group's.
    curve: curve.max(@curve),
    leaky_epsilon: @leaky_epsilon.times(factor),
  }
}

// Whether this many units are at least one of the three bounds on a group's divergence at this
// order. `epsilon` and `rho` are the group's.
spec fn Loss.is_group_bound(
  self,
  units: Int,
  size: Int,
  epsilon: Fraction?,
  rho: Fraction,
  point: GridPoint,
) -> Bool {
  covers_group(units, @curve, size, point)
    or covers_line(units, exact(rho), point)
    or (epsilon is some(total) and covers_release(units, :randomized_response, total, point))
}

// Bounds δ (1 + e^ε + … + e^((size - 1) ε)), unless it reaches 1, where nothing more is promised.
fn group_delta(delta: Fraction, epsilon: Fraction, size: Positive) -> Fraction {
  claim delta.at_most(result)

  if delta.is_zero() or not delta.is_below(Fraction(1)) { return delta }

  // This also keeps the exponentials below from filling the memory.
  last_exponent = epsilon.times(Fraction(size - 1))
  if ln(delta.reciprocal(), :up).fraction().is_at_most(last_exponent) { return Fraction(1) }

  // The terms after the first. Their closed form is tight unless ε is tiny, and then they're all
  // about the same as the last.
  var rest = exp(last_exponent, :up).times(size - 1)
  ratio = exp(epsilon, :down).fraction()
  step = ratio.excess_over(Fraction(1))
  if not step.is_zero() {
    span = exp(last_exponent.plus(epsilon), :up).fraction().excess_over(ratio)
    rest = rest.min(Fixed(span.over(step), :up))
  }

  delta.plus(delta.times(rest.fraction()))
}
