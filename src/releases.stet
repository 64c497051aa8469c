// The loss of a single release. Its *sensitivity* is how far one record can move the answer.
part of privacyloss

// A release with no noise has no guarantee at all.
pub data NoNoise {}

pub NoNoise is Shown {
  fn text(self) -> LogLine { "the noise must be more than 0" }
}

// A δ of 1 or more promises nothing, and is probably an ε in the wrong place.
pub data DeltaTooLarge { delta: Fraction }

pub DeltaTooLarge is Shown {
  fn text(self) -> Text { "δ must be below 1, but is {@delta}" }
}

// A release with continuous Laplace noise of this scale. If the answer has several numbers, the
// sensitivity is the sum of how far they move (L1).
pub fn Loss.laplace(sensitivity: Fraction, scale: Fraction) -> Loss fails NoNoise {
  claim fails == (scale.top() == 0)
  claim if succeeds {
    result.epsilon is some(total)
      and total.is_quotient(sensitivity, scale)
      and result.rho.is_half_square(total.top(), total.bottom())
      and result.curve.is_above(:laplace, total)
      and result.delta.top() == 0
  }

  epsilon = relative_to_noise(sensitivity, scale)
  Loss.from_bounds(epsilon, Shares.empty(), rho_of(epsilon), Curve.laplace(epsilon))
}

// A release of whole numbers with discrete Laplace (two-sided geometric) noise. It has the same ε
// as `laplace` but a higher curve, so `laplace` would understate it.
pub fn Loss.discrete_laplace(sensitivity: Fraction, scale: Fraction) -> Loss fails NoNoise {
  claim fails == (scale.top() == 0)
  claim if succeeds {
    result.epsilon is some(total)
      and total.is_quotient(sensitivity, scale)
      and result.rho.is_half_square(total.top(), total.bottom())
      and result.curve.is_above(:randomized_response, total)
      and result.delta.top() == 0
  }

  Loss.pure(relative_to_noise(sensitivity, scale))
}

// A release with continuous or discrete Gaussian noise. `sigma` is the standard deviation, and not
// the variance. If the answer has several numbers, the sensitivity is a Euclidean distance (L2).
pub fn Loss.gaussian(sensitivity: Fraction, sigma: Fraction) -> Loss fails NoNoise {
  claim fails == (sigma.top() == 0)
  claim if succeeds {
    result.rho.is_half_square(
      sensitivity.top() * sigma.bottom(),
      sensitivity.bottom() * sigma.top(),
    )
      and result.curve.is_above_line(result.rho)
      and (result.epsilon is none) == (sensitivity.top() > 0)
      and (if result.epsilon is some(total) { total.top() == 0 } else { true })
      and result.delta.top() == 0
  }

  shift = relative_to_noise(sensitivity, sigma)
  rho = rho_of(shift)
  proof fraction.half_square_goes_by_value(
    rho,
    shift,
    sensitivity.top() * sigma.bottom(),
    sensitivity.bottom() * sigma.top(),
  )
  Loss.concentrated(rho)
}

// Any release that's known to be ε-differentially private.
pub fn Loss.pure(epsilon: Fraction) -> Loss {
  claim result.epsilon == epsilon and result.delta.top() == 0
  claim result.rho.is_half_square(epsilon.top(), epsilon.bottom())
  claim result.curve.is_above(:randomized_response, epsilon)

  Loss.from_bounds(epsilon, Shares.empty(), rho_of(epsilon), Curve.pure(epsilon))
}

// Any release that's known to be (ε, δ)-differentially private.
pub fn Loss.approximate(epsilon: Fraction, delta: Fraction) -> Loss fails DeltaTooLarge {
  claim fails == (delta.top() >= delta.bottom())
  claim if succeeds {
    result.epsilon == epsilon
      and result.delta == delta
      and result.rho.is_half_square(epsilon.top(), epsilon.bottom())
      and result.curve.is_above(:randomized_response, epsilon)
      and result.shares.is_release(epsilon, delta)
      and result.member is none
  }

  check_delta(delta)
  Loss.from_bounds(epsilon, Shares(epsilon, delta), rho_of(epsilon), Curve.pure(epsilon))
}

// Any release that's known to be ρ-zero-concentrated differentially private (zCDP).
pub fn Loss.concentrated(rho: Fraction) -> Loss {
  claim result.rho.is_ratio(rho.top(), rho.bottom()) and result.curve.is_above_line(result.rho)
  claim (result.epsilon is none) == (rho.top() > 0) and result.delta.top() == 0
  claim if result.epsilon is some(total) { total.top() == 0 }

  if rho.is_zero() { return Loss.zero() }
  Loss.from_bounds(none, Shares.empty(), rho, Curve.line(rho))
}

fn relative_to_noise(sensitivity: Fraction, noise: Fraction) -> Fraction fails NoNoise {
  if noise.is_zero() { fail NoNoise {} }
  sensitivity.over(noise)
}

fn check_delta(delta: Fraction) fails DeltaTooLarge {
  if not delta.is_below(Fraction(1)) { fail DeltaTooLarge { delta } }
}
