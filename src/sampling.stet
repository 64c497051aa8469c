// Credit for random sampling.
part of privacyloss

// A rate above 1 is no chance at all, and is probably a percentage.
pub data RateTooLarge { rate: Fraction }

pub RateTooLarge is Shown {
  fn text(self) -> Text { "the sampling rate must be at most 1, but is {@rate}" }
}

// The loss of the same releases on one secret sample, which includes each record independently
// with probability `rate`. Repeating or adding the result means a fresh sample each time.
//
// This doesn't cover fixed-size samples, shuffled batches, a reused sample that's counted as fresh,
// or neighbors that differ by replacing a record.
pub fn Loss.sampled(self, rate: Fraction) -> Loss fails RateTooLarge {
  if Fraction(1).is_below(rate) { fail RateTooLarge { rate } }
  if rate.is_zero() { return Loss.zero() }
  if not rate.is_below(Fraction(1)) { return self }

  epsilon = @epsilon.map(total => sampled_epsilon(total, rate))
  var curve = @curve.sampled(rate)
  if epsilon is some(total) { curve = curve.min(Curve.pure(total)) }
  Loss {
    epsilon,
    delta: @delta.times(rate),
    rho: if epsilon is some(total) { @rho.min(rho_of(total)) } else { @rho },
    curve,
    leaky_epsilon: @leaky_epsilon,
    for_groups: if @delta.is_zero() { none } else { Box.of(@as_member()) },
  }
}
