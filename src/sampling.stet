// Credit for random sampling.
part of privacyloss

// A rate above 1 is no chance at all, and is probably a percentage.
pub data RateTooLarge { rate: Fraction }

pub RateTooLarge is Shown {
  fn text(self) -> Text { "the sampling rate must be at most 1, but is {@rate}" }
}

// The loss of the same releases on one secret sample, which includes each record independently
// with probability `rate`. Repeating or adding the result means a fresh sample each time.
//
// This doesn't cover fixed-size samples, shuffled batches, a reused sample that's counted as fresh,
// or neighbors that differ by replacing a record.
pub fn Loss.sampled(self, rate: Fraction) -> Loss fails RateTooLarge {
  claim fails == (rate.top() > rate.bottom())
  claim if succeeds { @covers(result) and @as_member().covers(result.as_member()) }

  if Fraction(1).is_below(rate) { fail RateTooLarge { rate } }
  if rate.is_zero() { return Loss.zero() }
  if not rate.is_below(Fraction(1)) { return self }

  sample = @sample_bounds(rate)
  if @delta.is_zero() { sample } else { sample.with_member(@as_member()) }
}

fn Loss.sample_bounds(self, rate: Fraction) -> Loss {
  proved require 0 < rate.top() < rate.bottom()

  claim @covers(result) and result.for_groups is none
  claim (result.delta.top() == 0) == (@delta.top() == 0)

  epsilon = @epsilon.map(total => sampled_epsilon(total, rate))
  var curve = @curve.sampled(rate)
  if epsilon is some(total) { curve = curve.min(Curve.pure(total)) }
  Loss {
    epsilon,
    delta: @delta.times(rate),
    rho: if epsilon is some(total) { @rho.min(rho_of(total)) } else { @rho },
    curve,
    leaky_epsilon: @leaky_epsilon,
  }
}
