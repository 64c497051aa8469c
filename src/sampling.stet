// Credit for random sampling.
part of privacyloss

// A rate above 1 is no chance at all, and is probably a percentage.
pub data RateTooLarge { rate: Fraction }

pub RateTooLarge is Shown {
  fn text(self) -> Text { "the sampling rate must be at most 1, but is {@rate}" }
}

// The loss of the same releases on one secret sample, which includes each record independently
// with probability `rate`. Repeating or adding the result means a fresh sample each time.
//
// This doesn't cover fixed-size samples, shuffled batches, a reused sample that's counted as fresh,
// or neighbors that differ by replacing a record.
pub fn Loss.sampled(self, rate: Fraction) -> Loss fails RateTooLarge {
  claim fails == (rate.top() > rate.bottom())
  claim if succeeds { result.is_sample_of(self, rate) }
  claim if succeeds and 0 < rate.top() < rate.bottom() { result.overstates_sample(self, rate) }
  claim if succeeds { @covers_in_groups(result) }

  if Fraction(1).is_below(rate) { fail RateTooLarge { rate } }
  if rate.is_zero() { return Loss.zero() }
  if not rate.is_below(Fraction(1)) { return self }

  sample = @sample_bounds(rate)
  proof share.empty_just_without_delta(sample.shares)
  if @delta.is_zero() { sample } else { sample.with_member(@as_member()) }
}

fn Loss.sample_bounds(self, rate: Fraction) -> Loss {
  proved require 0 < rate.top() < rate.bottom()

  claim @covers(result) and result.member is none
  claim (result.delta.top() == 0) == (@delta.top() == 0)
  claim result.has_sampled_bounds(self, rate)
  claim result.overstates_sample(self, rate)

  epsilon = @epsilon.map(total => sampled_epsilon(total, rate))
  var curve = @curve.sampled(rate)
  if epsilon is some(total) { curve = curve.min(Curve.pure(total)) }
  rho = if epsilon is some(total) { @rho.min(rho_of(total)) } else { @rho }
  Loss.from_bounds(epsilon, @shares.times(rate), rho, curve)
}

// Whether each bound is at least what its formula gives for a sample of `full`, with no rounding.
spec fn Loss.overstates_sample(self, full: Loss, rate: Fraction) -> Bool {
  (if @epsilon is some(total) {
    full.epsilon is some(before) and covers_sampled_epsilon(total, before, rate)
  } else {
    true
  })
    and every i in 0..grid.size {
      @curve.at(i) == full.curve.at(i)
        or covers_sample(@curve.at(i), full.curve, rate, grid[i])
        or (@epsilon is some(total)
          and covers_release(@curve.at(i), :randomized_response, total, grid[i]))
    }
}

// Whether this is what `sampled` returns. A group gets the credit just if there was no δ.
pub spec fn Loss.is_sample_of(self, full: Loss, rate: Fraction) -> Bool {
  if rate.top() == 0 { return @is_nothing() }

  if rate.top() >= rate.bottom() { return self == full }
  @has_sampled_bounds(full, rate)
    and full.covers(self)
    and if full.delta.top() == 0 { @member is none } else { @as_member() == full.as_member() }
}

// Whether these are exactly the bounds that a sample of `full` gets.
spec fn Loss.has_sampled_bounds(self, full: Loss, rate: Fraction) -> Bool {
  exact(@delta) == exact(full.delta).times(exact(rate))
    and @shares.is_product(full.shares, exact(rate))
    and if full.epsilon is some(before) {
      @epsilon is some(total)
        and is_sampled_epsilon(total, before, rate)
        and exact(@rho) == exact(full.rho).min(formulas.rho_of(exact(total)))
        and every i in 0..grid.size {
          @curve.at(i) == min(full.curve.sampled_at(i, rate), pure_units(exact(total), grid[i]))
        }
    } else {
      @epsilon is none
        and @rho == full.rho
        and every i in 0..grid.size { @curve.at(i) == full.curve.sampled_at(i, rate) }
    }
}
