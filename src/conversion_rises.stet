// The proofs that no conversion's result falls as the loss rises, rounding included.
part of conversion

pub proof fn surprise_never_falls(asked: Fraction, less: Fraction, more: Fraction) {
  require less.at_most(more), not asked.at_most(more), asked.top() < asked.bottom()

  claim surprise_units(asked, less) <= surprise_units(asked, more)

  less_top = one * (asked.bottom() * less.bottom())
  less_left = asked.top() * less.bottom() - less.top() * asked.bottom()
  more_top = one * (asked.bottom() * more.bottom())
  more_left = asked.top() * more.bottom() - more.top() * asked.bottom()
  whole.quotient_grows(one, 1, less_top, less_left, :up)
  whole.quotient_grows(less_top, less_left, more_top, more_left, :up)
  elementary.ln_never_falls(
    quotient(less_top, less_left, :up),
    quotient(more_top, more_left, :up),
    :up,
  )
}

pub proof fn concentrated_never_falls(
  rho: Fraction,
  surprise: Int,
  more_rho: Fraction,
  more_surprise: Int,
) {
  require rho.at_most(more_rho), 0 <= surprise <= more_surprise

  claim concentrated_units(rho, surprise) <= concentrated_units(more_rho, more_surprise)

  square = surprise * one * rho.top()
  more_square = more_surprise * one * more_rho.top()
  whole.quotient_grows(square, rho.bottom(), more_square, more_rho.bottom(), :up)
  whole.quotient_grows(one * rho.top(), rho.bottom(), one * more_rho.top(), more_rho.bottom(), :up)
  root_never_falls(
    quotient(square, rho.bottom(), :up),
    quotient(more_square, more_rho.bottom(), :up),
  )
}

proof fn root_never_falls(low: Int, high: Int) {
  require low <= high

  claim root_up(low) <= root_up(high)
}

pub proof fn renyi_never_falls(
  position: Int,
  divergence: Int,
  surprise: Int,
  more_divergence: Int,
  more_surprise: Int,
) {
  require 0 <= position < grid.size, divergence <= more_divergence, 0 <= surprise <= more_surprise

  claim renyi_units(position, divergence, surprise)
    <= renyi_units(position, more_divergence, more_surprise)
}
