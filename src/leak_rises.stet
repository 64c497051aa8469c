// The proof that a group's δ never falls as its member's δ or ε rises, rounding included.
part of leak

import ./lemmas

pub proof fn group_delta_never_falls(
  delta: Rational,
  epsilon: Rational,
  more_delta: Rational,
  more_epsilon: Rational,
  size: Int,
) {
  require delta.at_most(more_delta), epsilon.at_most(more_epsilon)

  claim rounded_delta(delta, epsilon, size).at_most(rounded_delta(more_delta, more_epsilon, size))

  (rest, more_rest) = (powers_units(epsilon, size - 1), powers_units(more_epsilon, size - 1))
  rational.sum_covers_its_first_term(more_delta, more_delta.times(from_units(more_rest)))
  if delta.at_most(exactly(0)) or exactly(1).at_most(more_delta) { return }

  // If the smaller one is cut off at 1, so is the larger.
  rational.reciprocal_falls(delta, more_delta)
  fixed.units_above_rise(more_delta.reciprocal(), delta.reciprocal())
  elementary.ln_never_falls(odds_units(more_delta), odds_units(delta), :up)
  fixed.units_keep_order(ln_units(odds_units(more_delta), :up), ln_units(odds_units(delta), :up))
  rational.product_rises(epsilon, exactly(size - 1), more_epsilon, exactly(size - 1))

  powers_never_fall(epsilon, more_epsilon, size - 1)
  fixed.units_keep_order(rest, more_rest)
  rational.sum_rises(
    delta,
    delta.times(from_units(rest)),
    more_delta,
    more_delta.times(from_units(more_rest)),
  )
}

proof fn powers_never_fall(low: Rational, high: Rational, count: Int) {
  require low.at_most(high)
  decreases count

  claim powers_units(low, count) <= powers_units(high, count)

  if count <= 0 { return }
  half = count / 2
  powers_never_fall(low, high, half)
  power_never_falls(low, high, half)
}

proof fn power_never_falls(low: Rational, high: Rational, count: Int) {
  require low.at_most(high)

  claim power_units(low, count) <= power_units(high, count)

  (less, more) = (low.times(exactly(count)), high.times(exactly(count)))
  rational.product_rises(low, exactly(count), high, exactly(count))
  fixed.units_above_rise(less, more)
  elementary.exp_never_falls(units_above(less), units_above(more))
}

// What `group_delta` returns.
pub spec fn rounded_delta(delta: Rational, epsilon: Rational, size: Int) -> Rational {
  opaque

  if delta.at_most(exactly(0)) or exactly(1).at_most(delta) { return delta }
  if from_units(ln_units(odds_units(delta), :up)).at_most(epsilon.times(exactly(size - 1))) {
    return exactly(1)
  }

  delta.plus(delta.times(from_units(powers_units(epsilon, size - 1)))).min(exactly(1))
}

spec fn odds_units(delta: Rational) -> Int { max(units_above(delta.reciprocal()), one) }

// What `sum_of_powers` returns.
spec fn powers_units(epsilon: Rational, count: Int) -> Int {
  decreases count
  claim result >= 0

  if count <= 0 { return 0 }
  first = powers_units(epsilon, count / 2)
  sum = first + quotient(first * power_units(epsilon, count / 2), one, :up)
  if count % 2 == 0 { sum } else { sum + power_units(epsilon, count) }
}

spec fn power_units(epsilon: Rational, count: Int) -> Int {
  elementary.exp_units(units_above(epsilon.times(exactly(count))), :up)
}
