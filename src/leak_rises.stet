// The proof that a group's δ never falls as its member's leaks rise, rounding included.
part of leak

pub proof fn group_delta_never_falls(less: Leaks, more: Leaks, size: Positive) {
  require more.covers(less)

  claim less.capped_delta(size).at_most(more.capped_delta(size))

  prove less.delta_for(1).at_most(more.delta_for(1))
  prove less.delta_for(size).at_most(more.delta_for(size))
}

proof fn growth_never_falls(low: Rational, high: Rational, size: Int) {
  require low.at_most(high)

  claim growth(low, size).at_most(growth(high, size))

  (rest, more) = (powers_units(low, size - 1), powers_units(high, size - 1))
  powers_never_fall(low, high, size - 1)
  fixed.units_keep_order(rest, more)
  rational.sum_rises(exactly(1), from_units(rest), exactly(1), from_units(more))
}

proof fn powers_never_fall(low: Rational, high: Rational, count: Int) {
  require low.at_most(high)
  decreases count

  claim powers_units(low, count) <= powers_units(high, count)

  if count <= 0 { return }
  half = count / 2
  powers_never_fall(low, high, half)
  power_never_falls(low, high, half)
}

proof fn power_never_falls(low: Rational, high: Rational, count: Int) {
  require low.at_most(high)

  claim power_units(low, count) <= power_units(high, count)

  (less, more) = (low.times(exactly(count)), high.times(exactly(count)))
  rational.product_rises(low, exactly(count), high, exactly(count))
  fixed.units_above_rise(less, more)
  elementary.exp_never_falls(units_above(less), units_above(more))
}

// What `Leak.grown` multiplies δ by.
spec fn growth(epsilon: Rational, size: Int) -> Rational {
  opaque

  exactly(1).plus(from_units(powers_units(epsilon, size - 1)))
}

// What `sum_of_powers` returns.
spec fn powers_units(epsilon: Rational, count: Int) -> Int {
  decreases count
  claim result >= 0

  if count <= 0 { return 0 }
  first = powers_units(epsilon, count / 2)
  sum = first + quotient(first * power_units(epsilon, count / 2), one, :up)
  if count % 2 == 0 { sum } else { sum + power_units(epsilon, count) }
}

spec fn power_units(epsilon: Rational, count: Int) -> Int {
  elementary.exp_units(units_above(epsilon.times(exactly(count))), :up)
}
