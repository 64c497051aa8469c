// How δ grows for a group.

part leak_bounds, leak_rises

import ./elementary { exp, ln, ln_units }
import ./fixed { Fixed, from_units, one, units_above }
import ./formulas { later_terms }
import ./fraction { Fraction }
import ./ideal { Length }
import ./rational { Rational, exactly }
import ./whole { Count, Positive, quotient }

// Bounds δ (1 + e^ε + … + e^((size - 1) ε)), unless it reaches 1, where nothing more is promised.
// A larger δ or ε never gives less.
pub fn group_delta(delta: Fraction, epsilon: Fraction, size: Positive) -> Fraction {
  proved require size > 1  // Otherwise nothing below would limit e^ε.

  claim delta.at_most(result)
  claim if delta.top() == 0 { result.top() == 0 }
  claim result.exact() == rounded_delta(delta.exact(), epsilon.exact(), size)
  claim covers_group_delta(result, delta, epsilon, size)
  claim result.top() >= result.bottom()
      or delta.exact().times(exactly(size)).at_most(result.exact()) by {
    every_member_counts(result, delta, epsilon, size)
  }

  proof rational.order_rule(delta.top(), delta.bottom(), 0, 1)
  proof rational.order_rule(1, 1, delta.top(), delta.bottom())
  proof nothing_stays_nothing(delta, epsilon, size)
  if delta.is_zero() or not delta.is_below(Fraction(1)) { return delta }

  // This also keeps the exponentials below from filling the memory.
  last_exponent = epsilon.times(Fraction(size - 1))
  odds = delta.reciprocal()
  proof fixed.units_above_agree(odds)
  prove fixed.units_of(odds, :up) == odds_units(delta.exact())
  if ln(odds, :up).fraction().is_at_most(last_exponent) { return Fraction(1) }

  rest = sum_of_powers(epsilon, size - 1)
  total = delta.plus(delta.times(rest.fraction()))
  proof total_is_covered(total, delta, epsilon, size, rest)
  total.min(Fraction(1))
}

// Bounds e^ε + e^2ε + … + e^(count ε). The second half of the terms is the first half times
// e^(half ε). The usual closed form divides by e^ε - 1, and once rounded it can fall as ε rises.
fn sum_of_powers(epsilon: Fraction, count: Count) -> Fixed {
  decreases count
  claim result.value() == powers_units(epsilon.exact(), count)
  claim every length: Length {
    later_terms(epsilon.exact(), count + 1, length).at_most(result.exact())
  }

  if count == 0 { return Fixed.zero() }
  half = count / 2
  first = sum_of_powers(epsilon, half)
  shift = power(epsilon, half)
  factor = shift.fraction()
  second = first.scaled(factor, :up)
  proof fixed.scaling_goes_by_value(first.value(), factor, shift.value(), one)
  sum = first.plus(second)
  prove every length: Length {
    later_terms(epsilon.exact(), 2 * half + 1, length).at_most(sum.exact())
  } by {
    halves_are_covered(epsilon, half, first, shift, second, length)
  }

  if count % 2 == 0 { return sum }
  last = power(epsilon, count)
  prove every length: Length {
    later_terms(epsilon.exact(), count + 1, length).at_most(sum.exact().plus(last.exact()))
  } by {
    last_term_is_covered(epsilon.exact(), count, sum, last, length)
  }

  sum.plus(last)
}

// Bounds e^(count ε).
fn power(epsilon: Fraction, count: Count) -> Fixed {
  claim result.value() == power_units(epsilon.exact(), count)
  claim every length: Length {
    ideal.exp(epsilon.exact().times(exactly(count)), length).at_most(result.exact())
  }

  exponent = epsilon.times(Fraction(count))
  proof fixed.units_above_agree(exponent)
  exp(exponent, :up)
}

// Whether `total` is at least a group's exact δ, or else is 1 or more.
pub spec fn covers_group_delta(
  total: Fraction,
  delta: Fraction,
  epsilon: Fraction,
  size: Int,
) -> Bool {
  total.top() >= total.bottom() or every length: Length {
    formulas.group_delta(delta.exact(), epsilon.exact(), size, length).at_most(total.exact())
  }
}
