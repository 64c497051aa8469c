// How δ grows for a group.

part leak_bounds

import ./elementary { exp, ln }
import ./fixed { Fixed, from_units }
import ./formulas { later_terms }
import ./fraction { Fraction }
import ./ideal { Length }
import ./rational { Rational, exactly }
import ./whole { Count, Positive }

// Bounds δ (1 + e^ε + … + e^((size - 1) ε)), unless it reaches 1, where nothing more is promised.
// A larger δ or ε never gives less.
pub fn group_delta(delta: Fraction, epsilon: Fraction, size: Positive) -> Fraction {
  proved require size > 1  // Otherwise nothing below would limit e^ε.

  claim delta.at_most(result)
  claim if delta.top() == 0 { result.top() == 0 }
  claim covers_group_delta(result, delta, epsilon, size)
  claim result.top() >= result.bottom()
      or delta.exact().times(exactly(size)).at_most(result.exact()) by {
    every_member_counts(result, delta, epsilon, size)
  }

  proof nothing_stays_nothing(delta, epsilon, size)
  if delta.is_zero() or not delta.is_below(Fraction(1)) { return delta }

  // This also keeps the exponentials below from filling the memory.
  last_exponent = epsilon.times(Fraction(size - 1))
  if ln(delta.reciprocal(), :up).fraction().is_at_most(last_exponent) { return Fraction(1) }

  rest = sum_of_powers(epsilon, size - 1)
  total = delta.plus(delta.times(rest.fraction()))
  proof total_is_covered(total, delta, epsilon, size, rest)
  total.min(Fraction(1))
}

// Bounds e^ε + e^2ε + … + e^(count ε). The second half of the terms is the first half times
// e^(half ε). The usual closed form divides by e^ε - 1, and once rounded it can fall as ε rises.
fn sum_of_powers(epsilon: Fraction, count: Count) -> Fixed {
  decreases count
  claim every length: Length {
    later_terms(epsilon.exact(), count + 1, length).at_most(result.exact())
  }

  if count == 0 { return Fixed.zero() }
  half = count / 2
  first = sum_of_powers(epsilon, half)
  shift = exp(epsilon.times(Fraction(half)), :up)
  second = first.scaled(shift.fraction(), :up)
  sum = first.plus(second)
  prove every length: Length {
    later_terms(epsilon.exact(), 2 * half + 1, length).at_most(sum.exact())
  } by {
    halves_are_covered(epsilon, half, first, shift, second, length)
  }

  if count % 2 == 0 { return sum }
  last = exp(epsilon.times(Fraction(count)), :up)
  prove every length: Length {
    later_terms(epsilon.exact(), count + 1, length).at_most(sum.exact().plus(last.exact()))
  } by {
    last_term_is_covered(epsilon.exact(), count, sum, last, length)
  }

  sum.plus(last)
}

// Whether `total` is at least a group's exact δ, or else is 1 or more.
pub spec fn covers_group_delta(
  total: Fraction,
  delta: Fraction,
  epsilon: Fraction,
  size: Int,
) -> Bool {
  total.top() >= total.bottom() or every length: Length {
    formulas.group_delta(delta.exact(), epsilon.exact(), size, length).at_most(total.exact())
  }
}
