// How δ grows for a group.

part leak_bounds

import ./elementary { exp, exp_units, ln, terms_needed }
import ./fixed { Fixed, from_units, units_of }
import ./formulas { later_terms }
import ./fraction { Fraction }
import ./ideal { Length }
import ./rational { Rational, exactly, ratio_of }
import ./whole { Positive }

// Bounds δ (1 + e^ε + … + e^((size - 1) ε)), unless it reaches 1, where nothing more is promised.
pub fn group_delta(delta: Fraction, epsilon: Fraction, size: Positive) -> Fraction {
  proved require size > 1  // Otherwise nothing below would limit e^ε.

  claim delta.at_most(result)
  claim if delta.top() == 0 { result.top() == 0 }
  claim covers_group_delta(result, delta, epsilon, size)
  claim result.top() >= result.bottom()
      or delta.exact().times(exactly(size)).at_most(result.exact()) by {
    every_member_counts(result, delta, epsilon, size)
  }

  proof nothing_stays_nothing(delta, epsilon, size)
  if delta.is_zero() or not delta.is_below(Fraction(1)) { return delta }

  // This also keeps the exponentials below from filling the memory.
  last_exponent = epsilon.times(Fraction(size - 1))
  if ln(delta.reciprocal(), :up).fraction().is_at_most(last_exponent) { return Fraction(1) }

  // The terms after the first. Their closed form is tight unless ε is tiny, and then they're all
  // about the same as the last.
  var rest = all_like_the_last(epsilon, size)
  if closed_form(epsilon, size) is some(sum) { rest = rest.min(sum) }

  total = delta.plus(delta.times(rest.fraction()))
  proof total_is_covered(total, delta, epsilon, size, rest)
  total
}

fn all_like_the_last(epsilon: Fraction, size: Positive) -> Fixed {
  claim every length: Length {
    later_terms(epsilon.exact(), size, length).at_most(result.exact())
  }

  last = exp(epsilon.times(Fraction(size - 1)), :up)
  sum = last.times(size - 1)
  prove every length: Length {
    later_terms(epsilon.exact(), size, length).at_most(sum.exact())
  } by {
    last_term_is_largest(epsilon, size, last.value(), length)
  }

  sum
}

// (e^(size ε) - e^ε) / (e^ε - 1), unless ε is too small for that divisor to be told from 0.
fn closed_form(epsilon: Fraction, size: Positive) -> Fixed? {
  claim if result is some(sum) {
    every length: Length {
      later_terms(epsilon.exact(), size, length).at_most(sum.exact())
    }
  }

  ratio = exp(epsilon, :down).fraction()
  step = ratio.excess_over(Fraction(1))
  if step.is_zero() { return none }

  exponent = epsilon.times(Fraction(size))
  sum = exp(exponent, :up).fraction().excess_over(ratio).over(step)
  prove every length: Length {
    later_terms(epsilon.exact(), size, length).at_most(sum.exact())
  } by {
    closed_form_is_above(epsilon, size, exponent, step, length)
  }

  Fixed(sum, :up)
}

// Whether `total` is at least a group's exact δ, or else is 1 or more.
pub spec fn covers_group_delta(
  total: Fraction,
  delta: Fraction,
  epsilon: Fraction,
  size: Int,
) -> Bool {
  total.top() >= total.bottom() or every length: Length {
    formulas.group_delta(delta.exact(), epsilon.exact(), size, length).at_most(total.exact())
  }
}
