// How sampling lowers a plain ε.

part lemmas/amplification

import big
import ./binomial { ln_mean, ln_mean_units }
import ./elementary { vanishing_exponent }
import ./fixed { Fixed, from_units, one, units_of }
import ./formulas
import ./fraction { Fraction }
import ./ideal { Length }
import ./rational { Rational }
import ./whole
import ./wide { Large, exp_parts }

// Bounds ln(1 + q (e^ε - 1)), but is never above ε. A larger ε never gives less.
pub fn sampled_epsilon(epsilon: Fraction, rate: Fraction) -> Fraction {
  proved require 0 < rate.top() < rate.bottom()

  claim result.at_most(epsilon)
  claim is_sampled_epsilon(result, epsilon, rate)
  claim covers_sampled_epsilon(result, epsilon, rate)

  // Past the split, the formula rises as fast as ε does, to within a unit. Adding that part
  // directly keeps the decimal places of an enormous ε.
  split = Fixed(Fraction(rate.denominator.bit_length() + vanishing_exponent), :up)
  prove split.value() == split_units(rate)
  ceiling = Fixed(epsilon, :up)
  near = ceiling.min(split)
  far = ceiling.excess_over(near)
  values = [Large.exp(Fixed.zero()), Large.exp(near)]
  prove binomial.parts_of(values) == [exp_parts(0), exp_parts(near.value())]
  bound = far.plus(ln_mean(values, rate, 1)).fraction()
  prove covers_sampled_epsilon(bound, epsilon, rate) by {
    prove every length: Length {
      formulas.sampled_epsilon(epsilon.exact(), rate.exact(), split.exact(), length)
        .at_most(bound.exact())
    } by {
      sampled_is_bounded(epsilon.exact(), ceiling.value(), rate, length)
    }
  }

  bound.min(epsilon)
}

// Whether `sampled` is what that function returns.
pub spec fn is_sampled_epsilon(sampled: Fraction, epsilon: Fraction, rate: Fraction) -> Bool {
  opaque

  bound = from_units(sampled_units(units_of(epsilon, :up), rate))
  sampled.exact() == if bound.at_most(epsilon.exact()) { bound } else { epsilon.exact() }
}

// Whether `sampled` is at least the exact formula, or else ε itself, which that never exceeds.
pub spec fn covers_sampled_epsilon(sampled: Fraction, epsilon: Fraction, rate: Fraction) -> Bool {
  opaque

  sampled == epsilon or every length: Length {
    formulas.sampled_epsilon(epsilon.exact(), rate.exact(), from_units(split_units(rate)), length)
      .at_most(sampled.exact())
  }
}

spec fn split_units(rate: Fraction) -> Int {
  (big.bit_size(rate.bottom()) + vanishing_exponent) * one
}

spec fn sampled_units(epsilon: Int, rate: Fraction) -> Int {
  claim result >= 0

  near = min(epsilon, split_units(rate))
  epsilon - near + ln_mean_units([exp_parts(0), exp_parts(near)], rate, 1)
}
