// How sampling lowers a plain ε.

import ./binomial { ln_mean }
import ./fixed { Fixed }
import ./fraction { Fraction }
import ./wide { Large }

// Bounds ln(1 + q (e^ε - 1)), but is never above ε. A larger ε never gives less.
pub fn sampled_epsilon(epsilon: Fraction, rate: Fraction) -> Fraction {
  claim result.at_most(epsilon)

  // Past the split, the formula rises as fast as ε does, to within a unit. Adding that part
  // directly keeps the decimal places of an enormous ε.
  ceiling = Fixed(epsilon, :up)
  near = ceiling.min(Fixed(Fraction(rate.denominator.bit_length() + 42), :up))
  far = ceiling.excess_over(near)
  logarithm = ln_mean([Large.exp(Fixed.zero()), Large.exp(near)], rate, 1)
  far.plus(logarithm).fraction().min(epsilon)
}
