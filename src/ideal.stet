// What claims mean by the true logarithm and exponential. Each is an infinite series, which is
// summed here with no rounding, to as many terms as a claim asks for. The code never uses these.

part lemmas/ideal

import big
import ./rational { Rational, exactly, ratio_of }

// How many terms of each series are summed. A claim about every Length holds as near to the true
// values as anyone could ask.
pub type Length = Int where it >= least_length

// A shorter series may not have passed the code's lower bound on e^42 yet.
pub const least_length = 2000

// e^x = 1 + x + x²/2! + x³/3! + …
pub spec fn exp(x: Rational, length: Int) -> Rational {
  opaque

  if length <= 0 { exactly(0) } else { exp(x, length - 1).plus(exp_term(x, length - 1)) }
}

spec fn exp_term(x: Rational, i: Int) -> Rational {
  opaque

  if i <= 0 { exactly(1) } else { exp_term(x, i - 1).times(x).times(ratio_of(1, i)) }
}

pub spec fn exp_minus(x: Rational, length: Int) -> Rational { exp(x, length).reciprocal() }

// ln x, for an x of 1 or more. Above 2, it's ln 2 + ln(x / 2).
pub spec fn ln(x: Rational, length: Int) -> Rational {
  opaque

  decreases x.top - x.bottom

  if x.top <= 2 * x.bottom { return ln_series(x, length) }
  ln_series(exactly(2), length).plus(ln(Rational { top: x.top, bottom: 2 * x.bottom }, length))
}

// ln x = 2z (1 + z²/3 + z⁴/5 + …), where z = (x - 1) / (x + 1).
pub spec fn ln_series(x: Rational, length: Int) -> Rational {
  opaque

  z = ratio_of(x.top - x.bottom, x.top + x.bottom)
  z.plus(z).times(odd_terms(z.times(z), 0, length))
}

// 1 / (2k + 1) + z² / (2k + 3) + z⁴ / (2k + 5) + …
pub spec fn odd_terms(z_squared: Rational, k: Int, length: Int) -> Rational {
  opaque

  decreases length - k

  if k >= length { return exactly(0) }
  ratio_of(1, 2 * k + 1).plus(z_squared.times(odd_terms(z_squared, k + 1, length)))
}
