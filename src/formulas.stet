// The formulas of METHODS.md with no rounding. The claims that "rounding overstates" say that the
// code's answers are at least these, so nothing here has a direction, or calls that code.
import ./ideal
import ./rational { Rational, exactly, ratio_of }

// α - 1
pub spec fn gap(alpha: Rational) -> Rational { alpha.excess_over(exactly(1)) }

// ε²/2
pub spec fn rho_of(epsilon: Rational) -> Rational { epsilon.times(epsilon).times(ratio_of(1, 2)) }

// The releases whose curves bend. No release with the same ε has a higher one than randomized
// response.
pub type Mechanism = laplace | randomized_response

// D(α)
pub spec fn divergence(
  mechanism: Mechanism,
  epsilon: Rational,
  alpha: Rational,
  length: Int,
) -> Rational {
  match mechanism {
    :laplace => laplace_divergence(epsilon, alpha, length)
    :randomized_response => response_divergence(epsilon, alpha, length)
  }
}

// ε - ln(ratio) / (α - 1)
pub spec fn laplace_divergence(epsilon: Rational, alpha: Rational, length: Int) -> Rational {
  epsilon.excess_over(ideal.ln(ratio(epsilon, alpha, length), length).over(gap(alpha)))
}

// What's inside the logarithm of METHODS.md is e^((α - 1)ε) over this.
pub spec fn ratio(epsilon: Rational, alpha: Rational, length: Int) -> Rational {
  alpha.plus(gap(alpha)).over(alpha.plus(gap(alpha).times(decay(epsilon, alpha, length))))
}

// e^-(2α - 1)ε
pub spec fn decay(epsilon: Rational, alpha: Rational, length: Int) -> Rational {
  ideal.exp_minus(gap(alpha.times(exactly(2))).times(epsilon), length)
}

// With (α - 1)ε split as near + far, that's (far + ln(moment)) / (α - 1).
pub spec fn response_divergence(epsilon: Rational, alpha: Rational, length: Int) -> Rational {
  exponent = gap(alpha).times(epsilon)
  near = if exponent.at_most(exactly(split)) { exponent } else { exactly(split) }
  far = exponent.excess_over(near)
  far.plus(ideal.ln(moment(epsilon, near, far, length), length)).over(gap(alpha))
}

// The most that `near` may be. Any number would give the same D(α).
pub const split = 21

// What's inside the logarithm of METHODS.md is e^far times this, which is
// (e^near + e^-ε e^-2far / e^near) / (1 + e^-ε).
pub spec fn moment(epsilon: Rational, near: Rational, far: Rational, length: Int) -> Rational {
  (growth, odds) = (ideal.exp(near, length), ideal.exp_minus(epsilon, length))
  rest = odds.times(ideal.exp_minus(far.plus(far), length))
  growth.plus(rest.over(growth)).over(exactly(1).plus(odds))
}

// ln(1/δ′), where δ′ is what's left of the δ that was asked for.
pub spec fn surprise(asked: Rational, spent: Rational, length: Int) -> Rational {
  ideal.ln(asked.excess_over(spent).reciprocal(), length)
}

// Whether ε is at least ρ + 2 √(ρ surprise).
pub spec fn covers_concentrated(epsilon: Rational, rho: Rational, surprise: Rational) -> Bool {
  twice_root = epsilon.excess_over(rho)
  rho.at_most(epsilon)
    and surprise.times(rho).times(exactly(4)).at_most(twice_root.times(twice_root))
}

// For a bound on D(α), that's bound + surprise / (α - 1) - discount, or 0 if this is negative.
pub spec fn renyi_epsilon(
  alpha: Rational,
  bound: Rational,
  surprise: Rational,
  length: Int,
) -> Rational {
  bound.plus(surprise.over(gap(alpha))).excess_over(discount(alpha, length))
}

// ln(α / (α - 1)) + ln α / (α - 1)
pub spec fn discount(alpha: Rational, length: Int) -> Rational {
  ideal.ln(alpha.over(gap(alpha)), length).plus(ideal.ln(alpha, length).over(gap(alpha)))
}

// (kα - 1) / (α - 1), for a group of k.
pub spec fn group_factor(alpha: Rational, size: Int) -> Rational {
  gap(alpha.times(exactly(size))).over(gap(alpha))
}

// δ + δ (e^ε + … + e^((k - 1)ε)), for a group of k.
pub spec fn group_delta(delta: Rational, epsilon: Rational, size: Int, length: Int) -> Rational {
  delta.plus(delta.times(later_terms(epsilon, size, length)))
}

pub spec fn later_terms(epsilon: Rational, size: Int, length: Int) -> Rational {
  opaque

  if size <= 1 { return exactly(0) }
  later_terms(epsilon, size - 1, length).plus(ideal.exp(epsilon.times(exactly(size - 1)), length))
}

// With ε split as near + far, ln(1 + q (e^ε - 1)) is far + ln((1 - q) e^-far + q e^near). `limit`
// is the most that `near` may be, and any number would give the same ε′.
pub spec fn sampled_epsilon(
  epsilon: Rational,
  rate: Rational,
  limit: Rational,
  length: Int,
) -> Rational {
  near = if epsilon.at_most(limit) { epsilon } else { limit }
  far = epsilon.excess_over(limit)
  missed = ideal.exp_minus(far, length).times(complement(rate))
  far.plus(ideal.ln(missed.plus(ideal.exp(near, length).times(rate)), length))
}

// A sample's D(α), where α is in hundredths. K′ is on the line between the whole orders on either
// side, which are the same if α is whole.
pub spec fn sampled_divergence(
  cumulants: [Rational],
  rate: Rational,
  hundredths: Int,
  length: Int,
) -> Rational {
  low = sampled_cumulant(cumulants, rate, hundredths / 100, length)
  high = sampled_cumulant(cumulants, rate, (hundredths + 99) / 100, length)
  between(low, high, ratio_of(hundredths % 100, 100)).over(gap(ratio_of(hundredths, 100)))
}

pub spec fn between(start: Rational, end: Rational, proportion: Rational) -> Rational {
  start.times(complement(proportion)).plus(end.times(proportion))
}

// K′(n), given each K(j).
pub spec fn sampled_cumulant(
  cumulants: [Rational],
  rate: Rational,
  n: Int,
  length: Int,
) -> Rational {
  moments = cumulants.map(cumulant => ideal.exp(cumulant, length))
  ideal.ln(binomial_sum(moments, rate, n, n + 1), length)
}

// Σ C(n, j) q^j (1 - q)^(n - j) values[j], for each j below `count`.
pub spec fn binomial_sum(values: [Rational], rate: Rational, n: Int, count: Int) -> Rational {
  opaque

  decreases count

  j = count - 1
  if not 0 <= j < values.size { return exactly(0) }
  binomial_sum(values, rate, n, j).plus(values[j].times(binomial_chance(rate, n, j)))
}

pub spec fn binomial_chance(rate: Rational, n: Int, j: Int) -> Rational {
  exactly(choose(n, j)).times(raised(rate, j)).times(raised(complement(rate), n - j))
}

// C(n, j), from Pascal's triangle.
pub spec fn choose(n: Int, j: Int) -> Int {
  decreases n
  claim result >= 0
  claim if j < 0 or j > max(n, 0) { result == 0 }

  if j == 0 { 1 } else if n <= 0 { 0 } else { choose(n - 1, j - 1) + choose(n - 1, j) }
}

pub spec fn raised(base: Rational, exponent: Int) -> Rational {
  if exponent <= 0 { exactly(1) } else { raised(base, exponent - 1).times(base) }
}

pub spec fn complement(proportion: Rational) -> Rational { exactly(1).excess_over(proportion) }
