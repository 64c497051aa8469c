// The formulas of METHODS.md with no rounding. The claims that "rounding overstates" say that the
// code's answers are at least these, so nothing here has a direction, or calls that code.
import ./ideal
import ./rational { Rational, exactly }

// α - 1
pub spec fn gap(alpha: Rational) -> Rational { alpha.excess_over(exactly(1)) }

// ln(1/δ′), where δ′ is what's left of the δ that was asked for.
pub spec fn surprise(asked: Rational, spent: Rational, length: Int) -> Rational {
  ideal.ln(asked.excess_over(spent).reciprocal(), length)
}

// Whether ε is at least ρ + 2 √(ρ surprise).
pub spec fn covers_concentrated(epsilon: Rational, rho: Rational, surprise: Rational) -> Bool {
  twice_root = epsilon.excess_over(rho)
  rho.at_most(epsilon)
    and surprise.times(rho).times(exactly(4)).at_most(twice_root.times(twice_root))
}

// divergence + surprise / (α - 1) - discount, or 0 if that's negative.
pub spec fn renyi_epsilon(
  alpha: Rational,
  divergence: Rational,
  surprise: Rational,
  length: Int,
) -> Rational {
  divergence.plus(surprise.over(gap(alpha))).excess_over(discount(alpha, length))
}

// ln(α / (α - 1)) + ln α / (α - 1)
pub spec fn discount(alpha: Rational, length: Int) -> Rational {
  ideal.ln(alpha.over(gap(alpha)), length).plus(ideal.ln(alpha, length).over(gap(alpha)))
}
