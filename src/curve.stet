// Rényi curves. The formulas are from Mironov, "Rényi Differential Privacy" (2017), and from Bun
// and Steinke, "Concentrated Differential Privacy" (2016).

part curve_sampling, lemmas/curve, lemmas/curve_sampling

import ./binomial { ln_mean, ln_mean_units, parts_of }
import ./elementary { capped_exp, exp, exp_minus, ln, vanishing_exponent }
import ./fixed { Fixed, from_units, one, product_up, units_above }
import ./formulas { Mechanism }
import ./fraction { Fraction }
import ./ideal { Length }
import ./order { GridPoint, grid }
import ./rational { Rational, exactly, ratio_of }
import ./whole { Count, Positive, quotient }
import ./wide { Large, LargeParts, exp_parts }

// An upper bound on the Rényi divergence at each order of the grid.
pub type Curve { pub readonly bounds: List<Fixed> }
  claim @bounds.size == grid.size

pub Curve is Equal

// The line αρ, which is the curve of Gaussian noise.
pub fn Curve.line(rho: Fraction) -> Curve {
  claim result.is_above_line(rho)
  claim every i in 0..grid.size { result.at(i) == line_units(rho.exact(), grid[i]) }
  claim if rho.top() == 0 {
    every i in 0..grid.size { result.at(i) == 0 }
  }

  Curve { bounds: grid.map(point => product_up(rho, point.alpha)) }
}

// The curve of randomized response, which is the highest of any release with this ε. A larger ε
// never gives a lower curve, which a group's guarantee relies on.
pub fn Curve.pure(epsilon: Fraction) -> Curve {
  claim result.is_above(:randomized_response, epsilon)
  claim every i in 0..grid.size { result.at(i) == pure_units(epsilon.exact(), grid[i]) }

  odds = exp_minus(epsilon, :down).fraction()
  prove odds.exact() == odds_of(epsilon.exact())
  ceiling = Fixed(epsilon, :up)
  proof fixed.units_above_agree(epsilon)
  proof order.grid_is_sound()
  bounds = List.filled_by(grid.size, i => response_bound(epsilon, odds, grid[i]).min(ceiling))
  prove every i in 0..grid.size {
    covers_release(bounds[i].value(), :randomized_response, epsilon, grid[i])
  }

  Curve { bounds }.under_line(epsilon)
}

// The curve of continuous Laplace noise, where ε is the sensitivity over the scale.
pub fn Curve.laplace(epsilon: Fraction) -> Curve {
  claim result.is_above(:laplace, epsilon)

  ceiling = Fixed(epsilon, :up)
  proof order.grid_is_sound()
  bounds = List.filled_by(grid.size, i => laplace_bound(epsilon, ceiling, grid[i]))
  Curve { bounds }.under_line(epsilon)
}

// The ρ of any release with this ε, which is ε²/2.
pub fn rho_of(epsilon: Fraction) -> Fraction {
  claim result.is_half_square(epsilon.top(), epsilon.bottom())
  claim result.exact() == formulas.rho_of(epsilon.exact())

  square = epsilon.squared()
  rho = square.times(Fraction(1, 2))
  prove rho.is_ratio(square.top(), 2 * square.bottom())
  rho
}

// For a tiny ε a release's formula leaves little but rounding, and the line is tighter.
fn Curve.under_line(self, epsilon: Fraction) -> Curve {
  claim every mechanism: Mechanism {
    if @is_above(mechanism, epsilon) { result.is_above(mechanism, epsilon) }
  }

  claim every i in 0..grid.size {
    result.at(i) == min(@at(i), line_units(formulas.rho_of(epsilon.exact()), grid[i]))
  }

  @min(Curve.line(rho_of(epsilon)))
}

// Bounds D(α) for randomized response, where `odds` is e^-ε rounded down. The formula is arranged
// so that each rounded value moves it one way only, and so it never falls as ε rises.
fn response_bound(epsilon: Fraction, odds: Fraction, point: GridPoint) -> Fixed {
  proved require point.is_sound(), is_below_odds(odds, epsilon)

  claim covers_divergence(result.value(), :randomized_response, epsilon, point)
  claim result.value() == response_units(epsilon.exact(), odds.exact(), point)

  // Only the near part is raised to a power, which keeps that short.
  exponent = point.alpha.excess_over(Fraction(1)).times(epsilon)
  near = exponent.min(Fraction(formulas.split))
  far = exponent.excess_over(near)
  proof rational.excess_over_min(exponent.exact(), exactly(formulas.split))

  // This leaves out a factor of e^-2far. If that isn't 1, its term is worth less than a unit.
  growth = exp(near, :up).fraction()
  moment = growth.plus(odds.over(growth)).over(Fraction(1).plus(odds))
  logarithm = ln(moment, :up)
  bound = Fixed(far, :up).plus(logarithm).scaled(point.weight, :up)
  proof fixed.units_above_agree(near)
  proof fixed.units_above_agree(far)
  proof fixed.units_above_agree(moment)
  proof whole.quotient_grows(one, 1, one * moment.top(), moment.bottom(), :up)
  proof response_is_covered(epsilon, point, near, far, growth, odds, moment, bound)
  bound
}

// Bounds D(α) for Laplace noise as ε - ln(ratio) / (α - 1), where `ceiling` is ε rounded up. The
// paper's formula is rearranged to this form because it has no growing exponential.
fn laplace_bound(epsilon: Fraction, ceiling: Fixed, point: GridPoint) -> Fixed {
  proved require point.is_sound(), epsilon.exact().at_most(ceiling.exact())

  claim covers_divergence(result.value(), :laplace, epsilon, point)

  // The true ratio is at least 1, though its lower bound may not be.
  ratio = laplace_ratio(epsilon, point.alpha)
  logarithm = ln(ratio.max(Fraction(1)), :down)
  saving = logarithm.scaled(point.weight, :down)
  proof laplace_is_covered(epsilon, ceiling, point, ratio, logarithm, saving)
  ceiling.excess_over(saving)
}

// A lower bound on the ratio.
fn laplace_ratio(epsilon: Fraction, alpha: Fraction) -> Fraction {
  require not alpha.is_zero()

  claim is_below_ratio(result.exact(), epsilon, alpha)

  exponent = alpha.times(Fraction(2)).excess_over(Fraction(1)).times(epsilon)
  decay = exp_minus(exponent, :up).fraction()
  proof ratio_falls_with_decay(epsilon, alpha, decay)
  gap = alpha.excess_over(Fraction(1))
  alpha.plus(gap).over(alpha.plus(gap.times(decay)))
}

pub fn Curve.plus(self, other: Curve) -> Curve {
  claim every i in 0..grid.size { result.at(i) == @at(i) + other.at(i) }

  Curve { bounds: List.filled_by(grid.size, i => @bounds[i].plus(other.bounds[i])) }
}

pub fn Curve.times(self, count: Count) -> Curve {
  claim every i in 0..grid.size { result.at(i) == @at(i) * count }

  Curve { bounds: @bounds.map(bound => bound.times(count)) }
}

pub fn Curve.max(self, other: Curve) -> Curve {
  claim every i in 0..grid.size { result.at(i) == max(@at(i), other.at(i)) }

  Curve { bounds: List.filled_by(grid.size, i => @bounds[i].max(other.bounds[i])) }
}

pub fn Curve.min(self, other: Curve) -> Curve {
  claim every i in 0..grid.size { result.at(i) == min(@at(i), other.at(i)) }

  Curve { bounds: List.filled_by(grid.size, i => @bounds[i].min(other.bounds[i])) }
}

// Bounds the curve of a group of k by (kα - 1) / (α - 1) times this curve at kα, or at the next
// order above it (METHODS.md). `known` is another bound on the group's curve, which is kept where
// it's lower, and where kα is beyond the grid.
pub fn Curve.for_group(self, size: Positive, known: Curve) -> Curve {
  claim every i in 0..grid.size {
    result.at(i) == known.at(i) or covers_group(result.at(i), self, size, grid[i])
  }

  claim every i in 0..grid.size { result.at(i) == @group_units(size, grid[i], known.at(i)) }

  proof order.grid_is_sound()
  Curve { bounds: List.filled_by(grid.size, i => @group_bound(size, grid[i], known.bounds[i])) }
}

fn Curve.group_bound(self, size: Positive, point: GridPoint, known: Fixed) -> Fixed {
  proved require point.is_sound()

  claim result.value() == known.value() or covers_group(result.value(), self, size, point)
  claim result.value() == @group_units(size, point, known.value())

  proof order.weight_is_exact(point)
  reach = point.alpha.times(Fraction(size))
  above = first_order_from(reach) else return known
  factor = reach.excess_over(Fraction(1)).times(point.weight)
  proof fixed.scaling_goes_by_value(@at(above), factor, factor.exact().top, factor.exact().bottom)
  @bounds[above].scaled(factor, :up).min(known)
}

fn first_order_from(reach: Fraction) -> Int? {
  claim result == position_from(reach.exact())
  claim if result is some(i) {
    0 <= i < grid.size and reach.exact().at_most(grid[i].alpha.exact())
  }

  grid.find_where(point => reach.is_at_most(point.alpha))
}

// The bound at one position of the grid, in units.
pub spec fn Curve.at(self, i: Int) -> Int {
  if 0 <= i < @bounds.size { @bounds[i].value() } else { 0 }
}

pub spec fn Curve.at_most(self, other: Curve) -> Bool {
  every i in 0..grid.size { @at(i) <= other.at(i) }
}

// Whether the curve is at least αρ at every order.
pub spec fn Curve.is_above_line(self, rho: Fraction) -> Bool {
  every i in 0..grid.size { covers_line(@at(i), rho.exact(), grid[i]) }
}

// Whether the curve is at least this release's at every order.
pub spec fn Curve.is_above(self, mechanism: Mechanism, epsilon: Fraction) -> Bool {
  every i in 0..grid.size { covers_release(@at(i), mechanism, epsilon, grid[i]) }
}

// The rest say whether this many units are at least what a formula gives at one order.

pub spec fn covers_line(units: Int, rho: Rational, point: GridPoint) -> Bool {
  rho.times(point.alpha.exact()).at_most(from_units(units))
}

// A release's divergence is never above its line or its ε, so it's enough to cover any of the
// three.
pub spec fn covers_release(
  units: Int,
  mechanism: Mechanism,
  epsilon: Fraction,
  point: GridPoint,
) -> Bool {
  covers_divergence(units, mechanism, epsilon, point)
    or covers_line(units, formulas.rho_of(epsilon.exact()), point)
    or epsilon.exact().at_most(from_units(units))
}

// The member's bound may come from any order that's kα or more, since divergence rises with its
// order.
pub spec fn covers_group(units: Int, member: Curve, size: Int, point: GridPoint) -> Bool {
  alpha = point.alpha.exact()
  any above in 0..grid.size {
    alpha.times(exactly(size)).at_most(grid[above].alpha.exact())
      and from_units(member.at(above))
        .times(formulas.group_factor(alpha, size))
        .at_most(from_units(units))
  }
}

spec fn covers_divergence(
  units: Int,
  mechanism: Mechanism,
  epsilon: Fraction,
  point: GridPoint,
) -> Bool {
  opaque

  every length: Length {
    formulas.divergence(mechanism, epsilon.exact(), point.alpha.exact(), length)
      .at_most(from_units(units))
  }
}

spec fn is_below_ratio(bound: Rational, epsilon: Fraction, alpha: Fraction) -> Bool {
  every length: Length {
    bound.at_most(formulas.ratio(epsilon.exact(), alpha.exact(), length))
  }
}

spec fn is_below_odds(odds: Fraction, epsilon: Fraction) -> Bool {
  every length: Length {
    odds.exact().at_most(ideal.exp_minus(epsilon.exact(), length))
  }
}

// What `Curve.for_group`, `Curve.line` and `Curve.pure` work out at one order.

pub spec fn Curve.group_units(self, size: Int, point: GridPoint, known: Int) -> Int {
  opaque

  above = position_from(point.alpha.exact().times(exactly(size))) else return known
  factor = formulas.group_factor(point.alpha.exact(), size)
  min(quotient(@at(above) * factor.top, factor.bottom, :up), known)
}

spec fn position_from(reach: Rational) -> Int? {
  grid.find_where(point => reach.at_most(point.alpha.exact()))
}

pub spec fn line_units(rho: Rational, point: GridPoint) -> Int {
  units_above(rho.times(point.alpha.exact()))
}

pub spec fn pure_units(epsilon: Rational, point: GridPoint) -> Int {
  bent = min(response_units(epsilon, odds_of(epsilon), point), units_above(epsilon))
  min(bent, line_units(formulas.rho_of(epsilon), point))
}

spec fn odds_of(epsilon: Rational) -> Rational {
  opaque

  from_units(quotient(one * one, capped_exp(epsilon, vanishing_exponent), :down))
}

spec fn response_units(epsilon: Rational, odds: Rational, point: GridPoint) -> Int {
  opaque

  exponent = formulas.gap(point.alpha.exact()).times(epsilon)
  quotient(response_cumulant(exponent, odds) * point.weight.top(), point.weight.bottom(), :up)
}

spec fn response_cumulant(exponent: Rational, odds: Rational) -> Int {
  moment = mixture(from_units(capped_exp(exponent, formulas.split)), odds)
  units_above(exponent.excess_over(exactly(formulas.split)))
    + elementary.ln_units(max(units_above(moment), one), :up)
}

// (growth + odds / growth) / (1 + odds)
spec fn mixture(growth: Rational, odds: Rational) -> Rational {
  growth.plus(odds.over(growth)).over(exactly(1).plus(odds))
}
