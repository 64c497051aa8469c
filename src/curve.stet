// Rényi curves. The formulas are from Mironov, "Rényi Differential Privacy" (2017), and from Bun
// and Steinke, "Concentrated Differential Privacy" (2016).

part curve_bounds

import ./elementary { exp_minus, ln }
import ./fixed { Fixed, from_units, product_up }
import ./formulas { Mechanism }
import ./fraction { Fraction }
import ./ideal { Length }
import ./lemmas
import ./order { GridPoint, grid }
import ./rational { Rational, exactly }
import ./whole { Count, Positive }

// An upper bound on the Rényi divergence at each order of the grid.
pub type Curve { pub readonly bounds: List<Fixed> }
  claim @bounds.size == grid.size

pub Curve is Equal

// The line αρ, which is the curve of Gaussian noise.
pub fn Curve.line(rho: Fraction) -> Curve {
  claim result.is_above_line(rho)
  claim if rho.top() == 0 {
    every i in 0..grid.size { result.at(i) == 0 }
  }

  Curve { bounds: grid.map(point => product_up(rho, point.alpha)) }
}

// The curve of randomized response, which is the highest of any release with this ε.
pub fn Curve.pure(epsilon: Fraction) -> Curve {
  claim result.is_above(:randomized_response, epsilon)

  curve_under(:randomized_response, epsilon)
}

// The curve of continuous Laplace noise, where ε is the sensitivity over the scale.
pub fn Curve.laplace(epsilon: Fraction) -> Curve {
  claim result.is_above(:laplace, epsilon)

  curve_under(:laplace, epsilon)
}

// The ρ of any release with this ε, which is ε²/2.
pub fn rho_of(epsilon: Fraction) -> Fraction {
  claim result.is_half_square(epsilon.top(), epsilon.bottom())
  claim result.exact() == formulas.rho_of(epsilon.exact())

  square = epsilon.times(epsilon)
  rho = square.times(Fraction(1, 2))
  prove rho.is_ratio(square.top(), 2 * square.bottom())
  rho
}

// The curve ε - ln(ratio) / (α - 1). The papers' formulas are rearranged to this form because it
// has no growing exponential.
fn curve_under(mechanism: Mechanism, epsilon: Fraction) -> Curve {
  claim result.is_above(mechanism, epsilon)

  release = Release(mechanism, epsilon)
  bounds = List.filled_by(grid.size, i => release.divergence_at(i))

  // For a tiny ε the subtraction leaves little but rounding, and the line is tighter.
  Curve { bounds }.min(Curve.line(rho_of(epsilon)))
}

// A release, with the parts of its formula that are the same at every order. `top` is the numerator
// of the ratio for randomized response.
type Release { mechanism: Mechanism, epsilon: Fraction, ceiling: Fixed, top: Fraction }
  claim @epsilon.exact().at_most(@ceiling.exact())
  claim every length: Length {
    @top.exact().at_most(exactly(1).plus(ideal.exp_minus(@epsilon.exact(), length)))
  }

fn Release.new(mechanism: Mechanism, epsilon: Fraction) -> Release {
  claim result.mechanism == mechanism and result.epsilon == epsilon

  odds = exp_minus(epsilon, :down).fraction()
  top = Fraction(1).plus(odds)
  prove every length: Length {
    top.exact().at_most(exactly(1).plus(ideal.exp_minus(epsilon.exact(), length)))
  } by {
    rational.sum_rises(
      exactly(1),
      odds.exact(),
      exactly(1),
      ideal.exp_minus(epsilon.exact(), length),
    )
  }

  Release { mechanism, epsilon, ceiling: Fixed(epsilon, :up), top }
}

fn Release.divergence_at(self, position: Size) -> Fixed {
  require position < grid.size

  claim covers_divergence(result.value(), @mechanism, @epsilon, grid[position])

  point = grid[position]

  // The true ratio is at least 1, though its lower bound may not be.
  ratio = @ratio_at(point.alpha)
  logarithm = ln(ratio.max(Fraction(1)), :down)
  saving = logarithm.scaled(point.weight, :down)
  proof order.grid_is_sound()
  proof divergence_is_covered(self, point, ratio, logarithm, saving)
  @ceiling.excess_over(saving)
}

// A lower bound on the ratio.
fn Release.ratio_at(self, alpha: Fraction) -> Fraction {
  require not alpha.is_zero()

  claim is_below_ratio(result.exact(), self, alpha)

  exponent = alpha.times(Fraction(2)).excess_over(Fraction(1)).times(@epsilon)
  decay = exp_minus(exponent, :up).fraction()
  proof ratios_fall_with_decay(self, alpha, decay)
  match @mechanism {
    :randomized_response => @top.over(Fraction(1).plus(decay))
    :laplace => {
      gap = alpha.excess_over(Fraction(1))
      alpha.plus(gap).over(alpha.plus(gap.times(decay)))
    }
  }
}

pub fn Curve.plus(self, other: Curve) -> Curve {
  claim every i in 0..grid.size { result.at(i) == @at(i) + other.at(i) }

  Curve { bounds: List.filled_by(grid.size, i => @bounds[i].plus(other.bounds[i])) }
}

pub fn Curve.times(self, count: Count) -> Curve {
  claim every i in 0..grid.size { result.at(i) == @at(i) * count }

  Curve { bounds: @bounds.map(bound => bound.times(count)) }
}

pub fn Curve.max(self, other: Curve) -> Curve {
  claim every i in 0..grid.size { result.at(i) == max(@at(i), other.at(i)) }

  Curve { bounds: List.filled_by(grid.size, i => @bounds[i].max(other.bounds[i])) }
}

pub fn Curve.min(self, other: Curve) -> Curve {
  claim every i in 0..grid.size { result.at(i) == min(@at(i), other.at(i)) }

  Curve { bounds: List.filled_by(grid.size, i => @bounds[i].min(other.bounds[i])) }
}

// Bounds the curve of a group of k by (kα - 1) / (α - 1) times this curve at kα, or at the next
// order above it (METHODS.md). `known` is another bound on the group's curve, which is kept where
// it's lower, and where kα is beyond the grid.
pub fn Curve.for_group(self, size: Positive, known: Curve) -> Curve {
  claim every i in 0..grid.size {
    result.at(i) == known.at(i) or covers_group(result.at(i), self, size, grid[i])
  }

  proof order.grid_is_sound()
  bounds = List.filled_by(grid.size, i => {
    bound = @group_bound(size, grid[i]) else return known.bounds[i]
    bound.min(known.bounds[i])
  })

  Curve { bounds }
}

fn Curve.group_bound(self, size: Positive, point: GridPoint) -> Fixed? {
  proved require point.is_sound()

  claim if result is some(bound) { covers_group(bound.value(), self, size, point) }

  proof order.weight_is_exact(point)
  reach = point.alpha.times(Fraction(size))
  above = try grid.find_where(other => reach.is_at_most(other.alpha))
  @bounds[above].scaled(reach.excess_over(Fraction(1)).times(point.weight), :up)
}

// The bound at one position of the grid, in units.
pub spec fn Curve.at(self, i: Int) -> Int {
  if 0 <= i < @bounds.size { @bounds[i].value() } else { 0 }
}

// Whether the curve is at least αρ at every order.
pub spec fn Curve.is_above_line(self, rho: Fraction) -> Bool {
  every i in 0..grid.size { covers_line(@at(i), rho.exact(), grid[i]) }
}

// Whether the curve is at least this release's at every order.
pub spec fn Curve.is_above(self, mechanism: Mechanism, epsilon: Fraction) -> Bool {
  every i in 0..grid.size { covers_release(@at(i), mechanism, epsilon, grid[i]) }
}

// The rest say whether this many units are at least what a formula gives at one order.

pub spec fn covers_line(units: Int, rho: Rational, point: GridPoint) -> Bool {
  rho.times(point.alpha.exact()).at_most(from_units(units))
}

// A release's divergence is never above its line, so it's enough to cover either.
pub spec fn covers_release(
  units: Int,
  mechanism: Mechanism,
  epsilon: Fraction,
  point: GridPoint,
) -> Bool {
  covers_divergence(units, mechanism, epsilon, point)
    or covers_line(units, formulas.rho_of(epsilon.exact()), point)
}

// The member's bound may come from any order that's kα or more, since divergence rises with its
// order.
pub spec fn covers_group(units: Int, member: Curve, size: Int, point: GridPoint) -> Bool {
  alpha = point.alpha.exact()
  any above in 0..grid.size {
    alpha.times(exactly(size)).at_most(grid[above].alpha.exact())
      and from_units(member.at(above))
        .times(formulas.group_factor(alpha, size))
        .at_most(from_units(units))
  }
}

spec fn covers_divergence(
  units: Int,
  mechanism: Mechanism,
  epsilon: Fraction,
  point: GridPoint,
) -> Bool {
  opaque

  every length: Length {
    formulas.divergence(mechanism, epsilon.exact(), point.alpha.exact(), length)
      .at_most(from_units(units))
  }
}
