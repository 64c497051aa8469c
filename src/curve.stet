// Rényi curves. The formulas are from Mironov, "Rényi Differential Privacy" (2017), and from Bun
// and Steinke, "Concentrated Differential Privacy" (2016).
import ./elementary { exp_minus, ln }
import ./fixed { Fixed, covers_product, product_up }
import ./fraction { Fraction }
import ./order { grid }
import ./whole { Count, Positive }

// An upper bound on the Rényi divergence at each order of the grid.
pub type Curve { pub readonly bounds: List<Fixed> }
  claim @bounds.size == grid.size

pub Curve is Equal

// The line αρ, which is the curve of Gaussian noise.
pub fn Curve.line(rho: Fraction) -> Curve {
  claim result.is_above_line(rho)

  Curve { bounds: grid.map(point => product_up(rho, point.alpha)) }
}

// The curve of randomized response, which is the highest of any release with this ε.
pub fn Curve.pure(epsilon: Fraction) -> Curve {
  top = Fraction(1).plus(exp_minus(epsilon, :down).fraction())
  curve_under(epsilon, (_, decay) => top.over(Fraction(1).plus(decay)))
}

// The curve of continuous Laplace noise, where ε is the sensitivity over the scale.
pub fn Curve.laplace(epsilon: Fraction) -> Curve {
  curve_under(epsilon, (alpha, decay) => {
    gap = alpha.excess_over(Fraction(1))
    alpha.plus(gap).over(alpha.plus(gap.times(decay)))
  })
}

// The ρ of any release with this ε, which is ε²/2.
pub fn rho_of(epsilon: Fraction) -> Fraction {
  claim result.is_half_square(epsilon.top(), epsilon.bottom())

  square = epsilon.times(epsilon)
  rho = square.times(Fraction(1, 2))
  prove rho.is_ratio(square.top(), 2 * square.bottom())
  rho
}

// The curve ε - ln(ratio) / (α - 1). The papers' formulas are rearranged to this form because it
// has no growing exponential. `ratio` is given α and an upper bound on e^-(2α - 1)ε, and returns a
// lower bound.
fn curve_under(epsilon: Fraction, ratio: fn(Fraction, Fraction) -> Fraction) -> Curve {
  ceiling = Fixed(epsilon, :up)
  bounds = grid.map(point => {
    exponent = point.alpha.times(Fraction(2)).excess_over(Fraction(1)).times(epsilon)

    // The true ratio is at least 1, though its lower bound may not be.
    at_least = ratio(point.alpha, exp_minus(exponent, :up).fraction()).max(Fraction(1))
    ceiling.excess_over(ln(at_least, :down).scaled(point.weight, :down))
  })

  // For a tiny ε the subtraction leaves little but rounding, and the line is tighter.
  Curve { bounds }.min(Curve.line(rho_of(epsilon)))
}

pub fn Curve.plus(self, other: Curve) -> Curve {
  claim every i in 0..grid.size { result.at(i) == @at(i) + other.at(i) }

  Curve { bounds: List.filled_by(grid.size, i => @bounds[i].plus(other.bounds[i])) }
}

pub fn Curve.times(self, count: Count) -> Curve {
  claim every i in 0..grid.size { result.at(i) == @at(i) * count }

  Curve { bounds: @bounds.map(bound => bound.times(count)) }
}

pub fn Curve.max(self, other: Curve) -> Curve {
  claim every i in 0..grid.size { result.at(i) == max(@at(i), other.at(i)) }

  Curve { bounds: List.filled_by(grid.size, i => @bounds[i].max(other.bounds[i])) }
}

pub fn Curve.min(self, other: Curve) -> Curve {
  claim every i in 0..grid.size { result.at(i) == min(@at(i), other.at(i)) }

  Curve { bounds: List.filled_by(grid.size, i => @bounds[i].min(other.bounds[i])) }
}

// Bounds the curve of a group of k by (kα - 1) / (α - 1) times this curve at kα, or at the next
// order above it (METHODS.md). `known` is another bound on the group's curve, which is kept where
// it's lower, and where kα is beyond the grid.
pub fn Curve.for_group(self, size: Positive, known: Curve) -> Curve {
  bounds = List.filled_by(grid.size, i => {
    reach = grid[i].alpha.times(Fraction(size))
    above = grid.find_where(point => reach.is_at_most(point.alpha)) else return known.bounds[i]
    factor = reach.excess_over(Fraction(1)).times(grid[i].weight)
    @bounds[above].scaled(factor, :up).min(known.bounds[i])
  })

  Curve { bounds }
}

// The bound at one position of the grid, in units.
pub spec fn Curve.at(self, i: Int) -> Int {
  if 0 <= i < @bounds.size { @bounds[i].value() } else { 0 }
}

// Whether the curve is at least αρ at every order.
pub spec fn Curve.is_above_line(self, rho: Fraction) -> Bool {
  every i in 0..grid.size { covers_product(@at(i), rho, grid[i].alpha) }
}
