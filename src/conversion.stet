// Turns bounds on Rényi divergence into an ε. The price of doing so grows with ln(1/δ), which is
// called the *surprise* here.

part lemmas/conversion

import ./elementary { ln, ln_units, root_up, sqrt_up }
import ./fixed { Fixed, from_units, one, units_above, units_of }
import ./formulas
import ./fraction { Fraction }
import ./ideal { Length }
import ./order { GridPoint, grid }
import ./ratio { Ratio }
import ./rational { Rational, exactly, ratio_of }
import ./whole { nat, quotient }

// Bounds ln(1/δ), where δ is what's left of `asked` after `spent`.
pub fn surprise_at(asked: Ratio, spent: Ratio) -> Fixed {
  proved require not asked.exact().at_most(spent.exact()), asked.exact().top < asked.exact().bottom

  claim result.value() == surprise_units(asked.exact(), spent.exact())

  odds = Fixed { units: asked.reciprocal_of_excess(spent).multiple_up(nat(one)) }
  exact = odds.fraction()
  prove odds.value() == units_above(asked.exact().excess_over(spent.exact()).reciprocal())
  ln(exact, :up)
}

// ε = ρ + 2 √(ρ ln(1/δ)), from proposition 1.3 of Bun and Steinke (2016). It's the tighter of the
// two only if the best order is beyond the ends of the grid, or rounding has piled up in the curve.
pub fn concentrated_epsilon(rho: Ratio, surprise: Fixed) -> Fixed {
  claim result.value() == concentrated_units(rho.exact(), surprise.value())

  root = Fixed { units: sqrt_up(rho.multiple_up(surprise.times(one).units)) }
  Fixed { units: rho.multiple_up(nat(one)) }.plus(root.times(2))
}

// ε = divergence + ln(1/δ) / (α - 1) - discount, from proposition 12 of Canonne, Kamath and
// Steinke, "The Discrete Gaussian for Differential Privacy" (2020). If that's negative, ε = 0 holds
// too.
pub fn renyi_epsilon(position: Size, divergence: Fixed, surprise: Fixed) -> Fixed {
  require position < grid.size

  claim result.value() == renyi_units(position, divergence.value(), surprise.value())

  divergence.plus(surprise.scaled(grid[position].weight, :up)).excess_over(discounts[position])
}

const discounts: List<Fixed> = grid.map(discount)

// ln(α / (α - 1)) + ln α / (α - 1). It's subtracted, so it's rounded down.
fn discount(point: GridPoint) -> Fixed {
  claim result.value() == discount_units(point)

  ln(point.alpha.times(point.weight), :down)
    .plus(ln(point.alpha, :down).scaled(point.weight, :down))
}

// What those functions return, in a Fixed's units, for claims.

pub spec fn surprise_units(asked: Rational, spent: Rational) -> Int {
  opaque

  claim result >= 0

  ln_units(units_above(asked.excess_over(spent).reciprocal()), :up)
}

pub spec fn concentrated_units(rho: Rational, surprise: Int) -> Int {
  opaque

  units_above(rho) + 2 * root_up(quotient(surprise * one * rho.top, rho.bottom, :up))
}

pub spec fn renyi_units(position: Int, divergence: Int, surprise: Int) -> Int {
  opaque

  point = grid.get(position) else return 0
  saving = discounts.get(position) else return 0
  price = quotient(surprise * point.weight.top(), point.weight.bottom(), :up)
  max(divergence + price - saving.value(), 0)
}

spec fn discount_units(point: GridPoint) -> Int {
  opaque

  (alpha, weight) = (point.alpha, point.weight)
  proportion = quotient(one * (alpha.top() * weight.top()), alpha.bottom() * weight.bottom(), :down)
  ln_alpha = ln_units(units_of(alpha, :down), :down)
  ln_units(proportion, :down) + quotient(ln_alpha * weight.top(), weight.bottom(), :down)
}
