// Turns bounds on Rényi divergence into an ε. Each takes `surprise`, an upper bound on ln(1/δ) for
// the δ that the conversion may use.
import ./elementary { ln, sqrt_up }
import ./fixed { Fixed, one }
import ./fraction { Fraction }
import ./order { GridPoint, grid }

// ε = ρ + 2 √(ρ ln(1/δ)), from proposition 1.3 of Bun and Steinke (2016). It's the tighter of the
// two only if the best order is beyond the ends of the grid.
pub fn concentrated_epsilon(rho: Fraction, surprise: Fixed) -> Fixed {
  root = Fixed { units: sqrt_up(surprise.times(one).scaled(rho, :up).units) }
  Fixed(rho, :up).plus(root.times(2))
}

// ε = divergence + ln(1/δ) / (α - 1) - discount, from proposition 12 of Canonne, Kamath and
// Steinke, "The Discrete Gaussian for Differential Privacy" (2020). If that's negative, ε = 0 holds
// too.
pub fn renyi_epsilon(position: Size, divergence: Fixed, surprise: Fixed) -> Fixed {
  require position < grid.size

  divergence.plus(surprise.scaled(grid[position].weight, :up)).excess_over(discounts[position])
}

const discounts: List<Fixed> = grid.map(discount)

// ln(α / (α - 1)) + ln α / (α - 1). It's subtracted, so it's rounded down.
fn discount(point: GridPoint) -> Fixed {
  ln(point.alpha.times(point.weight), :down)
    .plus(ln(point.alpha, :down).scaled(point.weight, :down))
}
