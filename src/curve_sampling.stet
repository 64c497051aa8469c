// How sampling lowers a curve. The formula is from Steinke, "Composition of Differential Privacy &
// Privacy Amplification by Subsampling" (2022). It's in terms of K(α) = (α - 1) D(α), which is
// called the *cumulant*.
part of curve

// The highest order that has a sampled bound.
const last_sampled_order = 256

// Bounds the curve of the same releases on a sample, at a rate that's strictly between 0 and 1.
// Each order keeps its old value where that's lower. A higher curve never gives a lower one.
pub fn Curve.sampled(self, rate: Fraction) -> Curve {
  claim every i in 0..grid.size { result.at(i) <= @at(i) }

  moments = List.filled_by(last_sampled_order + 1, j => Large.exp(Fixed(@cumulant(j), :up)))
  bounds = List.filled_by(grid.size, i => {
    bound = sampled_bound(moments, rate, grid[i]) else return @bounds[i]
    bound.min(@bounds[i])
  })

  Curve { bounds }
}

// Bounds a sample's D(α) from each e^K(j), or returns none beyond the last order.
fn sampled_bound(moments: [Large], rate: Fraction, point: GridPoint) -> Fixed? {
  if point.order.units > 100 * last_sampled_order { return none }

  (below, hundredths) = (point.order.units / 100, point.order.units % 100)
  low = ln_mean(moments, rate, below).fraction()
  high = if hundredths == 0 { copy low } else { ln_mean(moments, rate, below + 1).fraction() }
  Fixed(between(low, high, Fraction(hundredths, 100)).times(point.weight), :up)
}

// K(j), which is on the line between the held orders on either side if j isn't held.
fn Curve.cumulant(self, j: Size) -> Fraction {
  if j <= 1 { return Fraction(0) }

  above = grid.find_where(point => point.order.units > 100 * j) else panic("no order is above {j}")
  (start, end) = (grid[above - 1].order.units, grid[above].order.units)
  share = Fraction(100 * j - start, end - start)
  between(@held_cumulant(above - 1), @held_cumulant(above), share)
}

fn Curve.held_cumulant(self, position: Size) -> Fraction {
  @bounds[position].fraction().over(grid[position].weight)
}

// The number that's this share of the way from `start` to `end`.
fn between(start: Fraction, end: Fraction, share: Fraction) -> Fraction {
  start.times(Fraction(1).excess_over(share)).plus(end.times(share))
}
