// How sampling lowers a curve. The formula is from Steinke, "Composition of Differential Privacy &
// Privacy Amplification by Subsampling" (2022). It's in terms of K(α) = (α - 1) D(α), which is
// called the *cumulant*.
part of curve

// The highest order that has a sampled bound.
const last_sampled_order = 256

// Bounds the curve of the same releases on a sample, at a rate that's strictly between 0 and 1.
// Each order keeps its old value where that's lower. A higher curve never gives a lower one.
pub fn Curve.sampled(self, rate: Fraction) -> Curve {
  proved require 0 < rate.top() < rate.bottom()

  claim every i in 0..grid.size { result.at(i) == @sampled_at(i, rate) }
  claim every i in 0..grid.size {
    result.at(i) == @at(i) or covers_sample(result.at(i), self, rate, grid[i])
  } by {
    sample_is_covered(self, rate, i)
  }

  moments = List.filled_by(last_sampled_order + 1, j => @moment(j))
  prove parts_of(moments) == @moments()
  bounds = List.filled_by(grid.size, i => {
    bound = sampled_bound(moments, rate, grid[i]) else return @bounds[i]
    bound.min(@bounds[i])
  })

  Curve { bounds }
}

// Bounds a sample's D(α) from each e^K(j), or returns none beyond the last order.
fn sampled_bound(moments: [Large], rate: Fraction, point: GridPoint) -> Fixed? {
  claim (result is none) == (point.order.units > 100 * last_sampled_order)
  claim if result is some(bound) {
    bound.value() == sampled_units(parts_of(moments), rate, point)
  }

  if point.order.units > 100 * last_sampled_order { return none }

  (below, hundredths) = (point.order.units / 100, point.order.units % 100)
  low = ln_mean(moments, rate, below).fraction()
  high = if hundredths == 0 { copy low } else { ln_mean(moments, rate, below + 1).fraction() }
  bound = between(low, high, Fraction(hundredths, 100)).times(point.weight)
  proof fixed.units_above_agree(bound)
  Fixed(bound, :up)
}

// Bounds e^K(j).
fn Curve.moment(self, j: Size) -> Large {
  claim result.parts() == exp_parts(units_above(@exact_cumulant(j)))

  cumulant = @cumulant(j)
  proof fixed.units_above_agree(cumulant)
  Large.exp(Fixed(cumulant, :up))
}

// K(j), which is on the line between the held orders on either side if j isn't held.
fn Curve.cumulant(self, j: Size) -> Fraction {
  claim result.exact() == @exact_cumulant(j)

  if j <= 1 { return Fraction(0) }

  above = grid.find_where(point => point.order.units > 100 * j) else panic("no order is above {j}")
  (start, end) = (grid[above - 1].order.units, grid[above].order.units)
  proportion = Fraction(100 * j - start, end - start)
  between(@held_cumulant(above - 1), @held_cumulant(above), proportion)
}

fn Curve.held_cumulant(self, position: Size) -> Fraction {
  claim result.exact() == @cumulant_at(position)

  @bounds[position].fraction().times(grid[position].alpha.excess_over(Fraction(1)))
}

// The number that's this proportion of the way from `start` to `end`.
fn between(start: Fraction, end: Fraction, proportion: Fraction) -> Fraction {
  claim result.exact() == formulas.between(start.exact(), end.exact(), proportion.exact())

  start.times(Fraction(1).excess_over(proportion)).plus(end.times(proportion))
}

// Whether this many units are at least a sample's exact D(α), at an order that has one.
pub spec fn covers_sample(units: Int, original: Curve, rate: Fraction, point: GridPoint) -> Bool {
  opaque

  point.order.units <= 100 * last_sampled_order and every length: Length {
    formulas.sampled_divergence(original.cumulants(), rate.exact(), point.order.units, length)
      .at_most(from_units(units))
  }
}

spec fn Curve.cumulants(self) -> [Rational] {
  opaque

  claim result.size == last_sampled_order + 1
  claim every j in 0..result.size { result[j] == @exact_cumulant(j) }

  range_list(0, last_sampled_order + 1).map(j => @exact_cumulant(j))
}

spec fn Curve.exact_cumulant(self, j: Int) -> Rational {
  opaque

  if j <= 1 { return exactly(0) }
  above = grid.find_where(point => point.order.units > 100 * j) else return exactly(0)
  if above == 0 { return exactly(0) }
  (start, end) = (grid[above - 1].order.units, grid[above].order.units)
  formulas.between(
    @cumulant_at(above - 1),
    @cumulant_at(above),
    ratio_of(100 * j - start, end - start),
  )
}

spec fn Curve.cumulant_at(self, position: Int) -> Rational {
  point = grid.get(position) else return exactly(0)
  from_units(@at(position)).times(formulas.gap(point.alpha.exact()))
}

// What `Curve.sampled` works out, for claims.

pub spec fn Curve.sampled_at(self, i: Int, rate: Fraction) -> Int {
  opaque

  claim result <= @at(i)

  point = grid.get(i) else return @at(i)
  if point.order.units > 100 * last_sampled_order { return @at(i) }
  min(sampled_units(@moments(), rate, point), @at(i))
}

spec fn Curve.moments(self) -> [LargeParts] {
  opaque

  claim result.size == last_sampled_order + 1
  claim every j in 0..result.size { result[j] == exp_parts(units_above(@exact_cumulant(j))) }

  @cumulants().map(cumulant => exp_parts(units_above(cumulant)))
}

spec fn sampled_units(moments: [LargeParts], rate: Fraction, point: GridPoint) -> Int {
  low = from_units(ln_mean_units(moments, rate, point.order.units / 100))
  high = from_units(ln_mean_units(moments, rate, (point.order.units + 99) / 100))
  units_above(divergence_between(low, high, point))
}

spec fn divergence_between(low: Rational, high: Rational, point: GridPoint) -> Rational {
  formulas.between(low, high, ratio_of(point.order.units % 100, 100)).times(point.weight.exact())
}
