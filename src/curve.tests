import ./order { Order }
import ./precise { DrawnNumber, is_close_above }

// Each row has ε, an order, and the divergences of Laplace noise and of randomized response.
// They're from Python's mpmath, which integrated or summed the definition, without the closed
// forms.
const divergences: List<(Text, Order, Text, Text)> = [
  ("1e-6", 1.01, "5.0499983166670789990893007e-13", "5.0499999999995706658333334e-13"),
  ("1e-6", 2, "9.9999966666641666691666672e-13", "9.9999999999958333333333359e-13"),
  ("1e-6", 12, "5.999997999868500105504598e-12", "5.9999999998675000000046728e-12"),
  ("1e-6", 4096, "2.0479935921387319857567715e-9", "2.0479942748004771734956833e-9"),
  ("0.1", 1.01, "0.0048857137092273487714854071", "0.0050457110344540491316083313"),
  ("0.1", 2, "0.0096442078403446747134462801", "0.0099585843949562239844893273"),
  ("0.1", 12, "0.048848667304712549046924013", "0.050104436774944731624166277"),
  ("0.1", 4096, "0.099830763100660254376758083", "0.099842638178248212235694725"),
  ("1", 1.01, "0.37115922868905697467766388", "0.46603725833698675298211976"),
  ("1", 2, "0.61912362999859288339978854", "0.73532566405551922470993042"),
  ("1", 12, "0.94085567581390162267052724", "0.97152166478039963293297801"),
  ("1", 4096, "0.99983076310066025437675808", "0.99992350141940946939339463"),
  ("30", 1.01, "29.014770355698887829469832", "29.99999999999577794940264"),
  ("30", 2, "29.594534891891835618021987", "29.999999999999906423770312"),
  ("30", 12, "29.940855675805350056311178", "29.999999999999991493070028"),
  ("30", 4096, "29.999830763100660254376758", "29.999999999999999977148662"),
]

fn Curve.at_order(self, order: Order) -> Fraction {
  @bounds[grid.find_where(point => point.order == order) else panic("no such order")].fraction()
}

test "each curve is just above the true divergence" {
  margin = Fraction.parse("1e-14")
  for (written, order, laplace, pure) in divergences {
    epsilon = Fraction.parse(written)
    expect is_close_above(Curve.laplace(epsilon).at_order(order), Fraction.parse(laplace), margin)
    expect is_close_above(Curve.pure(epsilon).at_order(order), Fraction.parse(pure), margin)
  }
}

// The formulas of METHODS.md, with e^((α - 1)ε) taken out of each logarithm.
fn expect_curves_above_formulas(epsilon: Fraction, positions: [Int]) {
  (laplace, pure) = (Curve.laplace(epsilon), Curve.pure(epsilon))
  for i in positions {
    (alpha, gap) = (grid[i].alpha, grid[i].alpha.excess_over(Fraction(1)))
    decay = precise.exp_minus(alpha.plus(gap).times(epsilon))
    laplace_ratio = alpha.plus(gap).over(alpha.plus(gap.times(decay)))
    pure_ratio = Fraction(1).plus(precise.exp_minus(epsilon)).over(Fraction(1).plus(decay))
    for (curve, ratio) in [(laplace, laplace_ratio), (pure, pure_ratio)] {
      truth = epsilon.excess_over(precise.ln(ratio).over(gap))
      expect is_close_above(curve.bounds[i].fraction(), truth)
    }
  }
}

test "each curve is just above its formula at every order" {
  epsilon = Fraction.parse(each("1/7000", "0.05", "1", "7/3", "20", "41", "45"))
  expect_curves_above_formulas(epsilon, List.filled_by(grid.size, i => i))
}

test "each curve is just above its formula for any ε" (drawn: DrawnNumber, pick: u16) {
  // The lowest order is always tried, since it magnifies an error the most.
  expect_curves_above_formulas(drawn.fraction().times(Fraction(5)), [0, Int(pick) % grid.size])
}

test "a line is exact where it can be, and otherwise rounded up" {
  line = Curve.line(Fraction(1, 3))
  expect line.at_order(12) == Fraction(4)
  expect line.at_order(4) == Fraction.parse("1.333333333333333334")
}

test "no loss has a curve of zeros" {
  zeros = Curve.line(Fraction(0))
  expect zeros.bounds.all(bound => bound == Fixed.zero())
  expect Curve.laplace(Fraction(0)) == zeros and Curve.pure(Fraction(0)) == zeros
}

test "an extreme ε neither vanishes nor overflows" {
  epsilon = Fraction.parse(each("1e-400", "1e400"))
  for curve in [Curve.laplace(epsilon), Curve.pure(epsilon)] {
    for bound in curve.bounds {
      expect epsilon.excess_over(Fraction(1)).is_below(bound.fraction())
      expect bound.fraction().is_at_most(epsilon.rounded_up(18))
    }
  }
}

test "a pure curve doesn't step back where its arithmetic changes scale" {
  // An exponential takes one more halving at 1, 2 and 16, and is cut off at 21 or 42.
  step = Fraction.parse("1e-18")
  var epsilon = Fraction(each(1, 2, 16, 21, 42)).excess_over(step.times(Fraction(4)))
  for _ in 0..8 {
    (curve, next) = (Curve.pure(epsilon), Curve.pure(epsilon.plus(step)))
    expect curve.max(next) == next
    epsilon = epsilon.plus(step)
  }
}

test "curves combine order by order" {
  line = Curve.line(Fraction(1, 100))
  bent = Curve.laplace(Fraction(1))
  expect bent.plus(bent).plus(bent) == bent.times(3)
  expect line.max(bent).at_order(2) == bent.at_order(2)
  expect line.max(bent).at_order(4096) == line.at_order(4096)
  expect line.max(bent).plus(line.min(bent)) == line.plus(bent)
}

type Hundredths = Int where 1 <= it <= 1000
type GroupSize = Int where 2 <= it <= 50

test "a group's curve covers that of an answer which moves as many times further" (
  hundredths: Hundredths,
  size: GroupSize,
) {
  single = Fraction(hundredths, 100)
  together = single.times(Fraction(size))
  no_help = Curve.line(Fraction(1_000_000))
  pairs = [
    (Curve.pure(single), Curve.pure(together)),
    (Curve.laplace(single), Curve.laplace(together)),
    (Curve.line(rho_of(single)), Curve.line(rho_of(together))),
  ]

  for (curve, truth) in pairs { expect curve.for_group(size, no_help).min(truth) == truth }
}

test "a group's curve is its rule's exact value, rounded up" (
  hundredths: Hundredths,
  size: GroupSize,
) {
  member = Curve.laplace(Fraction(hundredths, 100))
  no_help = Curve.line(Fraction(1_000_000))
  group = member.for_group(size, no_help)
  for point in grid {
    reach = point.alpha.times(Fraction(size))
    factor = reach.excess_over(Fraction(1)).over(point.alpha.excess_over(Fraction(1)))
    expected = if grid.first_where(other => other.order >= point.order * size) is some(above) {
      member.at_order(above.order).times(factor).rounded_up(18)
    } else {
      no_help.at_order(point.order)
    }

    expect group.at_order(point.order) == expected
  }
}

// Each row has ρ, a rate, an order, and the sampled divergence of METHODS.md, from Python's mpmath.
const sampled_divergences: List<(Text, Text, Order, Text)> = [
  ("1/8", "1/100", 1.01, "0.0000284021383242248473506636153938"),
  ("1/8", "1/100", 2, "0.0000284021383242248473506636153938"),
  ("1/8", "1/100", 2.75, "0.0000406869752760477791225619025075"),
  ("1/8", "1/100", 18, "0.000269131043865787221643182508325"),
  ("1/8", "1/100", 36, "0.000590371330804433999647158347793"),
  ("1/8", "1/100", 256, "27.3767703230864651364030918009"),
  ("1/2000", "0.3", 1.5, "0.0000900409611947356070517851471914"),
  ("1/2000", "0.3", 7.5, "0.000339782994765802791946215761488"),
  ("1/2000", "0.3", 72, "0.00329338317829186234672192550384"),
  ("1/2000", "0.3", 256, "0.0122027013277198003038247994879"),
  ("50", "1e-300", 14, "9.24361752489525516131308342444e-250"),
  ("50", "1e-300", 16, "63.172770241905381114242734501"),
  ("50", "1e-300", 256, "12106.5155484629697704604637501"),
  ("1e12", "0.999", 2, "1999999999999.99799899933283293"),
  ("1e12", "0.999", 256, "255999999999999.998995576135697"),
]

test "a sampled line is just above its formula" {
  for (rho, rate, order, truth) in sampled_divergences {
    sampled = Curve.line(Fraction.parse(rho)).sampled(Fraction.parse(rate))
    expect is_close_above(sampled.at_order(order), Fraction.parse(truth))
  }
}

test "a sampled curve keeps its old value where that's lower, and beyond order 256" {
  line = Curve.line(Fraction(1))
  sampled = line.sampled(Fraction(9, 10))
  expect sampled.min(line) == sampled
  expect sampled.at_order(1.01) == line.at_order(1.01)
  expect sampled.at_order(256).is_below(line.at_order(256))
  expect sampled.at_order(288) == line.at_order(288)
}

// K′(n) as METHODS.md gives it, in floats. `held` pairs each whole order with its K, from 0 up.
fn model_cumulant(held: [(Int, F64)], rate: F64, n: Int) -> F64 {
  var exponents = List<F64>(), ways = 1.0
  for j in 0..=n {
    (low, start) = held.last_where(((order, _)) => order <= j) else panic("no order is below")
    (high, end) = held.first_where(((order, _)) => order >= j) else panic("no order is above")
    cumulant = if low == high {
      start
    } else {
      start + (end - start) * F64(j - low) / F64(high - low)
    }

    exponents.push(ways.ln() + F64(j) * rate.ln() + F64(n - j) * (1.0 - rate).ln() + cumulant)
    ways *= F64(n - j) / F64(j + 1)
  }

  largest = exponents.max() else panic("a sum has no terms")
  largest + exponents.sum(exponent => (exponent - largest).exp()).ln()
}

test "a sampled curve follows a model at every order" (
  hundredths: Hundredths,
  sigma: Hundredths,
  odds: Hundredths,
) {
  curve = Curve.laplace(Fraction(hundredths, 100)).max(Curve.line(rho_of(Fraction(1, sigma))))
  unsampled = curve.bounds.map(bound => bound.fraction().to_float_up())
  var held: List<(Int, F64)> = [(0, 0.0), (1, 0.0)]
  for i, point in grid {
    if point.order.units % 100 == 0 {
      held.push((point.order.units / 100, (F64(point.order) - 1.0) * unsampled[i]))
    }
  }

  (sampled, rate) = (curve.sampled(Fraction(odds, 1001)), F64(odds) / 1001.0)
  for i, point in grid {
    if point.order > 256 { break }
    (below, alpha) = (point.order.units / 100, F64(point.order))
    (low, high) = (model_cumulant(held, rate, below), model_cumulant(held, rate, below + 1))
    expected = min((low + (high - low) * (alpha - F64(below))) / (alpha - 1.0), unsampled[i])
    expect (sampled.bounds[i].fraction().to_float_up() - expected).abs()
      < 1e-13 * max(expected, 1.0)
  }
}
