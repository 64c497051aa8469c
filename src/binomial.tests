import ./precise { DrawnNumber, is_close_above }

type Draws = Int where 1 <= it <= 256

// By the binomial theorem, the mean of e^jx is (1 - q + q e^x)^n.
test "the mean of an exponential's powers is just above its closed form" (
  step: DrawnNumber,
  tenfold_rate: DrawnNumber,
  n: Draws,
) {
  x = Fixed(step.fraction(), :up)
  values = List.filled_by(n + 1, j => Large.exp(x.times(j)))
  rare = tenfold_rate.fraction().over(Fraction(10))
  for rate in [rare, Fraction(1).excess_over(rare)] {
    single = Fraction(1).excess_over(rate).plus(rate.times(precise.exp(x.fraction())))
    truth = precise.ln(single).times(Fraction(n))
    expect is_close_above(ln_mean(values, rate, n).fraction(), truth)
  }
}

test "a huge value outweighs its tiny chance" {
  var values = List.filled(256, Large.exp(Fixed.zero()))
  values.push(Large.exp(Fixed(Fraction(10_000_000), :up)))
  truth = Fraction(10_000_000).excess_over(precise.ln(Fraction(10)).times(Fraction(4000 * 256)))
  expect is_close_above(ln_mean(values, Fraction.parse("1e-4000"), 256).fraction(), truth)
}
