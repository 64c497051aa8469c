import ./precise { DrawnNumber, is_close_above }

test "a sampled ε is just above its formula, and never above ε" (
  tenth_of_epsilon: DrawnNumber,
  tenfold_rate: DrawnNumber,
) {
  epsilon = tenth_of_epsilon.fraction().times(Fraction(10))
  rare = tenfold_rate.fraction().over(Fraction(10))
  for rate in [rare, Fraction(1, 2), Fraction(1).excess_over(rare)] {
    growth = precise.exp(epsilon).excess_over(Fraction(1))
    sampled = sampled_epsilon(epsilon, rate)
    expect is_close_above(sampled, precise.ln(Fraction(1).plus(rate.times(growth))))
    expect sampled.is_at_most(epsilon)
  }
}

test "an enormous ε falls by ln(1/q), to 12 places" {
  (epsilon, zeros) = (Fraction.parse(each("20000", "1e15", "1e4000")), each(1, 4000))
  saving = epsilon.excess_over(sampled_epsilon(epsilon, Fraction.parse("1e-{zeros}")))
  truth = precise.ln(Fraction(10)).times(Fraction(zeros))
  expect saving.is_at_most(truth) and truth.is_below(saving.plus(Fraction.parse("1e-12")))
}

test "a tiny rate doesn't make ε vanish" {
  sampled = sampled_epsilon(Fraction(each(1, 1000)), Fraction.parse("1e-4000"))
  expect not sampled.is_zero() and sampled.is_below(Fraction.parse("1e-17"))
}

test "a sampled ε doesn't step back at the split" {
  (rate, step) = (Fraction(1, 3), Fraction.parse("5e-19"))
  var epsilon = Fraction(44).excess_over(step.times(Fraction(10)))
  for _ in 0..20 {
    expect sampled_epsilon(epsilon, rate).is_at_most(sampled_epsilon(epsilon.plus(step), rate))
    epsilon = epsilon.plus(step)
  }
}
