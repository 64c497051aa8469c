// The proofs that `ln_mean` is at least its exact formula, and never falls as a value rises.
part of binomial

pub proof fn ln_mean_is_bounded(
  values: [LargeParts],
  truths: [Rational],
  rate: Fraction,
  n: Int,
  length: Length,
) {
  require rate.top() <= rate.bottom(), are_above(values, truths)

  claim ideal.ln(formulas.binomial_sum(truths, rate.exact(), n, n + 1), length)
    .at_most(from_units(ln_mean_units(values, rate, n)))

  truth = formulas.binomial_sum(truths, rate.exact(), n, n + 1)
  sum_is_bounded(values, truths, rate, n, n + 1)
  wide.ln_is_bounded(sum_parts(values, rate, n, n + 1), truth, length)
}

pub spec fn are_above(values: [LargeParts], truths: [Rational]) -> Bool {
  values.size == truths.size and every j in 0..values.size { truths[j].at_most(values[j].exact()) }
}

// The same for one draw, where the sum is x (1 - q) + y q.
pub proof fn single_draw_is_bounded(
  missed: LargeParts,
  drawn: LargeParts,
  x: Rational,
  y: Rational,
  rate: Fraction,
  length: Length,
) {
  spec (q, rest) = (rate.exact(), formulas.complement(rate.exact()))

  require rate.top() <= rate.bottom(), x.at_most(missed.exact()), y.at_most(drawn.exact())

  claim ideal.ln(x.times(rest).plus(y.times(q)), length)
    .at_most(from_units(ln_mean_units([missed, drawn], rate, 1)))

  single_chances(rate.top(), rate.bottom())
  prove exactly(0).plus(x.times(rest)) == x.times(rest) by {
    rational.sum_rule(0, 1, x.top * rest.top, x.bottom * rest.bottom)
  }

  prove formulas.binomial_sum([x, y], q, 1, 2) == x.times(rest).plus(y.times(q))

  sum_is_bounded([missed, drawn], [x, y], rate, 1, 2)
  wide.ln_is_bounded(sum_parts([missed, drawn], rate, 1, 2), x.times(rest).plus(y.times(q)), length)
}

proof fn single_chances(top: Int, bottom: Int) {
  spec rate = ratio_of(top, bottom)

  require 0 <= top <= bottom, bottom > 0

  claim formulas.binomial_chance(rate, 1, 0) == formulas.complement(rate)
  claim formulas.binomial_chance(rate, 1, 1) == rate

  rational.excess_rule(1, 1, top, bottom)
  rational.product_rule(1, 1, top, bottom)
  rational.product_rule(1, 1, bottom - top, bottom)
}

proof fn sum_is_bounded(
  values: [LargeParts],
  truths: [Rational],
  rate: Fraction,
  n: Int,
  count: Int,
) {
  require rate.top() <= rate.bottom(), are_above(values, truths)
  decreases count

  claim formulas.binomial_sum(truths, rate.exact(), n, count)
    .at_most(sum_parts(values, rate, n, count).exact())

  j = count - 1
  if not 0 <= j < values.size { return }
  (weight, chance) = (weight_parts(rate, n, j), formulas.binomial_chance(rate.exact(), n, j))
  sum_is_bounded(values, truths, rate, n, j)
  weight_is_bounded(rate, n, j)
  wide.product_is_bounded(values[j], weight, truths[j], chance)
  wide.sum_is_bounded(
    sum_parts(values, rate, n, j),
    values[j].times(weight),
    formulas.binomial_sum(truths, rate.exact(), n, j),
    truths[j].times(chance),
  )
}

proof fn weight_is_bounded(rate: Fraction, n: Int, j: Int) {
  require rate.top() <= rate.bottom()

  claim formulas.binomial_chance(rate.exact(), n, j).at_most(weight_parts(rate, n, j).exact())

  (top, bottom, ways) = (rate.top(), rate.bottom(), choose(n, j))
  (drawn, true_drawn) =
    (power_parts(chance_parts(top, bottom), j), formulas.raised(rate.exact(), j))
  rational.excess_rule(1, 1, top, bottom)
  power_is_bounded(top, bottom, j)
  power_is_bounded(bottom - top, bottom, n - j)
  wide.weights_multiply(whole_parts(ways), drawn, exactly(ways), true_drawn)
}

proof fn power_is_bounded(top: Int, bottom: Int, exponent: Int) {
  spec (chance, truth) = (chance_parts(top, bottom), ratio_of(top, bottom))

  require top >= 0, bottom > 0
  decreases exponent

  claim formulas.raised(truth, exponent).at_most(power_parts(chance, exponent).exact())

  if exponent <= 0 { return }
  power_is_bounded(top, bottom, exponent - 1)
  wide.chance_is_bounded(top, bottom)
  wide.weights_multiply(
    power_parts(chance, exponent - 1),
    chance,
    formulas.raised(truth, exponent - 1),
    truth,
  )
}

proof fn ways_follow_the_last(n: Int, j: Int) {
  require n >= 0, j >= 0
  decreases n

  claim choose(n, j + 1) * (j + 1) == choose(n, j) * (n - j)

  if n == 0 { return }
  ways_follow_the_last(n - 1, j)
  if j > 0 { ways_follow_the_last(n - 1, j - 1) }
}

pub proof fn ln_mean_never_falls(low: [LargeParts], high: [LargeParts], rate: Fraction, n: Int) {
  require are_in_order(low, high)

  claim ln_mean_units(low, rate, n) <= ln_mean_units(high, rate, n)

  sum_never_falls(low, high, rate, n, n + 1)
  wide.ln_never_falls(sum_parts(low, rate, n, n + 1), sum_parts(high, rate, n, n + 1))
}

pub spec fn are_in_order(low: [LargeParts], high: [LargeParts]) -> Bool {
  low.size == high.size and every j in 0..low.size { low[j].at_most(high[j]) }
}

proof fn sum_never_falls(
  low: [LargeParts],
  high: [LargeParts],
  rate: Fraction,
  n: Int,
  count: Int,
) {
  require are_in_order(low, high)
  decreases count

  claim sum_parts(low, rate, n, count).at_most(sum_parts(high, rate, n, count))

  j = count - 1
  if not 0 <= j < low.size { return }
  weight = weight_parts(rate, n, j)
  sum_never_falls(low, high, rate, n, j)
  wide.product_never_falls(low[j], high[j], weight)
  wide.sum_never_falls(
    sum_parts(low, rate, n, j),
    low[j].times(weight),
    sum_parts(high, rate, n, j),
    high[j].times(weight),
  )
}
