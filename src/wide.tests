import ./precise { DrawnNumber, is_close_above }

fn exp_of(x: Fraction) -> Large { Large.exp(Fixed(x, :up)) }

fn weight_of(chance: Fraction) -> Weight { Weight(chance.numerator, chance.denominator) }

test "a weighted sum of exponentials is just above its precise value" (
  first: DrawnNumber,
  second: DrawnNumber,
  tenfold_chance: DrawnNumber,
) {
  (x, y) = (first.fraction(), second.fraction().times(Fraction(10)))
  chance = tenfold_chance.fraction().over(Fraction(10))
  truth = precise.ln(precise.exp(x).plus(precise.exp(y).times(chance)))
  expect is_close_above(exp_of(x).plus(exp_of(y).times(weight_of(chance))).ln().fraction(), truth)
}

test "ln undoes an exponential that's too long to write out" {
  x = Fraction.parse(each("0", "1e6", "1e30", "1e4000"))
  expect is_close_above(exp_of(x).ln().fraction(), x)
}

test "a tiny weight keeps its digits" {
  tiny = weight_of(Fraction.parse("1e-4000"))
  logarithm = exp_of(Fraction(20_000)).times(tiny.times(tiny).times(Weight.whole(nat(3)))).ln()

  // That's 20,000 - 8,000 ln 10 + ln 3.
  cost = precise.ln(Fraction(10)).times(Fraction(8000))
  truth = Fraction(20_000).excess_over(cost).plus(precise.ln(Fraction(3)))
  expect truth.is_at_most(logarithm.fraction())
  expect logarithm.fraction().is_below(truth.plus(Fraction.parse("1e-13")))
}

test "a huge number doesn't swallow a small one, and adding 0 changes nothing" {
  huge = exp_of(Fraction.parse("1e30"))
  expect huge.plus(exp_of(Fraction(0))).mantissa.units == huge.mantissa.units.add(nat(1))
  expect huge.plus(Large.zero()) == huge and Large.zero().plus(huge) == huge
}

test "halving rounds up" (units: u64, count: u8) {
  x = Fixed { units: Nat.from_u64(units) }
  expect halve(x, nat(count)).units == divide(x.units, nat(1).shl(count), :up)
}

test "a sum doesn't step back where an exponential takes one more doubling" {
  seam = nat(ln_two).mul(nat(each(1, 2, 3, 64, 1_000_000)))
  sums = List.filled_by(8, step => {
    x = Fixed { units: excess(seam.add(nat(step)), nat(4)) }
    Large.exp(x).times(weight_of(Fraction(1, 3))).plus(exp_of(Fraction(1))).ln()
  })

  for i in 1..sums.size { expect sums[i].max(sums[i - 1]) == sums[i] }
}
