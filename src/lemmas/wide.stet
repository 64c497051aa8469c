// The proofs that each step bounds its exact result, and never falls as its inputs rise.
part of wide

// First, each step is at least its exact result.

pub proof fn chance_is_bounded(top: Int, bottom: Int) {
  require top >= 0, bottom > 0

  claim ratio_of(top, bottom).at_most(chance_parts(top, bottom).exact())

  parts = chance_parts(top, bottom)
  rational.order_rule(top, bottom, parts.mantissa, one * two_to(parts.halvings))
}

pub proof fn whole_is_bounded(count: Int) {
  require count >= 0

  claim exactly(count).at_most(whole_parts(count).exact())
}

pub proof fn weights_multiply(a: WeightParts, b: WeightParts, x: Rational, y: Rational) {
  require x.at_most(a.exact()), y.at_most(b.exact())

  claim x.times(y).at_most(a.times(b).exact())

  (left, right, top) = (two_to(a.halvings), two_to(b.halvings), a.mantissa * b.mantissa)
  rounded = quotient(top, one, :up)
  big.exponents_add(2, a.halvings, b.halvings)
  prove a.times(b).exact() == ratio_of(rounded, one * (left * right))
  rational.product_rises(x, y, a.exact(), b.exact())
  rational.product_rule(a.mantissa, one * left, b.mantissa, one * right)
  whole.product_grows(top, left * right, rounded * one, left * right)
  rational.order_rule(top, one * left * (one * right), rounded, one * (left * right))
}

pub proof fn exp_is_bounded(x: Int, length: Length) {
  require x >= 0
  decreases x

  claim ideal.exp(from_units(x), length).at_most(exp_parts(x).exact())

  if x < ln_two {
    elementary.exp_is_bounded(x, length, :up)
    return
  }

  less = x - ln_two
  (half, two) = (ideal.exp(from_units(less), length), ideal.exp(from_units(ln_two), length))
  exp_is_bounded(less, length)
  exp_doubles(less)
  elementary.exp_is_bounded(ln_two, length, :up)
  prove exp_units(ln_two, :up) == 2 * one  // So each step of ln 2 at most doubles e^x.
  ideal.product_covers_short_series(less, ln_two, one, length)
  unfold exp_parts(less).exact()
  fixed.bounds_multiply(exp_parts(less).units(), 2 * one, half, two, :up)
}

proof fn exp_doubles(x: Int) {
  require x >= 0

  claim exp_parts(x + ln_two).units() == 2 * exp_parts(x).units()
}

pub proof fn product_is_bounded(a: LargeParts, weight: WeightParts, x: Rational, y: Rational) {
  require x.at_most(a.exact()), y.at_most(weight.exact())

  claim x.times(y).at_most(a.times(weight).exact())

  bottom = one * two_to(weight.halvings)
  product_is_least(a, weight, a.times(weight).mantissa)
  rational.product_rises(x, y, a.exact(), weight.exact())
  rational.product_rule(a.units(), one, weight.mantissa, bottom)
  rational.order_rule(a.units() * weight.mantissa, one * bottom, a.times(weight).units(), one)
}

pub proof fn sum_is_bounded(a: LargeParts, b: LargeParts, x: Rational, y: Rational) {
  require x.at_most(a.exact()), y.at_most(b.exact())

  claim x.plus(y).at_most(a.plus(b).exact())

  doublings = max(a.doublings, b.doublings)
  mantissa_is_least(a, doublings, a.mantissa_at(doublings))
  mantissa_is_least(b, doublings, b.mantissa_at(doublings))
  fixed.bounds_add(a.units(), b.units(), x, y, :up)
  fixed.units_keep_order(a.units() + b.units(), a.plus(b).units())
}

pub proof fn ln_is_bounded(a: LargeParts, x: Rational, length: Length) {
  require x.at_most(a.exact())

  claim ideal.ln(x, length).at_most(from_units(a.ln()))

  mantissa = max(a.mantissa, one)
  ln_goes_by_value(mantissa, a.doublings)
  fixed.units_keep_order(a.units(), mantissa * two_to(a.doublings))
  elementary.ln_is_bounded(mantissa * two_to(a.doublings), x, length, :up)
}

// `Large.ln` gives what `elementary.ln` would if the number were written out.
proof fn ln_goes_by_value(mantissa: Int, doublings: Int) {
  require mantissa >= one, doublings >= 0
  decreases doublings

  claim ln_units(mantissa * two_to(doublings), :up)
    == ln_units(2 * one, :up) * doublings + ln_units(mantissa, :up)

  if doublings == 0 { return }
  ln_goes_by_value(mantissa, doublings - 1)

  // Halving an even number is exact, so the last doubling adds no rounding.
  elementary.doubling_adds_ln_two(mantissa * two_to(doublings - 1))
}

// A mantissa covers the number just if it's at least the rounded one.
proof fn mantissa_is_least(a: LargeParts, doublings: Int, mantissa: Int) {
  require doublings >= a.doublings

  claim (a.mantissa_at(doublings) <= mantissa) == (a.units() <= mantissa * two_to(doublings))

  step = two_to(doublings - a.doublings)
  big.exponents_add(2, doublings - a.doublings, a.doublings)
  prove (a.mantissa_at(doublings) <= mantissa) == (a.mantissa <= mantissa * step)
}

proof fn halving_is_a_shift(below: Int, count: Int) {
  require below >= 0

  claim halved(below + 1, count) == below / two_to(count) + 1
  claim if count >= big.bit_size(below) { halved(below + 1, count) == 1 }
}

// The same, for a product. Its two roundings come to one.
proof fn product_is_least(a: LargeParts, weight: WeightParts, mantissa: Int) {
  spec rounded = a.times(weight)

  claim (rounded.mantissa <= mantissa)
    == (a.units() * weight.mantissa
      <= mantissa * two_to(rounded.doublings) * (one * two_to(weight.halvings)))

  (top, halvings) = (a.mantissa * weight.mantissa, max(weight.halvings - a.doublings, 0))
  limit = mantissa * two_to(halvings)
  big.exponents_add(2, halvings, a.doublings)
  big.exponents_add(2, rounded.doublings, weight.halvings)
  prove (rounded.mantissa <= mantissa) == (quotient(top, one, :up) <= limit)
  prove (rounded.mantissa <= mantissa) == (top <= limit * one)
  prove mantissa * two_to(rounded.doublings) * (one * two_to(weight.halvings))
    == limit * one * two_to(a.doublings)
}

// Second, no step's result falls as its inputs rise, rounding included.

pub proof fn exp_never_falls(low: Int, high: Int) {
  require 0 <= low <= high

  claim exp_parts(low).at_most(exp_parts(high))

  (a, b) = (exp_parts(low), exp_parts(high))
  if a.doublings == b.doublings {
    elementary.exp_never_falls(low % ln_two, high % ln_two)
  } else {
    // Each mantissa is from 1 to 2, so one more doubling makes up for any difference.
    elementary.exp_never_falls(low % ln_two, ln_two)
    prove exp_units(ln_two, :up) == 2 * one
    big.power_of_two_is_monotonic(a.doublings + 1, b.doublings)
    whole.product_grows(a.mantissa, two_to(a.doublings), 2 * one, two_to(a.doublings))
  }
}

pub proof fn product_never_falls(low: LargeParts, high: LargeParts, weight: WeightParts) {
  require low.at_most(high)

  claim low.times(weight).at_most(high.times(weight))

  (a, b) = (low.times(weight), high.times(weight))
  finer = b.mantissa * two_to(b.doublings - a.doublings)
  finer_is_exact(b.mantissa, b.doublings, a.doublings)
  product_is_least(high, weight, b.mantissa)
  whole.product_grows(low.units(), weight.mantissa, high.units(), weight.mantissa)
  product_is_least(low, weight, finer)
}

pub proof fn sum_never_falls(a: LargeParts, b: LargeParts, x: LargeParts, y: LargeParts) {
  require a.at_most(x), b.at_most(y)

  claim a.plus(b).at_most(x.plus(y))

  (fine, coarse) = (max(a.doublings, b.doublings), max(x.doublings, y.doublings))
  coarser_never_falls(a, fine, x, coarse)
  coarser_never_falls(b, fine, y, coarse)
}

proof fn coarser_never_falls(low: LargeParts, fine: Int, high: LargeParts, coarse: Int) {
  require low.units() <= high.units(), low.doublings <= fine <= coarse, high.doublings <= coarse

  claim low.mantissa_at(fine) * two_to(fine) <= high.mantissa_at(coarse) * two_to(coarse)

  finer = high.mantissa_at(coarse) * two_to(coarse - fine)
  finer_is_exact(high.mantissa_at(coarse), coarse, fine)
  mantissa_is_least(high, coarse, high.mantissa_at(coarse))
  mantissa_is_least(low, fine, finer)
}

// A multiple of a power of two is a multiple of any smaller one.
proof fn finer_is_exact(mantissa: Int, coarse: Int, fine: Int) {
  require 0 <= fine <= coarse

  claim mantissa * two_to(coarse - fine) * two_to(fine) == mantissa * two_to(coarse)
}

pub proof fn ln_never_falls(low: LargeParts, high: LargeParts) {
  require low.at_most(high)

  claim low.ln() <= high.ln()

  (a, b) = (max(low.mantissa, one), max(high.mantissa, one))
  big.power_of_two_is_monotonic(low.doublings, high.doublings)
  ln_goes_by_value(a, low.doublings)
  elementary.ln_never_falls(a * two_to(low.doublings), b * two_to(high.doublings), :up)
}
