// The proofs that no step's result falls as its inputs rise, rounding included.
part of wide

pub proof fn exp_never_falls(low: Int, high: Int) {
  require 0 <= low <= high

  claim exp_parts(low).at_most(exp_parts(high))

  (a, b) = (exp_parts(low), exp_parts(high))
  if a.doublings == b.doublings {
    elementary.exp_never_falls(low % ln_two, high % ln_two)
  } else {
    // Each mantissa is from 1 to 2, so one more doubling makes up for any difference.
    elementary.exp_never_falls(low % ln_two, ln_two)
    prove exp_units(ln_two, :up) == 2 * one
    big.power_of_two_is_monotonic(a.doublings + 1, b.doublings)
    whole.product_grows(a.mantissa, two_to(a.doublings), 2 * one, two_to(a.doublings))
  }
}

pub proof fn product_never_falls(low: LargeParts, high: LargeParts, weight: WeightParts) {
  require low.at_most(high)

  claim low.times(weight).at_most(high.times(weight))

  (a, b) = (low.times(weight), high.times(weight))
  finer = b.mantissa * two_to(b.doublings - a.doublings)
  finer_is_exact(b.mantissa, b.doublings, a.doublings)
  product_is_least(high, weight, b.mantissa)
  whole.product_grows(low.units(), weight.mantissa, high.units(), weight.mantissa)
  product_is_least(low, weight, finer)
}

pub proof fn sum_never_falls(a: LargeParts, b: LargeParts, x: LargeParts, y: LargeParts) {
  require a.at_most(x), b.at_most(y)

  claim a.plus(b).at_most(x.plus(y))

  (fine, coarse) = (max(a.doublings, b.doublings), max(x.doublings, y.doublings))
  coarser_never_falls(a, fine, x, coarse)
  coarser_never_falls(b, fine, y, coarse)
}

proof fn coarser_never_falls(low: LargeParts, fine: Int, high: LargeParts, coarse: Int) {
  require low.units() <= high.units(), low.doublings <= fine <= coarse, high.doublings <= coarse

  claim low.mantissa_at(fine) * two_to(fine) <= high.mantissa_at(coarse) * two_to(coarse)

  finer = high.mantissa_at(coarse) * two_to(coarse - fine)
  finer_is_exact(high.mantissa_at(coarse), coarse, fine)
  mantissa_is_least(high, coarse, high.mantissa_at(coarse))
  mantissa_is_least(low, fine, finer)
}

// A multiple of a power of two is a multiple of any smaller one.
proof fn finer_is_exact(mantissa: Int, coarse: Int, fine: Int) {
  require 0 <= fine <= coarse

  claim mantissa * two_to(coarse - fine) * two_to(fine) == mantissa * two_to(coarse)
}

pub proof fn ln_never_falls(low: LargeParts, high: LargeParts) {
  require low.at_most(high)

  claim low.ln() <= high.ln()

  (a, b) = (max(low.mantissa, one), max(high.mantissa, one))
  big.power_of_two_is_monotonic(low.doublings, high.doublings)
  ln_goes_by_value(a, low.doublings)
  elementary.ln_never_falls(a * two_to(low.doublings), b * two_to(high.doublings), :up)
}
