// The proof that `ln` never falls as its argument rises. The true logarithm doesn't, but a rounded
// one could, and then spending a little more δ might lower a guarantee.
part of elementary

pub proof fn ln_never_falls(low: Int, high: Int, direction: Direction) {
  require one <= low <= high

  claim ln_units(low, direction) <= ln_units(high, direction)

  halving_keeps_order(low, high, 2 * one, direction)
  low_portion = halved(low, 2 * one, direction) - one
  high_portion = halved(high, 2 * one, direction) - one
  low_count = halvings_of(low, 2 * one, direction)
  high_count = halvings_of(high, 2 * one, direction)
  if low_count == high_count {
    series_never_falls(low_portion, high_portion, direction)
  } else {
    // The extra halving adds ln 2, which is the most that the series can be.
    series_never_falls(low_portion, one, direction)
  }
}

pub proof fn doubling_adds_ln_two(x: Int) {
  require x >= one

  claim ln_units(2 * x, :up) == ln_units(2 * one, :up) + ln_units(x, :up)
}

proof fn halving_keeps_order(low: Int, high: Int, limit: Int, direction: Direction) {
  require 0 <= low <= high, limit >= 1
  decreases high

  claim halvings_of(low, limit, direction) <= halvings_of(high, limit, direction)
  claim if halvings_of(low, limit, direction) == halvings_of(high, limit, direction) {
    halved(low, limit, direction) <= halved(high, limit, direction)
  }

  if low > limit {
    halving_keeps_order(quotient(low, 2, direction), quotient(high, 2, direction), limit, direction)
  }
}

proof fn series_never_falls(low: Int, high: Int, direction: Direction) {
  require 0 <= low <= high

  claim series(low, direction) <= series(high, direction)

  low_z = quotient(low * one, 2 * one + low, direction)
  high_z = quotient(high * one, 2 * one + high, direction)

  low_square = quotient(low_z * low_z, one, direction)
  high_square = quotient(high_z * high_z, one, direction)
  whole.rounded_product_grows(low_z, low_z, high_z, high_z, one, direction)

  horner_never_falls(low_square, high_square, 0, direction)
}

proof fn horner_never_falls(low: Int, high: Int, k: Int, direction: Direction) {
  require 0 <= low <= high
  decreases terms - k

  claim horner(low, k, direction) <= horner(high, k, direction)

  if k < terms { horner_never_falls(low, high, k + 1, direction) }
}
