// The proof that `ln` is on the chosen side of the true logarithm.
part of elementary

pub proof fn ln_of_ratio_is_bounded(top: Int, bottom: Int, length: Length, direction: Direction) {
  require top >= bottom > 0

  spec units = quotient(one * top, bottom, direction)

  claim from_units(ln_units(units, direction))
    .bounds(ideal.ln(ratio_of(top, bottom), length), direction)

  fixed.ratio_is_bounded(top, bottom, direction)
  ln_is_bounded(units, ratio_of(top, bottom), length, direction)
}

pub proof fn ln_is_bounded(units: Int, x: Rational, length: Length, direction: Direction) {
  require units >= one, from_units(units).bounds(x, direction)
  decreases units

  claim from_units(ln_units(units, direction)).bounds(ideal.ln(x, length), direction)

  fixed.bound_in_units(units, x, direction)
  two = exactly(2)
  half = Rational { top: x.top, bottom: 2 * x.bottom }

  // The bound may be on the other side of 2 from x, and then only one of them is halved.
  if units > 2 * one and x.top > 2 * x.bottom {
    halved_units = quotient(units, 2, direction)
    half_is_bounded(units, x, direction)
    ln_is_bounded(halved_units, half, length, direction)
    series_is_bounded(one, two, length, direction)
    unfold ln_units(halved_units, direction)
    prove ln_units(units, direction) == series(one, direction) + ln_units(halved_units, direction)
    fixed.bounds_add(
      series(one, direction),
      ln_units(halved_units, direction),
      ideal.ln_series(two, length),
      ideal.ln(half, length),
      direction,
    )
  } else if units > 2 * one {
    fixed.bound_in_units(2 * one, x, direction)
    series_is_bounded(one, x, length, direction)
    fixed.units_keep_order(series(one, direction), ln_units(units, direction))
  } else if x.top > 2 * x.bottom {
    fixed.bound_in_units(units, two, direction)
    series_is_bounded(units - one, two, length, direction)
    rational.sum_covers_its_first_term(ideal.ln_series(two, length), ideal.ln(half, length))
  } else {
    series_is_bounded(units - one, x, length, direction)
  }
}

proof fn half_is_bounded(units: Int, x: Rational, direction: Direction) {
  require units >= 0, from_units(units).bounds(x, direction)

  spec half = Rational { top: x.top, bottom: 2 * x.bottom }

  claim from_units(quotient(units, 2, direction)).bounds(half, direction)

  fixed.bound_in_units(units, x, direction)
}

proof fn series_is_bounded(portion: Int, x: Rational, length: Length, direction: Direction) {
  require 0 <= portion <= one, from_units(one + portion).bounds(x, direction)

  claim from_units(series(portion, direction)).bounds(ideal.ln_series(x, length), direction)

  z = quotient(portion * one, 2 * one + portion, direction)
  true_z = ratio_of(x.top - x.bottom, x.top + x.bottom)
  z_is_bounded(portion, x, direction)

  square = quotient(z * z, one, direction)
  fixed.bounds_multiply(z, z, true_z, true_z, direction)
  horner_is_bounded(square, true_z.times(true_z), 0, length, direction)

  fixed.bounds_add(z, z, true_z, true_z, direction)
  (sum, true_sum) = (horner(square, 0, direction), ideal.odd_terms(true_z.times(true_z), 0, length))

  // Both factors are on the chosen side, so their product is too.
  fixed.bounds_multiply(2 * z, sum, true_z.plus(true_z), true_sum, direction)
}

proof fn z_is_bounded(portion: Int, x: Rational, direction: Direction) {
  require 0 <= portion <= one, from_units(one + portion).bounds(x, direction)

  spec z = quotient(portion * one, 2 * one + portion, direction)

  claim z <= one / 2
  claim from_units(z).bounds(ratio_of(x.top - x.bottom, x.top + x.bottom), direction)

  fixed.bound_in_units(one + portion, x, direction)
  fixed.ratio_is_bounded(portion, 2 * one + portion, direction)
  (top, bottom) = (max(x.top - x.bottom, 0), x.top + x.bottom)
  rational.order_rule(portion, 2 * one + portion, top, bottom)
  rational.order_rule(top, bottom, portion, 2 * one + portion)
}

proof fn horner_is_bounded(
  square: Int,
  truth: Rational,
  k: Int,
  length: Length,
  direction: Direction,
) {
  require 0 <= square <= one / 2, from_units(square).bounds(truth, direction), k >= 0
  decreases terms - k

  spec true_sum = ideal.odd_terms(truth, k, length)

  claim from_units(horner(square, k, direction)).bounds(true_sum, direction)

  if k < terms {
    (rest, true_rest) = (horner(square, k + 1, direction), ideal.odd_terms(truth, k + 1, length))
    horner_is_bounded(square, truth, k + 1, length, direction)
    fixed.bounds_multiply(square, rest, truth, true_rest, direction)
    fixed.ratio_is_bounded(1, 2 * k + 1, direction)
    fixed.bounds_add(
      quotient(one, 2 * k + 1, direction),
      quotient(square * rest, one, direction),
      ratio_of(1, 2 * k + 1),
      truth.times(true_rest),
      direction,
    )
  } else if direction == :up {
    rest_is_at_most_one(truth, k, length)
  }
}

// The terms that the code leaves out.
proof fn rest_is_at_most_one(z_squared: Rational, k: Int, length: Int) {
  require z_squared.at_most(from_units(one / 2)), k >= 1
  decreases length - k

  claim ideal.odd_terms(z_squared, k, length).at_most(from_units(one))

  if k < length {
    rest = ideal.odd_terms(z_squared, k + 1, length)
    rest_is_at_most_one(z_squared, k + 1, length)
    fixed.bounds_multiply(one / 2, one, z_squared, rest, :up)
    fixed.bounds_add(one / 2, one / 2, ratio_of(1, 2 * k + 1), z_squared.times(rest), :up)
  }
}
