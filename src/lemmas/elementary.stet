// The proofs that `ln` and `exp` bound the true functions, and never fall as their arguments rise.
part of elementary

// `ln` is on the chosen side of the true logarithm.

pub proof fn ln_of_ratio_is_bounded(top: Int, bottom: Int, length: Length, direction: Direction) {
  require top >= bottom > 0

  spec units = quotient(one * top, bottom, direction)

  claim from_units(ln_units(units, direction))
    .bounds(ideal.ln(ratio_of(top, bottom), length), direction)

  fixed.ratio_is_bounded(top, bottom, direction)
  ln_is_bounded(units, ratio_of(top, bottom), length, direction)
}

pub proof fn ln_is_bounded(units: Int, x: Rational, length: Length, direction: Direction) {
  require units >= one, from_units(units).bounds(x, direction)
  decreases units

  claim from_units(ln_units(units, direction)).bounds(ideal.ln(x, length), direction)

  fixed.bound_in_units(units, x, direction)
  two = exactly(2)
  half = Rational { top: x.top, bottom: 2 * x.bottom }

  // The bound may be on the other side of 2 from x, and then only one of them is halved.
  if units > 2 * one and x.top > 2 * x.bottom {
    halved_units = quotient(units, 2, direction)
    half_is_bounded(units, x, direction)
    ln_is_bounded(halved_units, half, length, direction)
    series_is_bounded(one, two, length, direction)
    unfold ln_units(halved_units, direction)
    prove ln_units(units, direction) == series(one, direction) + ln_units(halved_units, direction)
    fixed.bounds_add(
      series(one, direction),
      ln_units(halved_units, direction),
      ideal.ln_series(two, length),
      ideal.ln(half, length),
      direction,
    )
  } else if units > 2 * one {
    fixed.bound_in_units(2 * one, x, direction)
    series_is_bounded(one, x, length, direction)
    fixed.units_keep_order(series(one, direction), ln_units(units, direction))
  } else if x.top > 2 * x.bottom {
    fixed.bound_in_units(units, two, direction)
    series_is_bounded(units - one, two, length, direction)
    rational.sum_covers_both_terms(ideal.ln_series(two, length), ideal.ln(half, length))
  } else {
    series_is_bounded(units - one, x, length, direction)
  }
}

proof fn half_is_bounded(units: Int, x: Rational, direction: Direction) {
  require units >= 0, from_units(units).bounds(x, direction)

  spec half = Rational { top: x.top, bottom: 2 * x.bottom }

  claim from_units(quotient(units, 2, direction)).bounds(half, direction)

  fixed.bound_in_units(units, x, direction)
}

proof fn series_is_bounded(portion: Int, x: Rational, length: Length, direction: Direction) {
  require 0 <= portion <= one, from_units(one + portion).bounds(x, direction)

  claim from_units(series(portion, direction)).bounds(ideal.ln_series(x, length), direction)

  z = quotient(portion * one, 2 * one + portion, direction)
  true_z = ratio_of(x.top - x.bottom, x.top + x.bottom)
  z_is_bounded(portion, x, direction)

  square = quotient(z * z, one, direction)
  fixed.bounds_multiply(z, z, true_z, true_z, direction)
  horner_is_bounded(square, true_z.times(true_z), 0, length, direction)

  fixed.bounds_add(z, z, true_z, true_z, direction)
  (sum, true_sum) = (horner(square, 0, direction), ideal.odd_terms(true_z.times(true_z), 0, length))

  // Both factors are on the chosen side, so their product is too.
  fixed.bounds_multiply(2 * z, sum, true_z.plus(true_z), true_sum, direction)
}

proof fn z_is_bounded(portion: Int, x: Rational, direction: Direction) {
  require 0 <= portion <= one, from_units(one + portion).bounds(x, direction)

  spec z = quotient(portion * one, 2 * one + portion, direction)

  claim z <= one / 2
  claim from_units(z).bounds(ratio_of(x.top - x.bottom, x.top + x.bottom), direction)

  fixed.bound_in_units(one + portion, x, direction)
  fixed.ratio_is_bounded(portion, 2 * one + portion, direction)
  (top, bottom) = (max(x.top - x.bottom, 0), x.top + x.bottom)
  rational.order_rule(top, bottom, portion, 2 * one + portion)
}

proof fn horner_is_bounded(
  square: Int,
  truth: Rational,
  k: Int,
  length: Length,
  direction: Direction,
) {
  require 0 <= square <= one / 2, from_units(square).bounds(truth, direction), k >= 0
  decreases terms - k

  spec true_sum = ideal.odd_terms(truth, k, length)

  claim from_units(horner(square, k, direction)).bounds(true_sum, direction)

  if k < terms {
    (rest, true_rest) = (horner(square, k + 1, direction), ideal.odd_terms(truth, k + 1, length))
    horner_is_bounded(square, truth, k + 1, length, direction)
    fixed.bounds_multiply(square, rest, truth, true_rest, direction)
    fixed.ratio_is_bounded(1, 2 * k + 1, direction)
    fixed.bounds_add(
      quotient(one, 2 * k + 1, direction),
      quotient(square * rest, one, direction),
      ratio_of(1, 2 * k + 1),
      truth.times(true_rest),
      direction,
    )
  } else if direction == :up {
    rest_is_at_most_one(truth, k, length)
  }
}

// The terms that the code leaves out.
proof fn rest_is_at_most_one(z_squared: Rational, k: Int, length: Int) {
  require z_squared.at_most(from_units(one / 2)), k >= 1
  decreases length - k

  claim ideal.odd_terms(z_squared, k, length).at_most(from_units(one))

  if k < length {
    rest = ideal.odd_terms(z_squared, k + 1, length)
    rest_is_at_most_one(z_squared, k + 1, length)
    fixed.bounds_multiply(one / 2, one, z_squared, rest, :up)
    fixed.bounds_add(one / 2, one / 2, ratio_of(1, 2 * k + 1), z_squared.times(rest), :up)
  }
}

// `ln` never falls as its argument rises. The true logarithm doesn't, but a rounded one could, and
// then spending a little more δ might lower a guarantee.

pub proof fn ln_never_falls(low: Int, high: Int, direction: Direction) {
  require one <= low <= high

  claim ln_units(low, direction) <= ln_units(high, direction)

  halving_keeps_order(low, high, 2 * one, direction)
  low_portion = halved(low, 2 * one, direction) - one
  high_portion = halved(high, 2 * one, direction) - one
  low_count = halvings_of(low, 2 * one, direction)
  high_count = halvings_of(high, 2 * one, direction)
  if low_count == high_count {
    series_never_falls(low_portion, high_portion, direction)
  } else {
    // The extra halving adds ln 2, which is the most that the series can be.
    series_never_falls(low_portion, one, direction)
  }
}

pub proof fn doubling_adds_ln_two(x: Int) {
  require x >= one

  claim ln_units(2 * x, :up) == ln_units(2 * one, :up) + ln_units(x, :up)
}

proof fn halving_keeps_order(low: Int, high: Int, limit: Int, direction: Direction) {
  require 0 <= low <= high, limit >= 1
  decreases high

  claim halvings_of(low, limit, direction) <= halvings_of(high, limit, direction)
  claim if halvings_of(low, limit, direction) == halvings_of(high, limit, direction) {
    halved(low, limit, direction) <= halved(high, limit, direction)
  }

  if low > limit {
    halving_keeps_order(quotient(low, 2, direction), quotient(high, 2, direction), limit, direction)
  }
}

proof fn series_never_falls(low: Int, high: Int, direction: Direction) {
  require 0 <= low <= high

  claim series(low, direction) <= series(high, direction)

  low_z = quotient(low * one, 2 * one + low, direction)
  high_z = quotient(high * one, 2 * one + high, direction)

  low_square = quotient(low_z * low_z, one, direction)
  high_square = quotient(high_z * high_z, one, direction)
  whole.rounded_product_grows(low_z, low_z, high_z, high_z, one, direction)

  horner_never_falls(low_square, high_square, 0, direction)
}

proof fn horner_never_falls(low: Int, high: Int, k: Int, direction: Direction) {
  require 0 <= low <= high
  decreases terms - k

  claim horner(low, k, direction) <= horner(high, k, direction)

  if k < terms { horner_never_falls(low, high, k + 1, direction) }
}

// `exp` and `exp_minus` are on the chosen side of the true exponential.

proof fn exp_of_fraction_is_bounded(x: Fraction, length: Int, direction: Direction) {
  spec units = units_of(x, direction)

  require length >= 0, direction == :up or length >= terms_needed(units)

  claim from_units(exp_units(units, direction)).bounds(ideal.exp(x.exact(), length), direction)

  fixed.ratio_is_bounded(x.top(), x.bottom(), direction)
  exp_is_bounded(units, length, direction)
  if direction == :up {
    ideal.exp_rises(x.exact(), length, from_units(units), length)
  } else {
    ideal.exp_rises(from_units(units), length, x.exact(), length)
  }
}

pub proof fn exp_is_bounded(units: Int, length: Int, direction: Direction) {
  require units >= 0, length >= 0, direction == :up or length >= terms_needed(units)
  decreases units

  claim from_units(exp_units(units, direction))
    .bounds(ideal.exp(from_units(units), length), direction)

  half = quotient(units, 2, direction)
  root = exp_units(half, direction)
  if units <= one {
    portion_is_bounded(units, length, direction)
  } else if direction == :up {
    true_root = ideal.exp(from_units(half), length)
    exp_is_bounded(half, length, :up)
    fixed.bounds_multiply(root, root, true_root, true_root, :up)
    ideal.product_covers_short_series(half, half, one, length)
    fixed.units_keep_order(units, half + half)
    ideal.exp_rises(from_units(units), length, from_units(half + half), length)
  } else {
    shorter = terms_needed(half)
    true_root = ideal.exp(from_units(half), shorter)
    exp_is_bounded(half, shorter, :down)
    fixed.bounds_multiply(root, root, true_root, true_root, :down)
    ideal.long_series_covers_product(half, half, one, shorter, shorter)
    ideal.exp_rises(from_units(half + half), shorter + shorter, from_units(units), length)
  }
}

proof fn portion_is_bounded(x: Int, length: Int, direction: Direction) {
  require 0 <= x <= one, length >= 0, direction == :up or length > terms

  claim from_units(bracket(x, 0, direction)).bounds(ideal.exp(from_units(x), length), direction)

  scale = ideal.Scale { bottom: one, last: length + terms }
  ideal.sum_is_scaled(scale, x, length)
  bracket_is_bounded(scale, x, 0, length, direction)
  rational.order_rule(bracket(x, 0, direction), one, scale.sum(x, length), scale.unit())
}

// Term k times its bracket is a bound on the terms from k on.
proof fn bracket_is_bounded(scale: ideal.Scale, x: Int, k: Int, length: Int, direction: Direction) {
  require scale.bottom == one, scale.last >= max(length, terms), 0 <= x <= one, 0 <= k <= terms
  require direction == :up or length > terms
  decreases terms - k

  spec bound = scale.term(x, k) * bracket(x, k, direction)
  spec rest = (scale.sum(x, length) - scale.sum(x, k)) * one

  claim if direction == :up { rest <= bound } else { bound <= rest }

  if k < terms {
    bracket_is_bounded(scale, x, k + 1, length, direction)
    ideal.term_follows_the_last(scale, x, k + 1)
    step_is_bounded(
      scale.term(x, k),
      scale.term(x, k + 1),
      x,
      bracket(x, k + 1, direction),
      k + 1,
      direction,
    )
  } else if direction == :up {
    rest_is_at_most_double(scale, x, k, length)
  }
}

proof fn step_is_bounded(term: Int, next: Int, x: Int, inner: Int, k: Int, direction: Direction) {
  require term >= 0, x >= 0, inner >= 0, k >= 1, next * k * one == term * x

  spec proportion = quotient(quotient(x * inner, one, direction), k, direction)

  claim if direction == :up {
    next * inner <= term * proportion
  } else {
    term * proportion <= next * inner
  }
}

// Each term is at most half of the one before.
proof fn rest_is_at_most_double(scale: ideal.Scale, x: Int, k: Int, length: Int) {
  require scale.bottom == one, scale.last >= length, 0 <= x <= one, k >= 1
  decreases length - k

  claim scale.sum(x, length) - scale.sum(x, k) <= 2 * scale.term(x, k)

  if k < length {
    rest_is_at_most_double(scale, x, k + 1, length)
    ideal.term_follows_the_last(scale, x, k + 1)
    prove 2 * scale.term(x, k + 1) <= scale.term(x, k)
  }
}

spec fn is_decay_bound(growth: Int, x: Rational, length: Int, direction: Direction) -> Bool {
  from_units(quotient(one * one, growth, direction)).bounds(ideal.exp_minus(x, length), direction)
}

// `growth` is a bound on e^x from the other side, unless it's so large that its reciprocal rounds
// to 0.
proof fn decay_is_bounded(growth: Int, x: Rational, length: Length, direction: Direction) {
  spec truth = ideal.exp(x, length)

  require growth >= one
  require truth.bounds(from_units(growth), direction) or (direction == :down and growth > one * one)

  claim is_decay_bound(growth, x, length, direction)

  fixed.ratio_is_bounded(one, growth, direction)
  rational.reciprocal_rule(growth, one)
  if direction == :up {
    rational.reciprocal_falls(from_units(growth), truth)
  } else if growth <= one * one {
    ideal.exp_is_at_least_one(x, length)
  }
}

proof fn cap_is_harmless(capped: Fraction, direction: Direction) {
  require capped.top() <= vanishing_exponent * capped.bottom()

  spec units = units_of(capped, direction)

  claim terms_needed(units) <= ideal.least_length
  claim if capped.is_ratio(vanishing_exponent, 1) { exp_units(units, :up) > one * one }

  prove exp_units(vanishing_exponent * one, :up) > one * one
}

// The upper bound on e^x never falls as x rises. It could where x takes one more halving, and
// then one more release might lower a group's loss.

pub proof fn exp_never_falls(low: Int, high: Int) {
  require 0 <= low <= high
  decreases high

  claim exp_units(low, :up) <= exp_units(high, :up)

  if high <= one {
    bracket_never_falls(low, high, 0)
    return
  }

  // Anything up to 1 is below e^1, and that's below the bound for the next unit up.
  start = max(low, one + 1)
  if low <= one {
    bracket_never_falls(low, one, 0)
    prove exp_units(one, :up) <= exp_units(one + 1, :up)
  }

  (low_half, high_half) = (quotient(start, 2, :up), quotient(high, 2, :up))
  (low_root, high_root) = (exp_units(low_half, :up), exp_units(high_half, :up))
  exp_never_falls(low_half, high_half)
  whole.rounded_product_grows(low_root, low_root, high_root, high_root, one, :up)
}

proof fn bracket_never_falls(low: Int, high: Int, k: Int) {
  require 0 <= low <= high, k >= 0
  decreases terms - k

  claim bracket(low, k, :up) <= bracket(high, k, :up)

  if k < terms {
    (inner, more) = (bracket(low, k + 1, :up), bracket(high, k + 1, :up))
    bracket_never_falls(low, high, k + 1)
    whole.rounded_product_grows(low, inner, high, more, one, :up)
  }
}
