// The proofs that `exp` and `exp_minus` are on the chosen side of the true exponential.
part of elementary

proof fn exp_of_fraction_is_bounded(x: Fraction, length: Int, direction: Direction) {
  spec units = units_of(x, direction)

  require length >= 0, direction == :up or length >= terms_needed(units)

  claim from_units(exp_units(units, direction)).bounds(ideal.exp(x.exact(), length), direction)

  fixed.ratio_is_bounded(x.top(), x.bottom(), direction)
  exp_is_bounded(units, length, direction)
  if direction == :up {
    ideal.exp_rises(x.exact(), length, from_units(units), length)
  } else {
    ideal.exp_rises(from_units(units), length, x.exact(), length)
  }
}

pub proof fn exp_is_bounded(units: Int, length: Int, direction: Direction) {
  require units >= 0, length >= 0, direction == :up or length >= terms_needed(units)
  decreases units

  claim from_units(exp_units(units, direction))
    .bounds(ideal.exp(from_units(units), length), direction)

  half = quotient(units, 2, direction)
  root = exp_units(half, direction)
  if units <= one {
    portion_is_bounded(units, length, direction)
  } else if direction == :up {
    true_root = ideal.exp(from_units(half), length)
    exp_is_bounded(half, length, :up)
    fixed.bounds_multiply(root, root, true_root, true_root, :up)
    ideal.product_covers_short_series(half, half, one, length)
    fixed.units_keep_order(units, half + half)
    ideal.exp_rises(from_units(units), length, from_units(half + half), length)
  } else {
    shorter = terms_needed(half)
    true_root = ideal.exp(from_units(half), shorter)
    exp_is_bounded(half, shorter, :down)
    fixed.bounds_multiply(root, root, true_root, true_root, :down)
    ideal.long_series_covers_product(half, half, one, shorter, shorter)
    ideal.exp_rises(from_units(half + half), shorter + shorter, from_units(units), length)
  }
}

proof fn portion_is_bounded(x: Int, length: Int, direction: Direction) {
  require 0 <= x <= one, length >= 0, direction == :up or length > terms

  claim from_units(bracket(x, 0, direction)).bounds(ideal.exp(from_units(x), length), direction)

  scale = ideal.Scale { bottom: one, last: length + terms }
  ideal.sum_is_scaled(scale, x, length)
  bracket_is_bounded(scale, x, 0, length, direction)
  rational.order_rule(bracket(x, 0, direction), one, scale.sum(x, length), scale.unit())
}

// Term k times its bracket is a bound on the terms from k on.
proof fn bracket_is_bounded(scale: ideal.Scale, x: Int, k: Int, length: Int, direction: Direction) {
  require scale.bottom == one, scale.last >= max(length, terms), 0 <= x <= one, 0 <= k <= terms
  require direction == :up or length > terms
  decreases terms - k

  spec bound = scale.term(x, k) * bracket(x, k, direction)
  spec rest = (scale.sum(x, length) - scale.sum(x, k)) * one

  claim if direction == :up { rest <= bound } else { bound <= rest }

  if k < terms {
    bracket_is_bounded(scale, x, k + 1, length, direction)
    ideal.term_follows_the_last(scale, x, k + 1)
    step_is_bounded(
      scale.term(x, k),
      scale.term(x, k + 1),
      x,
      bracket(x, k + 1, direction),
      k + 1,
      direction,
    )
  } else if direction == :up {
    rest_is_at_most_double(scale, x, k, length)
  } else {
    ideal.sum_rises(scale, x, k + 1, length)
  }
}

proof fn step_is_bounded(term: Int, next: Int, x: Int, inner: Int, k: Int, direction: Direction) {
  require term >= 0, x >= 0, inner >= 0, k >= 1, next * k * one == term * x

  spec share = quotient(quotient(x * inner, one, direction), k, direction)

  claim if direction == :up { next * inner <= term * share } else { term * share <= next * inner }
}

// Each term is at most half of the one before.
proof fn rest_is_at_most_double(scale: ideal.Scale, x: Int, k: Int, length: Int) {
  require scale.bottom == one, scale.last >= length, 0 <= x <= one, k >= 1
  decreases length - k

  claim scale.sum(x, length) - scale.sum(x, k) <= 2 * scale.term(x, k)

  if k < length {
    rest_is_at_most_double(scale, x, k + 1, length)
    ideal.term_follows_the_last(scale, x, k + 1)
    prove 2 * scale.term(x, k + 1) <= scale.term(x, k)
  }
}

spec fn is_decay_bound(growth: Int, x: Rational, length: Int, direction: Direction) -> Bool {
  from_units(quotient(one * one, growth, direction)).bounds(ideal.exp_minus(x, length), direction)
}

// `growth` is a bound on e^x from the other side, unless it's so large that its reciprocal rounds
// to 0.
proof fn decay_is_bounded(growth: Int, x: Rational, length: Length, direction: Direction) {
  spec truth = ideal.exp(x, length)

  require growth >= one
  require truth.bounds(from_units(growth), direction) or (direction == :down and growth > one * one)

  claim is_decay_bound(growth, x, length, direction)

  fixed.ratio_is_bounded(one, growth, direction)
  rational.reciprocal_rule(growth, one)
  if direction == :up {
    rational.reciprocal_falls(from_units(growth), truth)
  } else if growth <= one * one {
    ideal.exp_is_at_least_one(x, length)
  }
}

proof fn cap_is_harmless(capped: Fraction, direction: Direction) {
  require capped.top() <= vanishing_exponent * capped.bottom()

  spec units = units_of(capped, direction)

  claim terms_needed(units) <= ideal.least_length
  claim if capped.is_ratio(vanishing_exponent, 1) { exp_units(units, :up) > one * one }

  prove exp_units(vanishing_exponent * one, :up) > one * one
}
