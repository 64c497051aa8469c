// Lemmas that compare arithmetic on units with exact arithmetic.
part of fixed

pub proof fn units_keep_order(a: Int, b: Int) {
  require a >= 0, b >= 0

  claim from_units(a).at_most(from_units(b)) == (a <= b)
}

pub proof fn within_is_exact(units: Int, limit: Fraction) {
  require units >= 0

  claim from_units(units).at_most(limit.exact()) == is_within(units, limit)

  rational.order_rule(units, one, limit.top(), limit.bottom())
}

pub proof fn units_add(a: Int, b: Int) {
  require a >= 0, b >= 0

  claim from_units(a + b) == from_units(a).plus(from_units(b))

  rational.sum_rule(a, one, b, one)
  rational.same_value(a + b, one, a * one + b * one, one * one)
}

pub proof fn units_subtract(a: Int, b: Int) {
  require a >= 0, b >= 0

  claim from_units(max(a - b, 0)) == from_units(a).excess_over(from_units(b))

  rational.excess_rule(a, one, b, one)
  rational.same_value(max(a - b, 0), one, max(a * one - b * one, 0), one * one)
}

pub proof fn units_repeat(units: Int, count: Int) {
  require units >= 0, count >= 0

  claim from_units(units * count) == from_units(units).times(exactly(count))

  rational.product_rule(units, one, count, 1)
}

pub proof fn ratio_is_bounded(top: Int, bottom: Int, direction: Direction) {
  require top >= 0, bottom > 0

  claim from_units(quotient(one * top, bottom, direction)).bounds(ratio_of(top, bottom), direction)

  rounded = quotient(one * top, bottom, direction)
  rational.order_rule(rounded, one, top, bottom)
}

pub proof fn product_is_bounded(units: Int, top: Int, bottom: Int, direction: Direction) {
  require units >= 0, top >= 0, bottom > 0

  claim from_units(quotient(units * top, bottom, direction))
    .bounds(from_units(units).times(ratio_of(top, bottom)), direction)

  rounded = quotient(units * top, bottom, direction)
  rational.product_rule(units, one, top, bottom)
  rational.order_rule(rounded, one, units * top, one * bottom)
}

pub proof fn bound_in_units(units: Int, x: Rational, direction: Direction) {
  require units >= 0

  claim from_units(units).bounds(x, direction) == match direction {
    :up => units * x.bottom >= x.top * one
    :down => units * x.bottom <= x.top * one
  }
}

pub proof fn scaling_goes_by_value(units: Int, factor: Fraction, top: Int, bottom: Int) {
  require bottom > 0, factor.is_ratio(top, bottom)

  claim quotient(units * factor.top(), factor.bottom(), :up) == quotient(units * top, bottom, :up)
}

pub proof fn units_above_agree(number: Fraction) {
  claim units_of(number, :up) == units_above(number.exact())

  rounding_goes_by_value(number, number.exact().top, number.exact().bottom, :up)
}

pub proof fn units_above_cover(x: Rational) { claim x.at_most(from_units(units_above(x))) }

pub proof fn units_above_rise(x: Rational, y: Rational) {
  require x.at_most(y)

  claim units_above(x) <= units_above(y)

  whole.quotient_grows(one * x.top, x.bottom, one * y.top, y.bottom, :up)
}

// In these two, a units are a bound on x, and b units are a bound on y.

pub proof fn bounds_add(a: Int, b: Int, x: Rational, y: Rational, direction: Direction) {
  require a >= 0, b >= 0, from_units(a).bounds(x, direction), from_units(b).bounds(y, direction)

  claim from_units(a + b).bounds(x.plus(y), direction)

  units_add(a, b)
  rational.sum_bounds(from_units(a), from_units(b), x, y, direction)
}

pub proof fn bounds_multiply(a: Int, b: Int, x: Rational, y: Rational, direction: Direction) {
  require a >= 0, b >= 0, from_units(a).bounds(x, direction), from_units(b).bounds(y, direction)

  claim from_units(quotient(a * b, one, direction)).bounds(x.times(y), direction)

  product_is_bounded(a, b, one, direction)
  rational.product_bounds(from_units(a), from_units(b), x, y, direction)
}

// These three are used without being cited.

pub proof fn units_compare_by_value(units: Int, exact: Fraction, limit: Fraction) {
  about is_exactly(units, exact), is_within(units, limit)
  claim if is_exactly(units, exact) and is_within(units, limit) { exact.at_most(limit) }
}

pub proof fn larger_limit_holds_too(units: Int, limit: Fraction, larger: Fraction) {
  about is_within(units, limit), limit.at_most(larger)
  claim if is_within(units, limit) and limit.at_most(larger) { is_within(units, larger) }

  if is_within(units, limit) and limit.at_most(larger) {
    whole.order_is_transitive(
      units,
      one,
      limit.top(),
      limit.bottom(),
      larger.top(),
      larger.bottom(),
    )
  }
}

pub proof fn rounding_goes_by_value(exact: Fraction, top: Int, bottom: Int, direction: Direction) {
  about exact.is_ratio(top, bottom), units_of(exact, direction)
  claim if bottom > 0 and exact.is_ratio(top, bottom) {
    units_of(exact, direction) == quotient(one * top, bottom, direction)
  }

  if bottom > 0 and exact.is_ratio(top, bottom) {
    whole.quotient_grows(one * exact.top(), exact.bottom(), one * top, bottom, direction)
    whole.quotient_grows(one * top, bottom, one * exact.top(), exact.bottom(), direction)
  }
}
