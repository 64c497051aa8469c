// The proofs that a group's δ is at least its exact formula.
part of leak

// `group` is what `for_group` returns for a member's δ and leaks.
pub proof fn group_delta_is_covered(
  group: Fraction,
  delta: Fraction,
  leaks: Leaks,
  size: Positive,
) {
  require leaks.delta_for(1) == delta.exact(), group.exact() == leaks.capped_delta(size)

  claim covers_group_delta(group, leaks, size)
  claim group.top() >= group.bottom() or delta.exact().times(exactly(size)).at_most(group.exact())
  claim delta.at_most(group)
  claim if delta.top() == 0 { group.top() == 0 }

  rational.order_rule(1, 1, group.top(), group.bottom())
  fraction.order_is_exact(delta, group)
  empty_just_without_delta(leaks, delta)
  every_member_counts(leaks.items, leaks.items.size, size)
  rational.multiple_covers_one(delta.exact(), size)
  prove delta.exact().at_most(leaks.delta_for(size))
  prove every length: Length {
    unrounded(leaks.items, leaks.items.size, size, length).at_most(leaks.delta_for(size))
  } by {
    formula_is_covered(leaks.items, leaks.items.size, size, length)
  }
}

proof fn formula_is_covered(items: [Frozen<Leak>], count: Int, size: Positive, length: Length) {
  require 0 <= count <= items.size
  decreases count

  claim unrounded(items, count, size, length).at_most(spent(items, count, size))

  if count == 0 { return }
  last = items[count - 1].value
  formula_is_covered(items, count - 1, size, length)
  leak_is_covered(last, size, length)
  rational.sum_rises(
    unrounded(items, count - 1, size, length),
    formulas.group_delta(last.delta.exact(), last.epsilon.exact(), size, length),
    spent(items, count - 1, size),
    last.delta_for(size),
  )
}

proof fn leak_is_covered(leak: Leak, size: Positive, length: Length) {
  spec (delta, epsilon) = (leak.delta.exact(), leak.epsilon.exact())

  claim formulas.group_delta(delta, epsilon, size, length).at_most(leak.delta_for(size))

  (rest, more) = (later_terms(epsilon, size, length), from_units(powers_units(epsilon, size - 1)))
  powers_are_covered(leak.epsilon, size - 1, length)
  rational.product_rises(delta, rest, delta, more)
  rational.sum_rises(delta, delta.times(rest), delta, delta.times(more))
  rational.operands_swap(delta, growth(epsilon, size))
  rational.operands_swap(delta, more)
  rational.product_distributes(exactly(1), more, delta)
  rational.product_rule(1, 1, leak.delta.top(), leak.delta.bottom())
}

proof fn every_member_counts(items: [Frozen<Leak>], count: Int, size: Positive) {
  require 0 <= count <= items.size
  decreases count

  claim spent(items, count, 1).times(exactly(size)).at_most(spent(items, count, size))

  if count == 0 { return }
  (last, earlier) = (items[count - 1].value, spent(items, count - 1, 1))
  (delta, members) = (last.delta.exact(), exactly(size))
  every_member_counts(items, count - 1, size)
  one_record_spends_delta(last)
  growth_counts_every_member(last.epsilon, size)
  rational.product_rises(delta, members, delta, growth(last.epsilon.exact(), size))
  rational.sum_rises(
    earlier.times(members),
    delta.times(members),
    spent(items, count - 1, size),
    last.delta_for(size),
  )
  rational.product_distributes(earlier, delta, members)
}

proof fn growth_counts_every_member(epsilon: Fraction, size: Positive) {
  claim exactly(size).at_most(growth(epsilon.exact(), size))

  terms_are_at_least_one(epsilon.exact(), size, ideal.least_length)
  powers_are_covered(epsilon, size - 1, ideal.least_length)
  rational.sum_rises(
    exactly(1),
    exactly(size - 1),
    exactly(1),
    from_units(powers_units(epsilon.exact(), size - 1)),
  )
  rational.sum_rule(1, 1, size - 1, 1)
}

proof fn large_exponent_reaches_one(leak: Leak, bits: Size, size: Positive) {
  spec (epsilon, scale) = (leak.epsilon.exact(), big.power(2, bits))
  spec exponent = epsilon.times(exactly(size - 1))

  require leak.delta.bottom() < scale

  claim if exactly(bits).at_most(exponent) { exactly(1).at_most(leak.delta_for(size)) }

  if not exactly(bits).at_most(exponent) { return }
  length = 2 * bits + ideal.least_length
  (term, rest) = (ideal.exp(exponent, length), from_units(powers_units(epsilon, size - 1)))
  prove size > 1
  ideal.exp_covers_power_of_two(bits)
  ideal.exp_rises(exactly(bits), 2 * bits + 1, exponent, length)
  prove exactly(scale).at_most(term)

  rational.sum_covers_both_terms(later_terms(epsilon, size - 1, length), term)
  prove term.at_most(later_terms(epsilon, size, length))
  powers_are_covered(leak.epsilon, size - 1, length)
  prove term.at_most(rest)
  rational.sum_covers_both_terms(exactly(1), rest)
  prove exactly(scale).at_most(growth(epsilon, size))

  rational.product_rises(
    leak.delta.exact(),
    exactly(scale),
    leak.delta.exact(),
    growth(epsilon, size),
  )
  rational.product_rule(leak.delta.top(), leak.delta.bottom(), scale, 1)
  rational.order_rule(1, 1, leak.delta.top() * scale, leak.delta.bottom())
}

proof fn powers_are_covered(epsilon: Fraction, count: Int, length: Length) {
  spec rate = epsilon.exact()

  require count >= 0
  decreases count

  claim later_terms(rate, count + 1, length).at_most(from_units(powers_units(rate, count)))

  if count == 0 { return }
  half = count / 2
  (first, shift) = (powers_units(rate, half), power_units(rate, half))
  (terms, factor) =
    (later_terms(rate, half + 1, length), ideal.exp(rate.times(exactly(half)), length))
  second = quotient(first * shift, one, :up)
  powers_are_covered(epsilon, half, length)
  power_is_covered(rate, half, length)
  terms_repeat(epsilon, half, half, length)
  fixed.bounds_multiply(first, shift, terms, factor, :up)
  fixed.bounds_add(first, second, terms, terms.times(factor), :up)
  if count % 2 == 0 { return }

  power_is_covered(rate, count, length)
  fixed.bounds_add(
    first + second,
    power_units(rate, count),
    later_terms(rate, count, length),
    ideal.exp(rate.times(exactly(count)), length),
    :up,
  )
}

proof fn power_is_covered(epsilon: Rational, count: Int, length: Length) {
  spec exponent = epsilon.times(exactly(count))

  claim ideal.exp(exponent, length).at_most(from_units(power_units(epsilon, count)))

  ideal.exp_rises(exponent, length, from_units(units_above(exponent)), length)
  elementary.exp_is_bounded(units_above(exponent), length, :up)
}

proof fn terms_are_at_least_one(epsilon: Rational, size: Int, length: Length) {
  require size >= 1
  decreases size

  claim exactly(size - 1).at_most(later_terms(epsilon, size, length))

  if size == 1 { return }
  exponent = epsilon.times(exactly(size - 1))
  terms_are_at_least_one(epsilon, size - 1, length)
  ideal.exp_is_at_least_one(exponent, length)
  rational.sum_rule(size - 2, 1, 1, 1)
  rational.sum_rises(
    exactly(size - 2),
    exactly(1),
    later_terms(epsilon, size - 1, length),
    ideal.exp(exponent, length),
  )
}

// The `count` terms after the first `start` are the first `count`, times e^(start ε).
proof fn terms_repeat(epsilon: Fraction, start: Int, count: Int, length: Length) {
  spec rate = epsilon.exact()
  spec (base, factor) =
    (later_terms(rate, start + 1, length), ideal.exp(rate.times(exactly(start)), length))

  require start >= 0, count >= 0
  decreases count

  claim later_terms(rate, start + count + 1, length)
    .at_most(base.plus(later_terms(rate, count + 1, length).times(factor)))

  if count == 0 { return }

  (top, bottom) = (epsilon.top(), epsilon.bottom())
  (earlier, term) =
    (later_terms(rate, count, length), ideal.exp(rate.times(exactly(count)), length))
  terms_repeat(epsilon, start, count - 1, length)
  rational.product_rule(top, bottom, start, 1)
  rational.product_rule(top, bottom, count, 1)
  rational.product_rule(top, bottom, start + count, 1)
  ideal.product_covers_short_series(top * count, top * start, bottom, length)
  one_more_term(
    later_terms(rate, start + count, length),
    ideal.exp(rate.times(exactly(start + count)), length),
    base,
    earlier,
    term,
    factor,
  )
}

proof fn one_more_term(
  sum: Rational,
  next: Rational,
  base: Rational,
  earlier: Rational,
  term: Rational,
  factor: Rational,
) {
  require sum.at_most(base.plus(earlier.times(factor))), next.at_most(term.times(factor))

  claim sum.plus(next).at_most(base.plus(earlier.plus(term).times(factor)))

  (old_part, new_part) = (earlier.times(factor), term.times(factor))
  rational.sum_rises(sum, next, base.plus(old_part), new_part)
  rational.product_distributes(earlier, term, factor)
  rational.terms_swap(old_part, base, new_part)
}
