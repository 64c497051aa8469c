// The proofs that a group's δ is at least its exact formula.
part of leak

proof fn total_rises(delta: Rational, rest: Rational, more: Rational) {
  require rest.at_most(more)

  claim delta.plus(delta.times(rest)).at_most(delta.plus(delta.times(more)))

  rational.product_rises(delta, rest, delta, more)
  rational.sum_rises(delta, delta.times(rest), delta, delta.times(more))
}

proof fn terms_are_at_least_one(epsilon: Rational, size: Int, length: Length) {
  require size >= 1
  decreases size

  claim exactly(size - 1).at_most(later_terms(epsilon, size, length))

  if size == 1 { return }
  exponent = epsilon.times(exactly(size - 1))
  terms_are_at_least_one(epsilon, size - 1, length)
  ideal.exp_is_at_least_one(exponent, length)
  rational.sum_rule(size - 2, 1, 1, 1)
  rational.sum_rises(
    exactly(size - 2),
    exactly(1),
    later_terms(epsilon, size - 1, length),
    ideal.exp(exponent, length),
  )
}

proof fn halves_are_covered(
  epsilon: Fraction,
  half: Int,
  first: Fixed,
  shift: Fixed,
  second: Fixed,
  length: Length,
) {
  spec rate = epsilon.exact()
  spec (terms, factor) =
    (later_terms(rate, half + 1, length), ideal.exp(rate.times(exactly(half)), length))

  require half >= 0, terms.at_most(first.exact()), factor.at_most(shift.exact())
  require first.exact().times(shift.exact()).at_most(second.exact())

  claim later_terms(rate, 2 * half + 1, length).at_most(first.exact().plus(second.exact()))

  terms_repeat(epsilon, half, half, length)
  rational.product_rises(terms, factor, first.exact(), shift.exact())
  rational.sum_rises(terms, terms.times(factor), first.exact(), second.exact())
}

proof fn last_term_is_covered(rate: Rational, count: Int, sum: Fixed, last: Fixed, length: Length) {
  spec (terms, term) =
    (later_terms(rate, count, length), ideal.exp(rate.times(exactly(count)), length))

  require count >= 1, terms.at_most(sum.exact()), term.at_most(last.exact())

  claim later_terms(rate, count + 1, length).at_most(sum.exact().plus(last.exact()))

  rational.sum_rises(terms, term, sum.exact(), last.exact())
}

// The `count` terms after the first `start` are the first `count`, times e^(start ε).
proof fn terms_repeat(epsilon: Fraction, start: Int, count: Int, length: Length) {
  spec rate = epsilon.exact()
  spec (base, factor) =
    (later_terms(rate, start + 1, length), ideal.exp(rate.times(exactly(start)), length))

  require start >= 0, count >= 0
  decreases count

  claim later_terms(rate, start + count + 1, length)
    .at_most(base.plus(later_terms(rate, count + 1, length).times(factor)))

  if count == 0 { return }

  (top, bottom) = (epsilon.top(), epsilon.bottom())
  (earlier, term) =
    (later_terms(rate, count, length), ideal.exp(rate.times(exactly(count)), length))
  terms_repeat(epsilon, start, count - 1, length)
  rational.product_rule(top, bottom, start, 1)
  rational.product_rule(top, bottom, count, 1)
  rational.product_rule(top, bottom, start + count, 1)
  ideal.product_covers_short_series(top * count, top * start, bottom, length)
  one_more_term(
    later_terms(rate, start + count, length),
    ideal.exp(rate.times(exactly(start + count)), length),
    base,
    earlier,
    term,
    factor,
  )
}

proof fn one_more_term(
  sum: Rational,
  next: Rational,
  base: Rational,
  earlier: Rational,
  term: Rational,
  factor: Rational,
) {
  require sum.at_most(base.plus(earlier.times(factor))), next.at_most(term.times(factor))

  claim sum.plus(next).at_most(base.plus(earlier.plus(term).times(factor)))

  (old_part, new_part) = (earlier.times(factor), term.times(factor))
  rational.sum_rises(sum, next, base.plus(old_part), new_part)
  rational.product_distributes(earlier, term, factor)
  rational.terms_swap(old_part, base, new_part)
}
