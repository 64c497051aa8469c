// The proofs about a group's δ.
part of share

// First, some general facts about what shares come to.

proof fn one_record_spends_delta(share: Share) {
  claim share.delta_for(1) == share.delta.exact()

  prove growth(share.epsilon.exact(), 1) == exactly(1)

  rational.product_rule(share.delta.top(), share.delta.bottom(), 1, 1)
}

// One record of the group's shares is the whole group of the member's.
proof fn grown_shares_add_up(
  member: [Frozen<Share>],
  group: [Frozen<Share>],
  count: Int,
  size: Int,
) {
  require 0 <= count <= member.size, group.size == member.size
  require every i in 0..group.size { group[i].delta.exact() == member[i].delta_for(size) }
  decreases count

  claim spent(group, count, 1) == spent(member, count, size)

  if count == 0 { return }
  grown_shares_add_up(member, group, count - 1, size)
  one_record_spends_delta(group[count - 1].value)
}

proof fn nothing_more_is_spent(items: [Frozen<Share>], count: Int, size: Int) {
  claim spent(items, count, size).plus(exactly(0)) == spent(items, count, size)

  if 0 < count <= items.size {
    rational.zero_adds_nothing(spent(items, count - 1, size), items[count - 1].delta_for(size))
  }
}

proof fn same_start_spends_the_same(a: [Frozen<Share>], b: [Frozen<Share>], count: Int, size: Int) {
  require 0 <= count <= a.size, count <= b.size, every i in 0..count { a[i] == b[i] }
  decreases count

  claim spent(a, count, size) == spent(b, count, size)

  if count > 0 { same_start_spends_the_same(a, b, count - 1, size) }
}

proof fn share_is_within_total(items: [Frozen<Share>], at: Int, count: Int, size: Int) {
  require 0 <= at < count <= items.size
  decreases count

  claim items[at].delta_for(size).at_most(spent(items, count, size))

  (earlier, last) = (spent(items, count - 1, size), items[count - 1].delta_for(size))
  rational.sum_covers_both_terms(earlier, last)
  if at < count - 1 { share_is_within_total(items, at, count - 1, size) }
}

pub proof fn empty_just_without_delta(shares: Shares) {
  claim shares.is_empty() == (shares.total.top() == 0)

  if shares.is_empty() { return }
  last = shares.items[shares.items.size - 1].value
  one_record_spends_delta(last)
  share_is_within_total(shares.items, shares.items.size - 1, shares.items.size, 1)
  fraction.order_is_exact(last.delta, shares.total)
}

pub proof fn empty_is_a_product(shares: Shares, single: Shares) {
  about shares.is_product(single, exactly(0))
  claim if shares.is_empty() { shares.is_product(single, exactly(0)) }
}

// Second, a group's δ adds and repeats as its shares do.

pub proof fn capped_deltas_add(sum: Shares, a: Shares, b: Shares, size: Positive) {
  require sum.is_sum(a, b)

  claim agree_below_one(sum.capped_delta(size), a.capped_delta(size).plus(b.capped_delta(size)))

  cap_only_shows_from_one(sum, size)
  cap_only_shows_from_one(a, size)
  cap_only_shows_from_one(b, size)
  prove sum.delta_for(size) == a.delta_for(size).plus(b.delta_for(size))
  rational.sum_covers_both_terms(a.delta_for(size), b.delta_for(size))
  rational.sum_covers_both_terms(a.capped_delta(size), b.capped_delta(size))
}

pub proof fn capped_deltas_repeat(total: Shares, single: Shares, count: Positive, size: Positive) {
  require total.is_product(single, exactly(count))

  claim agree_below_one(total.capped_delta(size), single.capped_delta(size).times(exactly(count)))

  cap_only_shows_from_one(total, size)
  cap_only_shows_from_one(single, size)
  prove total.delta_for(size) == single.delta_for(size).times(exactly(count))
  rational.multiple_covers_one(single.capped_delta(size), count)
}

proof fn cap_only_shows_from_one(shares: Shares, size: Positive) {
  claim agree_below_one(shares.capped_delta(size), shares.delta_for(size))

  every_member_counts(shares.items, shares.items.size, size)
  rational.multiple_covers_one(shares.delta_for(1), size)
}

// `after` is `before` with one more share at `at`.
proof fn insertion_adds(
  before: [Frozen<Share>],
  after: [Frozen<Share>],
  at: Int,
  count: Int,
  size: Int,
) {
  require 0 <= at <= count <= before.size, after.size == before.size + 1
  require every i in 0..at { after[i] == before[i] }
  require every i in at..before.size { after[i + 1] == before[i] }
  decreases count

  claim spent(after, count + 1, size) == spent(before, count, size).plus(after[at].delta_for(size))

  if at < count {
    insertion_adds(before, after, at, count - 1, size)
    rational.terms_swap(
      spent(before, count - 1, size),
      after[at].delta_for(size),
      before[count - 1].delta_for(size),
    )
  }
}

// `after` is `before` with `share` added to the one at `at`.
proof fn merging_adds(
  before: [Frozen<Share>],
  after: [Frozen<Share>],
  at: Int,
  share: Share,
  count: Int,
  size: Int,
) {
  require 0 <= at < count <= before.size, after.size == before.size
  require every i in 0..before.size { i == at or after[i] == before[i] }
  require after[at].epsilon == share.epsilon, before[at].epsilon == share.epsilon
  require after[at].delta.exact() == before[at].delta.exact().plus(share.delta.exact())
  decreases count

  claim spent(after, count, size) == spent(before, count, size).plus(share.delta_for(size))

  (earlier, last) = (spent(before, count - 1, size), before[count - 1].delta_for(size))
  if count == at + 1 {
    same_start_spends_the_same(before, after, at, size)
    rational.product_distributes(
      before[at].delta.exact(),
      share.delta.exact(),
      growth(share.epsilon.exact(), size),
    )
    rational.terms_regroup(earlier, last, share.delta_for(size))
  } else {
    merging_adds(before, after, at, share, count - 1, size)
    rational.terms_swap(earlier, share.delta_for(size), last)
  }
}

proof fn scaling_multiplies(
  before: [Frozen<Share>],
  after: [Frozen<Share>],
  factor: Rational,
  count: Int,
  size: Int,
) {
  require 0 <= count <= before.size, after.size == before.size
  require every i in 0..before.size {
    after[i].epsilon == before[i].epsilon
      and after[i].delta.exact() == before[i].delta.exact().times(factor)
  }

  decreases count

  claim spent(after, count, size) == spent(before, count, size).times(factor)

  if count == 0 { return }
  last = before[count - 1]
  scaling_multiplies(before, after, factor, count - 1, size)
  rational.factors_swap(last.delta.exact(), factor, growth(last.epsilon.exact(), size))
  rational.product_distributes(spent(before, count - 1, size), last.delta_for(size), factor)
}

// Third, a group's δ is at least its exact formula.

// `group` is the total that `for_group` returns for these shares.
pub proof fn group_delta_is_covered(group: Fraction, shares: Shares, size: Positive) {
  spec delta = shares.total

  require group.exact() == shares.capped_delta(size)

  claim covers_group_delta(group, shares, size)
  claim group.top() >= group.bottom() or delta.exact().times(exactly(size)).at_most(group.exact())
  claim delta.at_most(group)
  claim if delta.top() == 0 { group.top() == 0 }

  rational.order_rule(1, 1, group.top(), group.bottom())
  fraction.order_is_exact(delta, group)
  empty_just_without_delta(shares)
  every_member_counts(shares.items, shares.items.size, size)
  rational.multiple_covers_one(delta.exact(), size)
  prove delta.exact().at_most(shares.delta_for(size))
  prove every length: Length {
    unrounded(shares.items, shares.items.size, size, length).at_most(shares.delta_for(size))
  } by {
    formula_is_covered(shares.items, shares.items.size, size, length)
  }
}

proof fn formula_is_covered(items: [Frozen<Share>], count: Int, size: Positive, length: Length) {
  require 0 <= count <= items.size
  decreases count

  claim unrounded(items, count, size, length).at_most(spent(items, count, size))

  if count == 0 { return }
  last = items[count - 1].value
  formula_is_covered(items, count - 1, size, length)
  share_is_covered(last, size, length)
  rational.sum_rises(
    unrounded(items, count - 1, size, length),
    formulas.group_delta(last.delta.exact(), last.epsilon.exact(), size, length),
    spent(items, count - 1, size),
    last.delta_for(size),
  )
}

proof fn share_is_covered(share: Share, size: Positive, length: Length) {
  spec (delta, epsilon) = (share.delta.exact(), share.epsilon.exact())

  claim formulas.group_delta(delta, epsilon, size, length).at_most(share.delta_for(size))

  (rest, more) = (later_terms(epsilon, size, length), from_units(powers_units(epsilon, size - 1)))
  powers_are_covered(share.epsilon, size - 1, length)
  rational.product_rises(delta, rest, delta, more)
  rational.sum_rises(delta, delta.times(rest), delta, delta.times(more))
  rational.operands_swap(delta, growth(epsilon, size))
  rational.operands_swap(delta, more)
  rational.product_distributes(exactly(1), more, delta)
  rational.product_rule(1, 1, share.delta.top(), share.delta.bottom())
}

proof fn every_member_counts(items: [Frozen<Share>], count: Int, size: Positive) {
  require 0 <= count <= items.size
  decreases count

  claim spent(items, count, 1).times(exactly(size)).at_most(spent(items, count, size))

  if count == 0 { return }
  (last, earlier) = (items[count - 1].value, spent(items, count - 1, 1))
  (delta, members) = (last.delta.exact(), exactly(size))
  every_member_counts(items, count - 1, size)
  one_record_spends_delta(last)
  growth_counts_every_member(last.epsilon, size)
  rational.product_rises(delta, members, delta, growth(last.epsilon.exact(), size))
  rational.sum_rises(
    earlier.times(members),
    delta.times(members),
    spent(items, count - 1, size),
    last.delta_for(size),
  )
  rational.product_distributes(earlier, delta, members)
}

proof fn growth_counts_every_member(epsilon: Fraction, size: Positive) {
  claim exactly(size).at_most(growth(epsilon.exact(), size))

  terms_are_at_least_one(epsilon.exact(), size, ideal.least_length)
  powers_are_covered(epsilon, size - 1, ideal.least_length)
  rational.sum_rises(
    exactly(1),
    exactly(size - 1),
    exactly(1),
    from_units(powers_units(epsilon.exact(), size - 1)),
  )
  rational.sum_rule(1, 1, size - 1, 1)
}

proof fn large_exponent_reaches_one(share: Share, bits: Size, size: Positive) {
  spec (epsilon, scale) = (share.epsilon.exact(), big.power(2, bits))
  spec exponent = epsilon.times(exactly(size - 1))

  require share.delta.bottom() < scale

  claim if exactly(bits).at_most(exponent) { exactly(1).at_most(share.delta_for(size)) }

  if not exactly(bits).at_most(exponent) { return }
  length = 2 * bits + ideal.least_length
  (term, rest) = (ideal.exp(exponent, length), from_units(powers_units(epsilon, size - 1)))
  prove size > 1
  ideal.exp_covers_power_of_two(bits)
  ideal.exp_rises(exactly(bits), 2 * bits + 1, exponent, length)
  prove exactly(scale).at_most(term)  // The last term alone outweighs δ's denominator.

  prove term.at_most(later_terms(epsilon, size, length))
  powers_are_covered(share.epsilon, size - 1, length)
  rational.sum_covers_both_terms(exactly(1), rest)
  prove exactly(scale).at_most(growth(epsilon, size))  // The whole sum therefore does too.

  rational.product_rises(
    share.delta.exact(),
    exactly(scale),
    share.delta.exact(),
    growth(epsilon, size),
  )
  rational.product_rule(share.delta.top(), share.delta.bottom(), scale, 1)
  rational.order_rule(1, 1, share.delta.top() * scale, share.delta.bottom())
}

proof fn powers_are_covered(epsilon: Fraction, count: Int, length: Length) {
  spec rate = epsilon.exact()

  require count >= 0
  decreases count

  claim later_terms(rate, count + 1, length).at_most(from_units(powers_units(rate, count)))

  if count == 0 { return }
  half = count / 2
  (first, shift) = (powers_units(rate, half), power_units(rate, half))
  (terms, factor) =
    (later_terms(rate, half + 1, length), ideal.exp(rate.times(exactly(half)), length))
  second = quotient(first * shift, one, :up)
  powers_are_covered(epsilon, half, length)
  power_is_covered(rate, half, length)
  terms_repeat(epsilon, half, half, length)
  fixed.bounds_multiply(first, shift, terms, factor, :up)
  fixed.bounds_add(first, second, terms, terms.times(factor), :up)
  if count % 2 == 0 { return }

  power_is_covered(rate, count, length)
  fixed.bounds_add(
    first + second,
    power_units(rate, count),
    later_terms(rate, count, length),
    ideal.exp(rate.times(exactly(count)), length),
    :up,
  )
}

proof fn power_is_covered(epsilon: Rational, count: Int, length: Length) {
  spec exponent = epsilon.times(exactly(count))

  claim ideal.exp(exponent, length).at_most(from_units(power_units(epsilon, count)))

  ideal.exp_rises(exponent, length, from_units(units_above(exponent)), length)
  elementary.exp_is_bounded(units_above(exponent), length, :up)
}

proof fn terms_are_at_least_one(epsilon: Rational, size: Int, length: Length) {
  require size >= 1
  decreases size

  claim exactly(size - 1).at_most(later_terms(epsilon, size, length))

  if size == 1 { return }
  exponent = epsilon.times(exactly(size - 1))
  terms_are_at_least_one(epsilon, size - 1, length)
  ideal.exp_is_at_least_one(exponent, length)
  rational.sum_rule(size - 2, 1, 1, 1)
  rational.sum_rises(
    exactly(size - 2),
    exactly(1),
    later_terms(epsilon, size - 1, length),
    ideal.exp(exponent, length),
  )
}

// The `count` terms after the first `start` are the first `count`, times e^(start ε).
proof fn terms_repeat(epsilon: Fraction, start: Int, count: Int, length: Length) {
  spec rate = epsilon.exact()
  spec (base, factor) =
    (later_terms(rate, start + 1, length), ideal.exp(rate.times(exactly(start)), length))

  require start >= 0, count >= 0
  decreases count

  claim later_terms(rate, start + count + 1, length)
    .at_most(base.plus(later_terms(rate, count + 1, length).times(factor)))

  if count == 0 { return }

  (top, bottom) = (epsilon.top(), epsilon.bottom())
  (earlier, term) =
    (later_terms(rate, count, length), ideal.exp(rate.times(exactly(count)), length))
  terms_repeat(epsilon, start, count - 1, length)
  rational.product_rule(top, bottom, start, 1)
  rational.product_rule(top, bottom, count, 1)
  rational.product_rule(top, bottom, start + count, 1)
  ideal.product_covers_short_series(top * count, top * start, bottom, length)
  one_more_term(
    later_terms(rate, start + count, length),
    ideal.exp(rate.times(exactly(start + count)), length),
    base,
    earlier,
    term,
    factor,
  )
}

proof fn one_more_term(
  sum: Rational,
  next: Rational,
  base: Rational,
  earlier: Rational,
  term: Rational,
  factor: Rational,
) {
  require sum.at_most(base.plus(earlier.times(factor))), next.at_most(term.times(factor))

  claim sum.plus(next).at_most(base.plus(earlier.plus(term).times(factor)))

  (old_part, new_part) = (earlier.times(factor), term.times(factor))
  rational.sum_rises(sum, next, base.plus(old_part), new_part)
  rational.product_distributes(earlier, term, factor)
  rational.terms_swap(old_part, base, new_part)
}

// Fourth, a group's δ never falls as its member's shares rise, rounding included.

pub proof fn group_delta_never_falls(less: Shares, more: Shares, size: Positive) {
  require more.covers(less)

  claim less.capped_delta(size).at_most(more.capped_delta(size))
}

pub proof fn shares_cover_themselves(shares: Shares) {
  about shares.covers(shares)
  claim shares.covers(shares)
}

pub proof fn any_shares_cover_none(shares: Shares, other: Shares) {
  about shares.covers(other)
  claim if other.is_empty() { shares.covers(other) }
}

pub proof fn sum_covers_its_parts(sum: Shares, a: Shares, b: Shares) {
  about sum.is_sum(a, b)
  claim if sum.is_sum(a, b) { sum.covers(a) and sum.covers(b) }

  if not sum.is_sum(a, b) { return }
  prove every size: Positive {
    a.delta_for(size).at_most(sum.delta_for(size))
      and b.delta_for(size).at_most(sum.delta_for(size))
  } by {
    rational.sum_covers_both_terms(a.delta_for(size), b.delta_for(size))
  }
}

proof fn steepest_release_covers(release: Shares, epsilon: Fraction, part: Shares) {
  spec delta = release.total

  require release.is_release(epsilon, delta), part.total.at_most(delta)
  require every share in part.items { share.epsilon.at_most(epsilon) }

  claim release.covers(part)

  fraction.order_is_exact(part.total, delta)
  prove every size: Positive { part.delta_for(size).at_most(release.delta_for(size)) } by {
    steepest_rate_covers(part.items, epsilon, part.items.size, size)
    rational.product_rises(
      part.delta_for(1),
      growth(epsilon.exact(), size),
      delta.exact(),
      growth(epsilon.exact(), size),
    )
    release_covers_its_rate(release, epsilon, delta, size)
  }
}

proof fn release_covers_its_rate(release: Shares, epsilon: Fraction, delta: Fraction, size: Int) {
  require release.is_release(epsilon, delta)

  claim delta.exact().times(growth(epsilon.exact(), size)).at_most(release.delta_for(size))

  if delta.top() > 0 { share_is_within_total(release.items, 0, 1, size) }
}

proof fn steepest_rate_covers(items: [Frozen<Share>], epsilon: Fraction, count: Int, size: Int) {
  spec rate = growth(epsilon.exact(), size)

  require 0 <= count <= items.size, every share in items { share.epsilon.at_most(epsilon) }
  decreases count

  claim spent(items, count, size).at_most(spent(items, count, 1).times(rate))

  if count == 0 { return }
  (last, earlier) = (items[count - 1].value, spent(items, count - 1, 1))
  delta = last.delta.exact()
  steepest_rate_covers(items, epsilon, count - 1, size)
  one_record_spends_delta(last)
  fraction.order_is_exact(last.epsilon, epsilon)
  growth_never_falls(last.epsilon.exact(), epsilon.exact(), size)
  rational.product_rises(delta, growth(last.epsilon.exact(), size), delta, rate)
  rational.sum_rises(
    spent(items, count - 1, size),
    last.delta_for(size),
    earlier.times(rate),
    delta.times(rate),
  )
  rational.product_distributes(earlier, delta, rate)
}

proof fn growth_never_falls(low: Rational, high: Rational, size: Int) {
  require low.at_most(high)

  claim growth(low, size).at_most(growth(high, size))

  (rest, more) = (powers_units(low, size - 1), powers_units(high, size - 1))
  powers_never_fall(low, high, size - 1)
  rational.sum_rises(exactly(1), from_units(rest), exactly(1), from_units(more))
}

proof fn powers_never_fall(low: Rational, high: Rational, count: Int) {
  require low.at_most(high)
  decreases count

  claim powers_units(low, count) <= powers_units(high, count)

  if count <= 0 { return }
  half = count / 2
  powers_never_fall(low, high, half)
  power_never_falls(low, high, half)
}

proof fn power_never_falls(low: Rational, high: Rational, count: Int) {
  require low.at_most(high)

  claim power_units(low, count) <= power_units(high, count)

  (less, more) = (low.times(exactly(count)), high.times(exactly(count)))
  rational.product_rises(low, exactly(count), high, exactly(count))
  fixed.units_above_rise(less, more)
  elementary.exp_never_falls(units_above(less), units_above(more))
}
