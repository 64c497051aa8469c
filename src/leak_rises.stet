// The proof that a group's δ never falls as its member's leaks rise, rounding included.
part of leak

pub proof fn group_delta_never_falls(less: Leaks, more: Leaks, size: Positive) {
  require more.covers(less)

  claim less.capped_delta(size).at_most(more.capped_delta(size))
}

pub proof fn leaks_cover_themselves(leaks: Leaks) {
  about leaks.covers(leaks)
  claim leaks.covers(leaks)
}

pub proof fn any_leaks_cover_none(leaks: Leaks, other: Leaks) {
  about leaks.covers(other)
  claim if other.is_empty() { leaks.covers(other) }
}

pub proof fn sum_covers_its_parts(sum: Leaks, a: Leaks, b: Leaks) {
  about sum.is_sum(a, b)
  claim if sum.is_sum(a, b) { sum.covers(a) and sum.covers(b) }

  if not sum.is_sum(a, b) { return }
  prove every size: Positive {
    a.delta_for(size).at_most(sum.delta_for(size))
      and b.delta_for(size).at_most(sum.delta_for(size))
  } by {
    rational.sum_covers_both_terms(a.delta_for(size), b.delta_for(size))
  }
}

proof fn steepest_release_covers(release: Leaks, epsilon: Fraction, delta: Fraction, part: Leaks) {
  require release.is_release(epsilon, delta), part.delta_for(1).at_most(delta.exact())
  require every leak in part.items { leak.epsilon.at_most(epsilon) }

  claim release.covers(part)

  prove every size: Positive { part.delta_for(size).at_most(release.delta_for(size)) } by {
    steepest_rate_covers(part.items, epsilon, part.items.size, size)
    rational.product_rises(
      part.delta_for(1),
      growth(epsilon.exact(), size),
      delta.exact(),
      growth(epsilon.exact(), size),
    )
    release_covers_its_rate(release, epsilon, delta, size)
  }
}

proof fn release_covers_its_rate(release: Leaks, epsilon: Fraction, delta: Fraction, size: Int) {
  require release.is_release(epsilon, delta)

  claim delta.exact().times(growth(epsilon.exact(), size)).at_most(release.delta_for(size))

  if delta.top() > 0 { leak_is_within_total(release.items, 0, 1, size) }
}

proof fn steepest_rate_covers(items: [Frozen<Leak>], epsilon: Fraction, count: Int, size: Int) {
  spec rate = growth(epsilon.exact(), size)

  require 0 <= count <= items.size, every leak in items { leak.epsilon.at_most(epsilon) }
  decreases count

  claim spent(items, count, size).at_most(spent(items, count, 1).times(rate))

  if count == 0 { return }
  (last, earlier) = (items[count - 1].value, spent(items, count - 1, 1))
  delta = last.delta.exact()
  steepest_rate_covers(items, epsilon, count - 1, size)
  one_record_spends_delta(last)
  fraction.order_is_exact(last.epsilon, epsilon)
  growth_never_falls(last.epsilon.exact(), epsilon.exact(), size)
  rational.product_rises(delta, growth(last.epsilon.exact(), size), delta, rate)
  rational.sum_rises(
    spent(items, count - 1, size),
    last.delta_for(size),
    earlier.times(rate),
    delta.times(rate),
  )
  rational.product_distributes(earlier, delta, rate)
}

proof fn growth_never_falls(low: Rational, high: Rational, size: Int) {
  require low.at_most(high)

  claim growth(low, size).at_most(growth(high, size))

  (rest, more) = (powers_units(low, size - 1), powers_units(high, size - 1))
  powers_never_fall(low, high, size - 1)
  rational.sum_rises(exactly(1), from_units(rest), exactly(1), from_units(more))
}

proof fn powers_never_fall(low: Rational, high: Rational, count: Int) {
  require low.at_most(high)
  decreases count

  claim powers_units(low, count) <= powers_units(high, count)

  if count <= 0 { return }
  half = count / 2
  powers_never_fall(low, high, half)
  power_never_falls(low, high, half)
}

proof fn power_never_falls(low: Rational, high: Rational, count: Int) {
  require low.at_most(high)

  claim power_units(low, count) <= power_units(high, count)

  (less, more) = (low.times(exactly(count)), high.times(exactly(count)))
  rational.product_rises(low, exactly(count), high, exactly(count))
  fixed.units_above_rise(less, more)
  elementary.exp_never_falls(units_above(less), units_above(more))
}
