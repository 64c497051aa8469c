// The proofs that a group's δ adds and repeats as its leaks do.
part of leak

// Whether the two are equal, or else are both 1 or more.
pub spec fn agree_below_one(a: Rational, b: Rational) -> Bool {
  a == b or (exactly(1).at_most(a) and exactly(1).at_most(b))
}

pub proof fn capped_deltas_add(sum: Leaks, a: Leaks, b: Leaks, size: Positive) {
  require sum.is_sum(a, b)

  claim agree_below_one(sum.capped_delta(size), a.capped_delta(size).plus(b.capped_delta(size)))

  cap_only_shows_from_one(sum, size)
  cap_only_shows_from_one(a, size)
  cap_only_shows_from_one(b, size)
  prove sum.delta_for(size) == a.delta_for(size).plus(b.delta_for(size))
  rational.sum_covers_both_terms(a.delta_for(size), b.delta_for(size))
  rational.sum_covers_both_terms(a.capped_delta(size), b.capped_delta(size))
}

pub proof fn capped_deltas_repeat(total: Leaks, single: Leaks, count: Positive, size: Positive) {
  require total.is_product(single, exactly(count))

  claim agree_below_one(total.capped_delta(size), single.capped_delta(size).times(exactly(count)))

  cap_only_shows_from_one(total, size)
  cap_only_shows_from_one(single, size)
  prove total.delta_for(size) == single.delta_for(size).times(exactly(count))
  rational.multiple_covers_one(single.capped_delta(size), count)
}

proof fn cap_only_shows_from_one(leaks: Leaks, size: Positive) {
  claim agree_below_one(leaks.capped_delta(size), leaks.delta_for(size))

  every_member_counts(leaks.items, leaks.items.size, size)
  rational.multiple_covers_one(leaks.delta_for(1), size)
}

// `after` is `before` with one more leak at `at`.
proof fn insertion_adds(
  before: [Frozen<Leak>],
  after: [Frozen<Leak>],
  at: Int,
  count: Int,
  size: Int,
) {
  require 0 <= at <= count <= before.size, after.size == before.size + 1
  require every i in 0..at { after[i] == before[i] }
  require every i in at..before.size { after[i + 1] == before[i] }
  decreases count

  claim spent(after, count + 1, size) == spent(before, count, size).plus(after[at].delta_for(size))

  if at < count {
    insertion_adds(before, after, at, count - 1, size)
    rational.terms_swap(
      spent(before, count - 1, size),
      after[at].delta_for(size),
      before[count - 1].delta_for(size),
    )
  }
}

// `after` is `before` with `leak` added to the one at `at`.
proof fn merging_adds(
  before: [Frozen<Leak>],
  after: [Frozen<Leak>],
  at: Int,
  leak: Leak,
  count: Int,
  size: Int,
) {
  require 0 <= at < count <= before.size, after.size == before.size
  require every i in 0..before.size { i == at or after[i] == before[i] }
  require after[at].epsilon == leak.epsilon, before[at].epsilon == leak.epsilon
  require after[at].delta.exact() == before[at].delta.exact().plus(leak.delta.exact())
  decreases count

  claim spent(after, count, size) == spent(before, count, size).plus(leak.delta_for(size))

  (earlier, last) = (spent(before, count - 1, size), before[count - 1].delta_for(size))
  if count == at + 1 {
    same_start_spends_the_same(before, after, at, size)
    rational.product_distributes(
      before[at].delta.exact(),
      leak.delta.exact(),
      growth(leak.epsilon.exact(), size),
    )
    rational.terms_regroup(earlier, last, leak.delta_for(size))
  } else {
    merging_adds(before, after, at, leak, count - 1, size)
    rational.terms_swap(earlier, leak.delta_for(size), last)
  }
}

proof fn same_start_spends_the_same(a: [Frozen<Leak>], b: [Frozen<Leak>], count: Int, size: Int) {
  require 0 <= count <= a.size, count <= b.size, every i in 0..count { a[i] == b[i] }
  decreases count

  claim spent(a, count, size) == spent(b, count, size)

  if count > 0 { same_start_spends_the_same(a, b, count - 1, size) }
}

proof fn scaling_multiplies(
  before: [Frozen<Leak>],
  after: [Frozen<Leak>],
  factor: Rational,
  count: Int,
  size: Int,
) {
  require 0 <= count <= before.size, after.size == before.size
  require every i in 0..before.size {
    after[i].epsilon == before[i].epsilon
      and after[i].delta.exact() == before[i].delta.exact().times(factor)
  }

  decreases count

  claim spent(after, count, size) == spent(before, count, size).times(factor)

  if count == 0 { return }
  last = before[count - 1]
  scaling_multiplies(before, after, factor, count - 1, size)
  rational.factors_swap(last.delta.exact(), factor, growth(last.epsilon.exact(), size))
  rational.product_distributes(spent(before, count - 1, size), last.delta_for(size), factor)
}

// One record of the group's leaks is the whole group of the member's.
proof fn grown_leaks_add_up(member: Leaks, group: Leaks, count: Int, size: Int) {
  require group.is_group_of(member, size), 0 <= count <= member.items.size
  decreases count

  claim spent(group.items, count, 1) == spent(member.items, count, size)

  if count == 0 { return }
  grown_leaks_add_up(member, group, count - 1, size)
  one_record_spends_delta(group.items[count - 1].value)
}

proof fn one_record_spends_delta(leak: Leak) {
  claim leak.delta_for(1) == leak.delta.exact()

  prove growth(leak.epsilon.exact(), 1) == exactly(1)

  rational.product_rule(leak.delta.top(), leak.delta.bottom(), 1, 1)
}

proof fn release_spends_delta(leaks: Leaks, epsilon: Fraction, delta: Fraction) {
  require leaks.is_release(epsilon, delta)

  claim leaks.delta_for(1) == delta.exact()

  if delta.top() == 0 { return }
  one_record_spends_delta(leaks.items[0].value)
  rational.sum_rule(0, 1, delta.top(), delta.bottom())
}

proof fn nothing_more_is_spent(items: [Frozen<Leak>], count: Int, size: Int) {
  claim spent(items, count, size).plus(exactly(0)) == spent(items, count, size)

  if 0 < count <= items.size {
    rational.zero_adds_nothing(spent(items, count - 1, size), items[count - 1].delta_for(size))
  }
}

pub proof fn empty_just_without_delta(leaks: Leaks, delta: Fraction) {
  require leaks.delta_for(1) == delta.exact()

  claim leaks.is_empty() == (delta.top() == 0)

  if leaks.is_empty() { return }
  last = leaks.items[leaks.items.size - 1].value
  one_record_spends_delta(last)
  leak_is_within_total(leaks.items, leaks.items.size - 1, leaks.items.size, 1)
  fraction.order_is_exact(last.delta, delta)
}

proof fn leak_is_within_total(items: [Frozen<Leak>], at: Int, count: Int, size: Int) {
  require 0 <= at < count <= items.size
  decreases count

  claim items[at].delta_for(size).at_most(spent(items, count, size))

  (earlier, last) = (spent(items, count - 1, size), items[count - 1].delta_for(size))
  rational.sum_covers_both_terms(earlier, last)
  if at < count - 1 { leak_is_within_total(items, at, count - 1, size) }
}

pub proof fn empty_is_a_product(leaks: Leaks, single: Leaks) {
  about leaks.is_product(single, exactly(0))
  claim if leaks.is_empty() { leaks.is_product(single, exactly(0)) }
}
