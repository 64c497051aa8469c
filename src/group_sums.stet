// The proofs that adding or repeating gives a group the same δ, whether that's done before or after
// taking the losses for the group.
part of privacyloss

pub proof fn group_deltas_add(
  total: Loss,
  first: Loss,
  second: Loss,
  size: Positive,
  whole: Loss,
  a: Loss,
  b: Loss,
  parts: Fraction,
) {
  require total.is_sum(first, second),
    total.as_member().is_sum(first.as_member(), second.as_member())
  require whole.is_group_of(total, size), a.is_group_of(first, size), b.is_group_of(second, size)
  require exact(parts) == exact(a.delta).plus(exact(b.delta))

  claim agree_below_one(whole.delta, parts)

  if size > 1 {
    leak.capped_deltas_add(
      total.as_member().leaks,
      first.as_member().leaks,
      second.as_member().leaks,
      size,
    )
  } else {
    prove exact(whole.delta) == exact(parts)
  }

  agreement_is_exact(whole.delta, parts)
}

pub proof fn group_deltas_repeat(
  total: Loss,
  release: Loss,
  count: Positive,
  size: Positive,
  whole: Loss,
  single: Loss,
  parts: Fraction,
) {
  require total.is_multiple(release, count),
    total.as_member().is_multiple(release.as_member(), count)
  require whole.is_group_of(total, size), single.is_group_of(release, size)
  require exact(parts) == exact(single.delta).times(rational.exactly(count))

  claim agree_below_one(whole.delta, parts)

  if size > 1 {
    leak.capped_deltas_repeat(total.as_member().leaks, release.as_member().leaks, count, size)
  } else {
    prove exact(whole.delta) == exact(parts)
  }

  agreement_is_exact(whole.delta, parts)
}

// Whether the two are equal, or else are both 1 or more.
pub spec fn agree_below_one(a: Fraction, b: Fraction) -> Bool {
  (a.at_most(b) and b.at_most(a)) or (a.top() >= a.bottom() and b.top() >= b.bottom())
}

proof fn agreement_is_exact(a: Fraction, b: Fraction) {
  require leak.agree_below_one(exact(a), exact(b))

  claim agree_below_one(a, b)

  rational.order_rule(1, 1, a.top(), a.bottom())
  rational.order_rule(1, 1, b.top(), b.bottom())
}
