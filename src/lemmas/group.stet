// The proofs about taking a loss for a group.
part of privacyloss

// First, a larger loss gives a larger group, and raising a bound keeps it valid.

pub proof fn grouping_keeps_order(
  larger: Loss,
  smaller: Loss,
  size: Positive,
  high: Loss,
  low: Loss,
) {
  require larger.covers_in_groups(smaller),
    high.is_group_of(larger, size),
    low.is_group_of(smaller, size)

  claim high.covers(low)

  if size > 1 {
    groups_cover(low, smaller.as_member(), high, larger.as_member(), size)
  }
}

proof fn groups_cover(low: Loss, a: Loss, high: Loss, x: Loss, size: Int) {
  require low.has_group_bounds(a, size), high.has_group_bounds(x, size), size > 1
  require x.covers(a), x.shares.covers(a.shares)

  claim high.covers(low)

  share.group_delta_never_falls(a.shares, x.shares, size)
  fraction.order_is_exact(low.delta, high.delta)
  prove every i in 0..grid.size { low.curve.at(i) <= high.curve.at(i) } by {
    (line, steeper) = (line_units(exact(low.rho), grid[i]), line_units(exact(high.rho), grid[i]))
    curve.line_never_falls(exact(low.rho), exact(high.rho), grid[i])
    curve.group_never_falls(a.curve, x.curve, size, grid[i], line, steeper)
    if low.epsilon is some(lower) and high.epsilon is some(higher) {
      curve.pure_never_falls(exact(lower), exact(higher), grid[i])
    }
  }
}

proof fn more_is_a_group_bound(
  member: Loss,
  units: Int,
  more: Int,
  size: Int,
  epsilon: Fraction?,
  rho: Fraction,
  point: GridPoint,
) {
  require 0 <= units <= more, member.is_group_bound(units, size, epsilon, rho, point)

  claim member.is_group_bound(more, size, epsilon, rho, point)

  fixed.units_keep_order(units, more)
}

// Second, adding or repeating gives a group the same δ, whether that's done before or after taking
// the losses for the group.

pub proof fn group_deltas_add(
  total: Loss,
  first: Loss,
  second: Loss,
  size: Positive,
  whole: Loss,
  a: Loss,
  b: Loss,
  parts: Fraction,
) {
  require total.is_sum(first, second),
    total.as_member().is_sum(first.as_member(), second.as_member())
  require whole.is_group_of(total, size), a.is_group_of(first, size), b.is_group_of(second, size)
  require exact(parts) == exact(a.delta).plus(exact(b.delta))

  claim rational.agree_below_one(exact(whole.delta), exact(parts))

  if size > 1 {
    share.capped_deltas_add(
      total.as_member().shares,
      first.as_member().shares,
      second.as_member().shares,
      size,
    )
  } else {
    prove exact(whole.delta) == exact(parts)
  }
}

pub proof fn group_deltas_repeat(
  total: Loss,
  release: Loss,
  count: Positive,
  size: Positive,
  whole: Loss,
  single: Loss,
  parts: Fraction,
) {
  require total.is_multiple(release, count),
    total.as_member().is_multiple(release.as_member(), count)
  require whole.is_group_of(total, size), single.is_group_of(release, size)
  require exact(parts) == exact(single.delta).times(rational.exactly(count))

  claim rational.agree_below_one(exact(whole.delta), exact(parts))

  if size > 1 {
    share.capped_deltas_repeat(total.as_member().shares, release.as_member().shares, count, size)
  } else {
    prove exact(whole.delta) == exact(parts)
  }
}
