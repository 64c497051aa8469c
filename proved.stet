// Laws that compare several calls. This file is only here for its proofs.
import ./privacyloss {
  Budget, Count, Fraction, Loss, Positive, group_deltas_add, group_deltas_repeat,
  grouping_keeps_order, sampling_keeps_order, smaller_loss_keeps_bounds,
}
import ./src/fraction { exact }
import ./src/rational { agree_below_one }

pub fn group_covers_a_member(member: Loss, size: Positive, delta: Fraction) -> Bool {
  claim result

  reports_no_less(member.for_group(size), member, delta)
}

// In the rest, a size of 1 is a single record, since `for_group(1)` is claimed to be the same loss.

pub fn sampling_never_raises(full: Loss, rate: Fraction, size: Positive, delta: Fraction) -> Bool {
  claim result

  sample = full.sampled(rate) catch _ { return Fraction(1).is_below(rate) }
  group_reports_no_less(full, sample, size, delta)
}

pub fn adding_never_lowers_a_group(
  spent: Loss,
  release: Loss,
  size: Positive,
  delta: Fraction,
) -> Bool {
  claim result

  total = spent.plus(release)
  group_reports_no_less(total, spent, size, delta)
    and group_reports_no_less(total, release, size, delta)
}

pub fn disjoint_data_covers_each_part_for_a_group(
  north: Loss,
  south: Loss,
  size: Positive,
  delta: Fraction,
) -> Bool {
  claim result

  whole = north.disjoint(south)
  group_reports_no_less(whole, north, size, delta)
    and group_reports_no_less(whole, south, size, delta)
}

// In these two, a δ of 1 or more is left out, since a group's stops there.

pub fn group_delta_adds(first: Loss, second: Loss, size: Positive) -> ProofOnly<Bool> {
  claim result

  total = first.plus(second)
  (whole, a, b) = (total.for_group(size), first.for_group(size), second.for_group(size))
  parts = a.delta.plus(b.delta)
  proof group_deltas_add(total, first, second, size, whole, a, b, parts)
  proof_only(agree_below_one(exact(whole.delta), exact(parts)))
}

pub fn group_delta_repeats(release: Loss, count: Positive, size: Positive) -> ProofOnly<Bool> {
  claim result

  total = release.times(count)
  (whole, single) = (total.for_group(size), release.for_group(size))
  parts = single.delta.times(Fraction(count))
  proof group_deltas_repeat(total, release, count, size, whole, single, parts)
  proof_only(agree_below_one(exact(whole.delta), exact(parts)))
}

pub fn adding_inside_a_sample_never_lowers(
  spent: Loss,
  release: Loss,
  rate: Fraction,
  size: Positive,
  delta: Fraction,
) -> Bool {
  claim result

  total = spent.plus(release)
  (before, after) = (spent.sampled(rate), total.sampled(rate)) catch _ {
    return Fraction(1).is_below(rate)
  }

  proof sampling_keeps_order(total, spent, rate, after, before)
  group_reports_no_less(after, before, size, delta)
}

pub fn fitting_agrees_with_the_guarantee(loss: Loss, budget: Budget) -> Bool {
  claim result

  guarantee = loss.guarantee(budget.delta) catch _ { return not loss.fits(budget) }
  loss.fits(budget) == guarantee.epsilon.is_at_most(budget.epsilon)
}

// Any number of releases up to the room fits, and no number beyond it does.
pub fn room_is_exact(spent: Loss, release: Loss, budget: Budget, count: Count) -> Bool {
  claim result

  fits = spent.plus(release.times(count)).fits(budget)
  match spent.releases_left(release, budget) {
    :over_budget => fewer_fit_too(spent, release, budget, 0, count) and not fits
    :exactly(room) if count <= room => fewer_fit_too(spent, release, budget, count, room) and fits
    :exactly(room) => fewer_fit_too(spent, release, budget, room + 1, count) and not fits
    :countless => fewer_fit_too(spent, release, budget, count, Int.max_value()) and fits
  }
}

fn fewer_fit_too(spent: Loss, release: Loss, budget: Budget, fewer: Count, more: Count) -> Bool {
  proved require fewer <= more

  claim result

  (few, many) = (release.times(fewer), release.times(more))
  (smaller, larger) = (spent.plus(few), spent.plus(many))
  prove many.covers(few)
  proof smaller_loss_keeps_bounds(larger, smaller, budget.delta)
  smaller.fits(budget) or not larger.fits(budget)
}

fn group_reports_no_less(larger: Loss, smaller: Loss, size: Positive, delta: Fraction) -> Bool {
  proved require larger.covers_in_groups(smaller)

  claim result

  (high, low) = (larger.for_group(size), smaller.for_group(size))
  proof grouping_keeps_order(larger, smaller, size, high, low)
  low.delta.is_at_most(high.delta) and reports_no_less(high, low, delta)
}

// Whether `smaller` has a guarantee if `larger` does, and one that's at least as tight.
fn reports_no_less(larger: Loss, smaller: Loss, delta: Fraction) -> Bool {
  proved require larger.covers(smaller)

  claim result

  high = larger.guarantee(delta) catch _ { return true }
  proof smaller_loss_keeps_bounds(larger, smaller, delta)
  low = smaller.guarantee(delta) catch _ { return false }
  low.epsilon.is_at_most(high.epsilon)
}
