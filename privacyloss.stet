// Differential privacy guarantees as values. Describe each release as a Loss, combine the losses,
// and ask for the tightest guarantee, or for what still fits a budget. Rounding always overstates.
//
//     count = Loss.laplace(sensitivity: Fraction(1), scale: Fraction(30))
//     budget = Budget(epsilon: Fraction(2), delta: Fraction.parse("1e-6"))
//     guarantee = count.times(52).guarantee(budget.delta)
//     room = count.times(52).releases_left(count, budget)
//
// src/README.md says where to read on from this file.

pub module

part src/releases, src/sampling, src/group, src/guarantee, src/budget
part src/lemmas/sampling, src/lemmas/group, src/lemmas/guarantee, src/lemmas/budget

import ./src/amplification { covers_sampled_epsilon, is_sampled_epsilon, sampled_epsilon }
import ./src/conversion
import ./src/curve {
  Curve, covers_group, covers_line, covers_release, covers_sample, line_units, pure_units, rho_of,
}
import ./src/fixed { Fixed, from_units, is_exactly, is_within }
import ./src/formulas
import ./src/fraction { exact }
import ./src/ideal { Length }
import ./src/order { GridPoint, grid }
import ./src/ratio { Progression, Ratio }
import ./src/rational { Rational }
import ./src/share { Shares, covers_group_delta }
import ./src/significant { exact_text, short_text }
import ./src/whole

// An exact fraction that isn't negative, such as `Fraction(1, 3)` or `Fraction.parse("1e-6")`.
pub type Fraction = fraction.Fraction

// Why text or a float couldn't be made into a Fraction.
pub type BadNumber = fraction.BadNumber

// An Int that's 0 or more.
pub type Count = whole.Count

// An Int that's 1 or more.
pub type Positive = whole.Positive

// An order of Rényi divergence, such as 1.5 or 32.
pub type Order = order.Order

// How much one release, or many, could reveal about one record. `epsilon`, `rho` and the curve are
// separate bounds on it. Each of them holds except with probability `delta`.
pub type Loss {
  // The plain total ε. It's none if a release has no such bound, as with Gaussian noise.
  pub readonly epsilon: Fraction?,
  // The plain total δ.
  pub readonly delta: Fraction,
  // The total ρ of zero-concentrated privacy, which bounds the divergence at every order α by αρ.
  pub readonly rho: Fraction,
  curve: Curve,
  // All arithmetic on δ is done on these, and `delta` only shows their total to callers.
  shares: Shares,
  // The rules for groups aren't known to hold for a part that had a δ when it was sampled. If
  // there's such a part, this is the same total as if those samples hadn't been taken.
  member: Box<Loss>? = none,
}
  claim @delta == @shares.total
  claim if @member is some(member) {
    @delta.top() > 0 and member.member is none and member.value.covers(self)
  }

pub Loss is Equal

// This is the one place where `delta` is set.
fn Loss.from_bounds(
  take epsilon: Fraction?,
  take shares: Shares,
  take rho: Fraction,
  take curve: Curve,
) -> Loss {
  Loss { epsilon, delta: shares.total, rho, curve, shares }
}

// The loss of releasing nothing.
pub fn Loss.zero() -> Loss {
  claim result.is_nothing()

  Loss.from_bounds(Fraction(0), Shares.empty(), Fraction(0), Curve.line(Fraction(0)))
}

// The loss of both, where a record may be in the data of each.
pub fn Loss.plus(self, other: Loss) -> Loss {
  claim result.is_sum(self, other) and result.as_member().is_sum(@as_member(), other.as_member())
  claim result.covers_in_groups(self) and result.covers_in_groups(other)

  @combine(other, (a, b) => a.add_bounds(b))
}

fn Loss.add_bounds(self, other: Loss) -> Loss {
  claim result.is_sum(self, other) and result.member is none

  Loss.from_bounds(
    epsilon: if_both(@epsilon, other.epsilon, (a, b) => a.plus(b)),
    shares: @shares.plus(other.shares),
    rho: @rho.plus(other.rho),
    curve: @curve.plus(other.curve),
  )
}

// The loss of this many such releases, each with fresh noise, and a fresh sample if it has one.
pub fn Loss.times(self, count: Count) -> Loss {
  claim result.is_multiple(self, count) and result.as_member().is_multiple(@as_member(), count)

  if count == 0 { return Loss.zero() }
  total = @repeat_bounds(count)
  proof fraction.more_is_not_zero(@delta, total.delta)
  total.with_member(@member.map(member => member.value.repeat_bounds(count)))
}

fn Loss.repeat_bounds(self, count: Positive) -> Loss {
  claim result.is_multiple(self, count) and result.member is none

  Loss.from_bounds(
    epsilon: @epsilon.map(single => multiple(single, count)),
    shares: @shares.times(Fraction(count)),
    rho: multiple(@rho, count),
    curve: @curve.times(count),
  )
}

// The loss of both, where no record is in the data of each, as with two regions of a census.
pub fn Loss.disjoint(self, other: Loss) -> Loss {
  claim result.is_worst(self, other)
  claim result.as_member().is_worst(@as_member(), other.as_member())

  @combine(other, (a, b) => a.worst_bounds(b))
}

fn Loss.worst_bounds(self, other: Loss) -> Loss {
  claim result.is_worst(self, other) and result.member is none

  Loss.from_bounds(
    epsilon: if_both(@epsilon, other.epsilon, (a, b) => a.max(b)),
    shares: @shares.worst(other.shares),
    rho: @rho.max(other.rho),
    curve: @curve.max(other.curve),
  )
}

// Applies `rule` to the two losses, and again to their members if either has one.
fn Loss.combine(self, other: Loss, rule: fn(Loss, Loss) -> Loss) -> Loss {
  total = rule(self, other)
  if @member is none and other.member is none { return total }
  proof fraction.more_is_not_zero(@delta, total.delta)
  proof fraction.more_is_not_zero(other.delta, total.delta)
  total.with_member(rule(@as_member(), other.as_member()))
}

// What one member of a group counts as losing.
fn Loss.as_member(self) -> read Loss {
  claim result.member is none and result.covers(self)

  if @member is some(member) { member.value } else { self }
}

// The same loss, except that a member of a group counts as losing `member`, if that's given.
fn Loss.with_member(take self, take member: Loss?) -> Loss {
  proved require @member is none
  proved require if member is some(counted) {
    @delta.top() > 0 and counted.member is none and counted.covers(self)
  }

  claim result.as_member() == (member else self) and (result.member is none) == (member is none)
  claim result.epsilon == @epsilon and result.delta == @delta and result.rho == @rho
  claim result.curve == @curve and result.shares == @shares

  counted = member else return self
  Loss { ..self, member: Box.of(counted) }
}

// Whether each of this loss's bounds is at least as large as the other's, or is missing.
pub spec fn Loss.covers(self, other: Loss) -> Bool {
  (if @epsilon is some(mine) {
    other.epsilon is some(theirs) and theirs.at_most(mine)
  } else {
    true
  })
    and other.delta.at_most(@delta)
    and other.rho.at_most(@rho)
    and every i in 0..grid.size { other.curve.at(i) <= @curve.at(i) }
}

// Whether that's so for one record, and also for what a group's member counts as losing.
pub spec fn Loss.covers_in_groups(self, other: Loss) -> Bool {
  @covers(other)
    and @as_member().covers(other.as_member())
    and @as_member().shares.covers(other.as_member().shares)
}

spec fn Loss.is_nothing(self) -> Bool {
  @epsilon is some(total)
    and total.top() == 0
    and @delta.top() == 0
    and @rho.top() == 0
    and @shares.is_empty()
    and @member is none
    and every i in 0..grid.size { @curve.at(i) == 0 }
}

// Whether each bound is exactly the sum of the two losses'.
spec fn Loss.is_sum(self, a: Loss, b: Loss) -> Bool {
  (if a.epsilon is some(first) and b.epsilon is some(second) {
    @epsilon is some(total) and total.is_sum(first, second)
  } else {
    @epsilon is none
  })
    and @delta.is_sum(a.delta, b.delta)
    and @rho.is_sum(a.rho, b.rho)
    and @shares.is_sum(a.shares, b.shares)
    and every i in 0..grid.size { @curve.at(i) == a.curve.at(i) + b.curve.at(i) }
}

// Whether each bound is exactly `count` times the release's.
spec fn Loss.is_multiple(self, release: Loss, count: Int) -> Bool {
  (if release.epsilon is some(single) {
    @epsilon is some(total) and total.is_multiple(single, count)
  } else if count > 0 {
    @epsilon is none
  } else {
    @epsilon is some(total) and total.top() == 0
  })
    and @delta.is_multiple(release.delta, count)
    and @rho.is_multiple(release.rho, count)
    and @shares.is_product(release.shares, rational.exactly(count))
    and every i in 0..grid.size { @curve.at(i) == release.curve.at(i) * count }
}

// Whether each bound covers both parts', and is one of them, so nothing is charged twice.
spec fn Loss.is_worst(self, a: Loss, b: Loss) -> Bool {
  @covers(a)
    and @covers(b)
    and @shares.covers(a.shares)
    and @shares.covers(b.shares)
    and (@epsilon == a.epsilon or @epsilon == b.epsilon)
    and (@delta == a.delta or @delta == b.delta)
    and (@rho == a.rho or @rho == b.rho)
    and every i in 0..grid.size { @curve.at(i) == max(a.curve.at(i), b.curve.at(i)) }
}

fn if_both<T: Owned>(a: Fraction?, b: Fraction?, combine: fn(Fraction, Fraction) -> T) -> T? {
  combine(try a, try b)
}

fn multiple(single: Fraction, count: Count) -> Fraction {
  claim result.is_multiple(single, count)

  single.times(Fraction(count))
}
