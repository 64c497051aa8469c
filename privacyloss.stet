// Differential privacy guarantees as values. Describe each release as a Loss, combine the losses,
// and ask for the tightest guarantee, or for what still fits a budget. Rounding always overstates.
//
//     count = Loss.laplace(sensitivity: Fraction(1), scale: Fraction(30))
//     budget = Budget(epsilon: Fraction(2), delta: Fraction.parse("1e-6"))
//     guarantee = count.times(52).guarantee(budget.delta)
//     room = count.times(52).releases_left(count, budget)

pub module

part src/releases, src/sampling, src/group, src/guarantee, src/budget, src/covering, src/overstating

import ./src/amplification { sampled_epsilon }
import ./src/conversion
import ./src/curve { Curve, covers_group, covers_line, covers_release, rho_of }
import ./src/fixed { Fixed, from_units, is_exactly, is_within }
import ./src/formulas
import ./src/fraction { exact }
import ./src/leak { covers_group_delta, group_delta }
import ./src/ideal { Length }
import ./src/lemmas
import ./src/order { GridPoint, grid }
import ./src/rational
import ./src/whole

// An exact fraction that isn't negative, such as `Fraction(1, 3)` or `Fraction.parse("1e-6")`.
pub type Fraction = fraction.Fraction

// Why text or a float couldn't be made into a Fraction.
pub type BadNumber = fraction.BadNumber

// An Int that's 0 or more.
pub type Count = whole.Count

// An Int that's 1 or more.
pub type Positive = whole.Positive

// An order of Rényi divergence, such as 1.5 or 32.
pub type Order = order.Order

// How much one release, or many, could reveal about one record. `epsilon`, `rho` and the curve are
// separate bounds on it. Each of them holds except with probability `delta`.
pub type Loss {
  // The plain total ε. It's none if a release has no such bound, as with Gaussian noise.
  pub readonly epsilon: Fraction?,
  // The plain total δ.
  pub readonly delta: Fraction,
  // The total ρ of zero-concentrated privacy, which bounds the divergence at every order α by αρ.
  pub readonly rho: Fraction,
  curve: Curve,
  // The largest ε of any release that has a δ. It sets how fast δ grows for a group.
  leaky_epsilon: Fraction = Fraction(0),
  // The rules for groups aren't known to hold for a part that had a δ when it was sampled. If
  // there's such a part, this is the same total as if those samples hadn't been taken.
  for_groups: Box<Loss>? = none,
}

pub Loss is Equal

// The loss of releasing nothing.
pub fn Loss.zero() -> Loss {
  claim result.epsilon is some(total) and total.top() == 0
  claim result.delta.top() == 0 and result.rho.top() == 0
  claim every i in 0..grid.size { result.curve.at(i) == 0 }

  Loss {
    epsilon: Fraction(0),
    delta: Fraction(0),
    rho: Fraction(0),
    curve: Curve.line(Fraction(0)),
  }
}

// The loss of both, where a record may be in the data of each.
pub fn Loss.plus(self, other: Loss) -> Loss {
  claim if @epsilon is some(mine) and other.epsilon is some(theirs) {
    result.epsilon is some(total) and total.is_sum(mine, theirs)
  } else {
    result.epsilon is none
  }

  claim result.delta.is_sum(@delta, other.delta) and result.rho.is_sum(@rho, other.rho)
  claim every i in 0..grid.size { result.curve.at(i) == @curve.at(i) + other.curve.at(i) }
  claim result.covers(self) and result.covers(other)
  claim result.leaks_as_fast(self) and result.leaks_as_fast(other)

  Loss {
    epsilon: if_both(@epsilon, other.epsilon, (a, b) => a.plus(b)),
    delta: @delta.plus(other.delta),
    rho: @rho.plus(other.rho),
    curve: @curve.plus(other.curve),
    leaky_epsilon: @leaky_epsilon.max(other.leaky_epsilon),
    for_groups: if @for_groups is none and other.for_groups is none {
      none
    } else {
      Box.of(@as_member().plus(other.as_member()))
    },
  }
}

// The loss of this many such releases, each with fresh noise.
pub fn Loss.times(self, count: Count) -> Loss {
  claim if @epsilon is some(single) {
    result.epsilon is some(total) and total.is_multiple(single, count)
  } else if count > 0 {
    result.epsilon is none
  } else {
    result.epsilon is some(total) and total.top() == 0
  }

  claim result.delta.is_multiple(@delta, count) and result.rho.is_multiple(@rho, count)
  claim every i in 0..grid.size { result.curve.at(i) == @curve.at(i) * count }
  claim count == 0 or result.leaks_as_fast(self)

  if count == 0 { return Loss.zero() }
  factor = Fraction(count)
  Loss {
    epsilon: @epsilon.map(single => single.times(factor)),
    delta: @delta.times(factor),
    rho: @rho.times(factor),
    curve: @curve.times(count),
    leaky_epsilon: @leaky_epsilon,
    for_groups: if @for_groups is none { none } else { Box.of(@as_member().times(count)) },
  }
}

// The loss of both, where no record is in the data of each, as with two regions of a census.
pub fn Loss.disjoint(self, other: Loss) -> Loss {
  claim result.covers(self) and result.covers(other)
  claim result.leaks_as_fast(self) and result.leaks_as_fast(other)

  // Each total is one of the two parts', so nothing is charged twice.
  claim result.epsilon == @epsilon or result.epsilon == other.epsilon
  claim result.delta == @delta or result.delta == other.delta
  claim result.rho == @rho or result.rho == other.rho
  claim every i in 0..grid.size { result.curve.at(i) == max(@curve.at(i), other.curve.at(i)) }

  Loss {
    epsilon: if_both(@epsilon, other.epsilon, (a, b) => a.max(b)),
    delta: @delta.max(other.delta),
    rho: @rho.max(other.rho),
    curve: @curve.max(other.curve),
    leaky_epsilon: @leaky_epsilon.max(other.leaky_epsilon),
    for_groups: if @for_groups is none and other.for_groups is none {
      none
    } else {
      Box.of(@as_member().disjoint(other.as_member()))
    },
  }
}

// What one member of a group counts as losing.
fn Loss.as_member(self) -> read Loss {
  if @for_groups is some(member) { member.value } else { self }
}

// Whether a group's δ grows at least as fast for this loss as for the other.
spec fn Loss.leaks_as_fast(self, other: Loss) -> Bool {
  other.leaky_epsilon.at_most(@leaky_epsilon)
}

fn if_both(a: Fraction?, b: Fraction?, combine: fn(Fraction, Fraction) -> Fraction) -> Fraction? {
  combine(try a, try b)
}
