// Helpers for whole numbers of any size.

part lemmas/whole

import big { Nat }

// A whole number that isn't negative.
pub type Count = Int where it >= 0

pub type Positive = Int where it >= 1

pub fn nat(count: Count) -> Nat {
  claim result.value() == count

  Nat.from_u64(u64(count))
}

// Two numbers that have been divided by their greatest common divisor.
pub data Cancelled { left: Nat, right: Nat, common: Nat }

pub fn cancel(left: Nat, right: Nat) -> Cancelled {
  require not right.is_zero()

  claim result.right.value() > 0 and result.common.value() > 0
  claim left.value() == result.left.value() * result.common.value()
  claim right.value() == result.right.value() * result.common.value()

  common = left.gcd(right)
  Cancelled { left: divide_exactly(left, common), right: divide_exactly(right, common), common }
}

// `Nat.gcd` isn't proved, so exact arithmetic rests on this check of its answer.
fn divide_exactly(dividend: Nat, divisor: Nat) -> Nat {
  claim dividend.value() == result.value() * divisor.value()

  division = dividend.div_rem(divisor) else panic("a common divisor is zero")
  if not division.remainder.is_zero() { panic("a common divisor leaves a remainder") }
  division.quotient
}

pub fn power_of_ten(exponent: Size) -> Nat {
  claim result.value() == big.power(10, exponent)

  nat(10).pow(exponent)
}

// Which way an inexact result is rounded.
pub type Direction = down | up

pub fn divide(dividend: Nat, divisor: Nat, direction: Direction) -> Nat {
  require not divisor.is_zero()

  claim result.value() == quotient(dividend.value(), divisor.value(), direction)

  division = dividend.div_rem(divisor) else panic("a divisor is zero")
  is_short = direction == :up and not division.remainder.is_zero()
  if is_short { division.quotient.add(nat(1)) } else { division.quotient }
}

// The nearest whole number on one side of `dividend / divisor`.
pub spec fn quotient(dividend: Int, divisor: Int, direction: Direction) -> Int {
  claim result >= 0
  claim if dividend >= 0 and divisor > 0 {
    match direction {
      :down => result * divisor <= dividend < (result + 1) * divisor
      :up => (result - 1) * divisor < dividend <= result * divisor
    }
  }

  if dividend < 0 or divisor <= 0 { return 0 }
  dividend / divisor + if direction == :up and dividend % divisor > 0 { 1 } else { 0 }
}
