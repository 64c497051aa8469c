// Helpers for whole numbers of any size.
import big { Nat }

// A whole number that isn't negative.
pub type Count = Int where it >= 0

pub type Positive = Int where it >= 1

pub fn nat(count: Count) -> Nat {
  claim result.value() == count

  Nat.from_u64(u64(count))
}

// Two numbers that have been divided by their greatest common divisor.
pub data Cancelled { left: Nat, right: Nat, common: Nat }

pub fn cancel(left: Nat, right: Nat) -> Cancelled {
  require not right.is_zero()

  claim result.right.value() > 0 and result.common.value() > 0
  claim left.value() == result.left.value() * result.common.value()
  claim right.value() == result.right.value() * result.common.value()

  common = left.gcd(right)
  Cancelled { left: divide_exactly(left, common), right: divide_exactly(right, common), common }
}

// `Nat.gcd` isn't proved, so exact arithmetic rests on this check of its answer.
fn divide_exactly(dividend: Nat, divisor: Nat) -> Nat {
  claim dividend.value() == result.value() * divisor.value()

  division = dividend.div_rem(divisor) else panic("a common divisor is zero")
  if not division.remainder.is_zero() { panic("a common divisor leaves a remainder") }
  division.quotient
}
