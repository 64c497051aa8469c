// Numbers of any size with 18 decimal places, for quantities that no fraction equals. Sums and
// whole multiples are exact, so a total doesn't depend on the order of its terms. Everything else
// says which way it rounds.

part lemmas/fixed

import big { Nat }
import ./fraction { Fraction }
import ./rational { Rational, exactly, ratio_of }
import ./whole { Count, Direction, divide, nat, quotient }

// The number of units in 1.
pub const one = 1_000_000_000_000_000_000

pub data Fixed { units: Nat }

pub fn Fixed.zero() -> Fixed {
  claim result.value() == 0

  Fixed { units: Nat.zero() }
}

pub fn Fixed.new(exact: Fraction, direction: Direction) -> Fixed {
  claim result.value() == units_of(exact, direction)
  claim result.exact().bounds(exact.exact(), direction) by {
    ratio_is_bounded(exact.top(), exact.bottom(), direction)
  }

  Fixed { units: nat(one) }.scaled(exact, direction)
}

pub fn product_up(a: Fraction, b: Fraction) -> Fixed {
  claim a.exact().times(b.exact()).at_most(result.exact())
  claim if a.top() == 0 { result.value() == 0 }
  claim result.value() == units_above(a.exact().times(b.exact()))

  product = a.times(b)
  proof units_above_agree(product)
  Fixed(product, :up)
}

pub fn Fixed.fraction(self) -> Fraction {
  claim is_exactly(@value(), result) and is_within(@value(), result)
  claim result.exact() == @exact()

  Fraction.from_big(@units, nat(one))
}

pub fn Fixed.plus(self, other: Fixed) -> Fixed {
  claim result.value() == @value() + other.value()
  claim result.exact() == @exact().plus(other.exact()) by { units_add(@value(), other.value()) }

  Fixed { units: @units.add(other.units) }
}

// Returns how far this is above `other`, which is 0 if it isn't above it.
pub fn Fixed.excess_over(self, other: Fixed) -> Fixed {
  claim result.value() == max(@value() - other.value(), 0)
  claim result.exact() == @exact().excess_over(other.exact()) by {
    units_subtract(@value(), other.value())
  }

  Fixed { units: @units.checked_sub(other.units) else Nat.zero() }
}

pub fn Fixed.times(self, count: Count) -> Fixed {
  claim result.value() == @value() * count
  claim result.exact() == @exact().times(exactly(count)) by { units_repeat(@value(), count) }

  Fixed { units: @units.mul(nat(count)) }
}

pub fn Fixed.scaled(self, factor: Fraction, direction: Direction) -> Fixed {
  claim result.value() == quotient(@value() * factor.top(), factor.bottom(), direction)
  claim result.exact().bounds(@exact().times(factor.exact()), direction) by {
    product_is_bounded(@value(), factor.top(), factor.bottom(), direction)
  }

  Fixed { units: divide(@units.mul(factor.numerator), factor.denominator, direction) }
}

pub fn Fixed.min(self, other: Fixed) -> Fixed {
  claim result.value() == min(@value(), other.value())

  if @units.compare(other.units) <= 0 { self } else { other }
}

pub fn Fixed.max(self, other: Fixed) -> Fixed {
  claim result.value() == max(@value(), other.value())

  if @units.compare(other.units) >= 0 { self } else { other }
}

// The number of units, for use in claims.
pub spec fn Fixed.value(self) -> Int { @units.value() }

pub spec fn Fixed.exact(self) -> Rational { from_units(@value()) }

pub spec fn from_units(units: Int) -> Rational { ratio_of(units, one) }

// A fraction in units. It's on the chosen side of the fraction, by less than one unit.
pub spec fn units_of(exact: Fraction, direction: Direction) -> Int {
  quotient(one * exact.top(), exact.bottom(), direction)
}

// The same, rounded up, for a Rational.
pub spec fn units_above(x: Rational) -> Int {
  opaque

  claim result >= 0

  quotient(one * x.top, x.bottom, :up)
}

// Whether this many units come to no more than `limit`.
pub spec fn is_within(units: Int, limit: Fraction) -> Bool {
  units * limit.bottom() <= limit.top() * one
}

pub spec fn is_exactly(units: Int, exact: Fraction) -> Bool { exact.is_ratio(units, one) }
