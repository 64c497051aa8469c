// Numbers of any size with 18 decimal places, for quantities that no fraction equals. Sums and
// whole multiples are exact, so a total doesn't depend on the order of its terms. Everything else
// says which way it rounds.
import big { Nat }
import ./fraction { Fraction }
import ./whole { Count, Direction, divide, nat, quotient }

// The number of units in 1.
pub const one = 1_000_000_000_000_000_000

pub data Fixed { units: Nat }

pub fn Fixed.zero() -> Fixed {
  claim result.value() == 0

  Fixed { units: Nat.zero() }
}

pub fn Fixed.new(exact: Fraction, direction: Direction) -> Fixed {
  claim result.value() == units_of(exact, direction)

  Fixed { units: nat(one) }.scaled(exact, direction)
}

pub fn Fixed.fraction(self) -> Fraction {
  claim result.is_ratio(@value(), one)

  Fraction.from_big(@units, nat(one))
}

pub fn Fixed.plus(self, other: Fixed) -> Fixed {
  claim result.value() == @value() + other.value()

  Fixed { units: @units.add(other.units) }
}

// Returns how far this is above `other`, which is 0 if it isn't above it.
pub fn Fixed.excess_over(self, other: Fixed) -> Fixed {
  claim result.value() == max(@value() - other.value(), 0)

  Fixed { units: @units.checked_sub(other.units) else Nat.zero() }
}

pub fn Fixed.times(self, count: Count) -> Fixed {
  claim result.value() == @value() * count

  Fixed { units: @units.mul(nat(count)) }
}

pub fn Fixed.scaled(self, factor: Fraction, direction: Direction) -> Fixed {
  claim result.value() == quotient(@value() * factor.top(), factor.bottom(), direction)

  Fixed { units: divide(@units.mul(factor.numerator), factor.denominator, direction) }
}

pub fn Fixed.min(self, other: Fixed) -> Fixed {
  claim result.value() == min(@value(), other.value())

  if @units.compare(other.units) <= 0 { self } else { other }
}

pub fn Fixed.max(self, other: Fixed) -> Fixed {
  claim result.value() == max(@value(), other.value())

  if @units.compare(other.units) >= 0 { self } else { other }
}

// The number of units, for use in claims.
pub spec fn Fixed.value(self) -> Int { @units.value() }

// A fraction in units. It's on the chosen side of the fraction, by less than one unit.
pub spec fn units_of(exact: Fraction, direction: Direction) -> Int {
  quotient(one * exact.top(), exact.bottom(), direction)
}
