// Upper bounds on numbers that are too long to write out, such as e^1000000 or a tiny rate's 256th
// power. Each is kept as a mantissa and a power of two.
//
// Every step rounds up to a multiple of a power of two, and a larger input never picks a smaller
// power, so no result falls as its input rises. The usual way to add huge exponentials is to divide
// each by the largest, and once rounded that can fall.

part lemmas/wide

import big { Nat }
import ./elementary { exp_units, ln_units }
import ./fixed { Fixed, from_units, one }
import ./fraction { Fraction }
import ./ideal { Length }
import ./rational { Rational, exactly, ratio_of }
import ./whole { divide, nat, quotient }

// mantissa × 2^doublings
pub type Large { mantissa: Fixed, doublings: Nat }

// mantissa / 2^halvings. The mantissa is at least 1, so a tiny weight keeps 18 digits.
pub type Weight { mantissa: Fixed, halvings: Nat }

// Bounds the chance top / bottom, which is above 0 and at most 1.
pub fn Weight.new(top: Nat, bottom: Nat) -> Weight {
  claim result.parts() == chance_parts(top.value(), bottom.value())

  halvings = bottom.bit_length() - top.bit_length() + 1
  units = divide(nat(one).mul(top.shl(halvings)), bottom, :up)
  Weight { mantissa: Fixed { units }, halvings: nat(halvings) }
}

pub fn Weight.whole(count: Nat) -> Weight {
  claim result.parts() == whole_parts(count.value())

  Weight { mantissa: Fixed { units: count.mul(nat(one)) }, halvings: Nat.zero() }
}

pub fn Weight.times(self, other: Weight) -> Weight {
  claim result.parts() == @parts().times(other.parts())

  Weight { mantissa: product(@mantissa, other.mantissa), halvings: @halvings.add(other.halvings) }
}

pub fn Large.zero() -> Large {
  claim result.parts() == LargeParts {}

  Large { mantissa: Fixed.zero(), doublings: Nat.zero() }
}

// ln 2 in units, rounded down. `elementary.exp` rounds this up to exactly 2, so `Large.exp` doesn't
// step back where it takes one more doubling.
const ln_two = 693_147_180_559_945_309

// Bounds e^x, for any x.
pub fn Large.exp(x: Fixed) -> Large {
  claim result.parts() == exp_parts(x.value())

  doublings = divide(x.units, nat(ln_two), :down)
  rest = x.excess_over(Fixed { units: doublings.mul(nat(ln_two)) })
  Large { mantissa: elementary.exp(rest.fraction(), :up), doublings }
}

pub fn Large.times(self, weight: Weight) -> Large {
  claim result.parts() == @parts().times(weight.parts())

  doublings = excess(@doublings, weight.halvings)
  halvings = excess(weight.halvings, @doublings)
  Large { mantissa: halve(product(@mantissa, weight.mantissa), halvings), doublings }
}

pub fn Large.plus(self, other: Large) -> Large {
  claim result.parts() == @parts().plus(other.parts())

  (behind, ahead) = (excess(other.doublings, @doublings), excess(@doublings, other.doublings))
  Large {
    mantissa: halve(@mantissa, behind).plus(halve(other.mantissa, ahead)),
    doublings: @doublings.add(behind),
  }
}

// Bounds the logarithm of a number whose mantissa is 1 or more.
pub fn Large.ln(self) -> Fixed {
  claim result.value() == @parts().ln()

  per_doubling = elementary.ln(Fraction(2), :up)
  Fixed { units: per_doubling.units.mul(@doublings) }.plus(elementary.ln(@mantissa.fraction(), :up))
}

fn product(a: Fixed, b: Fixed) -> Fixed {
  claim result.value() == quotient(a.value() * b.value(), one, :up)

  Fixed { units: divide(a.units.mul(b.units), nat(one), :up) }
}

// Bounds x / 2^count, without working out the power.
fn halve(x: Fixed, count: Nat) -> Fixed {
  claim result.value() == halved(x.value(), count.value())

  below = x.units.checked_sub(nat(1)) else return x
  proof halving_is_a_shift(below.value(), count.value())
  if count.compare(nat(below.bit_length())) >= 0 { return Fixed { units: nat(1) } }
  places = count.to_u64() else panic("a count that's below a length doesn't fit")
  Fixed { units: below.shr(Int(places)).add(nat(1)) }
}

fn excess(a: Nat, b: Nat) -> Nat { a.checked_sub(b) else Nat.zero() }

// What those functions return, for claims. Each mantissa is in units.

pub spec data LargeParts { mantissa: Int = 0, doublings: Int = 0 }
  where mantissa >= 0 and doublings >= 0

pub spec data WeightParts { mantissa: Int, halvings: Int } where mantissa >= 0 and halvings >= 0

pub spec fn Large.parts(self) -> LargeParts {
  LargeParts { mantissa: @mantissa.value(), doublings: @doublings.value() }
}

pub spec fn Weight.parts(self) -> WeightParts {
  WeightParts { mantissa: @mantissa.value(), halvings: @halvings.value() }
}

pub spec fn chance_parts(top: Int, bottom: Int) -> WeightParts {
  opaque

  halvings = max(big.bit_size(bottom) - big.bit_size(top) + 1, 0)
  WeightParts { mantissa: quotient(one * (top * two_to(halvings)), bottom, :up), halvings }
}

pub spec fn whole_parts(count: Int) -> WeightParts {
  WeightParts { mantissa: max(count, 0) * one, halvings: 0 }
}

pub spec fn WeightParts.times(self, other: WeightParts) -> WeightParts {
  opaque

  WeightParts {
    mantissa: quotient(@mantissa * other.mantissa, one, :up),
    halvings: @halvings + other.halvings,
  }
}

pub spec fn exp_parts(x: Int) -> LargeParts {
  opaque

  LargeParts { mantissa: exp_units(x % ln_two, :up), doublings: max(x, 0) / ln_two }
}

pub spec fn LargeParts.times(self, weight: WeightParts) -> LargeParts {
  opaque

  rounded = quotient(@mantissa * weight.mantissa, one, :up)
  LargeParts {
    mantissa: halved(rounded, max(weight.halvings - @doublings, 0)),
    doublings: max(@doublings - weight.halvings, 0),
  }
}

pub spec fn LargeParts.plus(self, other: LargeParts) -> LargeParts {
  opaque

  doublings = max(@doublings, other.doublings)
  LargeParts { mantissa: @mantissa_at(doublings) + other.mantissa_at(doublings), doublings }
}

pub spec fn LargeParts.ln(self) -> Int {
  opaque

  claim result >= 0

  ln_units(2 * one, :up) * @doublings + ln_units(max(@mantissa, one), :up)
}

spec fn LargeParts.mantissa_at(self, doublings: Int) -> Int {
  halved(@mantissa, doublings - @doublings)
}

spec fn halved(x: Int, count: Int) -> Int { quotient(x, two_to(count), :up) }

spec fn two_to(count: Int) -> Int { big.power(2, count) }

// The values that the parts stand for.

pub spec fn LargeParts.exact(self) -> Rational {
  opaque

  from_units(@units())
}

pub spec fn WeightParts.exact(self) -> Rational {
  opaque

  ratio_of(@mantissa, one * two_to(@halvings))
}

spec fn LargeParts.units(self) -> Int { @mantissa * two_to(@doublings) }

// Whether the other is at least as large, and is rounded at least as coarsely.
pub spec fn LargeParts.at_most(self, other: LargeParts) -> Bool {
  opaque

  @units() <= other.units() and @doublings <= other.doublings
}
