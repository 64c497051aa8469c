// Upper bounds on numbers that are too long to write out, such as e^1000000 or a tiny rate's 256th
// power. Each is kept as a mantissa and a power of two.
//
// Every step rounds up to a multiple of a power of two, and a larger input never picks a smaller
// power, so no result falls as its input rises. The usual way to add huge exponentials is to divide
// each by the largest, and once rounded that can fall.

import big { Nat }
import ./elementary
import ./fixed { Fixed, one }
import ./fraction { Fraction }
import ./whole { divide, nat }

// mantissa × 2^doublings
pub type Large { mantissa: Fixed, doublings: Nat }

// mantissa / 2^halvings. The mantissa is at least 1, so a tiny weight keeps 18 digits.
pub type Weight { mantissa: Fixed, halvings: Nat }

// Bounds a chance that's above 0, and at most 1.
pub fn Weight.new(chance: Fraction) -> Weight {
  halvings = chance.denominator.bit_length() - chance.numerator.bit_length() + 1
  units = divide(nat(one).mul(chance.numerator.shl(halvings)), chance.denominator, :up)
  Weight { mantissa: Fixed { units }, halvings: nat(halvings) }
}

pub fn Weight.whole(count: Nat) -> Weight {
  Weight { mantissa: Fixed { units: count.mul(nat(one)) }, halvings: Nat.zero() }
}

pub fn Weight.times(self, other: Weight) -> Weight {
  Weight { mantissa: product(@mantissa, other.mantissa), halvings: @halvings.add(other.halvings) }
}

pub fn Large.zero() -> Large { Large { mantissa: Fixed.zero(), doublings: Nat.zero() } }

// ln 2 in units, rounded down. `elementary.exp` rounds this up to exactly 2, so `Large.exp` doesn't
// step back where it takes one more doubling.
const ln_two = 693_147_180_559_945_309

// Bounds e^x, for any x.
pub fn Large.exp(x: Fixed) -> Large {
  doublings = divide(x.units, nat(ln_two), :down)
  rest = x.excess_over(Fixed { units: doublings.mul(nat(ln_two)) })
  Large { mantissa: elementary.exp(rest.fraction(), :up), doublings }
}

pub fn Large.times(self, weight: Weight) -> Large {
  doublings = excess(@doublings, weight.halvings)
  halvings = excess(weight.halvings, @doublings)
  Large { mantissa: halve(product(@mantissa, weight.mantissa), halvings), doublings }
}

pub fn Large.plus(self, other: Large) -> Large {
  (behind, ahead) = (excess(other.doublings, @doublings), excess(@doublings, other.doublings))
  Large {
    mantissa: halve(@mantissa, behind).plus(halve(other.mantissa, ahead)),
    doublings: @doublings.add(behind),
  }
}

// Bounds the logarithm of a number whose mantissa is 1 or more.
pub fn Large.ln(self) -> Fixed {
  per_doubling = elementary.ln(Fraction(2), :up)
  Fixed { units: per_doubling.units.mul(@doublings) }.plus(elementary.ln(@mantissa.fraction(), :up))
}

fn product(a: Fixed, b: Fixed) -> Fixed {
  Fixed { units: divide(a.units.mul(b.units), nat(one), :up) }
}

// Bounds x / 2^count, without working out the power.
fn halve(x: Fixed, count: Nat) -> Fixed {
  below = x.units.checked_sub(nat(1)) else return x
  if count.compare(nat(below.bit_length())) >= 0 { return Fixed { units: nat(1) } }
  places = count.to_u64() else panic("a count that's below a length doesn't fit")
  Fixed { units: below.shr(Int(places)).add(nat(1)) }
}

fn excess(a: Nat, b: Nat) -> Nat { a.checked_sub(b) else Nat.zero() }
