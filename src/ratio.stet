// Quotients that are never put in lowest terms. Doing that for two long numbers takes far longer
// than adding or multiplying them, so code that only compares or rounds a number uses these.

part progression, lemmas/progression

import big { Nat }
import ./fraction { Fraction }
import ./rational { Rational, ratio_of }
import ./whole { Count, divide, nat, quotient }

// Unlike a Fraction, it has no text, and nothing turns it into a Fraction.
pub type Ratio { numerator: Nat, denominator: Nat }
  claim @denominator.value() > 0

// Without this, `==` would compare the parts, and say that 1/2 isn't 2/4.
pub Ratio is Equal {
  fn equals(self, other: Ratio) -> Bool { @is_at_most(other) and other.is_at_most(self) }
}

pub fn Ratio.new(number: Fraction) -> Ratio {
  claim result.exact() == number.exact()

  Ratio { numerator: number.numerator, denominator: number.denominator }
}

pub fn Ratio.is_at_most(self, other: Ratio) -> Bool {
  claim result == @exact().at_most(other.exact())

  proof rational.order_rule(@top(), @bottom(), other.top(), other.bottom())
  @numerator.mul(other.denominator).compare(other.numerator.mul(@denominator)) <= 0
}

// Returns 1 / (self - smaller).
pub fn Ratio.reciprocal_of_excess(self, smaller: Ratio) -> Ratio {
  proved require not @exact().at_most(smaller.exact())

  claim result.exact() == @exact().excess_over(smaller.exact()).reciprocal()

  (mine, theirs) = (@numerator.mul(smaller.denominator), smaller.numerator.mul(@denominator))
  excess = mine.checked_sub(theirs) else panic("the smaller ratio is larger")
  both = @denominator.mul(smaller.denominator)
  proof rational.order_rule(@top(), @bottom(), smaller.top(), smaller.bottom())
  proof rational.excess_rule(@top(), @bottom(), smaller.top(), smaller.bottom())
  proof rational.reciprocal_rule(excess.value(), both.value())
  Ratio { numerator: both, denominator: excess }
}

// Returns this many times the ratio, rounded up to a whole number.
pub fn Ratio.multiple_up(self, count: Nat) -> Nat {
  claim result.value() == quotient(count.value() * @exact().top, @exact().bottom, :up)

  spec (top, bottom) = (@exact().top, @exact().bottom)
  proof whole.quotient_grows(count.value() * top, bottom, count.value() * @top(), @bottom(), :up)
  proof whole.quotient_grows(count.value() * @top(), @bottom(), count.value() * top, bottom, :up)
  divide(count.mul(@numerator), @denominator, :up)
}

// The terms that claims use to speak of a ratio's value.

pub spec fn Ratio.exact(self) -> Rational { ratio_of(@top(), @bottom()) }

spec fn Ratio.top(self) -> Int { @numerator.value() }

spec fn Ratio.bottom(self) -> Int { @denominator.value() }
