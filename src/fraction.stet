// Exact fractions of any size. None is negative, so a negative loss can't be written.

part notation, lemmas/fraction

import big { Nat }
import decimal
import system
import ./rational { Rational, ratio_of }
import ./whole { Cancelled, Count, Positive, cancel, divide, nat, power_of_ten }

// It's always in lowest terms, so `==` compares values.
pub type Fraction { pub readonly numerator: Nat, pub readonly denominator: Nat }
  claim @denominator.value() > 0

pub Fraction is Equal

pub fn Fraction.new(numerator: Count, denominator: Positive = 1) -> Fraction {
  claim result.is_ratio(numerator, denominator)
  claim result.exact() == ratio_of(numerator, denominator)

  Fraction.from_big(nat(numerator), nat(denominator))
}

pub fn Fraction.from_big(numerator: Nat, denominator: Nat) -> Fraction {
  require not denominator.is_zero()

  claim result.is_ratio(numerator.value(), denominator.value())
  claim result.exact() == ratio_of(numerator.value(), denominator.value()) by {
    exact_goes_by_value(result, numerator.value(), denominator.value())
  }

  lowest = cancel(numerator, denominator)
  Fraction { numerator: lowest.left, denominator: lowest.right }
}

pub fn Fraction.is_zero(self) -> Bool {
  claim result == (@top() == 0)

  @numerator.is_zero()
}

pub fn Fraction.is_at_most(self, other: Fraction) -> Bool {
  claim result == @at_most(other)
  claim result == @exact().at_most(other.exact()) by { order_is_exact(self, other) }

  @numerator.mul(other.denominator).compare(other.numerator.mul(@denominator)) <= 0
}

pub fn Fraction.is_below(self, other: Fraction) -> Bool {
  claim result == not other.at_most(self)

  not other.is_at_most(self)
}

pub fn Fraction.min(self, other: Fraction) -> Fraction {
  claim result == if @at_most(other) { self } else { other }
  claim result.exact() == @exact().min(other.exact())

  if @is_at_most(other) { self } else { other }
}

pub fn Fraction.max(self, other: Fraction) -> Fraction {
  claim result == if @at_most(other) { other } else { self }

  if @is_at_most(other) { other } else { self }
}

pub fn Fraction.plus(self, other: Fraction) -> Fraction {
  claim result.is_sum(self, other)
  claim result.exact() == @exact().plus(other.exact()) by { sum_is_exact(result, self, other) }

  bottoms = cancel(@denominator, other.denominator)
  sum = @numerator.mul(bottoms.right).add(other.numerator.mul(bottoms.left))
  over_both(sum, bottoms)
}

// Returns how far this is above `other`, which is 0 if it isn't above it.
pub fn Fraction.excess_over(self, other: Fraction) -> Fraction {
  claim result.is_ratio(
    max(@top() * other.bottom() - other.top() * @bottom(), 0),
    @bottom() * other.bottom(),
  )
  claim result.exact() == @exact().excess_over(other.exact()) by {
    excess_is_exact(result, self, other)
  }

  bottoms = cancel(@denominator, other.denominator)
  excess = @numerator.mul(bottoms.right).checked_sub(other.numerator.mul(bottoms.left))
  difference = excess else return Fraction(0)
  reduced = over_both(difference, bottoms)
  spec common = bottoms.common.value()
  prove @top() * other.bottom() - other.top() * @bottom() == difference.value() * common
  reduced
}

// Puts a sum or a difference over the least common multiple of its terms' denominators. Only a
// factor that those share can cancel (Knuth, section 4.5.1). Looking for just that keeps it cheap
// to combine a short fraction with a long total.
fn over_both(numerator: Nat, bottoms: Cancelled) -> Fraction {
  proved require bottoms.left.value() > 0, bottoms.right.value() > 0, bottoms.common.value() > 0

  claim result.is_ratio(
    numerator.value(),
    bottoms.left.value() * bottoms.right.value() * bottoms.common.value(),
  )

  lowest = cancel(numerator, bottoms.common)
  Fraction {
    numerator: lowest.left,
    denominator: bottoms.left.mul(bottoms.right).mul(lowest.right),
  }
}

pub fn Fraction.times(self, other: Fraction) -> Fraction {
  claim result.is_ratio(@top() * other.top(), @bottom() * other.bottom())
  claim result.exact() == @exact().times(other.exact()) by { product_is_exact(result, self, other) }

  first = cancel(@numerator, other.denominator)
  second = cancel(other.numerator, @denominator)
  Fraction { numerator: first.left.mul(second.left), denominator: first.right.mul(second.right) }
}

// Nothing can cancel in a square, so this skips the search that `times` makes, which is slow if the
// fraction is long.
internal fn Fraction.squared(self) -> Fraction {
  claim result.is_ratio(@top() * @top(), @bottom() * @bottom())
  claim result.exact() == @exact().times(@exact()) by { product_is_exact(result, self, self) }

  Fraction { numerator: @numerator.mul(@numerator), denominator: @denominator.mul(@denominator) }
}

pub fn Fraction.over(self, divisor: Fraction) -> Fraction {
  require not divisor.is_zero()

  claim result.is_quotient(self, divisor)
  claim result.exact() == @exact().over(divisor.exact())

  @times(divisor.reciprocal())
}

pub fn Fraction.reciprocal(self) -> Fraction {
  require not @is_zero()

  claim result.top() == @bottom() and result.bottom() == @top()
  claim result.exact() == @exact().reciprocal() by { rational.reciprocal_rule(@top(), @bottom()) }

  Fraction { numerator: @denominator, denominator: @numerator }
}

// The terms that claims use to speak of a fraction's value.

pub spec fn Fraction.top(self) -> Int { @numerator.value() }

pub spec fn Fraction.bottom(self) -> Int { @denominator.value() }

internal spec fn Fraction.exact(self) -> Rational { ratio_of(@top(), @bottom()) }

// The same, for privacyloss.stet. A `pub` method would make Rational part of the package's
// interface.
pub spec fn exact(number: Fraction) -> Rational { number.exact() }

pub spec fn Fraction.is_ratio(self, top: Int, bottom: Int) -> Bool {
  @top() * bottom == top * @bottom()
}

pub spec fn Fraction.is_sum(self, a: Fraction, b: Fraction) -> Bool {
  @is_ratio(a.top() * b.bottom() + b.top() * a.bottom(), a.bottom() * b.bottom())
}

pub spec fn Fraction.at_most(self, other: Fraction) -> Bool {
  @top() * other.bottom() <= other.top() * @bottom()
}

pub spec fn Fraction.is_multiple(self, single: Fraction, count: Int) -> Bool {
  @is_ratio(single.top() * count, single.bottom())
}

pub spec fn Fraction.is_quotient(self, dividend: Fraction, divisor: Fraction) -> Bool {
  @is_ratio(dividend.top() * divisor.bottom(), dividend.bottom() * divisor.top())
}

// Whether this is (top / bottom)² / 2.
pub spec fn Fraction.is_half_square(self, top: Int, bottom: Int) -> Bool {
  @is_ratio(top * top, 2 * bottom * bottom)
}
