// Exact numbers for claims, so that a claim can state a formula as METHODS.md does. Unlike a
// Fraction, a Rational has no limit on its size, and is never worked out.

part lemmas/rational

import ./whole { Direction, quotient }

pub spec data Rational { top: Int, bottom: Int } where top >= 0 and bottom > 0

// top / bottom in lowest terms, so that `==` compares values. It's 0 unless both are above 0.
pub spec fn ratio_of(top: Int, bottom: Int) -> Rational {
  opaque

  decreases top + bottom
  claim if top >= 0 and bottom > 0 { result.top * bottom == top * result.bottom }

  if top <= 0 or bottom <= 0 { return Rational { top: 0, bottom: 1 } }
  if top >= bottom {
    rest = ratio_of(top - bottom, bottom)
    Rational { top: rest.top + rest.bottom, bottom: rest.bottom }
  } else {
    rest = ratio_of(top, bottom - top)
    Rational { top: rest.top, bottom: rest.top + rest.bottom }
  }
}

pub spec fn exactly(count: Int) -> Rational { ratio_of(count, 1) }

pub spec fn Rational.plus(self, other: Rational) -> Rational {
  opaque

  ratio_of(@top * other.bottom + other.top * @bottom, @bottom * other.bottom)
}

// How far this is above `other`, which is 0 if it isn't above it.
pub spec fn Rational.excess_over(self, other: Rational) -> Rational {
  opaque

  ratio_of(max(@top * other.bottom - other.top * @bottom, 0), @bottom * other.bottom)
}

pub spec fn Rational.times(self, other: Rational) -> Rational {
  opaque

  ratio_of(@top * other.top, @bottom * other.bottom)
}

pub spec fn Rational.reciprocal(self) -> Rational {
  opaque

  ratio_of(@bottom, @top)
}

pub spec fn Rational.over(self, divisor: Rational) -> Rational { @times(divisor.reciprocal()) }

pub spec fn Rational.at_most(self, other: Rational) -> Bool {
  opaque

  @top * other.bottom <= other.top * @bottom
}

pub spec fn Rational.min(self, other: Rational) -> Rational {
  if @at_most(other) { self } else { other }
}

// Whether this is at least `truth` if the direction is up, and at most `truth` if it's down.
pub spec fn Rational.bounds(self, truth: Rational, direction: Direction) -> Bool {
  if direction == :up { truth.at_most(self) } else { @at_most(truth) }
}

// Whether the two are equal, or else are both 1 or more.
pub spec fn agree_below_one(a: Rational, b: Rational) -> Bool {
  a == b or (exactly(1).at_most(a) and exactly(1).at_most(b))
}
