// Slow logarithms and exponentials with about 60 good digits, for tests of which side a bound is
// on. A step that's rounded the wrong way moves a result by as little as 10^-18, which no float
// shows.
import big { Nat }
import ./fraction { Fraction }

const scale: Nat = Nat.from_u64(1).shl(230)

// Adds up 1 + x + x²/2! + … until the terms vanish, which takes a few terms for each 1 in x.
pub fn exp(x: Fraction) -> Fraction {
  var sum = Nat.zero(), term = copy scale, count: u64 = 0
  while not term.is_zero() {
    sum = sum.add(term)
    count += 1
    divisor = x.denominator.mul(Nat.from_u64(count))
    term = (term.mul(x.numerator).div_rem(divisor) else panic("a divisor is zero")).quotient
  }

  Fraction.from_big(sum, scale)
}

// e^-x to 60 decimal places, which are all 0 if x is over 150.
pub fn exp_minus(x: Fraction) -> Fraction {
  if x.is_at_most(Fraction(150)) { exp(x).reciprocal() } else { Fraction(0) }
}

// Starts from a float's 15 digits, which each step of Newton's method doubles.
pub fn ln(x: Fraction) -> Fraction {
  var guess = Fraction.from_float(x.to_float_up().ln())
  for _ in 0..2 {
    guess = guess.plus(x.over(exp(guess))).excess_over(Fraction(1)).rounded_up(65)
  }

  guess
}

// Whether `low` is at most `high`, apart from the error of the functions above.
pub fn is_in_order(low: Fraction, high: Fraction) -> Bool {
  low.is_at_most(high.plus(Fraction.parse("1e-50")))
}

// Whether `bound` is at least `truth`, and above it by less than `margin`. By default that's
// 10^-14, or that share of a truth above 1.
pub fn is_close_above(bound: Fraction, truth: Fraction, margin: Fraction? = none) -> Bool {
  tolerance = margin else truth.max(Fraction(1)).times(Fraction.parse("1e-14"))
  is_in_order(truth, bound) and bound.is_below(truth.plus(tolerance))
}

pub type Digits = Int where 1 <= it <= 1_000_000
pub type Zeros = Int where 0 <= it <= 20

// A number that a test draws. It's from 1 to 10, with no short decimal, over a power of ten.
pub data DrawnNumber { digits: Digits, zeros: Zeros }

pub fn DrawnNumber.fraction(self) -> Fraction {
  Fraction(1).plus(Fraction(9 * @digits, 1_000_003)).times(Fraction.parse("1e-{@zeros}"))
}
