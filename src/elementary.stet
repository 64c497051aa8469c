// Bounds on logarithms, exponentials and square roots. The float functions don't say which side of
// the true value they land on, so these use integers, and round every step the same way.

part lemmas/elementary

import big { Nat }
import ./fixed { Fixed, from_units, one, units_of }
import ./fraction { Fraction }
import ./ideal { Length }
import ./rational { Rational, exactly, ratio_of }
import ./whole { Direction, divide, nat, quotient }

// A number from 0 to 1, in units.
type Portion = Int where 0 <= it <= one

// After this many terms, what's left of either series is worth less than a unit.
const terms = 20

// Bounds ln x, for an x of 1 or more. A larger x never gives a smaller result, which the guarantees
// rely on.
pub fn ln(x: Fraction, direction: Direction) -> Fixed {
  require x.numerator.compare(x.denominator) >= 0

  claim result.value() == ln_units(units_of(x, direction), direction)
  claim if x.top() == x.bottom() { result.value() == 0 } by { prove units_of(x, direction) == one }

  claim every length: Length {
    result.exact().bounds(ideal.ln(x.exact(), length), direction)
  } by {
    ln_is_bounded(units_of(x, direction), x.exact(), length, direction)
  }

  (mantissa, halvings) = halve_until(Fixed(x, direction), 2 * one, direction)
  ln_two = Fixed { units: nat(ln_one_plus(one, direction)) }
  ln_two.times(halvings).plus(Fixed { units: nat(ln_one_plus(mantissa - one, direction)) })
}

// Bounds e^x. The result's length grows in proportion to x, so the caller has to limit x. A larger
// x never gives a smaller upper bound, which a group's guarantee relies on.
pub fn exp(x: Fraction, direction: Direction) -> Fixed {
  spec rounded = units_of(x, direction)

  claim result.value() == exp_units(rounded, direction)
  claim every length: Length {
    if direction == :up or length >= terms_needed(rounded) {
      result.exact().bounds(ideal.exp(x.exact(), length), direction)
    }
  } by {
    exp_of_fraction_is_bounded(x, length, direction)
  }

  (portion, halvings) = halve_until(Fixed(x, direction), one, direction)
  var units = nat(exp_of_portion(portion, direction))
  for done in 0..halvings {
    invariant units.value() == squared(bracket(portion, 0, direction), done, direction)

    units = divide(units.mul(units), nat(one), direction)
  }

  Fixed { units }
}

// From this x on, e^-x is less than a unit.
pub const vanishing_exponent = 42

// Bounds e^-x, for any x.
pub fn exp_minus(x: Fraction, direction: Direction) -> Fixed {
  claim every length: Length {
    result.exact().bounds(ideal.exp_minus(x.exact(), length), direction)
  }

  claim if direction == :down {
    result.value() == quotient(one * one, capped_exp(x.exact(), vanishing_exponent), :down)
  }

  opposite: Direction = if direction == :up { :down } else { :up }
  capped = x.min(Fraction(vanishing_exponent))
  growth = exp(capped, opposite)
  proof fixed.units_above_agree(capped)
  proof cap_is_harmless(capped, opposite)
  prove every length: Length { is_decay_bound(growth.value(), x.exact(), length, direction) } by {
    ideal.exp_rises(capped.exact(), length, x.exact(), length)
    decay_is_bounded(growth.value(), x.exact(), length, direction)
  }

  Fixed { units: divide(nat(one).mul(nat(one)), growth.units, direction) }
}

// Returns the square root, rounded up to a whole number.
pub fn sqrt_up(square: Nat) -> Nat {
  claim result.value() == root_up(square.value())

  below = square.checked_sub(nat(1)) else return Nat.zero()
  too_small = below.sqrt()
  root = too_small.add(nat(1))

  // `Nat.sqrt` isn't proved, so its answer is checked.
  if too_small.mul(too_small).compare(square) >= 0 or root.mul(root).compare(square) < 0 {
    panic("a square root is wrong")
  }

  root
}

// The least whole number whose square is at least `square`.
pub spec fn root_up(square: Int) -> Int {
  claim result >= 0 and square <= result * result
  claim result == 0 or (result - 1) * (result - 1) < square

  if square <= 0 { return 0 }
  previous = root_up(square - 1)
  if square <= previous * previous { previous } else { previous + 1 }
}

// Halves x until it's at most `limit` units. Returns those units, and the number of halvings.
fn halve_until(x: Fixed, limit: Int, direction: Direction) -> (Int, Int) {
  require limit >= 1

  claim terminates
  claim result.0 == halved(x.value(), limit, direction)
  claim result.1 == halvings_of(x.value(), limit, direction)

  var units = copy x.units, halvings = 0
  while units.compare(nat(limit)) > 0 {
    invariant halved(units.value(), limit, direction) == halved(x.value(), limit, direction)
    invariant halvings + halvings_of(units.value(), limit, direction)
      == halvings_of(x.value(), limit, direction)
    decreases units.value()

    units = divide(units, nat(2), direction)
    halvings += 1
  }

  (units.to_integer().to_int() else panic("a halved number is over its limit"), halvings)
}

// ln(1 + x) = 2 (z + z³/3 + z⁵/5 + …), where z = x / (2 + x) is about a third at most.
fn ln_one_plus(x: Portion, direction: Direction) -> Int {
  claim result == series(x, direction)

  z = mul_div(x, one, 2 * one + x, direction)
  z_squared = mul_div(z, z, one, direction)

  // Horner's rule starts from the rest of the series, which is between 0 and 1.
  var sum = if direction == :up { one } else { 0 }
  for k in reverse 0..terms {
    invariant sum == horner(z_squared, k, direction)

    sum = mul_div(1, one, 2 * k + 1, direction) + mul_div(z_squared, sum, one, direction)
  }

  mul_div(2 * z, sum, one, direction)
}

// e^x = 1 + x (1 + x/2 (1 + x/3 (…))).
fn exp_of_portion(x: Portion, direction: Direction) -> Int {
  claim result == bracket(x, 0, direction)

  // The innermost bracket is between 1 and 2.
  var sum = if direction == :up { 2 * one } else { one }
  for k in reverse 1..terms + 1 {
    invariant sum == bracket(x, k - 1, direction)  // The brackets are closed from the inside out.

    sum = one + mul_div(mul_div(x, sum, one, direction), 1, k, direction)
  }

  sum
}

fn mul_div(a: Int, b: Int, divisor: Int, direction: Direction) -> Int {
  claim if a >= 0 and b >= 0 and divisor > 0 { result == quotient(a * b, divisor, direction) }

  rounding: Round = if direction == :up { :ceiling } else { :floor }
  a.mul_div(b, divisor, rounding) else panic("a term of a series overflowed")
}

// What those functions return, in units, for claims.

// What `ln` returns for x units.
pub spec fn ln_units(x: Int, direction: Direction) -> Int {
  opaque

  claim result >= 0

  series(one, direction) * halvings_of(x, 2 * one, direction)
    + series(halved(x, 2 * one, direction) - one, direction)
}

// What `exp` returns for x units.
pub spec fn exp_units(x: Int, direction: Direction) -> Int {
  opaque

  claim result >= one

  squared(
    bracket(halved(x, one, direction), 0, direction),
    halvings_of(x, one, direction),
    direction,
  )
}

// The upper bound on e^x in units, or on e^cap if x is above that.
pub spec fn capped_exp(x: Rational, cap: Int) -> Int {
  exp_units(fixed.units_above(x.min(exactly(cap))), :up)
}

// The series creeps up on e^x, so it only passes a lower bound after this many terms.
spec fn terms_needed(x: Int) -> Int {
  decreases x
  claim result > terms and result * one <= (terms + 1) * max(one, 2 * x)

  if x <= one { terms + 1 } else { 2 * terms_needed(quotient(x, 2, :down)) }
}

spec fn squared(x: Int, count: Int, direction: Direction) -> Int {
  decreases count
  claim if x >= one { result >= one }

  if count <= 0 { return x }
  root = squared(x, count - 1, direction)
  quotient(root * root, one, direction)
}

// The two results of `halve_until`.
spec fn halved(x: Int, limit: Int, direction: Direction) -> Int {
  decreases x
  claim if limit >= 1 { min(x, limit / 2) <= result <= limit }

  if x <= max(limit, 1) { x } else { halved(quotient(x, 2, direction), limit, direction) }
}

spec fn halvings_of(x: Int, limit: Int, direction: Direction) -> Int {
  decreases x
  claim result >= 0

  if x <= max(limit, 1) { 0 } else { 1 + halvings_of(quotient(x, 2, direction), limit, direction) }
}

// What `ln_one_plus` returns.
spec fn series(x: Int, direction: Direction) -> Int {
  opaque

  claim result >= 0

  z = quotient(x * one, 2 * one + x, direction)
  quotient(2 * z * horner(quotient(z * z, one, direction), 0, direction), one, direction)
}

// The sum in `ln_one_plus`, once it has the terms from k on.
spec fn horner(z_squared: Int, k: Int, direction: Direction) -> Int {
  decreases terms - k
  claim result >= 0

  if k >= terms {
    return if direction == :up { one } else { 0 }
  }

  quotient(one, 2 * k + 1, direction)
    + quotient(z_squared * horner(z_squared, k + 1, direction), one, direction)
}

// The sum in `exp_of_portion`, which is 1 + x/(k + 1) (1 + x/(k + 2) (…)).
spec fn bracket(x: Int, k: Int, direction: Direction) -> Int {
  decreases terms - k
  claim result >= one

  if k >= terms {
    return if direction == :up { 2 * one } else { one }
  }

  one + quotient(quotient(x * bracket(x, k + 1, direction), one, direction), k + 1, direction)
}
