// Writes a fraction as a report would, to three significant digits. It's rounded up, so that a δ
// never looks smaller than it is.

part lemmas/significant

import big { Nat }
import ./fraction { Fraction }
import ./whole { Positive, divide, power_of_ten }

// The number digits × 10^exponent.
data Shortened { digits: Positive, exponent: Int }

// A number below 10 to this power is written with an exponent.
const least_plain_exponent = -3

// Returns text such as "0", "1500", "0.667" or "2.5e-10".
pub fn short_text(number: Fraction) -> Text {
  if number.is_zero() { return "0" }
  short = shorten(number)
  digits = "{short.digits}"
  leading_exponent = short.exponent + digits.size - 1
  if leading_exponent >= least_plain_exponent { return "{short.fraction()}" }

  mantissa = "{digits[..1]}.{digits[1..]}".without_trailing_zeros()
  "{mantissa}e{leading_exponent}"
}

// Returns the short text if that has the number's own value, and otherwise the fraction's.
pub fn exact_text(number: Fraction) -> Text {
  if number.is_zero() or shorten(number).fraction() == number {
    short_text(number)
  } else {
    "{number}"
  }
}

// Returns the least number with three significant digits that isn't below this one.
fn shorten(number: Fraction) -> Shortened {
  require not number.is_zero()

  claim 100 < result.digits <= 1000
  claim is_at_most(number, result.digits, result.exponent)
  claim not is_at_most(number, result.digits - 1, result.exponent)

  // A number that needs no more than three digits keeps its value.
  claim every other: Shortened {
    if other.digits < 1000 and is_exactly(number, other) { is_exactly(number, result) }
  } by {
    short_number_is_kept(number, other, result)
  }

  // The number is above 100 of these units and below 10,000, so there's at most one digit too many.
  exponent = digit_count(number.numerator) - digit_count(number.denominator) - 3
  proof estimate_is_close(number, exponent)
  proof next_exponent(number, 100, exponent)
  finer = round_up(number, exponent)
  if finer.digits <= 1000 { finer } else { round_up(number, exponent + 1) }
}

// Rounds up to a multiple of 10^exponent.
fn round_up(number: Fraction, exponent: Int) -> Shortened {
  claim result.exponent == exponent and is_at_most(number, result.digits, exponent)
  claim not is_at_most(number, result.digits - 1, exponent)
  claim every digits: Int {
    is_at_most(number, digits, exponent) == (result.digits <= digits)
  }

  top = number.numerator.mul(power_of_ten(max(-exponent, 0)))
  bottom = number.denominator.mul(power_of_ten(max(exponent, 0)))
  digits = divide(top, bottom, :up).to_u64() else panic("a shortened number is long")
  Shortened { digits: Int(digits), exponent }
}

fn digit_count(number: Nat) -> Size {
  claim result == decimal(number.value()).size

  number.decimal().size
}

fn Shortened.fraction(self) -> Fraction {
  scale = Fraction.from_big(power_of_ten(max(@exponent, 0)), power_of_ten(max(-@exponent, 0)))
  Fraction(@digits).times(scale)
}

// The terms that claims use for a shortened number.

// It's 1 for a negative exponent, so ten_to(e) / ten_to(-e) is 10^e for either sign.
spec fn ten_to(exponent: Int) -> Int { big.power(10, max(exponent, 0)) }

// Whether the number is at most digits × 10^exponent.
spec fn is_at_most(number: Fraction, digits: Int, exponent: Int) -> Bool {
  number.top() * ten_to(-exponent) <= digits * number.bottom() * ten_to(exponent)
}

spec fn is_exactly(number: Fraction, short: Shortened) -> Bool {
  number.top() * ten_to(-short.exponent) == short.digits * number.bottom() * ten_to(short.exponent)
}
