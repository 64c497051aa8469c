// Converts fractions to and from text and floats.
part of fraction

pub type BadNumber = malformed | negative | not_finite | too_long(max_digits: Size)

pub BadNumber is Shown {
  fn text(self) -> LogLine {
    match self {
      :malformed => "expected a number such as 0.25, 1e-6 or 1/3"
      :negative => "the number is negative"
      :not_finite => "the number isn't finite"
      :too_long(max_digits) => "the number needs more than max_digits ({max_digits}) digits"
    }
  }
}

// Reads the exact value of text such as "0.25", "1e-6" or "1/3". `max_digits` limits the digits of
// each number, including the zeros that its exponent stands for, since text as short as
// "1e999999999999" would fill the memory.
pub fn Fraction.parse(text: Str, max_digits: Size = big.max_decimal_digits) -> Fraction
    fails BadNumber {
  parse_ratio(text, _ => max_digits)
}

// `limit_of` gives the most digits that the text on one side of the slash may stand for.
fn parse_ratio(text: Str, limit_of: fn(Str) -> Size) -> Fraction fails BadNumber {
  (top, after_slash) = text.cut('/')
  dividend = parse_decimal(top, limit_of(top))
  bottom = after_slash else return dividend
  divisor = parse_decimal(bottom, limit_of(bottom))
  if divisor.is_zero() { fail :not_finite }
  dividend.over(divisor)
}

fn parse_decimal(text: Str, max_digits: Size) -> Fraction fails BadNumber {
  written = decimal.split(text.trim()) else fail :malformed
  (digits, exponent) = written.significant()
  if digits.is_empty() { return Fraction(0) }
  if written.is_negative { fail :negative }

  (before_point, places) = (max(digits.size + exponent, 1), max(-exponent, 0))
  if before_point + places > max_digits { fail :too_long(max_digits) }
  whole = Nat.parse_decimal(digits, max_digits) else panic("a decimal's digits can't be read")
  Fraction.from_big(whole.mul(power_of_ten(max(exponent, 0))), power_of_ten(places))
}

// Returns the float's exact value. That of 0.1 is a little more than a tenth, so use `parse` for a
// number that a person wrote.
pub fn Fraction.from_float(number: F64) -> Fraction fails BadNumber {
  if not number.is_finite() { fail :not_finite }
  if number < 0.0 { fail :negative }
  magnitude_of(number)
}

// Decodes a finite float, in the layout of IEEE 754.
fn magnitude_of(number: F64) -> Fraction {
  exponent = Int((number.bits() >> 52) & 0x7ff)
  stored = number.bits() & ((1 << 52) - 1)
  significand = Nat.from_u64(if exponent == 0 { stored } else { stored | (1 << 52) })
  Fraction.from_big(significand.shl(max(exponent, 1)), nat(1).shl(1075))
}

// Returns the least float that isn't below this fraction, which may be infinity.
pub fn Fraction.to_float_up(self) -> F64 {
  nearest =
    @numerator.to_integer().divide_to_float(@denominator.to_integer()) else return F64.infinity()
  if magnitude_of(nearest).is_below(self) { F64.from_bits(nearest.bits() + 1) } else { nearest }
}

// Returns the least number with this many decimal places that isn't below this fraction.
pub fn Fraction.rounded_up(self, places: Size) -> Fraction {
  claim @at_most(result)

  scale = power_of_ten(places)
  Fraction.from_big(divide(@numerator.mul(scale), @denominator, :up), scale)
}

// A fraction that needs more decimal places than this is written with a slash.
const most_places = 18

// The text is exact, as in "0.25" or "1/3", so a fraction can be saved in JSON and other formats.
pub Fraction is Shown, FromText {
  is_number = true

  // A format gives this one message, whichever rule the text broke.
  misfit =
    "must be a number that has at most 5,000 digits and isn't negative, such as 0.25, 1e-6 or 1/3"

  fn text(self) -> Text {
    if @rounded_up(most_places) != self { return "{@numerator}/{@denominator}" }

    scaled = divide(@numerator.mul(power_of_ten(most_places)), @denominator, :up)
    digits = scaled.decimal().pad_start(most_places + 1, '0')
    whole = digits.first_bytes(digits.size - most_places)
    "{whole}.{digits.last_bytes(most_places)}".without_trailing_zeros()
  }

  fn read(text: Str) -> Fraction? {
    Fraction.parse(text) catch _ { none }
  }

  fn read_saved(text: Str) -> Fraction? {
    parse_ratio(text, saved_limit) catch _ { none }
  }
}

// A fraction's own text has to read back however long it is, and never has an exponent. Without
// one, a number has no more digits than its text does.
fn saved_limit(number: Str) -> Size {
  if number.has('e') or number.has('E') { big.max_decimal_digits } else { system.no_limit }
}
