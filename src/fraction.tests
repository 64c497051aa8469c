import json

type Top = Int where 0 <= it <= 1000
type Bottom = Int where 1 <= it <= 1000

test "a tenth and two tenths make exactly three tenths" {
  expect Fraction(1, 10).plus(Fraction(2, 10)) == Fraction(3, 10)
}

test "equal values are equal however they're written" (top: Top, bottom: Bottom, factor: Bottom) {
  expect Fraction(top * factor, bottom * factor) == Fraction(top, bottom)
}

test "arithmetic follows the school formulas" (a: Top, b: Bottom, c: Top, d: Bottom) {
  left = Fraction(a, b)
  right = Fraction(c, d)
  expect left.plus(right) == Fraction(a * d + c * b, b * d)
  expect left.excess_over(right) == Fraction(max(a * d - c * b, 0), b * d)
  expect left.times(right) == Fraction(a * c, b * d)
  expect left.squared() == Fraction(a * a, b * b)
  expect left.is_below(right) == (a * d < c * b)
  expect left.min(right).is_at_most(left.max(right))
  expect left.min(right).plus(left.max(right)) == left.plus(right)
  if c > 0 { expect left.over(right) == Fraction(a * d, b * c) }
}

test "a sum stays exact after it outgrows 64 bits" {
  var sum = Fraction(0)
  for n in 1..=100 { sum = sum.plus(Fraction(1, n)) }
  expect "{sum.numerator}" == "14466636279520351160221518043104131447711"
  expect "{sum.denominator}" == "2788815009188499086581352357412492142272"
}

test "text is read exactly" {
  expect Fraction.parse("0.25") == Fraction(1, 4)
  expect Fraction.parse("1e-6") == Fraction(1, 1_000_000)
  expect Fraction.parse("2.50E+3") == Fraction(2500)
  expect Fraction.parse(" 2 / 6 ") == Fraction(1, 3)
  expect Fraction.parse("0.5/1.5") == Fraction(1, 3)
  expect Fraction.parse("-0.0") == Fraction(0)
}

test "text that isn't a usable number is refused" {
  expect Fraction.parse(each("", "ten", "1/", "/2", "1/2/3", "1e", "inf", "1,5")) fails :malformed
  expect Fraction.parse(each("-1", "1/-2", "-1e-400")) fails :negative
  expect Fraction.parse(each("1/0", "0/0")) fails :not_finite
  expect Fraction.parse(each("1e999999999999", "1e-99999999999999999999")) fails :too_long(5000)
  expect Fraction.parse("1000", max_digits: 3) fails :too_long(3)
  expect Fraction.parse("999", max_digits: 3) == Fraction(999)
}

test "a decimal place counts as one digit" {
  expect Fraction.parse("1.25", max_digits: 3) == Fraction(5, 4)
  expect Fraction.read("0.{"3".repeat(2501)}") is not none
}

type Shift = Int where -12 <= it <= 12

test "a number is read exactly when it can be written out within the limit" (
  significand: Bottom,
  exponent: Shift,
) {
  scientific = "{significand}e{exponent}"
  value = Fraction.parse(scientific)
  written_out = "{value}"
  needed = written_out.replace(".", "").size
  for text in [scientific, written_out] {
    expect Fraction.parse(text, max_digits: needed) == value
    expect Fraction.parse(text, max_digits: needed - 1) fails :too_long(_)
  }
}

test "text is a decimal where that's exact" {
  expect "{Fraction(0)} {Fraction(100)} {Fraction(5, 4)} {Fraction(1, 3)}" == "0 100 1.25 1/3"
  expect "{Fraction.parse("1e-18")}" == "0.000000000000000001"
  expect "{Fraction.parse("1e-19")}" == "1/10000000000000000000"
}

test "text and JSON read back" (top: Count, bottom: Positive) {
  fraction = Fraction(top, bottom)
  expect Fraction.parse("{fraction}") == fraction
  expect json.decode<Fraction>(json.encode(fraction)) == fraction
}

test "a JSON number is read without going through a float" {
  expect json.decode<Fraction>("0.1") == Fraction(1, 10)
  expect json.try_decode<Fraction>("-0.1") is none
}

test "rounding goes up, and only when it has to" {
  expect Fraction(1, 3).rounded_up(2) == Fraction(34, 100)
  expect Fraction(1, 4).rounded_up(2) == Fraction(1, 4)
  expect Fraction(1, 3).to_float_up() == 0.33333333333333337
  expect Fraction(1, 10).to_float_up() == 0.1
  expect Fraction.parse("1e-400").to_float_up() == 5e-324
  expect Fraction.parse("1e400").to_float_up() == F64.infinity()
  expect Fraction.from_float(F64.max_value()).plus(Fraction(1)).to_float_up() == F64.infinity()
}

test "a float is taken at its exact value" {
  expect Fraction.from_float(0.1) == Fraction(3602879701896397, 1 << 55)
  expect Fraction.from_float(-0.0) == Fraction(0)
  expect Fraction.from_float(-0.5) fails :negative
  expect Fraction.from_float(each(F64.infinity(), 0.0 / 0.0)) fails :not_finite
}

test "a float converts back" (number: F64) {
  if number.is_finite() {
    expect Fraction.from_float(number.abs()).to_float_up() == number.abs()
  }
}

test "a saved fraction reads back even if it's too long to accept from outside" {
  long = Fraction.parse("1e-6000", max_digits: 7000)
  expect Fraction.read("{long}") is none and Fraction.read_saved("{long}") == long
}

test "a fraction converts to the least float that isn't below it" (
  top: Positive,
  bottom: Positive,
) {
  fraction = Fraction(top, bottom).times(Fraction.parse(each("1e-320", "1", "1e280")))
  float = fraction.to_float_up()
  expect fraction.is_at_most(Fraction.from_float(float))
  expect Fraction.from_float(F64.from_bits(float.bits() - 1)).is_below(fraction)
}
