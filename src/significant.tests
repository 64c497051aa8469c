type Digits = Int where 100 <= it <= 999
type Shift = Int where -30 <= it <= 30

fn shown(text: Str) -> Text { short_text(Fraction.parse(text)) }

test "a number below 0.001 has an exponent, and no zeros at the end" {
  expect ["1e-6", "2.5e-10", "1.01e-4", "9.99e-4", "1e-100"].all(text => shown(text) == text)
}

test "any other number is a plain decimal" {
  expect ["0", "0.001", "0.00101", "0.25", "1", "10.5", "100", "1500"].all(
    text => shown(text) == text
  )
  expect shown("1.234e30") == "124{"0".repeat(28)}"
}

test "rounding goes up, even where down is nearer" {
  expect ["1/3", "1231", "1.0000000000000000000000001e-6"].map(text => shown(text))
    == ["0.334", "1240", "1.01e-6"]
}

test "rounding can carry into the next power of ten" {
  expect ["9.991e-7", "0.0009991", "0.9991", "999.1"].map(text => shown(text))
    == ["1e-6", "0.001", "1", "1000"]
}

test "three digits are exact, however small the number is" {
  text = "{each("1", "2.5", "9.99")}e-{each(18, 19, 308, 324, 5001, 20_000)}"

  // The last two are over the default limit of 5,000 digits.
  expect short_text(Fraction.parse(text, max_digits: 20_003)) == text
}

test "three digits keep their value, and a sliver more takes the next" (
  digits: Digits,
  exponent: Shift,
) {
  exact = Fraction.parse("{digits}e{exponent}")
  sliver = Fraction.parse("1e-70")
  expect Fraction.parse(short_text(exact)) == exact
  expect Fraction.parse(short_text(exact.excess_over(sliver))) == exact
  expect Fraction.parse(short_text(exact.plus(sliver))) == Fraction.parse("{digits + 1}e{exponent}")
}

test "any fraction is shown as the first three-digit number that covers it" (
  top: Positive,
  bottom: Positive,
) {
  fraction = Fraction(top, bottom)
  var exponent = -22, digits = 100
  while Fraction.parse("999e{exponent}").is_below(fraction) { exponent += 1 }
  while Fraction.parse("{digits}e{exponent}").is_below(fraction) { digits += 1 }
  expect Fraction.parse(short_text(fraction)) == Fraction.parse("{digits}e{exponent}")
}
