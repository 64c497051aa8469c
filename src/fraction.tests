type Top = Int where 0 <= it <= 1000
type Bottom = Int where 1 <= it <= 1000

test "a tenth and two tenths make exactly three tenths" {
  expect Fraction(1, 10).plus(Fraction(2, 10)) == Fraction(3, 10)
}

test "equal values are equal however they're written" (top: Top, bottom: Bottom, factor: Bottom) {
  expect Fraction(top * factor, bottom * factor) == Fraction(top, bottom)
}

test "arithmetic follows the school formulas" (a: Top, b: Bottom, c: Top, d: Bottom) {
  left = Fraction(a, b)
  right = Fraction(c, d)
  expect left.plus(right) == Fraction(a * d + c * b, b * d)
  expect left.excess_over(right) == Fraction(max(a * d - c * b, 0), b * d)
  expect left.times(right) == Fraction(a * c, b * d)
  expect left.is_below(right) == (a * d < c * b)
  expect left.min(right).is_at_most(left.max(right))
  expect left.min(right).plus(left.max(right)) == left.plus(right)
  if c > 0 { expect left.over(right) == Fraction(a * d, b * c) }
}

test "a sum stays exact after it outgrows 64 bits" {
  var sum = Fraction(0)
  for n in 1..=100 { sum = sum.plus(Fraction(1, n)) }
  expect "{sum.numerator}" == "14466636279520351160221518043104131447711"
  expect "{sum.denominator}" == "2788815009188499086581352357412492142272"
}
