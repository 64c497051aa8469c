type Top = Int where 0 <= it <= 1000
type Bottom = Int where 1 <= it <= 1000

fn unreduced(top: Top, bottom: Bottom) -> Ratio {
  Ratio { numerator: nat(top), denominator: nat(bottom) }
}

fn Ratio.reduced(self) -> Fraction { Fraction.from_big(@numerator, @denominator) }

test "a ratio goes by its value" (a: Top, b: Bottom, c: Top, d: Bottom, count: Top) {
  (left, right) = (unreduced(a, b), unreduced(c, d))
  expect Ratio(Fraction(a, b)).reduced() == Fraction(a, b)
  expect left.is_at_most(right) == (a * d <= c * b)
  expect (left == right) == (a * d == c * b) and left == Ratio(Fraction(a, b))
  expect left.multiple_up(nat(count)) == nat((count * a).ceil_div(b))
  if not left.is_at_most(right) {
    expect left.reciprocal_of_excess(right).reduced() == Fraction(b * d, a * d - c * b)
  }
}

test "a progression has the value of its sum" (a: Top, b: Bottom, c: Top, d: Bottom, count: Top) {
  sum = Progression(Fraction(a, b), Fraction(c, d)).term(count)
  expect sum.reduced() == Fraction(a * d + count * c * b, b * d)
}
