import ./whole { Positive }

test "a fraction lies between its two roundings, a unit apart at most" (
  top: Count,
  bottom: Positive,
) {
  exact = Fraction(top, bottom)
  low = Fixed(exact, :down).fraction()
  high = Fixed(exact, :up).fraction()
  expect low.is_at_most(exact) and exact.is_at_most(high)
  expect high.is_at_most(low.plus(Fraction(1, one)))
}

test "a number that fits isn't rounded" {
  expect Fixed(Fraction(5, 8), each(Direction.all)).fraction() == Fraction(5, 8)
}

test "a tiny number rounds up to a unit, and a huge total doesn't swallow it" {
  tiny = Fixed(Fraction.parse("1e-400"), :up)
  huge = Fixed(Fraction.parse("1e400"), :up)
  expect huge.plus(tiny).excess_over(huge).fraction() == Fraction(1, one)
  expect tiny.times(one).fraction() == Fraction(1)
  expect tiny.excess_over(huge) == Fixed.zero()
  expect tiny.min(huge) == tiny and tiny.max(huge) == huge
}
