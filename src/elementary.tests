import ./precise { DrawnNumber }
import ./whole { Count }

// Each argument is paired with the true result to 40 digits, from Python's mpmath.
const logarithms: List<(Text, Text)> = [
  ("1.000000000000000000001", "9.999999999999999999995e-22"),
  ("1.001", "0.0009995003330835331668093989205350114607551"),
  ("1.5", "0.405465108108164381978013115464349136572"),
  ("1.999999999999999999", "0.6931471805599453089172321214581765679505"),
  ("2", "0.6931471805599453094172321214581765680755"),
  ("2.000000000000000001", "0.6931471805599453099172321214581765679505"),
  ("10", "2.302585092994045684017991454684364207601"),
  ("1e6", "13.81551055796427410410794872810618524561"),
  ("1e300", "690.7755278982137052053974364053092622803"),
]

const exponentials: List<(Text, Text)> = [
  ("1e-30", "1.000000000000000000000000000001"),
  ("1e-9", "1.000000001000000000500000000166666666708"),
  ("0.5", "1.648721270700128146848650787814163571654"),
  ("1", "2.718281828459045235360287471352662497757"),
  ("1.000000000000000001", "2.718281828459045238078569299811707734477"),
  ("10", "22026.46579480671651695790064528424436635"),
  ("41.9", "1573761047340054746.303250519366328014431"),
  ("42.1", "1922196083906180476.58968937860494136567"),
  ("700", "1.014232054735004509455329595231267615205e+304"),
]

// The bounds have to be within 10^-14 of each other, or that share of a value above 1.
fn encloses(value: Fraction, bound: fn(Direction) -> Fixed) -> Bool {
  low = bound(:down).fraction()
  high = bound(:up).fraction()
  tolerance = value.max(Fraction(1)).times(Fraction(10_000, one))
  low.is_at_most(value) and value.is_at_most(high) and high.is_at_most(low.plus(tolerance))
}

test "the true logarithm lies between the bounds" {
  for (x, value) in logarithms {
    argument = Fraction.parse(x)
    expect encloses(Fraction.parse(value), direction => ln(argument, direction))
  }
}

test "the true exponential lies between the bounds" {
  for (x, value) in exponentials {
    argument = Fraction.parse(x)
    expect encloses(Fraction.parse(value), direction => exp(argument, direction))
    expect encloses(Fraction.parse(value).reciprocal(), direction => exp_minus(argument, direction))
  }
}

test "the precise functions that other tests rely on agree with these tables" {
  for (x, value) in logarithms { expect agrees(precise.ln(Fraction.parse(x)), value) }
  for (x, value) in exponentials { expect agrees(precise.exp(Fraction.parse(x)), value) }
}

fn agrees(found: Fraction, written: Str) -> Bool {
  value = Fraction.parse(written)
  error = found.max(value).excess_over(found.min(value))
  error.is_below(value.times(Fraction.parse("1e-39")))
}

test "the bounds enclose a precise logarithm" (drawn: DrawnNumber) {
  x = drawn.fraction()
  for argument in [Fraction(1).plus(x), Fraction(10).over(x)] {
    expect encloses(precise.ln(argument), direction => ln(argument, direction))
  }
}

test "the bounds enclose a precise exponential" (drawn: DrawnNumber) {
  x = drawn.fraction().plus(Fraction(each(0, 1, 41)))
  expect encloses(precise.exp(x), direction => exp(x, direction))
  expect encloses(precise.exp_minus(x), direction => exp_minus(x, direction))
}

test "exact results aren't widened" {
  direction = each(Direction.all)
  expect ln(Fraction(1), direction) == Fixed.zero()
  expect exp(Fraction(0), direction).fraction() == Fraction(1)
  expect exp_minus(Fraction(0), direction).fraction() == Fraction(1)
}

test "e to the minus a huge number is between 0 and a unit" {
  huge = Fraction.parse("1e100")
  expect exp_minus(huge, :down) == Fixed.zero()
  expect exp_minus(huge, :up).fraction() == Fraction(1, one)
}

test "ln undoes exp, on the side that both round to" (thousandths: u16) {
  x = Fraction(thousandths, 1000)
  expect encloses(x, direction => ln(exp(x, direction).fraction(), direction))
}

test "the logarithm doesn't step back at a power of two" {
  step = Fraction(1, one)
  var x = Fraction(each(2, 4, 1024)).excess_over(Fraction(8, one))
  for _ in 0..16 {
    expect ln(x, :up).fraction().is_at_most(ln(x.plus(step), :up).fraction())
    x = x.plus(step)
  }
}

test "a square root is rounded up" (square: Count) {
  floor = square.isqrt()
  expect sqrt_up(nat(square)) == nat(if floor * floor == square { floor } else { floor + 1 })
}
