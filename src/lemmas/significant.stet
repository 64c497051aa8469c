// Lemmas about powers of ten.
part of significant

proof fn digits_give_the_size(n: Int) {
  require n > 0
  decreases n

  claim decimal(n).size >= 1 and ten_to(decimal(n).size - 1) <= n < ten_to(decimal(n).size)

  if n >= 10 { digits_give_the_size(n / 10) }
}

// Raising an exponent by `steps` multiplies its power by 10^steps.
proof fn exponent_rises(exponent: Int, steps: Int) {
  require steps >= 0

  claim ten_to(exponent + steps) * ten_to(-exponent)
    == ten_to(steps) * ten_to(exponent) * ten_to(-exponent - steps)

  if exponent >= 0 {
    big.exponents_add(10, steps, exponent)
  } else if exponent + steps >= 0 {
    big.exponents_add(10, exponent + steps, -exponent)
  } else {
    big.exponents_add(10, steps, -exponent - steps)
  }
}

proof fn next_exponent(number: Fraction, digits: Int, exponent: Int) {
  claim is_at_most(number, digits, exponent + 1) == is_at_most(number, 10 * digits, exponent)
}

proof fn estimate_is_close(number: Fraction, exponent: Int) {
  spec top_digits = decimal(number.top()).size
  spec bottom_digits = decimal(number.bottom()).size

  require number.top() > 0, exponent == top_digits - bottom_digits - 3

  claim not is_at_most(number, 100, exponent) and is_at_most(number, 10_000, exponent)

  // The numerator and the denominator are each within a factor of ten of a power of ten.
  digits_give_the_size(number.top())
  digits_give_the_size(number.bottom())

  exponent_rises(exponent, bottom_digits + 3)
  prove ten_to(bottom_digits + 3) == 1000 * ten_to(bottom_digits)
  prove ten_to(top_digits) == 10 * ten_to(top_digits - 1)
  prove ten_to(bottom_digits) == 10 * ten_to(bottom_digits - 1)
}

proof fn short_number_is_kept(number: Fraction, written: Shortened, short: Shortened) {
  require written.digits < 1000, is_exactly(number, written), short.digits > 100
  require is_at_most(number, short.digits, short.exponent)
  require not is_at_most(number, short.digits - 1, short.exponent)

  claim is_exactly(number, short)

  if written.exponent >= short.exponent {
    steps = written.exponent - short.exponent
    exponent_rises(short.exponent, steps)
    units = written.digits * ten_to(steps)
    prove number.top() * ten_to(-short.exponent) == units * number.bottom() * ten_to(short.exponent)
    prove units == short.digits
  } else {
    steps = short.exponent - written.exponent
    exponent_rises(written.exponent, steps)
    prove ten_to(steps) >= 10
    prove number.top() * ten_to(-short.exponent) * ten_to(steps)
      == written.digits * number.bottom() * ten_to(short.exponent)
  }
}
