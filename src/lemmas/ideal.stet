// The proofs that the series for e^x rises with x, and that e^x e^y = e^(x + y).
part of ideal

pub proof fn exp_rises(x: Rational, length: Int, y: Rational, longer: Int) {
  require x.at_most(y), 0 <= length <= longer
  decreases longer

  claim exp(x, length).at_most(exp(y, longer))

  last = longer - 1
  if length < longer {
    exp_rises(x, length, y, last)
    rational.sum_covers_both_terms(exp(y, last), exp_term(y, last))
  } else if length > 0 {
    exp_rises(x, last, y, last)
    term_rises(x, y, last)
    rational.sum_rises(exp(x, last), exp_term(x, last), exp(y, last), exp_term(y, last))
  }
}

proof fn term_rises(x: Rational, y: Rational, i: Int) {
  require x.at_most(y)
  decreases i

  claim exp_term(x, i).at_most(exp_term(y, i))

  if i > 0 {
    (low, high) = (exp_term(x, i - 1), exp_term(y, i - 1))
    term_rises(x, y, i - 1)
    rational.product_rises(low.times(x), ratio_of(1, i), high.times(y), ratio_of(1, i))
  }
}

pub proof fn exp_is_at_least_one(x: Rational, length: Int) {
  require length >= 1

  claim exactly(1).at_most(exp(x, length))
}

pub proof fn exp_minus_is_at_most_one(x: Rational, length: Int) {
  require length >= 1

  claim exp_minus(x, length).at_most(exactly(1))

  exp_is_at_least_one(x, length)
}

pub proof fn exp_covers_power_of_two(n: Int) {
  require n >= 0
  decreases n

  claim exactly(big.power(2, n)).at_most(exp(exactly(n), 2 * n + 1))

  if n == 0 { return }
  exp_covers_power_of_two(n - 1)
  rational.product_rule(big.power(2, n - 1), 1, 2, 1)
  rational.product_rises(
    exactly(big.power(2, n - 1)),
    exactly(2),
    exp(exactly(n - 1), 2 * n - 1),
    exactly(2),
  )
  long_series_covers_product(n - 1, 1, 1, 2 * n - 1, 2)
}

// In these two, x is p / bottom and y is q / bottom. The product of their series lies between a
// short series for x + y and a long one.

pub proof fn product_covers_short_series(p: Int, q: Int, bottom: Int, length: Int) {
  require p >= 0, q >= 0, bottom > 0, length >= 0

  claim exp(ratio_of(p + q, bottom), length)
    .at_most(exp(ratio_of(p, bottom), length).times(exp(ratio_of(q, bottom), length)))

  scale = Scale { bottom, last: length }
  (unit, product) = (scale.unit(), scale.sum(p, length) * scale.sum(q, length))
  sum_is_scaled(scale, p, length)
  sum_is_scaled(scale, q, length)
  sum_is_scaled(scale, p + q, length)
  triangle_is_a_series(scale, p, q, length)
  triangle_is_inside_square(scale, p, q, length, length)
  rational.product_rule(scale.sum(p, length), unit, scale.sum(q, length), unit)
  rational.order_rule(scale.sum(p + q, length), unit, product, unit * unit)
}

pub proof fn long_series_covers_product(p: Int, q: Int, bottom: Int, m: Int, n: Int) {
  require p >= 0, q >= 0, bottom > 0, m >= 0, n >= 0

  claim exp(ratio_of(p, bottom), m)
    .times(exp(ratio_of(q, bottom), n))
    .at_most(exp(ratio_of(p + q, bottom), m + n))

  scale = Scale { bottom, last: m + n }
  (unit, product) = (scale.unit(), scale.sum(p, m) * scale.sum(q, n))
  sum_is_scaled(scale, p, m)
  sum_is_scaled(scale, q, n)
  sum_is_scaled(scale, p + q, m + n)
  triangle_is_a_series(scale, p, q, m + n)
  triangle_covers_rectangle(scale, p, q, m, n, m + n)
  rational.product_rule(scale.sum(p, m), unit, scale.sum(q, n), unit)
  rational.order_rule(product, unit * unit, scale.sum(p + q, m + n), unit)
}

// A common denominator for the terms of e^(top / bottom), for any top, up to the term `last`. Over
// it each term is a whole number, which the prover finds much easier.
pub spec data Scale { bottom: Int, last: Int } where bottom > 0 and last >= 0

// The denominator, which is last! times bottom^last.
pub spec fn Scale.unit(self) -> Int { @factors_after(0) }

pub spec fn Scale.factors_after(self, i: Int) -> Int {
  decreases @last - i
  claim result > 0

  if 0 <= i < @last { (i + 1) * @bottom * @factors_after(i + 1) } else { 1 }
}

pub spec fn Scale.term(self, top: Int, i: Int) -> Int {
  opaque

  claim result >= 0
  claim if i < 0 { result == 0 }
  claim if i == 0 { result == @unit() }

  if i < 0 { 0 } else { max(top, 0).power(i) * @factors_after(i) }
}

pub spec fn Scale.sum(self, top: Int, length: Int) -> Int {
  claim result >= 0

  if length <= 0 { 0 } else { @sum(top, length - 1) + @term(top, length - 1) }
}

pub proof fn term_follows_the_last(scale: Scale, top: Int, i: Int) {
  require top >= 0, i <= scale.last

  claim scale.term(top, i) * i * scale.bottom == scale.term(top, i - 1) * top

  if i > 0 { unfold scale.term(top, i) }
}

pub proof fn sum_rises(scale: Scale, top: Int, length: Int, longer: Int) {
  require length <= longer
  decreases longer - length

  claim scale.sum(top, length) <= scale.sum(top, longer)

  if length < longer { sum_rises(scale, top, length, longer - 1) }
}

proof fn term_is_scaled(scale: Scale, top: Int, i: Int) {
  require top >= 0, 0 <= i <= scale.last
  decreases i

  claim exp_term(ratio_of(top, scale.bottom), i) == ratio_of(scale.term(top, i), scale.unit())

  (previous, unit) = (scale.term(top, i - 1), scale.unit())
  if i > 0 {
    term_is_scaled(scale, top, i - 1)
    term_follows_the_last(scale, top, i)
    rational.product_rule(previous * top, unit * scale.bottom, 1, i)
    rational.same_value(previous * top, unit * scale.bottom * i, scale.term(top, i), unit)
  }
}

pub proof fn sum_is_scaled(scale: Scale, top: Int, length: Int) {
  require top >= 0, 0 <= length <= scale.last
  decreases length

  claim exp(ratio_of(top, scale.bottom), length) == ratio_of(scale.sum(top, length), scale.unit())

  (earlier, term, unit) = (scale.sum(top, length - 1), scale.term(top, length - 1), scale.unit())
  if length > 0 {
    sum_is_scaled(scale, top, length - 1)
    term_is_scaled(scale, top, length - 1)
    rational.sum_rule(earlier, unit, term, unit)
    rational.same_value(earlier * unit + term * unit, unit * unit, earlier + term, unit)
  }
}

// Picture a table of the products of two series' terms. These add up the first rows of one
// diagonal, and of the triangle that lies before that diagonal.

spec fn Scale.diagonal(self, p: Int, q: Int, k: Int, rows: Int) -> Int {
  decreases rows

  row = rows - 1
  if row < 0 { 0 } else { @diagonal(p, q, k, row) + @term(p, row) * @term(q, k - row) }
}

spec fn Scale.triangle(self, p: Int, q: Int, k: Int, rows: Int) -> Int {
  decreases rows

  row = rows - 1
  if row < 0 { 0 } else { @triangle(p, q, k, row) + @term(p, row) * @sum(q, k - row) }
}

proof fn diagonal_follows_the_last(scale: Scale, p: Int, q: Int, k: Int, rows: Int) {
  require p >= 0, q >= 0, k <= scale.last, 0 <= rows <= k + 1
  decreases rows

  claim scale.diagonal(p, q, k, rows) * k * scale.bottom
    == p * scale.diagonal(p, q, k - 1, rows - 1) + q * scale.diagonal(p, q, k - 1, rows)

  if rows > 0 {
    (row, column) = (rows - 1, k - rows + 1)
    diagonal_follows_the_last(scale, p, q, k, row)
    term_follows_the_last(scale, p, row)
    term_follows_the_last(scale, q, column)  // k is row + column, and each series takes its share.
    prove scale.term(p, row) * scale.term(q, column) * k * scale.bottom
      == p * scale.term(p, row - 1) * scale.term(q, column)
        + q * scale.term(p, row) * scale.term(q, column - 1)
  }
}

// This is the binomial theorem.
proof fn diagonal_is_a_term(scale: Scale, p: Int, q: Int, k: Int) {
  require p >= 0, q >= 0, 0 <= k <= scale.last
  decreases k

  claim scale.diagonal(p, q, k, k + 1) == scale.unit() * scale.term(p + q, k)

  if k > 0 {
    diagonal_is_a_term(scale, p, q, k - 1)
    diagonal_follows_the_last(scale, p, q, k, k + 1)
    term_follows_the_last(scale, p + q, k)
    prove scale.diagonal(p, q, k, k + 1) * (k * scale.bottom)
      == scale.unit() * scale.term(p + q, k) * (k * scale.bottom)
  }
}

proof fn triangle_gains_a_diagonal(scale: Scale, p: Int, q: Int, k: Int, rows: Int) {
  decreases rows

  claim scale.triangle(p, q, k + 1, rows)
    == scale.triangle(p, q, k, rows) + scale.diagonal(p, q, k, rows)

  if rows > 0 { triangle_gains_a_diagonal(scale, p, q, k, rows - 1) }
}

proof fn triangle_is_a_series(scale: Scale, p: Int, q: Int, k: Int) {
  require p >= 0, q >= 0, 0 <= k <= scale.last
  decreases k

  claim scale.triangle(p, q, k, k) == scale.unit() * scale.sum(p + q, k)

  if k > 0 {
    triangle_is_a_series(scale, p, q, k - 1)
    triangle_gains_a_diagonal(scale, p, q, k - 1, k)
    diagonal_is_a_term(scale, p, q, k - 1)
  }
}

proof fn triangle_is_inside_square(scale: Scale, p: Int, q: Int, k: Int, rows: Int) {
  decreases rows

  claim scale.triangle(p, q, k, rows) <= scale.sum(p, rows) * scale.sum(q, k)

  if rows > 0 {
    triangle_is_inside_square(scale, p, q, k, rows - 1)
    sum_rises(scale, q, k - rows + 1, k)
  }
}

proof fn triangle_covers_rectangle(scale: Scale, p: Int, q: Int, m: Int, n: Int, rows: Int) {
  decreases rows

  claim scale.triangle(p, q, m + n, rows) >= scale.sum(p, min(rows, m)) * scale.sum(q, n)

  if rows > 0 {
    triangle_covers_rectangle(scale, p, q, m, n, rows - 1)
    if rows <= m { sum_rises(scale, q, n, m + n - rows + 1) }
  }
}
