// The long numbers here are from the published formulas, worked out by Python's mpmath.
import privacyloss { DeltaTooLarge, DeltaUsedUp, Fraction, Guarantee, Loss }
import ../src/precise { is_close_above }
import ./helpers { Release, Small, number }

const margin: Fraction = Fraction(1, 100_000_000_000_000)  // 10^-14

test "a few releases are reported by their exact total" {
  delta = number(each("0", "1e-6"))
  guarantee = Loss.laplace(Fraction(1), Fraction(3)).times(2).guarantee(delta)
  expect guarantee == Guarantee { epsilon: Fraction(2, 3), delta, method: :plain_total }
}

test "Gaussian noise is reported by its curve" {
  guarantee = Loss.gaussian(Fraction(1), Fraction(1)).guarantee(number("1e-5"))
  expect is_close_above(guarantee.epsilon, number("4.728924276256027324383046"), margin)
  expect guarantee.method == :renyi(5.5)
}

test "the curve of many releases beats their total" {
  guarantee = Loss.laplace(Fraction(1), Fraction(10)).times(100).guarantee(number("1e-6"))
  expect is_close_above(guarantee.epsilon, number("4.984835853224157366231404"), margin)
  expect guarantee.method == :renyi(6.5)
}

test "a curve is converted with the δ that the releases left" {
  leaky = Loss.approximate(Fraction(1, 10), number("1e-8")).times(90)
  guarantee = leaky.plus(Loss.gaussian(Fraction(1), Fraction(10))).guarantee(number("1e-6"))
  expect is_close_above(guarantee.epsilon, number("5.192057143547895766112436"), margin)
  expect guarantee.method == :renyi(7)
}

test "a loss too small for the highest order is reported by its ρ" {
  guarantee = Loss.concentrated(number("1e-12")).guarantee(number("1e-12"))
  expect is_close_above(guarantee.epsilon, number("0.00001051304453951386395726024"), margin)
  expect guarantee.method == :concentrated
}

test "a tie goes to the plain total" {
  guarantee = Loss.zero().guarantee(Fraction(1, 2))
  expect guarantee.epsilon.is_zero() and guarantee.method == :plain_total
}

test "a tie between orders goes to the lowest" {
  loss = Loss.concentrated(number("1e-12"))
  expect loss.bounds(Fraction(1, 2)).count(bound => bound.epsilon.is_zero()) > 1
  expect loss.guarantee(Fraction(1, 2)).method == :renyi(1.3)
}

test "the bounds are listed in the order that settles ties" {
  methods = Loss.pure(Fraction(1)).bounds(number("1e-6")).map(bound => bound.method)
  expect methods.size == 107 and methods[0] == :plain_total and methods[1] == :concentrated
  orders = methods.filter_map(method => if method is :renyi(order) { order } else { none })
  expect orders.size == 105 and orders.is_sorted()
}

test "only the plain total holds once δ is all spent" {
  spent = number("1e-6")
  loss = Loss.approximate(Fraction(1, 100), number("1e-9")).times(1000)
  expect loss.bounds(spent)
    == [Guarantee { epsilon: Fraction(10), delta: spent, method: :plain_total }]
  expect loss.guarantee(number("0.999e-6")) fails DeltaUsedUp { .. }
  expect loss.plus(Loss.concentrated(Fraction(1))).guarantee(spent) fails DeltaUsedUp { .. }
}

test "Gaussian noise has no guarantee without a δ" {
  expect Loss.concentrated(Fraction(1)).guarantee(Fraction(0)) fails DeltaUsedUp { .. }
}

test "a δ that promises nothing is refused" {
  expect Loss.zero().guarantee(Fraction(each(1, 2))) fails DeltaTooLarge { .. }
}

test "each release leaves the guarantee the tightest bound, and no lower" (
  releases: List<(Release, Small)>,
) {
  delta = number("1e-4")
  var total = Loss.zero(), previous = Fraction(0)
  for (release, count) in releases {
    total = total.plus(release.loss().times(count))
    guarantee = total.guarantee(delta)
    bounds = total.bounds(delta)
    expect bounds.has(guarantee)
      and bounds.all(bound => guarantee.epsilon.is_at_most(bound.epsilon))
    expect previous.is_at_most(guarantee.epsilon)
    previous = guarantee.epsilon
  }
}

test "every order's bound follows the published formula" (sigma: Small) {
  bounds = Loss.gaussian(Fraction(1), Fraction(sigma)).bounds(number("1e-6"))
  expect bounds.size == 106 and bounds[0].method == :concentrated
  for bound in bounds[1..] {
    :renyi(order) = bound.method else panic("the method is {bound.method}")
    alpha = F64(order)
    divergence = alpha / F64(2 * sigma * sigma)
    expected = divergence + (1.0 - 1.0 / alpha).ln() - (alpha * 1e-6).ln() / (alpha - 1.0)
    expect (bound.epsilon.to_float_up() / expected - 1.0).abs() < 1e-12
  }
}
