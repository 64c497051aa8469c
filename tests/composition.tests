import privacyloss { DeltaTooLarge, Fraction, Loss, NoNoise }
import ./helpers { Release, Small, number }

test "a release's totals come from its sensitivity and its noise" {
  laplace = Loss.laplace(sensitivity: Fraction(2), scale: Fraction(6))
  expect laplace.epsilon == Fraction(1, 3) and laplace.rho == Fraction(1, 18)
  gaussian = Loss.gaussian(sensitivity: Fraction(3), sigma: Fraction(10))
  expect gaussian.epsilon is none and gaussian.rho == Fraction(9, 200)
  expect laplace.delta.is_zero() and gaussian.delta.is_zero()
}

test "discrete Laplace noise doesn't get the continuous curve" {
  discrete = Loss.discrete_laplace(Fraction(1), Fraction(2))
  expect discrete == Loss.pure(Fraction(1, 2))
  expect discrete != Loss.laplace(Fraction(1), Fraction(2))
}

test "an answer that no record can move loses nothing" {
  expect Loss.laplace(Fraction(0), Fraction(1)) == Loss.zero()
  expect Loss.gaussian(Fraction(0), Fraction(1)) == Loss.zero()
}

test "a release that protects nobody is refused" {
  expect Loss.laplace(Fraction(1), Fraction(0)) fails NoNoise {}
  expect Loss.discrete_laplace(Fraction(1), Fraction(0)) fails NoNoise {}
  expect Loss.gaussian(Fraction(1), Fraction(0)) fails NoNoise {}
  expect Loss.approximate(number("1e-6"), Fraction(1)) fails DeltaTooLarge { .. }
}

test "plain losses add exactly" {
  third = Loss.approximate(Fraction(1, 3), Fraction(1, 7000))
  total = third.plus(Loss.pure(Fraction(1, 6))).plus(third).plus(Loss.pure(Fraction(1, 6)))
  expect total.epsilon == Fraction(1) and total.delta == Fraction(1, 3500)
}

test "Gaussian noise ends the plain ε" {
  pure = Loss.pure(Fraction(1))
  gaussian = Loss.concentrated(Fraction(1, 8))
  expect pure.plus(gaussian).epsilon is none and pure.disjoint(gaussian).epsilon is none
  expect pure.plus(gaussian).rho == Fraction(5, 8)
}

test "disjoint data loses the worst of each total" {
  north = Loss.approximate(Fraction(1), number("1e-9"))
  south = Loss.approximate(Fraction(1, 2), number("1e-6"))
  expect north.disjoint(south) == Loss.approximate(Fraction(1), number("1e-6"))
}

test "the order of the releases doesn't matter" (first: Release, second: Release, third: Release) {
  (a, b, c) = (first.loss(), second.loss(), third.loss())
  expect a.plus(b).plus(c) == c.plus(b).plus(a)
  expect a.disjoint(b).disjoint(c) == c.disjoint(b).disjoint(a)
  expect a.plus(Loss.zero()) == a and a.disjoint(Loss.zero()) == a and a.disjoint(a) == a
}

test "repeating a release is the same as adding it that many times" (
  release: Release,
  count: Small,
) {
  single = release.loss()
  var total = Loss.zero()
  for added in 0..count {
    expect single.times(added) == total
    total = total.plus(single)
  }
}
