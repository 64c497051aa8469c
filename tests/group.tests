// A group's ε, ρ and curve, and the bounds that they give. group_delta.tests has its δ.
import privacyloss { Fraction, Loss }
import ../src/precise { DrawnNumber }
import ./helpers { Release, Small, number }

test "a group multiplies ε by its size, and ρ by the square" {
  expect Loss.pure(Fraction(1, 3)).for_group(6) == Loss.pure(Fraction(2))
  expect Loss.gaussian(Fraction(1), Fraction(7)).for_group(4)
    == Loss.gaussian(Fraction(4), Fraction(7))
}

test "a group keeps the benefit of a curve that's far below its ρ" {
  group = Loss.laplace(Fraction(3), Fraction(1))
    .plus(Loss.gaussian(Fraction(1), Fraction(50)))
    .for_group(4)
  epsilon = group.guarantee(number("1e-6")).epsilon
  expect Fraction(72).is_below(group.rho)
  expect Fraction(12).is_below(epsilon) and epsilon.is_below(Fraction(13))
}

test "a group loses no less than one member" (first: Release, second: Release, size: Small) {
  delta = number("1e-3")
  loss = first.loss().plus(second.loss())
  expect loss.for_group(1) == loss
  single = loss.guarantee(delta).epsilon
  expect loss.for_group(size).bounds(delta).all(bound => single.is_at_most(bound.epsilon))
}

test "one more release doesn't lower a group's ε" {
  spent = Loss.pure(Fraction(1, 13))
  before = spent.for_group(3).guarantee(Fraction(1, 10))
  after = spent.plus(Loss.pure(number("2e-19"))).for_group(3).guarantee(Fraction(1, 10))
  expect before.epsilon.is_at_most(after.epsilon)
}

type Zeros = Int where 0 <= it <= 18

// Rounding only shows when two losses differ in their last places, so the releases are slivers.
test "no release lowers a group's δ, or any of its bounds" (
  drawn: DrawnNumber,
  tenths_of_a_unit: Small,
  size: Small,
  zeros: Zeros,
) {
  (epsilon, delta) = (drawn.fraction(), number("1e-40"))
  sliver = Fraction(tenths_of_a_unit).times(number("1e-19"))
  spent = Loss.approximate(epsilon, delta)
  apart = spent.disjoint(Loss.approximate(epsilon.plus(sliver), delta))
  together = apart.plus(Loss.pure(sliver))

  members = each(size, 10.pow(zeros))
  groups = [spent, apart, together].map(loss => loss.for_group(members))
  bounds = groups.map(group => group.bounds(number("1e-6")))
  for later in 1..groups.size {
    expect groups[later - 1].delta.is_at_most(groups[later].delta)
    for i, bound in bounds[later] {
      earlier = bounds[later - 1][i]
      expect earlier.method == bound.method and earlier.epsilon.is_at_most(bound.epsilon)
    }
  }
}
