import privacyloss { DeltaUsedUp, Fraction, Loss }
import ../src/precise { Sample }
import ./helpers { Release, Small, approximate, number }

test "a group multiplies ε by its size, and ρ by the square" {
  expect Loss.pure(Fraction(1, 3)).for_group(6) == Loss.pure(Fraction(2))
  expect Loss.gaussian(Fraction(1), Fraction(7)).for_group(4)
    == Loss.gaussian(Fraction(4), Fraction(7))
}

test "a group's δ is just above the geometric sum" {
  delta = approximate("1/2", "1e-9").for_group(3).delta
  truth = number("0.00000000536700309915917338220893825917")
  expect truth.is_at_most(delta) and delta.is_below(truth.plus(number("1e-24")))
}

test "a group's δ is never below a precise geometric sum" (sample: Sample, size: Small) {
  (epsilon, delta) = (sample.fraction(), number("1e-300"))
  release = Loss.approximate(epsilon, delta)

  // A pair is always tried, since it has the fewest roundings to hide a wrong one.
  for members in [2, size] {
    var sum = Fraction(0)
    for i in 0..members { sum = sum.plus(precise.exp(epsilon.times(Fraction(i)))) }
    growth = release.for_group(members).delta.over(delta)
    expect precise.is_in_order(sum, growth)
    expect growth.is_at_most(sum.times(number("1.000001")))
  }
}

test "with next to no ε, a group's δ grows in proportion" {
  delta = Loss.approximate(number(each("0", "1e-30", "3e-18")), number("1e-9")).for_group(5).delta
  expect number("5e-9").is_at_most(delta) and delta.is_below(number("5.00000000000001e-9"))
}

test "releases that have no δ don't make a group's δ grow" {
  leaky = approximate("1/2", "1e-9")
  others = Loss.pure(Fraction(9)).plus(Loss.concentrated(Fraction(1)))
  expect others.plus(leaky).for_group(3).delta == leaky.for_group(3).delta
}

test "a group's δ grows as fast as its steepest release's" {
  gentle = approximate("1/10", "1e-9")
  steep = approximate("2", "1e-9")
  for loss in [
    gentle.plus(steep),
    steep.plus(gentle),
    gentle.disjoint(steep),
    steep.disjoint(gentle),
    steep.times(2),
  ] {
    expect steep.for_group(3).delta.is_at_most(loss.for_group(3).delta)
  }

  expect steep.for_group(2).for_group(3).delta.rounded_up(15)
    == steep.for_group(6).delta.rounded_up(15)
}

test "the largest group whose δ is below 1 still has a guarantee" {
  group = approximate("1", "1e-9").for_group(21)
  expect group.delta.rounded_up(3) == number("0.768")
  expect group.guarantee(group.delta).epsilon == Fraction(21)
  expect group.guarantee(number("0.767")) fails DeltaUsedUp { .. }
}

test "a group too large for its δ has no guarantee" {
  group = approximate("1", "1e-9").for_group(each(22, Int.max_value()))
  expect group.guarantee(number("0.999")) fails DeltaUsedUp { .. }
  expect group.for_group(2).guarantee(number("0.999")) fails DeltaUsedUp { .. }
}

test "a group keeps the benefit of a curve that's far below its ρ" {
  group = Loss.laplace(Fraction(3), Fraction(1))
    .plus(Loss.gaussian(Fraction(1), Fraction(50)))
    .for_group(4)
  epsilon = group.guarantee(number("1e-6")).epsilon
  expect Fraction(72).is_below(group.rho)
  expect Fraction(12).is_below(epsilon) and epsilon.is_below(Fraction(13))
}

test "a group loses no less than one member" (first: Release, second: Release, size: Small) {
  delta = number("1e-3")
  loss = first.loss().plus(second.loss())
  expect loss.for_group(1) == loss
  single = loss.guarantee(delta).epsilon
  expect loss.for_group(size).bounds(delta).all(bound => single.is_at_most(bound.epsilon))
}

test "one more release doesn't lower a group's δ" {
  spent = approximate("1/26", "1e-9")
  release = Loss.approximate(Fraction(1, 26).plus(number("2e-18")), number("1e-40"))
  expect spent.for_group(4).delta.is_at_most(spent.plus(release).for_group(4).delta)
}

test "one more release doesn't lower a group's δ that's already past 1" {
  spent = Loss.approximate(Fraction(1), Fraction(1, 3))
  expect spent.for_group(2).delta.is_at_most(spent.plus(spent).for_group(2).delta)
}

test "one more release doesn't lower a group's ε" {
  spent = Loss.pure(Fraction(1, 13))
  before = spent.for_group(3).guarantee(Fraction(1, 10))
  after = spent.plus(Loss.pure(number("2e-19"))).for_group(3).guarantee(Fraction(1, 10))
  expect before.epsilon.is_at_most(after.epsilon)
}

type Zeros = Int where 0 <= it <= 18

// Rounding only shows when two losses differ in their last places, so the releases are slivers.
test "no release lowers a group's δ, or any of its bounds" (
  sample: Sample,
  tenths_of_a_unit: Small,
  size: Small,
  zeros: Zeros,
) {
  (epsilon, delta) = (sample.fraction(), number("1e-40"))
  sliver = Fraction(tenths_of_a_unit).times(number("1e-19"))
  spent = Loss.approximate(epsilon, delta)
  apart = spent.disjoint(Loss.approximate(epsilon.plus(sliver), delta))
  together = apart.plus(Loss.pure(sliver))

  members = each(size, 10.pow(zeros))
  groups = [spent, apart, together].map(loss => loss.for_group(members))
  bounds = groups.map(group => group.bounds(number("1e-6")))
  for later in 1..groups.size {
    expect groups[later - 1].delta.is_at_most(groups[later].delta)
    for i, bound in bounds[later] {
      earlier = bounds[later - 1][i]
      expect earlier.method == bound.method and earlier.epsilon.is_at_most(bound.epsilon)
    }
  }
}
