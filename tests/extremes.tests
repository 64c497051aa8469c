import privacyloss { Budget, Fraction, Loss }
import ./helpers { number }

test "the smallest and largest losses go through every call" {
  size = number(each("1e-300", "1e300"))
  delta = number(each("1e-300", "0.999999999999999999999999"))
  leaky = Loss.approximate(size, number("1e-400"))
  release = Loss.laplace(size, Fraction(1)).plus(Loss.gaussian(size, Fraction(1))).disjoint(leaky)
  single = release.guarantee(delta).epsilon
  expect single.is_at_most(release.times(Int.max_value()).guarantee(delta).epsilon)
  expect release.for_group(Int.max_value())
    .bounds(delta)
    .all(bound => single.is_at_most(bound.epsilon))
  expect release.releases_left(release, Budget(single, delta)) != :over_budget
}

test "spending a sliver of δ never lowers the guarantee" {
  // What's left of δ crosses a power of two, where the logarithm changes its scale.
  sliver = Loss.approximate(Fraction(0), number("1e-20"))
  delta = Fraction(1, 4).plus(sliver.times(50).delta)
  var total = Loss.concentrated(Fraction(1))
  for _ in 0..100 {
    next = total.plus(sliver)
    expect total.guarantee(delta).epsilon.is_at_most(next.guarantee(delta).epsilon)
    total = next
  }
}

test "a thousand different releases add up to their exact total" {
  var total = Loss.zero()
  for n in 1..=1000 {
    total = total.plus(Loss.laplace(Fraction(1), Fraction(n * (n + 1))))
  }

  expect total.epsilon == Fraction(1000, 1001)
}
