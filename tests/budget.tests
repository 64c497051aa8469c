import privacyloss { Budget, DeltaTooLarge, Fraction, Loss, Room }
import ./helpers { Release, Small, approximate, gaussian, number }

test "a budget can be spent to the last fraction" {
  budget = Budget(Fraction(3, 10), Fraction(0))
  tenth = Loss.laplace(Fraction(1), Fraction(10))
  expect Loss.zero().releases_left(tenth, budget) == :exactly(3)
  expect tenth.times(3).releases_left(tenth, budget) == :exactly(0)
  expect tenth.times(3).plus(Loss.pure(number("1e-400"))).releases_left(tenth, budget)
    == :over_budget
}

test "δ can run out before ε does" {
  release = Loss.approximate(Fraction(1, 100), number("1e-7"))
  expect Loss.zero().releases_left(release, Budget(Fraction(1), number("1e-6"))) == :exactly(10)
}

test "the room is exact when what's spent and the release have a factor in common" {
  (spent, release) = (approximate("1/6", "1/6000000"), approximate("1/3", "1/3000000"))
  delta = Fraction(7, 6_000_000)
  for (epsilon, room) in [("7/6", 3), ("100", 3), ("1.166666", 2)] {
    expect spent.releases_left(release, Budget(number(epsilon), delta)) == :exactly(room)
  }

  // With no plain ε, some δ has to be left over.
  expect spent.plus(gaussian("1")).releases_left(release, Budget(Fraction(100), delta))
    == :exactly(2)
}

test "releases whose δ adds up to 1 or more fit no budget" {
  spent = Loss.approximate(Fraction(0), Fraction(1, 2)).times(each(2, 3))
  budget = Budget(Fraction(1000), number("0.999999"))
  expect not spent.fits(budget) and not spent.for_group(2).fits(budget)
  expect spent.releases_left(Loss.zero(), budget) == :over_budget
}

test "no Gaussian release fits a budget without a δ" {
  release = Loss.gaussian(Fraction(1), Fraction(1000))
  expect Loss.zero().releases_left(release, Budget(Fraction(9), Fraction(0))) == :exactly(0)
}

test "the count is exact up to the largest Int" {
  one = Loss.pure(Fraction(1))
  budget = Budget(Fraction(Int.max_value()), Fraction(0))
  expect one.releases_left(one, budget) == :exactly(Int.max_value() - 1)
  expect Loss.zero().releases_left(one, budget) == :countless
}

test "a release that loses nothing fits any budget that isn't overspent" {
  budget = Budget(Fraction(0), Fraction(0))
  expect Loss.zero().releases_left(Loss.zero(), budget) == :countless
  expect Loss.pure(Fraction(1)).releases_left(Loss.zero(), budget) == :over_budget
}

test "a budget that promises nothing is refused" {
  expect Budget(number("1e-6"), Fraction(1)) fails DeltaTooLarge { .. }
}

test "the room reads as an answer to how many" {
  expect "{Room.exactly(7)}; {Room.over_budget}; {Room.countless}"
    == "7; none (already over budget); more than can be counted"
}

test "the count keeps the guarantee within the budget, and one more breaks it" (
  first: Release,
  next: Release,
  limit: Small,
) {
  budget = Budget(Fraction(limit), number("1e-4"))
  (spent, release) = (first.loss(), next.loss())
  room = spent.releases_left(release, budget)
  if budget.epsilon.is_below(spent.guarantee(budget.delta).epsilon) {
    expect room == :over_budget
    return
  }

  :exactly(count) = room else panic("the room is {room}")
  full = spent.plus(release.times(count))
  expect full.guarantee(budget.delta).epsilon.is_at_most(budget.epsilon)
  expect budget.epsilon.is_below(full.plus(release).guarantee(budget.delta).epsilon)
}
