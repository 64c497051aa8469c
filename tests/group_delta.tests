// A group's δ: that of one release, then of totals, and then of any chain of calls.
import privacyloss { Budget, DeltaUsedUp, Fraction, Loss }
import ../src/precise { DrawnNumber }
import ./helpers { Small, answer, approximate, number }

test "a group's δ is just above the geometric sum" {
  delta = approximate("1/2", "1e-9").for_group(3).delta
  truth = number("0.00000000536700309915917338220893825917")
  expect truth.is_at_most(delta) and delta.is_below(truth.plus(number("1e-24")))
}

test "a group's δ is never below a precise geometric sum" (drawn: DrawnNumber, size: Small) {
  (epsilon, delta) = (drawn.fraction(), number("1e-300"))
  release = Loss.approximate(epsilon, delta)

  // A pair is always tried, since it has the fewest roundings to hide a wrong one.
  for members in [2, size] {
    var sum = Fraction(0)
    for i in 0..members { sum = sum.plus(precise.exp(epsilon.times(Fraction(i)))) }
    growth = release.for_group(members).delta.over(delta)
    expect precise.is_in_order(sum, growth)
    expect growth.is_at_most(sum.times(number("1.000001")))
  }
}

test "with next to no ε, a group's δ grows in proportion" {
  delta = Loss.approximate(number(each("0", "1e-30", "3e-18")), number("1e-9")).for_group(5).delta
  expect number("5e-9").is_at_most(delta) and delta.is_below(number("5.00000000000001e-9"))
}

test "the largest group whose δ is below 1 still has a guarantee" {
  group = approximate("1", "1e-9").for_group(21)
  expect group.delta.rounded_up(3) == number("0.768")
  expect group.guarantee(group.delta).epsilon == Fraction(21)
  expect group.guarantee(number("0.767")) fails DeltaUsedUp { .. }
}

test "a group too large for its δ has no guarantee" {
  group = approximate("1", "1e-9").for_group(each(22, Int.max_value()))
  expect group.guarantee(number("0.999")) fails DeltaUsedUp { .. }
  expect group.for_group(2).guarantee(number("0.999")) fails DeltaUsedUp { .. }
}

test "releases that have no δ don't make a group's δ grow" {
  leaky = approximate("1/2", "1e-9")
  others = Loss.pure(Fraction(9)).plus(Loss.concentrated(Fraction(1)))
  expect others.plus(leaky).for_group(3).delta == leaky.for_group(3).delta
}

test "a total's δ for a group is no less than that of a release in it" {
  gentle = approximate("1/10", "1e-9")
  steep = approximate("2", "1e-9")
  for loss in [
    gentle.plus(steep),
    steep.plus(gentle),
    gentle.disjoint(steep),
    steep.disjoint(gentle),
    steep.times(2),
  ] {
    expect steep.for_group(3).delta.is_at_most(loss.for_group(3).delta)
  }
}

test "a group of groups has the δ of one group that size, apart from rounding" {
  steep = approximate("2", "1e-9")
  expect steep.for_group(2).for_group(3).delta.rounded_up(15)
    == steep.for_group(6).delta.rounded_up(15)
}

fn with_small_releases(count: Int) -> Loss {
  approximate("1", "1e-9").plus(approximate("0.01", "1e-9").times(count))
}

test "one steep release doesn't raise what a household spends on the others" {
  total = with_small_releases(32)
  for household in [total.for_group(4), total.for_group(2).for_group(2)] {
    expect answer(household, "1e-6") == "ε = 5.07267, δ = 1e-6 (Rényi order 32)"
    expect answer(household, "1e-7")
      == "no bound holds at δ = 1e-7, since the releases have spent δ = 1.62e-7"
  }
}

test "a household can publish as many releases as it planned for" {
  (spent, small) = (approximate("1", "1e-9").for_group(4), approximate("0.01", "1e-9").for_group(4))
  expect spent.releases_left(small, Budget(Fraction(10), number("1e-6"))) == :exactly(238)
  expect answer(with_small_releases(238).for_group(4), "1e-6")
    == "ε = 8.091211, δ = 1e-6 (Rényi order 12)"
  expect answer(with_small_releases(239).for_group(4), "1e-6")
    == "no bound holds at δ = 1e-6, since the releases have spent δ = 1.01e-6"
}

test "a large ε with a tiny δ leaves a household its guarantee" {
  household = approximate("10", "1e-30").plus(approximate("0.1", "1e-9")).for_group(4)
  expect answer(household, "1e-6") == "ε = 40.4, δ = 1e-6 (plain total)"
  expect answer(household, "1e-9")
    == "no bound holds at δ = 1e-9, since the releases have spent δ = 4.68e-9"
}

test "a disjoint part that has no δ leaves a household's δ as it was" {
  (total, other) = (with_small_releases(32), Loss.pure(Fraction(3)))
  expect total.disjoint(Loss.zero()) == total
  for whole in [total.disjoint(other), other.disjoint(total)] {
    expect whole.for_group(4).delta == total.for_group(4).delta
  }
}

test "a household's δ stops at 1, whether one release takes it there or only their sum does" {
  (gentle, steep) = (approximate("0", "0.3"), approximate("1e300", "1e-9"))
  for total in [gentle.plus(approximate("0.1", "0.2")), gentle.plus(steep)] {
    expect total.for_group(2).delta == Fraction(1)
    expect total.for_group(2).sampled(Fraction(1, 2)).for_group(2).delta == Fraction(1)
    expect total.times(10).for_group(2).delta == total.times(10).delta
  }
}

test "one more release doesn't lower a group's δ" {
  spent = approximate("1/26", "1e-9")
  release = Loss.approximate(Fraction(1, 26).plus(number("2e-18")), number("1e-40"))
  expect spent.for_group(4).delta.is_at_most(spent.plus(release).for_group(4).delta)
}

test "one more release doesn't lower a group's δ that's already past 1" {
  spent = Loss.approximate(Fraction(1), Fraction(1, 3))
  expect spent.for_group(2).delta.is_at_most(spent.plus(spent).for_group(2).delta)
}

type Quarters = Int where 0 <= it <= 6
type Zeros = Int where 2 <= it <= 40
type Few = Int where 1 <= it <= 3
type GroupSize = Int where 2 <= it <= 4

// A release whose ε is in quarters, so that two often have the same one. Its δ is 10^-zeros.
data Leaky { quarters: Quarters, zeros: Zeros }

fn Leaky.loss(self) -> Loss { approximate("{@quarters}/4", "1e-{@zeros}") }

type Step = add(Leaky) | add_pure(Quarters) | double | repeat(Few) | group(Few) | sample
type Steps = List<Step> where it.size <= 8

fn build(steps: Steps) -> Loss {
  var total = Loss.zero()
  for step in steps {
    total = match step {
      :add(leaky) => total.plus(leaky.loss())
      :add_pure(quarters) => Loss.pure(Fraction(quarters, 4)).plus(total)
      :double => total.plus(total)
      :repeat(count) => total.times(count)
      :group(size) => total.for_group(size)
      :sample => total.sampled(Fraction(1, 10))
    }
  }

  total
}

// Adds up a group's δ one release at a time, in floats. Going backward, it knows how often each
// release is made, and for how many records. A sample earns a group's δ no credit.
fn model_delta(steps: Steps, size: GroupSize) -> F64 {
  var delta = 0.0, copies = 1, members: Int = size
  for step in reverse steps {
    match step {
      :add(leaky) => delta += F64(copies) * F64(10).powi(-leaky.zeros)
        * growth(F64(leaky.quarters) / 4.0, members)
      :double => copies *= 2
      :repeat(count) => copies *= count
      :group(inner) => members *= inner
      :add_pure(_) | :sample => {}
    }
  }

  delta
}

// 1 + e^ε + … + e^((members - 1) ε)
fn growth(epsilon: F64, members: Int) -> F64 {
  List.filled_by(members, i => (F64(i) * epsilon).exp()).sum()
}

test "a group's δ is the sum of what each release spends for it" (steps: Steps, size: GroupSize) {
  (delta, expected) = (build(steps).for_group(size).delta.to_float_up(), model_delta(steps, size))
  if expected < 1.0 {
    expect (delta - expected).abs() <= expected * 1e-12
  } else {
    expect delta >= 1.0
  }
}

test "a group's δ for a sum is exactly the sum of its parts', until that reaches 1" (
  first: Steps,
  second: Steps,
  size: GroupSize,
) {
  (a, b, one) = (build(first), build(second), Fraction(1))
  for (total, parts) in [
    (a.plus(b), a.for_group(size).plus(b.for_group(size))),
    (a.times(5), a.for_group(size).times(5)),
  ] {
    group = total.for_group(size)
    expect group.delta.min(one) == parts.delta.min(one)
    expect group.for_group(2).delta.min(one) == parts.for_group(2).delta.min(one)
    expect a.for_group(size).delta.is_at_most(group.delta)
  }
}

test "disjoint data has its worst part's δ for a group, and at most all of it at the steepest ε" (
  north_releases: [Leaky; 2],
  south_releases: [Leaky; 2],
  added: Leaky,
  size: GroupSize,
) {
  north = north_releases[0].loss().plus(north_releases[1].loss())
  south = south_releases[0].loss().plus(south_releases[1].loss())
  steepest = max(
    max(north_releases[0].quarters, north_releases[1].quarters),
    max(south_releases[0].quarters, south_releases[1].quarters),
  )

  whole = north.disjoint(south)
  delta = whole.for_group(size).delta
  expect north.for_group(size).delta.max(south.for_group(size).delta).is_at_most(delta)
  expect delta.is_at_most(
    Loss.approximate(Fraction(steepest, 4), whole.delta).for_group(size).delta
  )
  expect delta.is_at_most(north.plus(added.loss()).disjoint(south).for_group(size).delta)
}
