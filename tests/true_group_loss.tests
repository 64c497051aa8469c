// Compares a group's guarantee with the true loss of releases that have a δ. Each adds geometric
// noise that's cut off at both ends, so a record is exposed when the answer lands where its
// neighbor's never could. A group moves the answer further, and is exposed exactly as often as the
// rule for a group's δ allows, so these tests leave that rule no slack.
import privacyloss { Fraction, Loss }
import ./helpers { gaussian_delta }

type Tenths = Int where 1 <= it <= 10
type Repeats = Int where 1 <= it <= 12
type GroupSize = Int where 1 <= it <= 3

// Noise whose chances fall by a factor of e^ε at each step away from 0, where ε is in tenths.
data Noise { tenths: Tenths }

// The noise is cut off where it's about e^25 times rarer than 0.
fn Noise.reach(self) -> Int { 250 / @tenths }

// The chance of each value, from the lowest to the highest.
fn Noise.chances(self) -> List<F64> {
  weights =
    List.filled_by(2 * @reach() + 1, i => (F64(-@tenths * (i - @reach()).abs()) / 10.0).exp())
  total = weights.sum()
  weights.map(weight => weight / total)
}

// What the package is told of a count with this noise. Its δ allows for the model's floats.
fn Noise.loss(self) -> Loss {
  Loss.approximate(Fraction(@tenths, 10), Fraction.from_float(@chances()[0] * (1.0 + 1e-9)))
}

// What some releases show of a group. They expose it with a chance of `exposed`. Otherwise their
// outcome is e^(n / 10) times likelier with the group than without it, with a chance of
// `chances[n]`.
data Evidence { exposed: F64 = 0.0, chances: Map<Int, F64> = Map.of_pairs([(0, 1.0)]) }

// Adds some counts, each of which the group moves by `members`.
fn Evidence.add(edit self, noise: Noise, repeats: Int, members: Int) {
  chances = noise.chances()
  var single = Map<Int, F64>()
  for i in members..chances.size {
    steps = (i - members - noise.reach()).abs() - (i - noise.reach()).abs()
    single.get_or_insert(steps * noise.tenths, 0.0) += chances[i]
  }

  for _ in 0..repeats {
    @exposed += (1.0 - @exposed) * chances[..members].sum()
    var joint = Map<Int, F64>()
    for earlier, chance in @chances {
      for latest, share in single { joint.get_or_insert(earlier + latest, 0.0) += chance * share }
    }

    @chances = joint
  }
}

// The most by which any event's probability exceeds e^ε times its probability without the group.
// If `shift` isn't 0, the group also moves a number with Gaussian noise by that many deviations.
fn Evidence.true_delta(self, epsilon: F64, shift: F64) -> F64 {
  var delta = @exposed
  for tenths, chance in @chances {
    left = epsilon - F64(tenths) / 10.0
    delta += chance
      * if shift == 0.0 { max(1.0 - left.exp(), 0.0) } else { gaussian_delta(shift, left) }
  }

  delta
}

// Tries each bound and not just the tightest, with no δ to spare, with a little and with plenty.
fn Evidence.expect_covered_by(self, loss: Loss, shift: F64 = 0.0) {
  for spare in [Fraction(0), Fraction(1, 1000), Fraction(1000)] {
    delta = loss.delta.plus(loss.delta.times(spare))
    bounds = loss.bounds(delta)
    expect bounds.is_empty() == (spare.is_zero() and shift > 0.0)
    for bound in bounds {
      expect @true_delta(bound.epsilon.to_float_up(), shift) <= delta.to_float_up()
    }
  }
}

test "the δ of a group of groups is the chance that it's exposed" {
  noise = Noise { tenths: each(1, 5, 10) }
  (inner, outer) = (each(1..=4), each(1..=4))
  var evidence = Evidence {}
  evidence.add(noise, 1, inner * outer)

  delta = noise.loss().for_group(inner).for_group(outer).delta.to_float_up()
  expect evidence.exposed <= delta <= evidence.exposed * (1.0 + 2e-9)
}

test "the bounds for a group of groups are true of releases that have a δ" (
  first: Noise,
  second: Noise,
  repeats: Repeats,
  inner: GroupSize,
  outer: GroupSize,
) {
  var evidence = Evidence {}
  evidence.add(first, repeats, inner * outer)
  evidence.add(second, 1, inner * outer)

  counts = first.loss().times(repeats).plus(second.loss())
  evidence.expect_covered_by(counts.for_group(inner).for_group(outer))

  with_gaussian = counts.plus(Loss.gaussian(Fraction(1), Fraction(4)))
  shift = F64(inner * outer) / 4.0
  evidence.expect_covered_by(with_gaussian.for_group(inner).for_group(outer), shift)
}

test "the bounds for a street are true of releases about people and about households" (
  of_people: Noise,
  of_households: Noise,
  repeats: Repeats,
  household: GroupSize,
  street: GroupSize,
) {
  var evidence = Evidence {}
  evidence.add(of_people, repeats, household * street)
  evidence.add(of_households, repeats, street)

  people = of_people.loss().for_group(household)
  evidence.expect_covered_by(people.plus(of_households.loss()).times(repeats).for_group(street))
}

test "a group's bounds are true however it's spread over disjoint releases that have a δ" (
  north_noise: Noise,
  south_noise: Noise,
  repeats: Repeats,
  inner: GroupSize,
) {
  (north, south) = (north_noise.loss().times(repeats), south_noise.loss())
  grouped_last = north.disjoint(south).for_group(2 * inner)
  grouped_twice = north.for_group(inner).disjoint(south.for_group(inner)).for_group(2)
  grouped_first = north.for_group(2 * inner).disjoint(south.for_group(2 * inner))

  for in_south in 0..=2 * inner {
    var evidence = Evidence {}
    evidence.add(north_noise, repeats, 2 * inner - in_south)
    evidence.add(south_noise, 1, in_south)
    for loss in [grouped_last, grouped_twice, grouped_first] { evidence.expect_covered_by(loss) }
  }
}
