// Compares guarantees with the true loss of real mechanisms. The model works from the definition of
// (ε, δ)-privacy, so it shares no Rényi curve, conversion or group rule with the package.
import privacyloss { Fraction, Loss }
import ./helpers { Small, gaussian_delta }

type Hundredths = Int where 1 <= it <= 100
type GroupSize = Int where 1 <= it <= 4
type Places = Int where 2 <= it <= 12

// Some yes-or-no answers under randomized response with this ε, and one number with Gaussian noise
// that a record moves by `shift` deviations. With probability `leak`, the record is published too.
data Survey { answers: Int, epsilon: F64, shift: F64, leak: F64 = 0.0 }

// The most by which any event's probability exceeds e^limit times its probability on a neighbor.
fn Survey.true_delta(self, limit: F64) -> F64 {
  truthful = 1.0 / (1.0 + (-@epsilon).exp())
  var delta = 0.0, ways = 1.0
  for lies in 0..=@answers {
    chance = ways * truthful.powi(@answers - lies) * (1.0 - truthful).powi(lies)
    left = limit - F64(@answers - 2 * lies) * @epsilon
    delta += chance * gaussian_delta(@shift, left)
    ways *= F64(@answers - lies) / F64(lies + 1)
  }

  @leak + (1.0 - @leak) * delta
}

fn survey_loss(answers: Small, epsilon: Hundredths, shift: Hundredths) -> Loss {
  responses = Loss.pure(Fraction(epsilon, 100)).times(answers)
  responses.plus(Loss.gaussian(Fraction(shift), Fraction(100)))
}

test "a guarantee is true, and isn't far above the truth" (
  answers: Small,
  epsilon: Hundredths,
  shift: Hundredths,
  places: Places,
) {
  delta = Fraction.parse("1e-{places}")
  leak = delta.times(Fraction(each(0, 9), 10))
  loss = survey_loss(answers, epsilon, shift).plus(Loss.approximate(Fraction(0), leak))
  reported = loss.guarantee(delta).epsilon.to_float_up()

  survey = Survey {
    answers,
    epsilon: F64(epsilon) / 100.0,
    shift: F64(shift) / 100.0,
    leak: leak.to_float_up(),
  }

  expect survey.true_delta(reported) <= delta.to_float_up()
  expect survey.true_delta(0.75 * reported - 0.05) > delta.to_float_up()
}

test "a group's guarantee is true of answers that move as many times further" (
  answers: Small,
  epsilon: Hundredths,
  shift: Hundredths,
  size: GroupSize,
  places: Places,
) {
  delta = Fraction.parse("1e-{places}")
  reported = survey_loss(answers, epsilon, shift).for_group(size).guarantee(delta).epsilon

  survey = Survey {
    answers,
    epsilon: F64(epsilon * size) / 100.0,
    shift: F64(shift * size) / 100.0,
  }

  expect survey.true_delta(reported.to_float_up()) <= delta.to_float_up()
}

test "a group's guarantee is true however it's spread over disjoint data" (
  answers: Small,
  epsilon: Hundredths,
  shift: Hundredths,
  size: GroupSize,
  places: Places,
) {
  delta = Fraction.parse("1e-{places}")
  north = Loss.pure(Fraction(epsilon, 100)).times(answers)
  south = Loss.gaussian(Fraction(shift), Fraction(100))
  grouped_last = north.disjoint(south).for_group(size).guarantee(delta).epsilon
  grouped_first = north.for_group(size).disjoint(south.for_group(size)).guarantee(delta).epsilon

  for in_south in 1..=size {
    survey = Survey {
      answers,
      epsilon: F64(epsilon * (size - in_south)) / 100.0,
      shift: F64(shift * in_south) / 100.0,
    }

    expect survey.true_delta(grouped_last.min(grouped_first).to_float_up()) <= delta.to_float_up()
  }
}

test "a guarantee is true of one Laplace release" (
  sensitivity: Small,
  scale: Small,
  places: Places,
) {
  delta = Fraction.parse("1e-{places}")
  reported = Loss.laplace(Fraction(sensitivity), Fraction(scale)).guarantee(delta).epsilon
  saved = Fraction(sensitivity, scale).excess_over(reported).to_float_up()
  expect 1.0 - (-saved / 2.0).exp() <= delta.to_float_up()
}

// The chance that randomized response says yes, where saying yes is e^shift times likelier than no.
fn chance_of_yes(shift: F64) -> F64 { 1.0 / (1.0 + (-shift).exp()) }

// The true δ of some answers, which are each yes with one chance, or on a neighbor with another.
fn answers_delta(answers: Int, chance: F64, neighbors: F64, limit: F64) -> F64 {
  var delta = 0.0, ways = 1.0
  for yeses in 0..=answers {
    here = chance.powi(yeses) * (1.0 - chance).powi(answers - yeses)
    there = neighbors.powi(yeses) * (1.0 - neighbors).powi(answers - yeses)
    delta += ways * max(here - limit.exp() * there, 0.0)
    ways *= F64(answers - yeses) / F64(yeses + 1)
  }

  delta
}

// Each answer says whether any of the group is in a fresh sample.
test "a guarantee is true of sampled answers, whether records are added or removed" (
  answers: Small,
  tenths: Small,
  percent: Hundredths,
  size: GroupSize,
  places: Places,
) {
  delta = Fraction.parse("1e-{places}")
  loss = Loss.pure(Fraction(tenths, 10)).sampled(Fraction(percent, 100)).times(answers)
  reported = loss.for_group(size).guarantee(delta).epsilon.to_float_up()

  (epsilon, missed) = (F64(tenths) / 10.0, (1.0 - F64(percent) / 100.0).powi(size))
  absent = chance_of_yes(-epsilon)
  present = missed * absent + (1.0 - missed) * chance_of_yes(epsilon)
  expect answers_delta(answers, present, absent, reported) <= delta.to_float_up()
  expect answers_delta(answers, absent, present, reported) <= delta.to_float_up()
}
