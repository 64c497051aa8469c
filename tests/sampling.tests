import privacyloss { Budget, Fraction, Loss, RateTooLarge }
import ./helpers { Release, answer, approximate, gaussian, number }

fn monthly_surveys() -> Loss { gaussian("2").sampled(Fraction(1, 100)).times(12) }

test "fresh samples lose less than one that's shared" {
  expect answer(monthly_surveys()) == "ε = 0.271257, δ = 1e-6 (Rényi order 36)"
  expect answer(gaussian("2").times(12).sampled(Fraction(1, 100)))
    == "ε = 4.032248, δ = 1e-6 (Rényi order 4)"
}

test "a training run has room for more steps" {
  step = gaussian("1.1").sampled(Fraction(256, 60_000))
  run = step.times(14_062)
  expect answer(run, "1e-5") == "ε = 2.596982, δ = 1e-5 (Rényi order 8)"
  expect run.releases_left(step, Budget(Fraction(3), number("1e-5"))) == :exactly(4223)
}

test "sampling lowers a plain ε, and can be done again" {
  (pure, tenth) = (Loss.pure(Fraction(1)), Fraction(1, 10))
  expect answer(pure.sampled(Fraction(1, 100)), "0") == "ε = 0.017037, δ = 0 (plain total)"
  expect answer(pure.sampled(tenth).sampled(tenth), "0") == "ε = 0.017037, δ = 0 (plain total)"
  expect answer(Loss.pure(Fraction(1000)).sampled(Fraction(1, 2)), "0")
    == "ε = 999.306853, δ = 0 (plain total)"
}

test "continuous Laplace noise stays below discrete noise when it's sampled" {
  continuous = Loss.laplace(Fraction(1), Fraction(1)).sampled(Fraction(1, 20))
  discrete = Loss.discrete_laplace(Fraction(1), Fraction(1)).sampled(Fraction(1, 20))
  expect answer(continuous.times(365)) == "ε = 4.700438, δ = 1e-6 (Rényi order 6)"
  expect answer(discrete.times(365)) == "ε = 5.360085, δ = 1e-6 (Rényi order 6)"
}

test "a sample's ρ is the lower of the old one and half the square of the new ε" {
  half = Fraction(1, 2)
  single = Loss.pure(Fraction(1)).sampled(half)
  expect single.epsilon is some(epsilon) and single.rho == epsilon.times(epsilon).times(half)

  many = Loss.pure(Fraction(1, 100)).times(100)
  expect many.sampled(half).rho == many.rho
  expect monthly_surveys().epsilon is none and monthly_surveys().rho == Fraction(12, 8)
}

test "rate 1 changes nothing, and rate 0 loses nothing" (release: Release) {
  loss = release.loss()
  expect loss.sampled(Fraction(1)) == loss
  expect loss.sampled(Fraction(0)) == Loss.zero()
}

test "the ends of the range of rates are exact, even after another sample" {
  leaky = approximate("1", "1e-6").sampled(Fraction(1, 2))
  for loss in [gaussian("2"), leaky] {
    expect loss.sampled(Fraction(1)) == loss
    expect loss.sampled(Fraction(0)) == Loss.zero()
    expect answer(loss.sampled(Fraction(0)), "0") == "ε = 0, δ = 0 (plain total)"
  }

  expect Loss.zero().sampled(Fraction(1, 3)) == Loss.zero()
}

test "a rate above 1 is refused, and its message gives the rate" {
  written = each("5", "1.000001")
  _ = gaussian("2").sampled(number(written)) catch RateTooLarge(refusal) {
    expect refusal == RateTooLarge { rate: number(written) }
    expect "{refusal}" == "the sampling rate must be at most 1, but is {written}"
    return
  }

  panic("the rate was accepted")
}

test "a sample's δ is exact, even if δ had reached 1" {
  spent = Loss.approximate(Fraction(0), Fraction(1, 2)).times(3)
  sampled = spent.sampled(Fraction(1, 7))
  expect sampled.delta == Fraction(3, 14)
    and answer(sampled, "3/14") == "ε = 0, δ = 0.215 (plain total)"
}

test "a group that's drawn together loses more than one whose members are drawn apart" {
  expect answer(monthly_surveys().for_group(4)) == "ε = 1.365498, δ = 1e-6 (Rényi order 9)"
  households = gaussian("2").for_group(4).sampled(Fraction(1, 100)).times(12)
  expect answer(households) == "ε = 6.939317, δ = 1e-6 (Rényi order 3)"
}

test "a sampled release that has a δ gets credit alone, but not in a group" {
  release = approximate("1", "1e-6")
  sampled = release.sampled(Fraction(1, 100))
  expect sampled.delta == number("1e-8")
    and answer(sampled, "1e-8") == "ε = 0.017037, δ = 1e-8 (plain total)"
  expect sampled.for_group(1) == sampled

  pair = sampled.for_group(2)
  expect pair.epsilon == Fraction(2) and pair.delta.rounded_up(12) == number("3.718282e-6")
  expect pair == release.for_group(2)
}

test "a group is charged the whole δ of a sampled part, in a sum or over disjoint data" {
  sampled = approximate("1", "1e-6").sampled(Fraction(1, 100)).times(3)
  other = approximate("2", "1e-9")
  expect answer(sampled.plus(other), "3.1e-8") == "ε = 2.051111, δ = 3.1e-8 (plain total)"
  expect answer(sampled.plus(other).for_group(2), "1e-5")
    == "no bound holds at δ = 1e-5, since the releases have spent δ = 1.12e-5"
  expect answer(sampled.disjoint(other).for_group(2), "1e-5")
    == "no bound holds at δ = 1e-5, since the releases have spent δ = 2.52e-5"
}

test "in a group the other parts keep their credit, however they were combined" {
  (surveys, tenth) = (monthly_surveys(), Fraction(1, 10))
  leaky = approximate("1/2", "1e-8")
  sampled = leaky.sampled(tenth)
  expect answer(surveys.plus(sampled).for_group(2)) == "ε = 1.603187, δ = 1e-6 (Rényi order 18)"

  for (loss, counted_as) in [
    (surveys.plus(sampled), surveys.plus(leaky)),
    (sampled.plus(surveys).times(3), surveys.plus(leaky).times(3)),
    (surveys.disjoint(sampled), surveys.disjoint(leaky)),
    (sampled.disjoint(surveys).plus(sampled), surveys.disjoint(leaky).plus(leaky)),
    (surveys.plus(sampled).sampled(tenth), surveys.plus(leaky)),
    (surveys.plus(sampled.times(0)).sampled(tenth), surveys.sampled(tenth)),
    (sampled.for_group(3).sampled(tenth), leaky.for_group(3)),
  ] {
    expect loss.for_group(2) == counted_as.for_group(2)
  }
}

test "no order is above a pure release of the sampled ε" {
  sampled = Loss.pure(Fraction(1)).sampled(Fraction(1, 100))
  expect sampled.epsilon is some(epsilon)
    and sampled.disjoint(Loss.pure(epsilon)) == Loss.pure(epsilon)
}
