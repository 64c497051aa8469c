// The bounds that are valid but loose, with the figures that README.md gives under "Limits".
import privacyloss { Budget, Fraction, Loss }
import ./helpers { answer, approximate, gaussian, number }

test "disjoint parts that both have a δ are tighter if each is taken for the group first" {
  part = approximate("1", "1e-9").plus(approximate("0.01", "1e-9").times(32))
  expect answer(part.disjoint(part).for_group(4))
    == "no bound holds at δ = 1e-6, since the releases have spent δ = 1.03e-6"
  expect answer(part.for_group(4).disjoint(part.for_group(4)))
    == "ε = 5.07267, δ = 1e-6 (Rényi order 32)"
}

test "disjoint parts that are tightest by different methods report more than either" {
  (single, counts) =
    (approximate("0.1", "1e-6"), Loss.laplace(Fraction(1), Fraction(100)).times(1000))
  expect answer(single) == "ε = 0.1, δ = 1e-6 (plain total)"
  expect answer(counts).starts_with("ε = 1.465842, ")
  expect answer(single.disjoint(counts)) == "ε = 10, δ = 1e-6 (plain total)"
}

test "disjoint parts that each have a guarantee may have none together" {
  (north, south) = (approximate("1", "1e-6"), gaussian("10"))
  expect answer(north).starts_with("ε = ") and answer(south).starts_with("ε = ")
  expect answer(north.disjoint(south))
    == "no bound holds at δ = 1e-6, since a loss with no plain ε needs more δ than it has spent"
}

test "the credit for sampling Gaussian noise stops at order 256" {
  rare = gaussian("20").sampled(number("1e-9"))
  expect answer(rare) == "ε = 0.028519, δ = 1e-6 (Rényi order 256)"
  expect Loss.zero().releases_left(rare, Budget(number("0.02"), number("1e-6"))) == :exactly(0)
}

test "sampled Gaussian noise can lose all its credit for a group of 16" {
  run = gaussian("1.1").sampled(Fraction(256, 60_000)).times(14_062)
  expect answer(run.for_group(2)) == "ε = 6.790901, δ = 1e-6 (Rényi order 5)"
  expect answer(run.for_group(10)) == "ε = 186.825185, δ = 1e-6 (Rényi order 1.2)"
  expect answer(run.for_group(16)) == "ε = 1496617.114595, δ = 1e-6 (zero-concentrated bound)"
}

test "any δ inside a sample costs a group all of that sample's credit" {
  for (inside, shown) in [
    (gaussian("2"), "ε = 0.707044, "),
    (gaussian("2").plus(approximate("0", "1e-30")), "ε = 100.721479, "),
  ] {
    expect answer(inside.sampled(Fraction(1, 100)).times(100).for_group(2)).starts_with(shown)
  }
}

test "a large group with no plain ε is tighter if its sensitivities are multiplied" {
  mixed = Loss.laplace(Fraction(1), Fraction(1)).plus(Loss.concentrated(number("1e-9")))
  expect answer(mixed.for_group(1000)) == "ε = 1336.635258, δ = 1e-6 (Rényi order 4)"
  expect answer(mixed.for_group(3000)) == "ε = 13038.231203, δ = 1e-6 (Rényi order 1.3)"
  expect mixed.for_group(5000).guarantee(number("1e-6")).epsilon.rounded_up(0)
    == Fraction(12_526_283)

  multiplied = Loss.laplace(Fraction(3000), Fraction(1)).plus(Loss.concentrated(number("0.009")))
  expect answer(multiplied) == "ε = 3000.568264, δ = 1e-6 (Rényi order 32)"
}

test "rounding piles up in the curve of very many tiny releases" {
  many = Loss.concentrated(number("5e-19")).times(10.pow(18))
  for (loss, epsilon) in [(many, "4.77"), (Loss.concentrated(many.rho), "4.73")] {
    expect loss.guarantee(number("1e-5")).epsilon.rounded_up(2) == number(epsilon)
  }
}

test "a δ that's made from a float is a little above the decimal" {
  delta = Fraction.from_float(1e-5)
  expect number("1e-5").is_below(delta)
  expect "{gaussian("1").guarantee(delta)}" == "ε = 4.728925, δ = 1.01e-5 (Rényi order 5.5)"
  expect not Loss.approximate(Fraction(1), delta).fits(Budget(Fraction(1), number("1e-5")))
}
