// A group's δ, for totals whose releases have different εs.
import privacyloss { Budget, Fraction, Loss }
import ./helpers { number }

fn release(epsilon: Str, delta: Str) -> Loss { Loss.approximate(number(epsilon), number(delta)) }

fn answer(loss: Loss, delta: Str) -> Text {
  "{loss.guarantee(number(delta))}" catch e { "{e}" }
}

fn with_small_releases(count: Int) -> Loss {
  release("1", "1e-9").plus(release("0.01", "1e-9").times(count))
}

test "one steep release doesn't raise what a household spends on the others" {
  total = with_small_releases(32)
  for household in [total.for_group(4), total.for_group(2).for_group(2)] {
    expect answer(household, "1e-6") == "ε = 5.07267, δ = 1e-6 (Rényi order 32)"
    expect answer(household, "1e-7")
      == "no bound holds at δ = 1e-7, since the releases have spent δ = 1.62e-7"
  }
}

test "a household can publish as many releases as it planned for" {
  (spent, small) = (release("1", "1e-9").for_group(4), release("0.01", "1e-9").for_group(4))
  expect spent.releases_left(small, Budget(Fraction(10), number("1e-6"))) == :exactly(238)
  expect answer(with_small_releases(238).for_group(4), "1e-6")
    == "ε = 8.091211, δ = 1e-6 (Rényi order 12)"
  expect answer(with_small_releases(239).for_group(4), "1e-6")
    == "no bound holds at δ = 1e-6, since the releases have spent δ = 1.01e-6"
}

test "a large ε with a tiny δ leaves a household its guarantee" {
  household = release("10", "1e-30").plus(release("0.1", "1e-9")).for_group(4)
  expect answer(household, "1e-6") == "ε = 40.4, δ = 1e-6 (plain total)"
  expect answer(household, "1e-9")
    == "no bound holds at δ = 1e-9, since the releases have spent δ = 4.68e-9"
}
