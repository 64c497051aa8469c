// Prints how long it takes to add Laplace releases with different whole-number scales, and to ask
// about their total. Scales that are floats are slower, and test/long_totals.sh times those.
import privacyloss { Budget, Fraction, Loss }

const releases = 10_000

fn main() {
  start = Clock.monotonic()
  var spent = Loss.zero()
  for i in 0..releases {
    spent = spent.plus(Loss.laplace(Fraction(1), Fraction(100 + i)))
  }

  added = Clock.monotonic()
  Console.print("{added - start} to describe and add {releases} releases")

  budget = Budget(Fraction(2), Fraction.parse("1e-6"))
  guarantee = spent.guarantee(budget.delta)
  converted = Clock.monotonic()
  Console.print("{converted - added} to find {guarantee}")

  room = spent.releases_left(Loss.gaussian(Fraction(1), Fraction(10_000)), budget)
  Console.print("{Clock.monotonic() - converted} to find room for {room} more")
}
