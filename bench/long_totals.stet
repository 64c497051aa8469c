// Checks that a call on a long total takes a small part of the time that the total took to build.
// Comparing the two keeps this independent of the machine's speed.
import privacyloss { Budget, Fraction, Loss }

const releases = 10_000

// A call may take the building time divided by this.
const share = 5

fn main() {
  start = Clock.monotonic()
  var total = Loss.zero()
  for i in 0..releases {
    total = total.plus(Loss.laplace(Fraction(1), Fraction.from_float(100.0 + F64(i).sqrt())))
  }

  limit = (Clock.monotonic() - start) / share
  budget = Budget(Fraction(100), Fraction.parse("1e-6"))
  group = timed("a group", limit, () => "{total.for_group(4).guarantee(budget.delta)}")
  room = timed("the room", limit, () => "{total.releases_left(total, budget)}")
  if group != "ε = 15.224959, δ = 1e-6 (Rényi order 3)" or room != "255" {
    panic("the answers are {group} and {room}")
  }
}

fn timed<E>(name: Str, limit: Duration, call: fn() -> Text fails E) -> Text fails E {
  start = Clock.monotonic()
  answer = call()
  took = Clock.monotonic() - start
  Console.print("{name} took {took}, of {limit}")
  if took > limit { panic("{name} is slow") }
  answer
}
