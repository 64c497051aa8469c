// Checks that each call on a long total takes a small part of the time that the total took to
// build. Comparing the two keeps this independent of the machine's speed. test/long_totals.sh
// builds and runs it, and it exits with 1 if a call is slow or wrong.
import privacyloss { Budget, Fraction, Loss }

// A call may take the building time divided by this.
const share = 5

// Noise that's given as floats makes these totals long: ε and ρ, just ρ, or ε, ρ and δ.
type Kind = laplace | gaussian | approximate

fn Kind.release(self, i: Int) -> Loss {
  noise = Fraction.from_float(100.0 + F64(i).sqrt())
  match self {
    :laplace => Loss.laplace(Fraction(1), noise)
    :gaussian => Loss.gaussian(Fraction(1), noise)
    :approximate => Loss.approximate(noise.reciprocal(), Fraction.parse("1e-12").over(noise))
  }
}

// Adding two long totals isn't here, since only a long search puts their sum in lowest terms.
type Call =
  | guarantee
  | repeat
  | disjoint
  | sample
  | group
  | room_for_a_release
  | room_for_itself
  | room_for_another_total

// `other` is a shorter total of the same kind.
fn Call.answer(self, total: Loss, other: Loss) -> Text {
  budget = Budget(Fraction(100), Fraction.parse("1e-6"))
  match self {
    :guarantee => "{total.guarantee(budget.delta)}"
    :repeat => "{total.times(12).guarantee(budget.delta)}"
    :disjoint => "{total.disjoint(other).guarantee(budget.delta)}"
    :sample => "{total.sampled(Fraction(1, 100)).guarantee(budget.delta)}"
    :group => "{total.for_group(4).guarantee(budget.delta)}"
    :room_for_a_release => "{total.releases_left(Loss.pure(Fraction(1, 100)), budget)}"
    :room_for_itself => "{total.releases_left(total, budget)}"
    :room_for_another_total => "{total.releases_left(other, budget)}"
  }
}

table expected(releases: Int, kind: Kind, call: Call) -> Str? {
  10_000 | :laplace | :group           => "ε = 15.224959, δ = 1e-6 (Rényi order 3)"
  10_000 | :laplace | :room_for_itself => "255"
  30_000 | :laplace | :group           => "ε = 22.932647, δ = 1e-6 (Rényi order 2.5)"
  30_000 | :laplace | :room_for_itself => "132"
  _      | _        | _                => none
}

fn main() -> u8 {
  [count] = Env.args() else panic("give the number of releases")
  releases = count.to_int() else panic("that isn't a number")
  var faults = 0
  for kind in Kind.all {
    start = Clock.monotonic()
    var total = Loss.zero(), other = Loss.zero()
    for i in 0..releases {
      if i == releases * 2 / 3 { other = total }
      total = total.plus(kind.release(i))
    }

    building = Clock.monotonic() - start
    Console.print("{kind}: {building.ms()} ms to build")
    for call in Call.all {
      asked = Clock.monotonic()
      answer = call.answer(total, other)
      took = Clock.monotonic() - asked
      is_wrong = expected(releases, kind, call) is some(right) and answer != right
      verdict = if is_wrong { "WRONG" } else if took > building / share { "SLOW" } else { "ok" }
      Console.print("  {verdict}: {call} took {took.ms()} ms, and gave {answer}")
      if verdict != "ok" { faults += 1 }
    }
  }

  if faults == 0 { 0 } else { 1 }
}
