// A statistics office adds up a year of releases, and asks what else it can publish.
import privacyloss { Budget, Fraction, Loss }

fn main() {
  budget = Budget(epsilon: Fraction(2), delta: Fraction.parse("1e-6"))

  // One person moves a count by at most 1.
  weekly_count = Loss.laplace(sensitivity: Fraction(1), scale: Fraction(30))
  Console.print("3 weekly counts:   {weekly_count.times(3).guarantee(budget.delta)}")
  counts = weekly_count.times(52)
  Console.print("52 weekly counts:  {counts.guarantee(budget.delta)}")

  // Each region publishes a sum of incomes that are capped at 200,000. Nobody lives in both.
  north = Loss.gaussian(sensitivity: Fraction(200_000), sigma: Fraction(1_000_000))
  south = Loss.gaussian(sensitivity: Fraction(200_000), sigma: Fraction(1_500_000))
  year = counts.plus(north.disjoint(south))
  Console.print("With the incomes:  {year.guarantee(budget.delta)}")
  Console.print("A household of 4:  {year.for_group(4).guarantee(budget.delta)}")

  Console.print(
    "Counts that still fit ε = {budget.epsilon}: {year.releases_left(weekly_count, budget)}"
  )
}
