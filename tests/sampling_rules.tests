// The rules that must hold of any sampled loss.
import privacyloss { Fraction, Loss, Positive }
import ../src/precise { DrawnNumber }
import ./helpers { Release, Small, number }

type Twentieths = Int where 0 <= it <= 20
type GroupSize = Int where 2 <= it <= 6

// Tries each bound and not just the tightest, for one record and for a group.
fn expect_no_more(smaller: Loss, larger: Loss, size: Positive) {
  for members in [1, size] {
    (low, high) = (smaller.for_group(members), larger.for_group(members))
    expect low.delta.is_at_most(high.delta) and low.rho.is_at_most(high.rho)

    (lower, higher) = (low.bounds(number("1e-3")), high.bounds(number("1e-3")))
    expect lower.size >= higher.size
    for i, bound in lower.last_items(higher.size) {
      expect bound.method == higher[i].method and bound.epsilon.is_at_most(higher[i].epsilon)
    }
  }
}

test "sampling never raises a loss, and no release inside a sample or beside it lowers one" (
  first: Release,
  second: Release,
  twentieths: Twentieths,
  size: GroupSize,
) {
  (spent, release, rate) = (first.loss(), second.loss(), Fraction(twentieths, 20))
  sampled = spent.sampled(rate)
  (inside, beside) = (spent.plus(release).sampled(rate), sampled.plus(release))
  expect_no_more(sampled, spent, size)
  expect_no_more(sampled, inside, size)
  expect_no_more(sampled, beside, size)
  expect_no_more(beside, beside.for_group(size), size)
}

// Rounding only shows when two losses differ in their last places.
test "no sliver of loss inside a sample lowers any bound" (
  tenfold_rate: DrawnNumber,
  release: Release,
  tenths_of_a_unit: Small,
  size: GroupSize,
) {
  rate = tenfold_rate.fraction().over(Fraction(10))
  sliver = Loss.pure(Fraction(tenths_of_a_unit).times(number("1e-19")))
  expect_no_more(release.loss().sampled(rate), release.loss().plus(sliver).sampled(rate), size)
}

test "the smallest and largest losses can be sampled at the most extreme rates" {
  (size, tiny) = (number(each("1e-300", "1", "1e300")), number("1e-4000"))
  for rate in [tiny, Fraction(1).excess_over(tiny)] {
    for loss in [Loss.approximate(size, number("1e-400")), Loss.concentrated(size)] {
      sampled = loss.sampled(rate)
      expect_no_more(sampled, loss, 2)
      expect_no_more(sampled, loss.times(Int.max_value()).sampled(rate), 2)
    }
  }
}
